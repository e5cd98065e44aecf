// Small plans for the tests, written with cells' addresses.
import ./grid { Cell, Rectangle, Stories, cell_called }
import ./plan { Ground, Plan, Use }
import ./study { Study }

pub fn at(address: Str) -> Cell { cell_called(address) else panic("no such cell") }

pub fn between(from: Str, to: Str) -> Rectangle { Rectangle { from: at(from), to: at(to) } }

pub fn build(edit plan: Plan, from: Str, to: Str, stories: Stories, use: Use = :homes) {
  for cell in between(from, to).cells() { plan.raise(cell, use, stories) }
}

pub fn lay(edit plan: Plan, from: Str, to: Str, ground: Ground) {
  for cell in between(from, to).cells() { plan.lay(cell, ground) }
}

pub const march_20 = 79
pub const june_21 = 172
pub const december_21 = 355

pub type Degrees = Int where -90 <= it <= 90

// Generated plans keep to 12 by 10 cells in a corner, so that things get in each other's light.
pub type Column = Int where 0 <= it < 12
pub type Row = Int where 0 <= it < 10
pub data Spot { column: Column, row: Row }

pub fn Spot.cell(self) -> Cell { @row * grid.columns + @column }

pub fn scattered(towers: [(Spot, Stories)], parks: [Spot]) -> Plan {
  var plan = Plan(grid.whole_grid)
  for (spot, stories) in towers { plan.raise(spot.cell(), :homes, stories) }
  for spot in parks { plan.lay(spot.cell(), :park) }
  plan
}

// Generated lots crowd into A1 to C4 and draw on a few names, so that most of them touch.
pub type LotNumber = Int where 0 <= it < 12

pub table Sign | text: Str {
  blank        | ""
  mill         | "Mill"
  forge        | "Forge"
}

pub data Lot { stories: Stories, sign: Sign }

pub fn cell_of_lot(number: LotNumber) -> Cell { number / 4 * grid.columns + number % 4 }

// The lots in row A are the neighbors'.
pub fn crowded(lots: [Lot; 12]) -> Study {
  var study = Study { title: "", plan: Plan(between("B1", "X32")), latitude: 45.0 }
  for number, lot in lots {
    cell = cell_of_lot(number)
    if study.plan.site.has(cell) {
      study.plan.raise(cell, :homes, lot.stories)
    } else {
      study.plan.surround(cell, :open, lot.stories)
    }

    if lot.stories > 0 { study.rename([cell], lot.sign.text) }
  }

  study
}
