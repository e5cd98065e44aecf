// Small plans for the tests, written with cells' addresses.
import ./grid { Cell, Rectangle, Stories, cell_called }
import ./plan { Ground, Plan, Use }

pub fn at(address: Str) -> Cell { cell_called(address) else panic("no such cell") }

pub fn between(from: Str, to: Str) -> Rectangle { Rectangle { from: at(from), to: at(to) } }

pub fn build(edit plan: Plan, from: Str, to: Str, stories: Stories, use: Use = :homes) {
  for cell in between(from, to).cells() { plan.raise(cell, use, stories) }
}

pub fn lay(edit plan: Plan, from: Str, to: Str, ground: Ground) {
  for cell in between(from, to).cells() { plan.lay(cell, ground) }
}

pub const march_20 = 79
pub const june_21 = 172
pub const december_21 = 355

pub type Degrees = Int where -90 <= it <= 90
