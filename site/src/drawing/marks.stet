// Chooses which numbers to write on the cells and the rim, so that no two read as one.
import ../rules/grid { Cell }
import ./camera { Camera, Dot }
import ./space { Point }

pub const number_font_size = 12.0
pub const rim_font_size = 11.0

// Digits are fitted to this width, so the layout holds in any font.
const digit_ems = 0.56
const letter_ems = 0.9
const gap_ems = 0.3

const loose_digit_ems = 0.8
const loose_height_ems = 1.4

// A rectangle of the picture.
pub data Bounds { left: F64, right: F64, top: F64, bottom: F64 }

pub fn Bounds.overlaps(self, other: Bounds) -> Bool {
  @left < other.right and other.left < @right and @top < other.bottom and other.top < @bottom
}

// A cell's number, or a number or a letter on the rim, which has no cell.
pub data Mark { at: Dot, text: Text, font_size: F64, cell: Cell? = none }

pub fn has_digit(text: Str) -> Bool { text.bytes.any(byte => byte.is_digit()) }

// This is none for a letter.
pub fn Mark.fitted_width(self) -> F64? {
  if has_digit(@text) { F64(@text.size) * digit_ems * @font_size } else { none }
}

// A mark has two boxes, which are both around its middle.
fn Mark.box(self, across: F64, down: F64) -> Bounds {
  Bounds { left: @at.x - across, right: @at.x + across, top: @at.y - down, bottom: @at.y + down }
}

// The tight one keeps off other marks, the site's dashes and a tag's digits. It's the ink, with
// half of the gap on each side. Digits are 0.7 em high, so that's an em in all.
pub fn Mark.tight_bounds(self) -> Bounds {
  width = (@fitted_width() else (letter_ems * @font_size)) + gap_ems * @font_size
  @box(width / 2.0, @font_size / 2.0)
}

// The loose one keeps a whole tag off a headroom number. It has space for the digits of a wide
// font, and doesn't shrink with the type of a plan that's turned.
pub fn Mark.loose_bounds(self) -> Bounds {
  @box(
    F64(@text.size) * loose_digit_ems / 2.0 * number_font_size,
    loose_height_ems / 2.0 * number_font_size,
  )
}

// Where marks are in each other's way, the first is kept.
pub fn thin_out(marks: [Mark]) -> List<Mark> {
  claim every later in 0..result.size {
    every earlier in 0..later {
      not result[earlier].tight_bounds().overlaps(result[later].tight_bounds())
    }
  }

  // None is moved, and one is only left out for one that's shown.
  claim every mark in result {
    any given in marks { identical(given, mark) }
  }

  claim every mark in marks {
    any shown in result {
      identical(shown, mark) or shown.tight_bounds().overlaps(mark.tight_bounds())
    }
  }

  var shown = List<Mark>(), taken = List<Bounds>()
  for mark in marks {
    bounds = mark.tight_bounds()
    if taken.any(it => it.overlaps(bounds)) { continue }
    shown.push(mark)
    taken.push(bounds)
  }

  shown
}

// A plan shows every number, and is drawn smaller when it's turned. This is how far its type has
// to shrink for two digits to fit on each cell.
pub fn type_scale_in_plan(camera: Camera) -> F64 {
  corner = camera.project(Point { x: 0.0, y: 0.0, z: 0.0 })
  var scale = 1.0
  for step in [Point { x: 1.0, y: 0.0, z: 0.0 }, Point { x: 0.0, y: 1.0, z: 0.0 }] {
    next = camera.project(step)
    (across, down) = ((next.x - corner.x).abs(), (next.y - corner.y).abs())

    // Neighbors only have to be clear one way. The last hundredth is left for rounding.
    font_size = 0.99 * max(across / (2.0 * digit_ems + gap_ems), down)
    scale = min(scale, font_size / number_font_size)
  }

  scale
}
