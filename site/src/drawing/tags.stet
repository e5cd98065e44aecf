// Lays out the names on the model so that none covers another, or a number that has to be read.
import unicode
import ./camera { Dot }
import ./marks { Bounds, Mark, has_digit, number_font_size }

// There's enough room for the digits of a wide font.
pub fn bounds_of_number(middle: Dot, digits: Str) -> Bounds {
  (across, down) = (F64(digits.size) * 0.4 * number_font_size, 0.7 * number_font_size)
  Bounds {
    left: middle.x - across,
    right: middle.x + across,
    top: middle.y - down,
    bottom: middle.y + down,
  }
}

pub type Tone = plain | short | culprit
pub data Tag { at: Dot, name: Text, note: Text = "", tone: Tone = :plain }

// These are guesses from the number of letters.
pub fn Tag.name_ems(self) -> F64 { F64(unicode.display_width(@name)) * 0.56 }
pub fn Tag.note_ems(self) -> F64 { F64(@note.char_count()) * 0.45 }
pub fn Tag.ems_wide(self) -> F64 { max(@name_ems(), @note_ems()) + 0.8 }

fn Tag.bounds(self, font_size: F64) -> Bounds {
  reach = @ems_wide() * font_size / 2.0
  Bounds {
    left: @at.x - reach,
    right: @at.x + reach,
    top: @at.y - font_size * 1.1,
    bottom: @at.y + font_size * if @note.is_empty() { 0.5 } else { 1.5 },
  }
}

// A line with a digit, such as "8 h" or "Yard at G23", would run together with a mark that it
// meets, so it's left out. A building's name is set apart by its plate.
pub fn Tag.clear_of(self, marks: [Mark], font_size: F64) -> Tag {
  if @tone == :culprit { return self }
  var cleared = self
  if has_digit(@name) and @meets(marks, font_size, @name_ems()) { cleared.name = "" }
  if @meets(marks, font_size, @note_ems(), baseline: 1.1) { cleared.note = "" }
  cleared
}

// Whether a line's digits could reach a mark. Its width and its baseline are in ems.
fn Tag.meets(self, marks: [Mark], font_size: F64, ems: F64, baseline: F64 = 0.0) -> Bool {
  (reach, bottom) = ((ems / 2.0 + 0.3) * font_size, @at.y + baseline * font_size)
  line = Bounds {
    left: @at.x - reach,
    right: @at.x + reach,
    top: bottom - 0.65 * font_size,
    bottom,
  }

  marks.any(mark => mark.room().overlaps(line))
}

// Each tag is lifted until it's clear of the reserved spots and of the tags before it. One that
// would stray far is left out.
pub fn spread_out(tags: [Tag], font_size: F64, reserved: [Bounds]) -> List<Tag> {
  claim every tag in result {
    every spot in reserved { not spot.overlaps(tag.bounds(font_size)) }
  }

  var placed = List<Tag>(), taken = List<Bounds>()
  for tag in tags {
    for step in 0..8 {
      lifted = Tag { ..tag, at: Dot { ..tag.at, y: tag.at.y - 6.0 * F64(step) } }
      bounds = lifted.bounds(font_size)
      if reserved.any(it => it.overlaps(bounds)) or taken.any(it => it.overlaps(bounds)) {
        continue
      }

      placed.push(lifted)
      taken.push(bounds)
      break
    }
  }

  placed
}

test "a tag moves only if another is in its way, and is left out of a crowd" {
  tags = [100.0, 400.0, 110.0, 120.0].map(x => Tag { at: Dot { x, y: 300.0 }, name: "Mill" })
  expect spread_out(tags, 14.0, []).map(tag => tag.at.y) == [300.0, 300.0, 276.0]
}

test "a tag is lifted off a number that its type would reach, or else left out" {
  tags = [Tag { at: Dot { x: 100.0, y: 300.0 }, name: "Mill" }]
  numbers = [300.0, 270.0].map(y => bounds_of_number(Dot { x: 130.0, y }, "4"))
  expect spread_out(tags, 14.0, numbers) == tags
  expect spread_out(tags, 19.0, numbers[..1]).map(tag => tag.at.y) == [282.0]
  expect spread_out(tags, 19.0, numbers) == []
}

test "only a line that has a digit gives way to a mark, and only where it meets one" {
  tag = Tag { at: Dot { x: 100.0, y: 300.0 }, name: "Yard at G23", note: "4 h 30 min" }
  beside_name = Mark { at: Dot { x: 125.0, y: 295.0 }, text: "2", font_size: 12.0 }
  beside_note = Mark { ..beside_name, at: Dot { x: 125.0, y: 312.0 } }
  below = Mark { ..beside_name, at: Dot { x: 125.0, y: 326.0 } }
  expect tag.clear_of([below], 14.0) == tag
  expect tag.clear_of([beside_name], 14.0) == Tag { ..tag, name: "" }
  expect tag.clear_of([beside_note], 14.0) == Tag { ..tag, note: "" }
  for kept in [Tag { ..tag, name: "Cottage gardens" }, Tag { ..tag, tone: :culprit }] {
    expect kept.clear_of([beside_name], 14.0) == kept
  }
}
