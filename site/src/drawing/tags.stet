// Lays out the names on the model so that none covers another, or a number that has to be read.
import unicode
import ./camera { Dot }
import ./marks { Bounds, Mark, has_digit }

// A tag's measures are in ems of its type, and its heights are from its name's baseline.
pub const top_ems = 1.1
const bottom_ems = 0.5
const bottom_with_note_ems = 1.5
const padding_ems = 0.8

// A building's plate begins at the tag's top, and ends just inside its bottom.
pub const plate_height_ems = 1.5

// labels.css sets a note's type at 0.92 em, so these two are the same to a hundredth of an em.
const note_baseline_ems = 1.1
pub const note_baseline_in_own_ems = 1.2

// A line's width is a guess from its number of letters.
const name_letter_ems = 0.56
const note_letter_ems = 0.45

// How high a line's digits stand, and the space that they need on each side.
const digit_height_ems = 0.65
const digit_margin_ems = 0.3

pub type Tone = plain | short | culprit
pub data Tag { at: Dot, name: Text, note: Text = "", tone: Tone = :plain }

pub type Line = name_line | note_line

fn Tag.ems_of(self, line: Line) -> F64 {
  match line {
    :name_line => F64(unicode.display_width(@name)) * name_letter_ems
    :note_line => F64(@note.char_count()) * note_letter_ems
  }
}

pub fn Tag.ems_wide(self) -> F64 { max(@ems_of(:name_line), @ems_of(:note_line)) + padding_ems }

// A line is fitted to the width that was guessed for it, wherever a font or a choice of letters
// could carry it off its plate or into a number. Otherwise this is none.
pub fn Tag.fitted_width(self, line: Line, font_size: F64, is_among_headroom: Bool) -> F64? {
  is_on_plate = @tone == :culprit
  is_name_with_digit = line == :name_line and has_digit(@name)
  if is_on_plate or is_among_headroom or is_name_with_digit {
    @ems_of(line) * font_size
  } else {
    none
  }
}

fn Tag.bounds(self, font_size: F64) -> Bounds {
  reach = @ems_wide() * font_size / 2.0
  Bounds {
    left: @at.x - reach,
    right: @at.x + reach,
    top: @at.y - font_size * top_ems,
    bottom: @at.y + font_size * if @note.is_empty() { bottom_ems } else { bottom_with_note_ems },
  }
}

// A line with a digit, such as "8 h" or "Yard at G23", would run together with a mark that it
// meets, so it's left out. A building's name is set apart by its plate.
pub fn Tag.clear_of(self, marks: [Mark], font_size: F64) -> Tag {
  if @tone == :culprit { return self }
  var cleared = self
  if has_digit(@name) and @meets(:name_line, marks, font_size) { cleared.name = "" }
  if @meets(:note_line, marks, font_size) { cleared.note = "" }
  cleared
}

// Whether the line's digits could reach a mark.
fn Tag.meets(self, line: Line, marks: [Mark], font_size: F64) -> Bool {
  reach = (@ems_of(line) / 2.0 + digit_margin_ems) * font_size
  baseline = @at.y + if line == :note_line { note_baseline_ems * font_size } else { 0.0 }
  digits = Bounds {
    left: @at.x - reach,
    right: @at.x + reach,
    top: baseline - digit_height_ems * font_size,
    bottom: baseline,
  }

  marks.any(mark => mark.tight_bounds().overlaps(digits))
}

// Each tag is lifted until it's clear of the reserved spots and of the tags before it. One that
// would stray far is left out.
pub fn spread_out(tags: [Tag], font_size: F64, reserved: [Bounds]) -> List<Tag> {
  claim every tag in result {
    every spot in reserved { not spot.overlaps(tag.bounds(font_size)) }
  }

  var placed = List<Tag>(), taken = List<Bounds>()
  for tag in tags {
    for step in 0..8 {
      lifted = Tag { ..tag, at: Dot { ..tag.at, y: tag.at.y - 6.0 * F64(step) } }
      bounds = lifted.bounds(font_size)
      if reserved.any(it => it.overlaps(bounds)) or taken.any(it => it.overlaps(bounds)) {
        continue
      }

      placed.push(lifted)
      taken.push(bounds)
      break
    }
  }

  placed
}

test "a tag moves only if another is in its way, and is left out of a crowd" {
  tags = [100.0, 400.0, 110.0, 120.0].map(x => Tag { at: Dot { x, y: 300.0 }, name: "Mill" })
  expect spread_out(tags, 14.0, []).map(tag => tag.at.y) == [300.0, 300.0, 276.0]
}

test "a tag is lifted off a number that its type would reach, or else left out" {
  tags = [Tag { at: Dot { x: 100.0, y: 300.0 }, name: "Mill" }]
  numbers = [300.0, 270.0].map(y => {
    (Mark { at: Dot { x: 130.0, y }, text: "4", font_size: 12.0 }).loose_bounds()
  })

  expect spread_out(tags, 14.0, numbers) == tags
  expect spread_out(tags, 19.0, numbers[..1]).map(tag => tag.at.y) == [282.0]
  expect spread_out(tags, 19.0, numbers) == []
}

test "only a line that has a digit gives way to a mark, and only where it meets one" {
  tag = Tag { at: Dot { x: 100.0, y: 300.0 }, name: "Yard at G23", note: "4 h 30 min" }
  beside_name = Mark { at: Dot { x: 125.0, y: 295.0 }, text: "2", font_size: 12.0 }
  beside_note = Mark { ..beside_name, at: Dot { x: 125.0, y: 312.0 } }
  below = Mark { ..beside_name, at: Dot { x: 125.0, y: 326.0 } }
  expect tag.clear_of([below], 14.0) == tag
  expect tag.clear_of([beside_name], 14.0) == Tag { ..tag, name: "" }
  expect tag.clear_of([beside_note], 14.0) == Tag { ..tag, note: "" }
  for kept in [Tag { ..tag, name: "Cottage gardens" }, Tag { ..tag, tone: :culprit }] {
    expect kept.clear_of([beside_name], 14.0) == kept
  }
}

test "a line is fitted on a plate or among headroom numbers, and so is a name that has a digit" {
  plain = Tag { at: Dot { x: 100.0, y: 300.0 }, name: "Mill", note: "8 h" }
  for (tag, is_among_headroom, fitted) in [
    (plain, false, [false, false]),
    (plain, true, [true, true]),
    (Tag { ..plain, tone: :culprit }, false, [true, true]),
    (Tag { ..plain, name: "Yard at G23" }, false, [true, false]),
  ] {
    expect Line.all.map(line => tag.fitted_width(line, 14.0, is_among_headroom) is not none)
      == fitted
  }
}
