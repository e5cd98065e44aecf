// Lays out the names on the model so that none covers another, or a number that has to be read.
import unicode
import ./camera { Dot }
import ./marks { Bounds, number_font_size }

// There's enough room for the digits of a wide font.
pub fn bounds_of_number(middle: Dot, digits: Str) -> Bounds {
  (across, down) = (F64(digits.size) * 0.4 * number_font_size, 0.7 * number_font_size)
  Bounds {
    left: middle.x - across,
    right: middle.x + across,
    top: middle.y - down,
    bottom: middle.y + down,
  }
}

pub type Tone = plain | short | culprit
pub data Tag { at: Dot, name: Text, note: Text = "", tone: Tone = :plain }

// These are guesses from the number of letters.
pub fn Tag.name_ems(self) -> F64 { F64(unicode.display_width(@name)) * 0.56 }
pub fn Tag.note_ems(self) -> F64 { F64(@note.char_count()) * 0.45 }
pub fn Tag.ems_wide(self) -> F64 { max(@name_ems(), @note_ems()) + 0.8 }

fn Tag.bounds(self, font_size: F64) -> Bounds {
  reach = @ems_wide() * font_size / 2.0
  Bounds {
    left: @at.x - reach,
    right: @at.x + reach,
    top: @at.y - font_size * 1.1,
    bottom: @at.y + font_size * if @note.is_empty() { 0.5 } else { 1.5 },
  }
}

// Each tag is lifted until it's clear of the reserved spots and of the tags before it. One that
// would stray far is left out.
pub fn spread_out(tags: [Tag], font_size: F64, reserved: [Bounds]) -> List<Tag> {
  claim every tag in result {
    every spot in reserved { not spot.overlaps(tag.bounds(font_size)) }
  }

  var placed = List<Tag>(), taken = List<Bounds>()
  for tag in tags {
    for step in 0..8 {
      lifted = Tag { ..tag, at: Dot { ..tag.at, y: tag.at.y - 6.0 * F64(step) } }
      bounds = lifted.bounds(font_size)
      if reserved.any(it => it.overlaps(bounds)) or taken.any(it => it.overlaps(bounds)) {
        continue
      }

      placed.push(lifted)
      taken.push(bounds)
      break
    }
  }

  placed
}

test "a tag moves only if another is in its way, and is left out of a crowd" {
  tags = [100.0, 400.0, 110.0, 120.0].map(x => Tag { at: Dot { x, y: 300.0 }, name: "Mill" })
  expect spread_out(tags, 14.0, []).map(tag => tag.at.y) == [300.0, 300.0, 276.0]
}

test "a tag is lifted off a number that its type would reach, or else left out" {
  tags = [Tag { at: Dot { x: 100.0, y: 300.0 }, name: "Mill" }]
  numbers = [300.0, 270.0].map(y => bounds_of_number(Dot { x: 130.0, y }, "4"))
  expect spread_out(tags, 14.0, numbers) == tags
  expect spread_out(tags, 19.0, numbers[..1]).map(tag => tag.at.y) == [282.0]
  expect spread_out(tags, 19.0, numbers) == []
}
