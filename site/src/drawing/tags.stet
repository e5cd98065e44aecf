// Lays out the names on the model so that none covers another.
import ./camera { Dot }

const font_size = 14.0

pub type Tone = plain | short | culprit
pub data Tag { at: Dot, name: Text, note: Text = "", tone: Tone = :plain }

// This is a guess from the number of letters.
pub fn Tag.ems_wide(self) -> F64 {
  F64(max(@name.char_count(), @note.char_count())) * 0.56 + 0.8
}

fn Tag.bottom(self) -> F64 {
  @at.y + font_size * if @note.is_empty() { 0.5 } else { 1.5 }
}

fn Tag.top(self) -> F64 { @at.y - font_size * 1.1 }

fn Tag.overlaps(self, other: Tag) -> Bool {
  reach = (@ems_wide() + other.ems_wide()) * font_size / 2.0
  (@at.x - other.at.x).abs() < reach and @top() < other.bottom() and other.top() < @bottom()
}

// Each tag is lifted until it's clear of those before it. One that would stray far is left out.
pub fn spread_out(tags: [Tag]) -> List<Tag> {
  var placed = List<Tag>()
  for tag in tags {
    tries = List.filled_by(8, i => Tag { ..tag, at: Dot { ..tag.at, y: tag.at.y - 6.0 * F64(i) } })
    if tries.first_where(lifted => not placed.any(other => other.overlaps(lifted))) is some(clear) {
      placed.push(clear)
    }
  }

  placed
}

test "a tag moves only if another is in its way, and is left out of a crowd" {
  tags = [100.0, 400.0, 110.0, 120.0].map(x => Tag { at: Dot { x, y: 300.0 }, name: "Mill" })
  expect spread_out(tags).map(tag => tag.at.y) == [300.0, 300.0, 276.0]
}
