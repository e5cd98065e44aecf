// The model's colors, which the legends share.
import ../rules/plan { Use }

pub data Color { red: Int, green: Int, blue: Int }

pub fn Color.new(hex: Int) -> Color {
  Color { red: hex >> 16, green: (hex >> 8) & 255, blue: hex & 255 }
}

pub fn Color.css(self) -> Text { "rgb({@red} {@green} {@blue})" }

pub fn Color.is_dark(self) -> Bool { 3 * @red + 6 * @green + @blue < 1300 }

pub fn Color.darker(self, percent: Int) -> Color {
  kept = 100 - percent
  Color { red: @red * kept / 100, green: @green * kept / 100, blue: @blue * kept / 100 }
}

pub const board_color = Color(0xe4d5b7)
pub const site_color = Color(0xfbf6ea)
pub const site_line_color = Color(0x7a3408)
pub const outside_color = Color(0xebe6da)
pub const street_color = Color(0xd3d0ca)
pub const plaster_color = Color(0xfafaf7)

pub table color_of_use(use: Use) -> Color {
  :shops   => Color(0xe0627a)
  :offices => Color(0x86b4e8)
  :homes   => Color(0xf6b27c)
}

// One color for each whole hour of sun. The last stands for that many or more.
pub const sun_colors: List<Color> = [
  0x2f2a63, 0x34407f, 0x31578c, 0x2b6d8f, 0x26828e, 0x24978a, 0x33aa7f,
  0x52bb6e, 0x7aca5a, 0xa3d64a, 0xcade42, 0xe9e348, 0xfdea6a,
].map(hex => Color(hex))

pub fn color_of_sun(minutes: Int) -> Color { sun_colors[min(minutes / 60, sun_colors.size - 1)] }

pub table HeadroomBand | least: Int | label: Str | hex: Int {
  full                 | 0          | "0"        | 0xd8493c
  tight                | 1          | "1–2"      | 0xf39a76
  some_room            | 3          | "3–5"      | 0xfbd6bf
  roomy                | 6          | "6–10"     | 0xe6def5
  ample                | 11         | "11–20"    | 0xc6b7ec
  free                 | 21         | "21+"      | 0xa18bde
}

pub fn color_of_headroom(stories: Int) -> Color {
  Color((HeadroomBand.all.last_where(band => band.least <= stories) else HeadroomBand.full).hex)
}
