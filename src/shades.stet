// Arithmetic on colors.
import colors

pub data Rgb { red: u8, green: u8, blue: u8 }

pub const black = Rgb { red: 0, green: 0, blue: 0 }
pub const white = Rgb { red: 255, green: 255, blue: 255 }

// Makes a color from a number such as 0xc72b3b.
pub fn hex(value: u32) -> Rgb {
  Rgb { red: u8.wrap(value >> 16), green: u8.wrap(value >> 8), blue: u8.wrap(value) }
}

// Reads a color as CSS writes it, such as "ivory" or "#c72b3b".
pub fn parse(text: Str) -> Rgb? {
  color = try colors.parse(text)
  Rgb { red: color.red(), green: color.green(), blue: color.blue() }
}

pub fn Rgb.hex_text(self) -> Text { "#{@red.hex(2)}{@green.hex(2)}{@blue.hex(2)}" }

// Moves this color so many percent of the way toward the other.
pub fn Rgb.toward(self, other: Rgb, percent: Int) -> Rgb {
  Rgb {
    red: mix(@red, other.red, percent),
    green: mix(@green, other.green, percent),
    blue: mix(@blue, other.blue, percent),
  }
}

fn mix(from: Int, to: Int, percent: Int) -> u8 { u8(from + (to - from) * percent / 100) }

// How unlike two colors look, as their distance in Oklab.
pub fn Rgb.difference(self, other: Rgb) -> F64 {
  (l1, a1, b1) = colors.rgb(@red, @green, @blue).to_oklab()
  (l2, a2, b2) = colors.rgb(other.red, other.green, other.blue).to_oklab()
  (l1 - l2).hypot(a1 - a2).hypot(b1 - b2)
}

// Returns black or white, whichever can be read on this color.
pub fn Rgb.ink(self) -> Rgb {
  if 299 * Int(@red) + 587 * Int(@green) + 114 * Int(@blue) > 140_000 { black } else { white }
}

expect hex(0x0064c8).toward(white, 50) == Rgb { red: 127, green: 177, blue: 227 }
expect hex(0xffe300).ink() == black and hex(0x13477d).ink() == white
