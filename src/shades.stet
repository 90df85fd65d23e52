// Reads, prints, compares and mixes single colors.
import colors { Color }

// Reads a CSS name or hex digits. An enamel is opaque, so any other color is none.
pub fn parse(word: Str) -> Color? {
  color = try colors.parse(word.trim())
  if color.alpha() == 255 { color } else { none }
}

pub fn hex(color: Color) -> Text { "#{Int(color.rgba >> 8).hex(6)}" }

// Returns how different two colors look, where black and white are 1 apart.
pub fn distance(from: Color, to: Color) -> F64 {
  (a, b) = (from.to_oklab(), to.to_oklab())
  (a.0 - b.0).hypot(a.1 - b.1).hypot(a.2 - b.2)
}

// Returns the color that's this part of the way from one to the other, as the eye sees it.
pub fn mix(from: Color, to: Color, part: F64) -> Color {
  (a, b) = (from.to_oklab(), to.to_oklab())
  colors.oklab(a.0 + (b.0 - a.0) * part, a.1 + (b.1 - a.1) * part, a.2 + (b.2 - a.2) * part)
}
