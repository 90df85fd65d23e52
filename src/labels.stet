// Finds where a number fits inside a scale.
import ./geometry { Point }
import ./scales { Scale }

// These are parts of the font's size. The viewer chooses the font, so the first two are generous.
const digit_width = 0.7
const line_height = 1.3
const digit_height = 0.7

// `anchor` is the middle of the baseline. Not every engraver's program can center text vertically.
pub data Label { anchor: Point, font_size: F64 }

// The text's box fits in the widest circle that the scale holds around the middle of its core.
pub fn fit(scale: Scale, digits: Size) -> Label {
  center = scale.core.middle()
  depth = scale.core.sides.map(side => -side.height_of(center)).min() else panic("it has a core")
  font_size = 2.0 * (depth + scale.rounding) / line_height.hypot(F64(digits) * digit_width)
  Label { anchor: center.plus(Point { x: 0.0, y: font_size * digit_height / 2.0 }), font_size }
}
