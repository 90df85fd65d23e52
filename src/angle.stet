// The turn from one floret to the next. It's an exact fraction, so that rounding never builds up
// toward the rim, and florets that belong on a straight ray stay on it.

// `numerator / denominator` of a full turn, clockwise.
pub type Angle { numerator: Int, denominator: Int, spelling: Text }
  where 0 <= numerator < denominator

pub const golden: Angle = Angle.read("golden") else panic("the golden angle has a name")

pub Angle is Shown {
  fn text(self) -> Text { @spelling }
}

pub Angle is FromText {
  misfit =
    "must be golden, lucas, degrees such as 137.3 (up to 16 places), or turns such as 3/8turn"

  fn read(text: Str) -> Angle? {
    (top, bottom) = try parse_turns(text)
    if bottom <= 0 { return none }
    Angle { numerator: Int(top.floor_mod(bottom)), denominator: bottom, spelling: text }
  }
}

// The parsers return a numerator and a denominator.
fn parse_turns(text: Str) -> (i128, Int)? {
  if text == "golden" { return parse_degrees("137.5077640500378546") }
  if text == "lucas" { return parse_degrees("99.5015528100075709") }
  turns = text.strip_suffix("turn") else return parse_degrees(text)
  (top, some(bottom)) = turns.cut('/') else return parse_decimal(turns)
  (i128(try top.to_int()), try bottom.to_int())
}

fn parse_degrees(text: Str) -> (i128, Int)? {
  (top, bottom) = try parse_decimal(text)
  (top, try bottom.checked_mul(360))
}

fn parse_decimal(text: Str) -> (i128, Int)? {
  (whole, rest) = text.cut('.')
  places = rest else ""
  if not places.bytes.all(byte => byte.is_digit()) { return none }
  digits = i128.parse("{whole}{places}") catch _ { return none }
  (digits, try 10.checked_pow(places.size))
}

// Returns the direction after this many steps, as a part of a turn from 0 to 1.
pub fn Angle.direction_after(self, steps: Size) -> F64 {
  F64(Int(i128(steps) * @numerator % @denominator)) / F64(@denominator)
}

// Returns the whole number of turns that's nearest to this many steps.
pub fn Angle.whole_turns_in(self, steps: Size) -> Size {
  claim 2 * (steps * @numerator - result * @denominator).abs() <= @denominator

  Int((2 * i128(steps) * @numerator + @denominator) / (2 * i128(@denominator)))
}

// Whether this many steps stop short of that whole number of turns.
pub fn Angle.falls_short_after(self, steps: Size) -> Bool { @excess_after(steps) < 0 }

// Returns how far this many steps go past that whole number of turns, from -0.5 to 0.5.
pub fn Angle.slant_after(self, steps: Size) -> F64 {
  F64(Int(@excess_after(steps))) / F64(@denominator)
}

// Returns the same exactly, in a full turn of `denominator` units.
fn Angle.excess_after(self, steps: Size) -> i128 {
  i128(steps) * @numerator - i128(@whole_turns_in(steps)) * @denominator
}
