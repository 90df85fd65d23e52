import colors
import ./angle { Angle }
import ./growth { Design, FloretCount, Growth }

pub fn design(florets: FloretCount, angle_text: Str, growth_factor: Growth) -> Design {
  turn = Angle.read(angle_text) else panic("the test's angle is valid")
  Design { florets, angle: turn, growth: growth_factor }
}

// A design for generated tests. Simple fractions of a turn make the hardest heads, since their
// florets lie on straight rays.
pub data Sample { florets: SampleCount, turn: SampleTurn, growth_tenths: Tenths }
pub type SampleCount = Int where 1 <= it <= 150
pub type SampleTurn = golden | lucas | fraction(u8, u8) | hundredths_of_degree(u16)
pub type Tenths = Int where 1 <= it <= 100

pub fn Sample.design(self) -> Design {
  angle_text: Text = match @turn {
    :golden => "golden"
    :lucas => "lucas"
    :fraction(top, bottom) => "{top}/{Int(bottom) + 1}turn"
    :hundredths_of_degree(count) => "{count}/36000turn"
  }

  design(@florets, angle_text, F64(@growth_tenths) / 10.0)
}

// Returns this many different colors.
pub fn grays(count: Size) -> List<colors.Color?> {
  List.filled_by(count, level => colors.rgb(u8(level), u8(level), u8(level)))
}
