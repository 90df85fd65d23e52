// A family that the jeweler selects with --arms, and any cycle that she gives it.
import colors { Color }
import ./cycles { Cycle }
import ./families { ArmCount }
import ./palette { Palette }
import ./shades

const gap = "-"

// Without a cycle, the palette supplies one that fits.
pub data Selection { arms: ArmCount, cycle: Cycle? = none }

pub Selection is Shown {
  fn text(self) -> Text {
    cycle = @cycle else return "{@arms}"
    "{@arms}:{cycle.map(entry => entry.map(color => shades.hex(color)) else gap).join(",")}"
  }
}

pub Selection is FromText {
  misfit =
    "must be a number of arms, alone or with opaque colors and gaps, such as 55 or 21:teal,ivory,-"

  fn read(text: Str) -> Selection? {
    (count, rest) = text.cut(':')
    arms = try ArmCount.of(try count.to_int())
    words = rest else return Selection { arms }
    var cycle: Cycle = []
    for word in words.split(',') {
      cycle.push(if word.trim() == gap { none } else { try shades.parse(word) })
    }

    Selection { arms, cycle }
  }
}

pub spec fn is_in_palette(selections: [Selection], palette: Palette) -> Bool {
  every selected in selections {
    if selected.cycle is some(cycle) { palette.has_all(cycle) }
  }
}

pub fn Selection.has_ribbon_in(self, color: Color) -> Bool {
  @cycle is some(cycle) and cycle.has(none) and cycle.has(color)
}

// Whether the selection at this position is for a real family that no earlier one has taken, and
// any cycle that comes with it fits.
pub spec fn is_valid(selections: [Selection], at: Int, found: [ArmCount]) -> Bool {
  0 <= at < selections.size
    and found.has(selections[at].arms)
    and (every earlier in 0..at { selections[earlier].arms != selections[at].arms })
    and if selections[at].cycle is some(cycle) {
      cycle.size > 0 and selections[at].arms % cycle.size == 0
    }
}
