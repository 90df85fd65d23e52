// Turns the arms that the jeweler selects into colorings, or says why it can't.
import colors { Color }
import ./angle { Angle }
import ./cycles { Coloring, Cycle }
import ./families { ArmCount }
import ./palette { Palette }
import ./shades

const gap = "-"

// Without a cycle, the palette supplies one that fits.
pub data Selection { arms: ArmCount, cycle: Cycle? = none }

pub Selection is Shown {
  fn text(self) -> Text {
    cycle = @cycle else return "{@arms}"
    "{@arms}:{cycle.map(entry => entry.map(color => shades.hex(color)) else gap).join(",")}"
  }
}

pub Selection is FromText {
  misfit =
    "must be a number of arms, alone or with opaque colors and gaps, such as 55 or 21:teal,ivory,-"

  fn read(text: Str) -> Selection? {
    (count, rest) = text.cut(':')
    arms = try ArmCount.of(try count.to_int())
    words = rest else return Selection { arms }
    var cycle: Cycle = []
    for word in words.split(',') {
      cycle.push(if word.trim() == gap { none } else { try shades.parse(word) })
    }

    Selection { arms, cycle }
  }
}

pub type Refusal =
  | no_such_family(ArmCount)
  | selected_twice(ArmCount)
  | cycle_does_not_fit(arms: ArmCount, length: Size)

pub data NotInPalette { color: Color }

pub spec fn is_in_palette(selections: [Selection], stock: Palette) -> Bool {
  every selected in selections {
    if selected.cycle is some(cycle) { stock.has_all(cycle) }
  }
}

// Refuses the first color that isn't in the palette, going through the cycles and then the ground.
pub fn check_colors(selections: [Selection], ground: Color, stock: Palette) {
  claim succeeds == (stock.has(ground) and is_in_palette(selections, stock))

  for selected in selections {
    cycle = selected.cycle else continue
    for entry in cycle {
      if entry is some(color) and not stock.has(color) { fail NotInPalette { color } }
    }
  }

  if not stock.has(ground) { fail NotInPalette { color: ground } }
}

// Returns a ground from the palette, in which no ribbon vanishes if that can be helped.
pub fn ground_under(selections: [Selection], stock: Palette) -> Color {
  stock.last_except(color => selections.any(selected => selected.has_ribbon_in(color)))
}

fn Selection.has_ribbon_in(self, color: Color) -> Bool {
  @cycle is some(cycle) and cycle.has(none) and cycle.has(color)
}

// Whether the selection at this position is for a real family that no earlier one has taken, and
// any cycle that comes with it fits.
pub spec fn is_valid(selections: [Selection], at: Int, found: [ArmCount]) -> Bool {
  0 <= at < selections.size
    and found.has(selections[at].arms)
    and (every earlier in 0..at { selections[earlier].arms != selections[at].arms })
    and if selections[at].cycle is some(cycle) {
      cycle.size > 0 and selections[at].arms % cycle.size == 0
    }
}

// `found` has the number of arms of each family in the head.
pub fn colorings(
  selections: [Selection],
  found: [ArmCount],
  defaults: Palette,
  is_palette_only: Bool,
  turn: Angle,
) -> List<Coloring> {
  // Each selection is for a real family, and gets exactly the cycle that was given with it.
  claim if succeeds {
    result.size == selections.size and every at, selected in selections {
      found.has(selected.arms)
        and result[at].arms == selected.arms
        and if selected.cycle is some(cycle) { result[at].cycle == cycle }
    }
  }

  // Its arms are put in order by this head's angle.
  claim if succeeds {
    every coloring in result { coloring.follows(turn) }
  }

  // One that came with no cycle gets the palette's.
  claim if succeeds {
    every at, selected in selections {
      if selected.cycle is none {
        if is_palette_only {
          defaults.unblended_cycle_for(selected.arms) == result[at].cycle
        } else {
          defaults.cycle_for(selected.arms) == result[at].cycle
        }
      }
    }
  }

  // With only the palette's colors given, and no blending, there are no others.
  claim if succeeds and is_palette_only and is_in_palette(selections, defaults) {
    every coloring in result { defaults.has_all(coloring.cycle) }
  }

  // Valid selections are refused only where two colors would leave a seam. Any others always are.
  claim succeeds == every at, selected in selections {
    is_valid(selections, at, found)
      and not (is_palette_only and selected.cycle is none and defaults.needs_seam(selected.arms))
  }

  var made = List<Coloring>()
  for at, selected in selections {
    arms = selected.arms
    if not found.has(arms) { fail Refusal.no_such_family(arms) }
    if selections[..at].any(other => other.arms == arms) { fail Refusal.selected_twice(arms) }
    cycle = selected.cycle
      else if is_palette_only {
        // It's refused just as a cycle of those two colors would be.
        defaults.unblended_cycle_for(arms) else fail Refusal.cycle_does_not_fit(arms, 2)
      } else {
        defaults.cycle_for(arms)
      }

    length = cycle.size
    made.push(cycles.fit(cycle, arms, turn) else fail Refusal.cycle_does_not_fit(arms, length))
  }

  made
}

pub fn NotInPalette.message(self) -> Text { "{shades.hex(@color)} is not in the palette" }

pub fn Refusal.message(self) -> Text {
  match self {
    :no_such_family(arms) => "this head has no {arms}-arm family (see --report)"
    :selected_twice(arms) => "the {arms}-arm family is selected twice"
    :cycle_does_not_fit(arms, length) => "a cycle of {length} doesn't divide the {arms}-arm family (lengths that do: {cycles.lengths_text(arms)})"
  }
}
