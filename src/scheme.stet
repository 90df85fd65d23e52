// The jeweler's choice of colors, and what follows from it. Only this module acts on
// --palette-only.
import colors { Color }
import ./angle { Angle }
import ./cycles { Coloring, Cycle }
import ./default_families
import ./families { ArmCount }
import ./painting { Paint }
import ./palette { Palette }
import ./rings { Ring }
import ./selection { Selection }
import ./shades

const default_ground = colors.rgb(0x14, 0x1c, 0x33)

// With no `selections`, the default families are colored. `is_palette_only` means that she stocks
// no enamels but the palette's, so nothing is blended.
pub data Scheme {
  selections: List<Selection>,
  palette: Palette,
  is_palette_only: Bool,
  ground: Color?,
}

pub data NotInPalette { color: Color }

pub type Refusal =
  | no_such_family(ArmCount)
  | selected_twice(ArmCount)
  | cycle_does_not_fit(arms: ArmCount, length: Size)

// Refuses the first color that she doesn't stock, going through the cycles and then the ground.
pub fn Scheme.check_colors(self) {
  claim succeeds == @stocks_all_given()

  if not @is_palette_only { return }
  for selected in @selections {
    cycle = selected.cycle else continue
    for entry in cycle {
      if entry is some(color) and not @palette.has(color) { fail NotInPalette { color } }
    }
  }

  if @ground is some(color) and not @palette.has(color) { fail NotInPalette { color } }
}

// A ground from the palette is one in which no ribbon vanishes, if that can be helped.
pub fn Scheme.ground_color(self) -> Color {
  if @ground is some(given) { return given }
  if not @is_palette_only { return default_ground }
  @palette.last_except(color => @selections.any(selected => selected.has_ribbon_in(color)))
}

// Returns a coloring for each family that she selects, or else for each default one.
pub fn Scheme.colorings(self, all_rings: [Ring], turn: Angle) -> List<Coloring> {
  found = all_rings.flat_map(ring => ring.families.map(family => family.arms))
  if not @selections.is_empty() { return @colorings_for(@selections, found, turn) }
  defaults = default_families.choose(all_rings, arms => @needs_seam(arms))
  @colorings_for(defaults.map(arms => Selection { arms }), found, turn)
}

// `found` has the number of arms of each family in the head.
fn Scheme.colorings_for(
  self,
  selections: [Selection],
  found: [ArmCount],
  turn: Angle,
) -> List<Coloring> {
  // Each selection is for a real family, and gets exactly the cycle that was given with it.
  claim if succeeds {
    result.size == selections.size and every at, selected in selections {
      found.has(selected.arms)
        and result[at].arms == selected.arms
        and if selected.cycle is some(cycle) { result[at].cycle == cycle }
    }
  }

  // Its arms are put in order by this head's angle.
  claim if succeeds {
    every coloring in result { coloring.follows(turn) }
  }

  // One that came with no cycle gets the palette's.
  claim if succeeds {
    every at, selected in selections {
      if selected.cycle is none { @cycle_for(selected.arms) == result[at].cycle }
    }
  }

  // With only the palette's colors given, and no blending, there are no others.
  claim if succeeds and @is_palette_only and selection.is_in_palette(selections, @palette) {
    every coloring in result { @palette.has_all(coloring.cycle) }
  }

  // Valid selections are refused only where two colors would leave a seam. Any others always are.
  claim succeeds == every at, selected in selections {
    selection.is_valid(selections, at, found)
      and not (@is_palette_only and selected.cycle is none and @palette.needs_seam(selected.arms))
  }

  var made = List<Coloring>()
  for at, selected in selections {
    arms = selected.arms
    if not found.has(arms) { fail Refusal.no_such_family(arms) }
    if selections[..at].any(other => other.arms == arms) { fail Refusal.selected_twice(arms) }

    // Two colors that would need a seam are refused just as a cycle of those two would be.
    cycle = selected.cycle else @cycle_for(arms) else fail Refusal.cycle_does_not_fit(arms, 2)
    length = cycle.size
    made.push(cycles.fit(cycle, arms, turn) else fail Refusal.cycle_does_not_fit(arms, length))
  }

  made
}

// Returns the cycle for a family that she gave none. There's none if it would need a seam.
fn Scheme.cycle_for(self, arms: ArmCount) -> Cycle? {
  claim result
    == if @is_palette_only {
      @palette.unblended_cycle_for(arms)
    } else {
      some(@palette.cycle_for(arms))
    }

  if @is_palette_only { @palette.unblended_cycle_for(arms) } else { @palette.cycle_for(arms) }
}

fn Scheme.needs_seam(self, arms: ArmCount) -> Bool {
  @is_palette_only and @palette.needs_seam(arms)
}

// Returns the families that she selected and that color no floret. Default ones may well be hidden,
// but she isn't told.
pub fn Scheme.hidden(self, colorings: [Coloring], painted: [Paint]) -> List<Coloring> {
  if @selections.is_empty() { [] } else { painting.hidden(colorings, painted) }
}

pub fn NotInPalette.message(self) -> Text { "{shades.hex(@color)} is not in the palette" }

pub fn Refusal.message(self) -> Text {
  match self {
    :no_such_family(arms) => "this head has no {arms}-arm family (see --report)"
    :selected_twice(arms) => "the {arms}-arm family is selected twice"
    :cycle_does_not_fit(arms, length) => "a cycle of {length} doesn't divide the {arms}-arm family (lengths that do: {cycles.lengths_text(arms)})"
  }
}

// The rest of this file is what she's promised, in the terms that make_output's claims use.

// Whether she has an enamel of this color.
pub spec fn Scheme.stocks(self, color: Color) -> Bool {
  if @is_palette_only { @palette.has(color) }
}

// Whether she has each color that she gave for the arms and the ground.
pub spec fn Scheme.stocks_all_given(self) -> Bool {
  if @is_palette_only {
    selection.is_in_palette(@selections, @palette)
      and if @ground is some(color) { @palette.has(color) }
  }
}

// Whether each cycle that she gave divides its arms.
pub spec fn Scheme.has_fitting_cycles(self) -> Bool {
  every selected in @selections {
    if selected.cycle is some(cycle) { cycle.size > 0 and selected.arms % cycle.size == 0 }
  }
}

// Whether two colors would leave a seam in a leading family, and no even family dominates a ring.
pub spec fn Scheme.has_no_defaults_in(self, all_rings: [Ring]) -> Bool {
  @is_palette_only
    and default_families.leading(all_rings).any(arms => @palette.needs_seam(arms))
    and default_families.even(all_rings).is_empty()
}

// Whether arms side by side differ in each family that the palette colors. That's promised if its
// colors are all different, and there are three or more, or two that aren't blended.
pub spec fn Scheme.has_arms_apart_in(self, colorings: [Coloring]) -> Bool {
  fewest_colors = if @is_palette_only { 2 } else { 3 }
  every coloring in colorings {
    if coloring.arms > 1
        and @palette.has_no_color_twice()
        and @palette.colors.size >= fewest_colors {
      cycles.differs_all_round(coloring.cycle) or any selected in @selections {
        selected.arms == coloring.arms and selected.cycle is not none
      }
    }
  }
}

// Whether no ribbon vanishes into a ground that was taken from the palette for her, unless every
// color in the palette is in some ribbon.
pub spec fn Scheme.has_ribbons_apart_from(self, ground: Color, colorings: [Coloring]) -> Bool {
  if @is_palette_only and @ground is none and cycles.has_ribbon_in(colorings, ground) {
    every color: Color {
      if @palette.has(color) { cycles.has_ribbon_in(colorings, color) }
    }
  }
}

// Whether she selected each of these families.
pub spec fn Scheme.selects_all(self, colorings: [Coloring]) -> Bool {
  every coloring in colorings {
    any selected in @selections { selected.arms == coloring.arms }
  }
}

// Whether each family that she selected either colors a floret or is hidden, and never both.
pub spec fn Scheme.is_shown_or_hidden(self, painted: [Paint], hidden: [Coloring]) -> Bool {
  every selected in @selections {
    (any floret in painted { floret.family == selected.arms })
      != any coloring in hidden { coloring.arms == selected.arms }
  }
}
