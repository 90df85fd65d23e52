// Decides which family colors each floret.
import colors { Color }
import ./cycles { Coloring }
import ./families { ArmCount }
import ./growth { Design }
import ./polygon { Polygon }
import ./rings { Ring }

// Returns the families to color when none is selected, from the center outward: each that leads in
// two rings or more, and the one that leads at the rim. A family of one arm gives just one color,
// so the next stands in for it if there is one.
pub fn leading_families(all_rings: [Ring]) -> List<ArmCount> {
  // Each is dominant in some ring, and is chosen once.
  claim every arms in result {
    any ring in all_rings { ring.dominant().has(arms) }
  }

  claim every at, arms in result { not result[..at].has(arms) }

  // If the head has any family, one is chosen.
  claim if all_rings.any(ring => ring.families.size > 0) { result.size > 0 }

  leaders = all_rings.filter_map(ring => {
    dominant = ring.dominant()
    if dominant is [1, second] { second } else { dominant.first() }
  })

  var chosen = List<ArmCount>()
  for at, arms in leaders {
    if at + 1 == leaders.size or leaders.count(other => other == arms) >= 2 {
      chosen.push_unique(arms)
    }
  }

  chosen
}

// Whether a family has a color for this floret. A ribbon has none where its florets don't touch.
pub spec fn offers_color(coloring: Coloring, floret: Size, cell: Polygon) -> Bool {
  coloring.color_of(floret) is not none
    and if coloring.cycle.has(none) {
      any side in cell.sides {
        side.neighbor is some(other)
          and (other == floret + coloring.arms or other == floret - coloring.arms)
      }
    }
}

// Ribbons lie over a family with no gaps. Between two of a kind, the closer packed is on top.
pub spec fn lies_over(first: Coloring, second: Coloring, floret: Size, design: Design) -> Bool {
  if first.cycle.has(none) != second.cycle.has(none) { return first.cycle.has(none) }
  design.spacing_along_arm(floret, first.arms) < design.spacing_along_arm(floret, second.arms)
}

// Returns each floret's color, which is `ground` where no family gives it one.
pub fn paint(
  design: Design,
  cells: [Polygon],
  colorings: [Coloring],
  ground: Color,
) -> List<Color> {
  claim result.size == cells.size

  // A floret that any family offers a color gets one from the family on top. It's the color at its
  // arm's place in a cycle that divides the arms. Only the other florets get the ground.
  claim every floret, color in result {
    if any coloring in colorings { offers_color(coloring, floret, cells[floret]) } {
      any top in colorings {
        is_on_top(top, colorings, floret, cells[floret], design)
          and top.arms % top.cycle.size == 0
          and top.cycle[top.place_of(floret) % top.cycle.size] == color
      }
    } else {
      color == ground
    }
  }

  // An arm never changes color along its length, unless it's a ribbon or another family crosses it.
  claim if colorings is [only] and not only.cycle.has(none) {
    every floret in only.arms..result.size { result[floret] == result[floret - only.arms] }
  } by {
    prove every floret in colorings[0].arms..result.size {
      colorings[0].color_of(floret) == colorings[0].color_of(floret - colorings[0].arms)
    } by {
      cycles.arm_has_one_color(colorings[0], floret, floret - colorings[0].arms)
    }
  }

  List.filled_by(
    cells.size,
    floret => color_of(floret, cells[floret], design, colorings) else ground,
  )
}

// Whether this family offers the floret a color, and none that lies over it does.
pub spec fn is_on_top(
  top: Coloring,
  colorings: [Coloring],
  floret: Size,
  cell: Polygon,
  design: Design,
) -> Bool {
  offers_color(top, floret, cell) and every other in colorings {
    not (offers_color(other, floret, cell) and lies_over(other, top, floret, design))
  }
}

// Ribbons lie on top. After that, the family whose arm is packed most closely wins, since that's
// the one that the eye follows.
fn color_of(floret: Size, cell: Polygon, design: Design, colorings: [Coloring]) -> Color? {
  claim (result is not none) == any coloring in colorings { offers_color(coloring, floret, cell) }

  // A floret's color is that of its own arm, in the family on top.
  claim if result is not none {
    any top in colorings {
      is_on_top(top, colorings, floret, cell, design) and top.color_of(floret) == result
    }
  }

  var color: Color? = none, best = (true, F64.infinity())
  spec var top_at = 0
  for at, coloring in colorings {
    invariant (color is none)
      == every other in colorings[..at] { not offers_color(other, floret, cell) }
    invariant if color is not none {
      0 <= top_at < at
        and is_on_top(colorings[top_at], colorings[..at], floret, cell, design)
        and colorings[top_at].color_of(floret) == color
        and best.0 == not colorings[top_at].cycle.has(none)
        and identical(best.1, design.spacing_along_arm(floret, colorings[top_at].arms))
    }

    offered = coloring.color_of(floret) else continue

    // A ribbon ends where its florets stop touching, or it would break up into stray dots.
    if coloring.is_ribbons and not touches_own_arm(floret, cell, coloring.arms) { continue }
    rank = (not coloring.is_ribbons, design.spacing_along_arm(floret, coloring.arms))
    if color is none or rank < best {
      color = offered
      best = rank
      spec top_at = at
    }
  }

  color
}

fn touches_own_arm(floret: Size, cell: Polygon, arms: ArmCount) -> Bool {
  cell.sides.any(side => side.neighbor is some(other) and (other - floret).abs() == arms)
}
