// Decides which family colors each floret.
import colors { Color }
import ./cycles { Coloring }
import ./families { ArmCount }
import ./growth { Design }
import ./polygon { Polygon }

// Whether a family has a color for this floret. A ribbon has none where its florets don't touch.
pub spec fn offers_color(coloring: Coloring, floret: Size, cell: Polygon) -> Bool {
  coloring.color_of(floret) is not none
    and if coloring.cycle.has(none) {
      any side in cell.sides {
        side.neighbor is some(other)
          and (other == floret + coloring.arms or other == floret - coloring.arms)
      }
    }
}

// Ribbons lie over a family with no gaps. Between two of a kind, the closer packed is on top.
pub spec fn lies_over(first: Coloring, second: Coloring, floret: Size, design: Design) -> Bool {
  if first.cycle.has(none) != second.cycle.has(none) { return first.cycle.has(none) }
  design.spacing_along_arm(floret, first.arms) < design.spacing_along_arm(floret, second.arms)
}

// A floret's color, and the family that it's from. The ground is from none.
pub data Paint { color: Color, family: ArmCount? }

// Returns each floret's paint, which is `ground` where no family gives it a color.
pub fn paint(
  design: Design,
  cells: [Polygon],
  colorings: [Coloring],
  ground: Color,
) -> List<Paint> {
  claim result.size == cells.size

  // A floret that any family offers a color gets one from the family on top. It's the color at its
  // arm's place in a cycle that divides the arms. Only the other florets get the ground.
  claim every floret, given in result {
    if any coloring in colorings { offers_color(coloring, floret, cells[floret]) } {
      any top in colorings {
        is_on_top(top, colorings, floret, cells[floret], design)
          and top.arms % top.cycle.size == 0
          and top.cycle[top.place_of(floret) % top.cycle.size] == given.color
          and given.family == top.arms
      }
    } else {
      given.color == ground and given.family is none
    }
  }

  // An arm never changes color along its length, unless it's a ribbon or another family crosses it.
  claim if colorings is [only] and not only.cycle.has(none) {
    every floret in only.arms..result.size { result[floret] == result[floret - only.arms] }
  } by {
    prove every floret in colorings[0].arms..result.size {
      colorings[0].color_of(floret) == colorings[0].color_of(floret - colorings[0].arms)
    } by {
      cycles.arm_has_one_color(colorings[0], floret, floret - colorings[0].arms)
    }
  }

  bare = Paint { color: ground, family: none }
  List.filled_by(cells.size, floret => paint_of(floret, cells[floret], design, colorings) else bare)
}

// Whether this family offers the floret a color, and none that lies over it does.
pub spec fn is_on_top(
  top: Coloring,
  colorings: [Coloring],
  floret: Size,
  cell: Polygon,
  design: Design,
) -> Bool {
  offers_color(top, floret, cell) and every other in colorings {
    not (offers_color(other, floret, cell) and lies_over(other, top, floret, design))
  }
}

// Ribbons lie on top. After that, the family whose arm is packed most closely wins, since that's
// the one that the eye follows.
fn paint_of(floret: Size, cell: Polygon, design: Design, colorings: [Coloring]) -> Paint? {
  claim (result is not none) == any coloring in colorings { offers_color(coloring, floret, cell) }

  // A floret's color is that of its own arm, in the family on top.
  claim if result is some(Paint { color, family }) {
    any top in colorings {
      is_on_top(top, colorings, floret, cell, design)
        and top.color_of(floret) == color
        and family == top.arms
    }
  }

  var chosen: Paint? = none, best = (true, F64.infinity())
  spec var top_at = 0
  for at, coloring in colorings {
    invariant (chosen is none)
      == every other in colorings[..at] { not offers_color(other, floret, cell) }
    invariant if chosen is some(Paint { color, family }) {
      0 <= top_at < at
        and is_on_top(colorings[top_at], colorings[..at], floret, cell, design)
        and colorings[top_at].color_of(floret) == color
        and family == colorings[top_at].arms
        and best.0 == not colorings[top_at].cycle.has(none)
        and identical(best.1, design.spacing_along_arm(floret, colorings[top_at].arms))
    }

    offered = coloring.color_of(floret) else continue

    // A ribbon ends where its florets stop touching, or it would break up into stray dots.
    if coloring.is_ribbons and not touches_own_arm(floret, cell, coloring.arms) { continue }
    rank = (not coloring.is_ribbons, design.spacing_along_arm(floret, coloring.arms))
    if chosen is none or rank < best {
      chosen = Paint { color: offered, family: coloring.arms }
      best = rank
      spec top_at = at
    }
  }

  chosen
}

fn touches_own_arm(floret: Size, cell: Polygon, arms: ArmCount) -> Bool {
  cell.sides.any(side => side.neighbor is some(other) and (other - floret).abs() == arms)
}

// Returns the colorings that no floret takes its color from, in their order.
pub fn hidden(colorings: [Coloring], painted: [Paint]) -> List<Coloring> {
  // A family either colors a floret or is hidden, and never both.
  claim every coloring in colorings {
    result.has(coloring) != any floret in painted { floret.family == coloring.arms }
  }

  claim every coloring in result { colorings.has(coloring) }

  colorings.filter(coloring => not painted.any(floret => floret.family == coloring.arms))
}
