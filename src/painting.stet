// Decides which family colors each floret.
import colors { Color }
import ./cycles { Coloring }
import ./families { ArmCount }
import ./growth { Design }
import ./polygon { Polygon }
import ./rings { Ring }

// Returns the families to color when none is selected, from the center outward: each that leads in
// two rings or more, and the one that leads at the rim. A family of one arm gives just one color,
// so the next stands in for it if there is one.
pub fn leading_families(all_rings: [Ring]) -> List<ArmCount> {
  // Each is dominant in some ring, and is chosen once.
  claim every arms in result {
    any ring in all_rings { ring.dominant().has(arms) }
  }

  claim every at, arms in result { not result[..at].has(arms) }

  // If the head has any family, one is chosen.
  claim if all_rings.any(ring => ring.families.size > 0) { result.size > 0 }

  leaders = all_rings.filter_map(ring => {
    dominant = ring.dominant()
    if dominant is [1, second] { second } else { dominant.first() }
  })

  var chosen = List<ArmCount>()
  for at, arms in leaders {
    if at + 1 == leaders.size or leaders.count(other => other == arms) >= 2 {
      chosen.push_unique(arms)
    }
  }

  chosen
}

// Returns each floret's color, which is `ground` where no family gives it one.
pub fn paint(
  design: Design,
  cells: [Polygon],
  colorings: [Coloring],
  ground: Color,
) -> List<Color> {
  claim result.size == cells.size

  List.filled_by(
    cells.size,
    floret => color_of(floret, cells[floret], design, colorings) else ground,
  )
}

// Ribbons lie on top. After that, the family whose arm is packed most closely wins, since that's
// the one that the eye follows.
fn color_of(floret: Size, cell: Polygon, design: Design, colorings: [Coloring]) -> Color? {
  // A floret's color is that of its own arm, in one of the families.
  claim if result is not none {
    any coloring in colorings { coloring.color_of(floret) == result }
  }

  var color: Color? = none, best = (true, F64.infinity())
  for coloring in colorings {
    offered = coloring.color_of(floret) else continue

    // A ribbon ends where its florets stop touching, or it would break up into stray dots.
    if coloring.is_ribbons() and not touches_own_arm(floret, cell, coloring.arms) { continue }
    rank = (not coloring.is_ribbons(), design.spacing_along_arm(floret, coloring.arms))
    if rank < best {
      color = offered
      best = rank
    }
  }

  color
}

fn touches_own_arm(floret: Size, cell: Polygon, arms: ArmCount) -> Bool {
  cell.sides.any(side => side.neighbor is some(other) and (other - floret).abs() == arms)
}
