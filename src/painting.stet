// Decides which family colors each floret.
import colors { Color }
import ./cycles { Coloring }
import ./families { ArmCount }
import ./growth { Design }
import ./rings { Ring }

// Returns the families to color when none is selected, from the center outward: each that leads in
// two rings or more, and the one that leads at the rim. A family of one arm gives just one color,
// so the next stands in for it if there is one.
pub fn leading_families(all_rings: [Ring]) -> List<ArmCount> {
  leaders = all_rings.filter_map(ring => {
    dominant = ring.dominant()
    if dominant is [1, second] { second } else { dominant.first() }
  })

  var chosen = List<ArmCount>()
  for at, arms in leaders {
    if at + 1 == leaders.size or leaders.count(other => other == arms) >= 2 {
      chosen.push_unique(arms)
    }
  }

  chosen
}

// Returns each floret's color. Of the families that cross there, the one whose arm is packed most
// closely wins, since that's the one that the eye follows.
pub fn paint(design: Design, colorings: [Coloring], ground: Color) -> List<Color> {
  claim result.size == design.florets

  List.filled_by(design.florets, floret => color_of(floret, design, colorings) else ground)
}

fn color_of(floret: Size, design: Design, colorings: [Coloring]) -> Color? {
  closest = try colorings.min_by(coloring => design.spacing_along_arm(floret, coloring.arms))
  closest.color_of(floret)
}
