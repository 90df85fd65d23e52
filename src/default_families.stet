// Chooses the families to color when the jeweler selects none.
import ./families { ArmCount }
import ./rings { Ring }

// Returns the leading families. If one would need a seam, the even families replace them all, since
// those never do. With no even family, the leading ones stay, and are refused later.
pub fn choose(all_rings: [Ring], needs_seam: fn(ArmCount) -> Bool) -> List<ArmCount> {
  // Each is a family of this head, and is chosen once.
  claim every arms in result {
    any ring in all_rings {
      any family in ring.families { family.arms == arms }
    }
  }

  claim every at, arms in result { not result[..at].has(arms) }

  // No odd family needs a seam, unless there's no even one.
  claim every arms in result {
    if arms % 2 == 1 and needs_seam(arms) {
      result == leading(all_rings) and even(all_rings).is_empty()
    }
  }

  leaders = leading(all_rings)
  if not leaders.any(arms => needs_seam(arms)) { return leaders }
  stand_ins = even(all_rings)
  if stand_ins.is_empty() { leaders } else { stand_ins }
}

// Returns, from the center outward, each family that leads in two rings or more, and the one that
// leads at the rim. A family of one arm gives just one color, so the next stands in for it if there
// is one.
pub fn leading(all_rings: [Ring]) -> List<ArmCount> {
  // Each is dominant in some ring, and is chosen once.
  claim every arms in result {
    any ring in all_rings { ring.dominant().has(arms) }
  }

  claim every at, arms in result { not result[..at].has(arms) }

  // If the head has any family, one is chosen.
  claim if all_rings.any(ring => ring.families.size > 0) { result.size > 0 }

  leaders = all_rings.filter_map(ring => {
    dominant = ring.dominant()
    if dominant is [1, second] { second } else { dominant.first() }
  })

  var chosen = List<ArmCount>()
  for at, arms in leaders {
    if at + 1 == leaders.size or leaders.count(other => other == arms) >= 2 {
      chosen.push_unique(arms)
    }
  }

  chosen
}

// Returns the families that dominate some ring and have an even number of arms, smallest first.
pub fn even(all_rings: [Ring]) -> List<ArmCount> {
  claim every arms: ArmCount {
    result.has(arms) == (arms % 2 == 0 and any ring in all_rings { ring.dominant().has(arms) })
  }

  claim every at, arms in result { not result[..at].has(arms) }

  rings.dominant_families(all_rings).filter(arms => arms % 2 == 0)
}
