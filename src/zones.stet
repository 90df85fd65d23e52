// Groups rings into zones that have the same dominant families, and finds where one count gives way
// to another.
import ./families { ArmCount }
import ./rings { Ring }

// A ring is still contested while the weaker rival has this much of the stronger one's border.
const contested_ratio = 0.75

// The florets `first..end`, whose dominant counts are in ascending order.
pub data Zone { first: Size, end: Size, dominant: List<ArmCount> }

// The florets `first..end`, which reach into the zones on both sides. Either list may be empty,
// where a family fades with no successor or rises with no rival.
pub data Transition { first: Size, end: Size, leaving: List<ArmCount>, arriving: List<ArmCount> }

pub fn find(all_rings: [Ring]) -> List<Zone> {
  // A zone's counts are the dominant ones of the ring that it starts with.
  claim every zone in result {
    any ring in all_rings {
      ring.first == zone.first and zone.dominant == ring.dominant().sorted()
    }
  }

  // No ring's dominant counts are left out.
  claim every ring in all_rings {
    any zone in result { zone.dominant == ring.dominant().sorted() }
  }

  var zones = List<Zone>()
  for ring in all_rings {
    dominant = ring.dominant().sorted()
    if edit zones.last() is some(zone) and zone.dominant == dominant {
      zone.end = ring.end
    } else {
      zones.push(Zone { first: ring.first, end: ring.end, dominant })
    }
  }

  zones
}

// A transition has the ring on each side of the boundary between two consecutive zones, and goes on
// through those zones for as long as the rings are contested.
pub fn transition(all_rings: [Ring], inner: Zone, outer: Zone) -> Transition {
  // The counts that give way and that take over are just those in which the zones differ.
  claim every arms: ArmCount {
    result.leaving.has(arms) == (inner.dominant.has(arms) and not outer.dominant.has(arms))
      and result.arriving.has(arms) == (outer.dominant.has(arms) and not inner.dominant.has(arms))
  }

  leaving = inner.dominant.filter(arms => not outer.dominant.has(arms))
  arriving = outer.dominant.filter(arms => not inner.dominant.has(arms))
  var first = inner.end, end = outer.first
  for ring in reverse all_rings {
    is_next = ring.end == first and ring.first >= inner.first
    if is_next and (first == inner.end or is_contested(ring, leaving, arriving)) {
      first = ring.first
    }
  }

  for ring in all_rings {
    is_next = ring.first == end and ring.end <= outer.end
    if is_next and (end == outer.first or is_contested(ring, leaving, arriving)) { end = ring.end }
  }

  Transition { first, end, leaving, arriving }
}

fn is_contested(ring: Ring, leaving: [ArmCount], arriving: [ArmCount]) -> Bool {
  old_share = share_of(ring, leaving)
  new_share = share_of(ring, arriving)
  min(old_share, new_share) > contested_ratio * max(old_share, new_share)
}

fn share_of(ring: Ring, counts: [ArmCount]) -> F64 {
  ring.families.filter(family => counts.has(family.arms)).sum(family => family.share)
}
