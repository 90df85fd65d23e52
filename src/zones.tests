import math { pi }
import ./families { Family }
import ./helpers { Sample, design, rings_of }

// Returns rings of ten florets, in which 8 always leads, with these shares for 5 and for 13.
fn rings_with(shares: [(F64, F64)]) -> List<Ring> {
  List.filled_by(shares.size, at => {
    (five, thirteen) = shares[at]
    found: List<Family> = [
      Family { arms: 8, share: 1.0 - five - thirteen },
      Family { arms: 5, share: five },
      Family { arms: 13, share: thirteen },
    ]

    Ring { first: at * 10, end: at * 10 + 10, families: found.sorted_by(family => -family.share) }
  })
}

test "a transition lasts while the two counts are close" {
  all_rings = rings_with([(0.4, 0.1), (0.28, 0.22), (0.26, 0.24), (0.24, 0.26), (0.1, 0.4)])
  inner = Zone { first: 0, end: 30, dominant: [5, 8] }
  outer = Zone { first: 30, end: 50, dominant: [8, 13] }
  expect find(all_rings) == [inner, outer]
  expect transition(all_rings, inner, outer)
    == Transition { first: 10, end: 40, leaving: [5], arriving: [13] }
}

test "a ring is contested only while the weaker count has over three quarters of the stronger" {
  // These shares are exact in floating point, and 0.1875 is three quarters of 0.25.
  (five_falls, end) = each((0.1875, 40), (0.1876, 50))
  (thirteen_rises, first) = each((0.1875, 20), (0.1876, 10))
  all_rings = rings_with([
    (0.4, 0.1),
    (0.25, thirteen_rises),
    (0.26, 0.24),
    (0.24, 0.26),
    (five_falls, 0.25),
    (0.1, 0.4),
  ])
  [inner, outer] = find(all_rings) else panic("there are two zones")
  expect transition(all_rings, inner, outer)
    == Transition { first, end, leaving: [5], arriving: [13] }
}

test "a transition stops at the first ring that isn't contested" {
  all_rings =
    rings_with([(0.26, 0.24), (0.4, 0.1), (0.4, 0.1), (0.1, 0.4), (0.1, 0.4), (0.24, 0.26)])
  [inner, outer] = find(all_rings) else panic("there are two zones")
  expect transition(all_rings, inner, outer)
    == Transition { first: 20, end: 40, leaving: [5], arriving: [13] }
}

test "a transition keeps to its own two zones, though the rings beyond are contested" {
  all_rings = rings_with([(0.24, 0.26), (0.26, 0.24), (0.24, 0.26), (0.26, 0.24)])
  [_, inner, outer, _] = find(all_rings) else panic("there are four zones")
  expect transition(all_rings, inner, outer)
    == Transition { first: 10, end: 30, leaving: [5], arriving: [13] }
}

test "where two counts give way at once, their shares are added" {
  found: List<Family> = [
    Family { arms: 3, share: 0.45 },
    Family { arms: 8, share: 0.26 },
    Family { arms: 13, share: 0.24 },
    Family { arms: 5, share: 0.05 },
  ]
  ring = Ring { first: 0, end: 10, families: found }
  expect is_contested(ring, [3, 5], [8, 13]) and not is_contested(ring, [3], [8])
}

test "a family can fade with no successor" {
  all_rings = rings_with([(0.3, 0.0), (0.2, 0.0), (0.05, 0.0), (0.0, 0.0)])
  zones = find(all_rings)
  expect transition(all_rings, zones[0], zones[1])
    == Transition { first: 10, end: 30, leaving: [5], arriving: [] }
}

// The families a, b and a + b are equally strong where the florets pack as regular hexagons. The
// circumference there is sqrt(a² + ab + b²) steps, which gives the number of florets inside it.
test "a sunflower's counts give way where its florets pack as regular hexagons" {
  all_rings = rings_of(design(5_000, "golden", 1.0))
  zones = find(all_rings)
  for (a, b) in [(13, 21), (21, 34), (34, 55), (55, 89), (89, 144)] {
    at = zones.find_where(zone => zone.dominant == [a, b]) else panic("{a} and {b} have no zone")
    change = transition(all_rings, zones[at], zones[at + 1])
    expect change.leaving == [a] and change.arriving == [a + b]
    expect F64(change.first)
      < F64(a * a + a * b + b * b) / (2.0 * pi * 3.0.sqrt())
      < F64(change.end)
  }
}

test "zones cover the head, and a transition straddles each boundary" (sample: Sample) {
  all_rings = rings_of(sample.design())
  zones = find(all_rings)
  expect zones[0].first == 0 and zones[zones.size - 1].end == sample.florets
  for at in 1..zones.size {
    (inner, outer) = (zones[at - 1], zones[at])
    change = transition(all_rings, inner, outer)
    expect inner.first <= change.first < inner.end and outer.first < change.end <= outer.end
    expect inner.end == outer.first
    expect change.leaving != change.arriving
  }
}
