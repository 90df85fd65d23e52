// Divides the head into rings, and decides which spiral families dominate each.
import math { tau }
import ./cells as voronoi
import ./families { ArmCount, Family }
import ./growth { Design }
import ./polygon { Polygon }

// Below this share of a ring's borders, the eye doesn't follow a family. So where the florets lie
// on rays, only the rays are counted, and not the slivers by which one ray meets the next.
const least_dominant_share = 0.1

// The rim changes the cells for no more than this many rings inside it.
const rings_near_rim = 4.0

// A ring holds the florets `first..end`. Its families are in order, strongest first.
pub data Ring { first: Size, end: Size, families: List<Family> }

pub fn find(design: Design, cells: [Polygon]) -> List<Ring> {
  require cells.size == design.florets

  // Every floret is in exactly one ring.
  claim result.size > 0 and result[0].first == 0 and result[result.size - 1].end == cells.size
  claim every ring in result { ring.first < ring.end }
  claim every at in 1..result.size { result[at].first == result[at - 1].end }

  // A ring's counts come from the neighbors of its own florets.
  claim every ring in result {
    every family in ring.families {
      families.is_neighbor_difference(cells, ring.first, ring.end, family.arms)
    }
  }

  // A ring has every one of those counts, once.
  claim every ring in result {
    families.has_every_difference(cells, ring.first, ring.end, ring.families)
      and families.is_each_listed_once(ring.families)
  }

  // The outermost cells spread into the room that later florets would take, which lengthens the
  // borders of a family that's fading. So near the rim, they're measured as if the head grew on.
  depth = florets_near_rim(design)
  outer = cells.size - depth
  grown = voronoi.find_some(design.place_florets_and(depth), outer, cells.size)
  var rings = List<Ring>(), first: Size = 0
  while first < cells.size {
    end = end_of_ring(design, first)
    measured = if first >= outer { grown[first - outer..end - outer] } else { cells[first..end] }
    rings.push(Ring { first, end, families: families.survey(cells, first, end, measured) })
    first = end
  }

  rings
}

fn florets_near_rim(design: Design) -> Size {
  claim result <= design.florets

  florets_per_ring = tau / design.width_of(design.florets - 1)
  (rings_near_rim * florets_per_ring).to_int_clamped(1, design.florets)
}

// A ring is as wide as its narrowest floret. It takes all that's left, if that's under one and a
// half such widths.
fn end_of_ring(design: Design, first: Size) -> Size {
  require first < design.florets
  claim first < result <= design.florets

  inner = design.radius_around(F64(first))
  if 1.0 - inner < 1.5 * design.narrowest_width(first, design.florets - 1) { return design.florets }

  // The rim is too far, so the last floret is left out, even if its center is near enough. That
  // only matters in a head of two florets with a growth of about 6.1 to 8.3. There both centers are
  // within the first one's width, but a ring that held both would be up to 1.72 widths wide.
  var end = first + 1
  while end < design.florets - 1
      and design.radius_around(F64(end) + 0.5) < inner + design.narrowest_width(first, end) {
    end += 1
  }

  end
}

// Returns the counts of at most two families, the stronger first.
pub fn Ring.dominant(self) -> List<ArmCount> {
  claim every arms in result {
    any family in @families { family.arms == arms }
  }

  // They're the first in the ring's order, and a ring that has any family has a dominant one.
  claim min(@families.size, 1) <= result.size <= min(@families.size, 2)
  claim every at, arms in result { arms == @families[at].arms }

  strongest = @families.first_items(2)
  if strongest is [leader, second] and second.share < least_dominant_share { return [leader.arms] }
  strongest.map(family => family.arms)
}

// Returns the counts of the families that dominate some ring, smallest first.
pub fn dominant_families(all_rings: [Ring]) -> List<ArmCount> {
  claim every arms: ArmCount {
    result.has(arms) == any ring in all_rings { ring.dominant().has(arms) }
  }

  claim every at, arms in result { not result[..at].has(arms) }

  var dominant = all_rings.flat_map(ring => ring.dominant()).sorted()
  dominant.dedup()
  dominant
}
