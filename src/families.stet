// Discovers spiral families from the cells alone. If florets i and i + n are neighbors, they're on
// an arm that goes on through i + 2n, and there's one such arm for each remainder of n.
import ./polygon { Polygon }

pub type ArmCount = Size where it >= 1

// `share` is this family's part of all the border that was surveyed, from 0 to 1.
pub data Family { arms: ArmCount, share: F64 }

// Whether one of these florets shares a border with the floret that's `difference` before it.
pub spec fn is_neighbor_difference(
  cells: [Polygon],
  first: Int,
  end: Int,
  difference: Int,
) -> Bool {
  any floret in first..end {
    0 <= floret < cells.size and any side in cells[floret].sides {
      side.neighbor is some(neighbor) and floret - neighbor == difference
    }
  }
}

// Whether there's a family for each border between one of these florets and an earlier one.
pub spec fn has_every_difference(cells: [Polygon], first: Int, end: Int, found: [Family]) -> Bool {
  every floret in first..end {
    0 <= floret < cells.size and every side in cells[floret].sides {
      if side.neighbor is some(neighbor) and neighbor < floret {
        any family in found { family.arms == floret - neighbor }
      }
    }
  }
}

pub spec fn is_each_listed_once(found: [Family]) -> Bool {
  every at, family in found {
    every other in 0..at { found[other].arms != family.arms }
  }
}

// Returns the families among the florets `first..end`, strongest first. A border is counted for the
// later of its two florets. `cells` says who is a neighbor, and `measured`, which has a cell for
// each of just those florets, says how long their borders are.
pub fn survey(cells: [Polygon], first: Size, end: Size, measured: [Polygon]) -> List<Family> {
  require first <= end <= cells.size
  require measured.size == end - first

  // No spiral count is made up.
  claim every family in result { is_neighbor_difference(cells, first, end, family.arms) }

  // None is left out, and none is listed twice.
  claim has_every_difference(cells, first, end, result)
  claim is_each_listed_once(result)

  var borders = Map<ArmCount, F64>(), total = 0.0
  for floret in first..end {
    for side in cells[floret].sides {
      neighbor = side.neighbor else continue
      if neighbor >= floret { continue }
      length = measured[floret - first].border_with(neighbor)
      borders.get_or_insert(floret - neighbor, 0.0) += length
      total += length
    }
  }

  found = borders.map((arms, length) => Family { arms, share: length / total })
  found.sorted_by(family => -family.share)
}
