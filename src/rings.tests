import ./cells
import ./helpers { Sample, cells_of, design, rings_of }

// Returns each set of dominant counts once, from floret 30 outward.
fn counts_outward(head: Design) -> List<List<ArmCount>> {
  var counts = rings_of(head).filter(ring => ring.first >= 30).map(ring => ring.dominant().sorted())
  counts.dedup()
  counts
}

test "the golden angle climbs through the Fibonacci numbers" {
  expect counts_outward(design(1_000, "golden", 1.0)) == [[13, 21], [21, 34], [34, 55], [55, 89]]
}

test "the Lucas angle climbs through the Lucas numbers" {
  expect counts_outward(design(1_000, "lucas", 1.0)) == [[11, 18], [18, 29], [29, 47], [47, 76]]
}

test "an angle of 151.14 degrees has the series 2, 5, 7, 12, 19" {
  expect counts_outward(design(1_000, "151.14", 1.0)) == [[12, 19], [19, 31], [31, 50], [50, 81]]
}

// A sunflower of any size up to a large brooch's.
data Sunflower { florets: SunflowerCount, is_lucas: Bool, growth_tenths: helpers.Tenths }
type SunflowerCount = Int where 30 <= it <= 1_500

fn Sunflower.design(self) -> Design {
  design(@florets, if @is_lucas { "lucas" } else { "golden" }, F64(@growth_tenths) / 10.0)
}

test "a sunflower's counts never go down toward the rim" (sunflower: Sunflower) {
  set_time_limit(120s)
  expect counts_outward(sunflower.design()).is_sorted()
}

// In a head of 15 or so, even florets beyond twice its size move a share by about a point.
test "a ring has the same shares at the rim as deep inside a larger head" (sunflower: Sunflower) {
  set_time_limit(120s)
  whole = sunflower.design()
  whole_cells = cells_of(whole)

  // This is the middle of the same head, enlarged.
  kept = whole.florets / 2
  growth = whole.growth.pow(F64(kept) / F64(whole.florets))
  for ring in rings_of(Design { ..whole, florets: kept, growth }) {
    borders = borders_of(ring, whole_cells)
    for family in ring.families {
      expect family.share.is_near(part_of(borders, family.arms), 0.02)
    }
  }
}

test "a simple fraction of a turn ends in as many rays as its denominator" {
  (turn, rays) = each(("0", 1), ("180", 2), ("120", 3), ("3/8turn", 8), ("5/13turn", 13))
  expect counts_outward(design(1_000, turn, 1.0)).last() == [rays]
}

test "one floret has no families" {
  expect rings_of(design(1, "golden", 1.0)) == [Ring { first: 0, end: 1, families: [] }]
}

test "a ring has all its florets' index differences, strongest first" (sample: Sample) {
  all_cells = cells_of(sample.design())
  for ring in find(sample.design(), all_cells) {
    var differences = Set<Int>()
    for floret in ring.first..ring.end {
      for side in all_cells[floret].sides {
        if side.neighbor is some(other) and other < floret { differences.add(floret - other) }
      }
    }

    expect ring.families.map(family => Int(family.arms)).sorted() == differences.keys().sorted()
    for at in 1..ring.families.size {
      expect ring.families[at - 1].share >= ring.families[at].share
    }
  }
}

data Border { earlier: Size, later: Size, length: F64 }

// Returns the borders between a ring's florets and earlier ones. It measures each from the other
// side, in the earlier floret's cell.
fn borders_of(ring: Ring, all_cells: [Polygon]) -> List<Border> {
  var borders = List<Border>()
  for earlier, cell in all_cells {
    for at, side in cell.sides {
      later = side.neighbor else continue
      if later > earlier and ring.first <= later < ring.end {
        borders.push(Border { earlier, later, length: cell.side_length(at) })
      }
    }
  }

  borders
}

fn part_of(borders: [Border], arms: Int) -> F64 {
  own = borders.filter(border => border.later - border.earlier == arms).sum(border => border.length)
  own / borders.sum(border => border.length)
}

test "a family's share is its part of the border between a ring's florets and earlier ones" (
  sample: Sample,
) {
  set_time_limit(120s)
  head = sample.design()
  all_cells = cells_of(head)
  depth = florets_near_rim(head)
  grown = cells.find(head.place_florets_and(depth))
  for ring in find(head, all_cells) {
    measured = if ring.first + depth >= head.florets { grown } else { all_cells }
    borders = borders_of(ring, measured).filter(border => {
      all_cells[border.later].sides.any(side => side.neighbor == border.earlier)
    })

    for family in ring.families {
      expect family.share.is_near(part_of(borders, family.arms), 1e-8)
    }
  }
}

test "the second family dominates only with a tenth of the border, and the third never does" {
  (shares, expected) = each(
    ([0.81, 0.1, 0.09], "[8, 5]"),
    ([0.82, 0.0999, 0.0801], "[8]"),
    ([0.34, 0.33, 0.33], "[8, 5]"),
    ([0.09, 0.08, 0.07], "[8]"),
  )
  found = List.filled_by(3, at => Family { arms: [8, 5, 13][at], share: shares[at] })
  expect "{Ring { first: 0, end: 10, families: found }.dominant()}" == expected
}

fn narrowest_of(head: Design, first: Size, end: Size) -> F64 {
  List.filled_by(end - first, at => head.width_of(first + at)).min() else panic("it has a floret")
}

test "a ring is as wide as its narrowest floret, and the last takes up to half a ring more" (
  sample: Sample,
) {
  head = sample.design()
  centers = head.place_florets()
  for Ring { first, end, .. } in rings_of(head) {
    inner = head.radius_around(F64(first))
    expect (end == head.florets) == (1.0 - inner < 1.5 * narrowest_of(head, first, head.florets))
    if end == head.florets { continue }
    for floret in first + 1..=end {
      is_near = centers[floret].length() - inner < narrowest_of(head, first, floret + 1)

      // A ring that took the last floret would reach the rim, which is too far.
      expect (floret < end) == (is_near and floret < head.florets - 1)
    }
  }
}

fn expect_narrow_rings(head: Design) {
  for ring in rings_of(head) {
    across = head.radius_around(F64(ring.end)) - head.radius_around(F64(ring.first))
    expect across <= 1.5 * narrowest_of(head, ring.first, ring.end)
  }
}

test "no ring is over one and a half times as wide as its narrowest floret" (sample: Sample) {
  expect_narrow_rings(sample.design())
}

// In these, one floret differs most from the next.
test "nor is any ring in the smallest heads, at any growth" {
  expect_narrow_rings(design(each(1..=8), "golden", F64(each(1..=100)) / 10.0))
}

test "two florets get a ring each, if one width holds both centers but is far from the rim" {
  expect rings_of(design(2, "golden", 7.0)).map(ring => ring.end) == [1, 2]
}
