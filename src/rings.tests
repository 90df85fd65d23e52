import ./cells
import ./helpers { Sample, design }

fn rings_of(head: Design) -> List<Ring> { find(head, cells.find(head.place_florets())) }

// Returns each set of dominant counts once, from floret 30 outward.
fn counts_outward(head: Design) -> List<List<ArmCount>> {
  var counts = rings_of(head).filter(ring => ring.first >= 30).map(ring => ring.dominant().sorted())
  counts.dedup()
  counts
}

test "the golden angle climbs through the Fibonacci numbers" {
  expect counts_outward(design(1_000, "golden", 1.0)) == [[13, 21], [21, 34], [34, 55], [55, 89]]
}

test "the Lucas angle climbs through the Lucas numbers" {
  expect counts_outward(design(1_000, "lucas", 1.0)) == [[11, 18], [18, 29], [29, 47], [47, 76]]
}

test "an angle of 151.14 degrees has the series 2, 5, 7, 12, 19" {
  expect counts_outward(design(1_000, "151.14", 1.0)) == [[12, 19], [19, 31], [31, 50], [50, 81]]
}

test "a simple fraction of a turn ends in as many rays as its denominator" {
  (turn, rays) = each(("0", 1), ("180", 2), ("120", 3), ("3/8turn", 8), ("5/13turn", 13))
  expect counts_outward(design(1_000, turn, 1.0)).last() == [rays]
}

test "one floret has no families" {
  expect rings_of(design(1, "golden", 1.0)) == [Ring { first: 0, end: 1, families: [] }]
}

test "a ring has all its florets' index differences, strongest first" (sample: Sample) {
  all_cells = cells.find(sample.design().place_florets())
  for ring in find(sample.design(), all_cells) {
    var differences = Set<Int>()
    for floret in ring.first..ring.end {
      for side in all_cells[floret].sides {
        if side.neighbor is some(other) and other < floret { differences.add(floret - other) }
      }
    }

    expect ring.families.map(family => Int(family.arms)).sorted() == differences.keys().sorted()
    for at in 1..ring.families.size {
      expect ring.families[at - 1].share >= ring.families[at].share
    }
  }
}
