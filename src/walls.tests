import ./helpers { Job, all_black, cells_of, design, widest_circle }

fn fit_plain(all_cells: [Polygon], cut: Cut, diameter: Diameter) -> List<Scale> {
  fit(all_cells, all_black(all_cells.size), cut, diameter)
}

test "a slow model finds the same cramped florets, and the same diameter that would do" (job: Job) {
  set_time_limit(120s)
  all_cells = cells_of(job.sample.design())
  cut = Cut { wall: job.wall(), cutter: job.cutter() }
  widths = all_cells.map(cell => widest_circle(cell) * job.diameter() * 50.0 / 109.0)
  cramped = widths.count(width => width < cut.wall + cut.cutter + 1e-9)
  _ = fit_plain(all_cells, cut, job.diameter()) catch refusal {
    expect refusal.cramped == cramped and refusal.florets == all_cells.size and cramped > 0
    narrowest = widths.min() else panic("there's a floret")
    enough = (job.diameter() * (cut.wall + cut.cutter + 1e-9) / narrowest).floor() + 1.0
    expect refusal.enough == enough.to_int(1, 1000)
    return
  }

  expect cramped == 0
}

// One floret's cell is the whole head, which is 100/109 of the diameter.
test "a circle that fits exactly has no room, and a slightly smaller one has" {
  (diameter, wall, cutter) =
    each((1.09, 0.5, 0.5), (10.9, 5.0, 5.0), (3.27, 0.3, 2.7), (21.8, 10.0, 10.0), (7.63, 6.9, 0.1))
  all_cells = cells_of(design(1, "golden", 1.0))
  expect fit_plain(all_cells, Cut { wall, cutter }, diameter) fails NoRoom { cramped: 1, .. }
  expect fit_plain(all_cells, Cut { wall: wall - 1e-8, cutter }, diameter) succeeds
}

// The first head's cells shrink toward the rim, and the second's grow.
test "the diameter that's suggested is accepted, and a millimeter less isn't" {
  all_cells = cells_of(design(3_000, "golden", each(0.1, 10.0)))
  cut = Cut { wall: 0.3, cutter: 0.5 }
  whole = cut.smallest_diameter(all_cells) else panic("some diameter will do")
  expect fit_plain(all_cells, cut, F64(whole)) succeeds
  expect fit_plain(all_cells, cut, F64(whole - 1)) fails NoRoom { .. }
}

test "a diameter of 1000 is suggested, and one of 1001 isn't" {
  (needed, enough) = each<(F64, Int?)>((0.5, 1), (999.5, 1000), (1000.5, none))
  cell = polygon.around_unit_circle(4).inset(1.0 - 0.109 / needed)
  expect Cut { wall: 0.05, cutter: 0.05 }.smallest_diameter([cell]) == enough
}

test "in a square cell, a scale is a square with the cutter's corners" {
  [scale] = fit_plain([polygon.around_unit_circle(4)], Cut { wall: 2.0, cutter: 8.0 }, 109.0)
    else panic("one cell has one scale")

  // The cell is 100 mm wide, and the cutter's center stays 1 + 4 mm from each side.
  expect scale.core.sides.size == 4 and (scale.core.area() * 2500.0).is_near(90.0 * 90.0, 1e-6)
  expect (scale.rounding * 50.0).is_near(4.0, 1e-12) and (scale.margin * 50.0).is_near(1.0, 1e-12)
}
