import ./cells
import ./helpers { Sample, design }

fn expect_scales_fit(all_cells: [Polygon]) {
  for floret, scale in fit(all_cells, List.filled(all_cells.size, colors.rgb(0, 0, 0))) {
    expect scale.core.sides.size >= 3 and scale.margin > 0.0
    for wall in all_cells[floret].sides {
      for corner in scale.core.sides {
        expect wall.height_of(corner.start) + scale.rounding < -0.99 * scale.margin
      }
    }
  }
}

test "each scale is inside its own cell, with a margin" (sample: Sample) {
  expect_scales_fit(cells.find(sample.design().place_florets()))
}

test "even the slivers along a ray get scales" {
  expect_scales_fit(cells.find(design(3_000, each("0", "45"), each(0.1, 10.0)).place_florets()))
}
