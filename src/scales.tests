import ./helpers { Sample, black_scales, cells_of, design }

fn expect_scales_fit(all_cells: [Polygon]) {
  for floret, scale in black_scales(all_cells) {
    expect scale.core.sides.size >= 3 and scale.margin > 0.0
    for wall in all_cells[floret].sides {
      for corner in scale.core.sides {
        expect wall.height_of(corner.start) + scale.rounding < -0.99 * scale.margin
      }
    }
  }
}

test "each scale is inside its own cell, with a margin" (sample: Sample) {
  expect_scales_fit(cells_of(sample.design()))
}

test "even the slivers along a ray get scales" {
  expect_scales_fit(cells_of(design(3_000, each("0", "45"), each(0.1, 10.0))))
}
