import colors
import ./helpers { Job, black_scales, cells_of, distance_to_outline }
import ./polygon { Side }
import ./viewer

// Reads the outline back as it's written in millimeters, and in the picture's units.
fn expect_exact(scale: Scale, diameter: Diameter) {
  millimeters = piece.head_radius_mm(diameter)
  for unit in [millimeters, 1000.0] {
    for point in viewer.trace_path(path(scale, unit, exact_places(scale, unit, diameter))) {
      error = (distance_to_outline(scale.core, point.times(1.0 / unit)) - scale.rounding).abs()
      expect error * millimeters < 0.0005 and error < scale.margin / 20.0
    }
  }
}

test "all along its arcs, an exact outline is within half of 0.001 mm of its scale" (job: Job) {
  set_time_limit(120s)
  for scale in black_scales(cells_of(job.sample.design())) { expect_exact(scale, job.diameter()) }
}

test "so is one round the tip of a wedge, where an arc is almost a half circle" {
  taper = each(1e-2, 1e-3, 1e-4, 1e-6, 1e-9)
  for step in 0..50 {
    direction = F64(step) * 0.0173
    tip = geometry.toward(direction).times(0.1)
    var core = polygon.around_unit_circle(4)
    for turn in [0.25 - taper, taper - 0.25] {
      core.cut(Side { start: tip, normal: geometry.toward(direction + turn), neighbor: none })
    }

    scale = Scale { floret: 0, core, rounding: 0.1, margin: 0.1, color: colors.rgb(0, 0, 0) }
    expect_exact(scale, 100.0)
  }
}
