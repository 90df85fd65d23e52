// The picture has one fitted shape for each floret, in a mount.
import server/scenarios { run_command }
import ../growth { Design }
import ../helpers { Sample, cells_of, design }
import ../main { floret_colors, make_output, options_for, with_tool }
import ../viewer

test "every floret is in the picture exactly once" with scenarios {
  count = each(1, 2, 3, 60)
  turn = each("golden", "0", "90", "180", "1")
  with_tool(() => {
    picture = run_command("-n {count} -a {turn}").stdout
    expect picture.count("id=\"floret-") == count
    for floret in 0..count { expect picture.count("id=\"floret-{floret}\"") == 1 }
  })
}

// Checks that the picture has one shape for each floret, which fills most of that floret's cell and
// keeps inside it. The cells don't overlap, so neither do the shapes.
fn expect_fitted_shapes(picture: Str, head: Design) {
  view = viewer.read(picture)
  bed = view.disks.min() else panic("the scales have a bed")
  expect view.disks.all(radius => radius <= view.reach)
  expect view.shapes.size == head.florets
  for floret, cell in cells_of(head) {
    shape = view.shapes[floret]
    expect shape.id == "floret-{floret}"
    drawn = viewer.trace_path(shape.path)
    expect drawn.all(point => point.length() < bed)
    points = drawn.map(point => point.times(1.0 / 1000.0))
    expect points.all(point => cell.sides.all(wall => wall.height_of(point) < 0.0))

    // The worst cell is a tapering sliver. Its thin end is too narrow for the round corners, which
    // leaves a scale with 53% of it.
    expect viewer.area_inside(points) > 0.5 * cell.area()
  }
}

test "each floret is drawn as a shape that fits its own cell" (sample: Sample) {
  set_time_limit(120s)
  head = sample.design()
  expect_fitted_shapes(make_output(options_for(head)).text, head)
}

test "the shapes fit in the default picture, and in slivers" with scenarios {
  set_time_limit(120s)
  (arguments, head) = each(
    ("", design(800, "golden", 1.8)),
    ("-n 10 -a 0.01 -g 0.1", design(10, "0.01", 0.1)),
    ("-n 500 -a 0 -g 0.1", design(500, "0", 0.1)),
    ("-n 500 -a 45 -g 10", design(500, "45", 10.0)),
  )
  with_tool(() => expect_fitted_shapes(run_command(arguments).stdout, head))
}

test "the mount has the given metal and size, and each enamel that's used is defined"
    with scenarios {
  with_tool(() => {
    picture =
      run_command("-n 60 --arms 21:red,-,- --ground navy --metal silver --diameter 42.5").stdout
    expect picture.contains("width=\"42.5mm\" height=\"42.5mm\"") and picture.contains("#c0c0c0")
    expect Set.of(floret_colors(picture)).keys().sorted() == ["000080", "ff0000"]
    for color in floret_colors(picture) { expect picture.count("id=\"enamel-{color}\"") == 1 }
    for option in ["--diameter 0", "--diameter inf", "--metal transparent", "--ground tael"] {
      expect run_command(option).exit_code == 2
    }
  })
}
