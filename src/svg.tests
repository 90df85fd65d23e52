import ./cycles
import ./geometry { Point }
import ./helpers { Sample, black_scales, cells_of, design, distance_to_outline }
import ./painting
import ./polygon
import ./viewer

const plain = Mount { metal: white, diameter: none }

// Returns the point that each of a path's commands ends at, in a head of radius 1.
fn points_of(path: Str) -> List<Point> {
  commands = ascii_set("MLAZ")
  path.split_in(commands).filter(part => not part.is_empty()).map(part => {
    [x, y] = part.words().filter_map(word => word.to_float()).last_items(2) else panic("no point")
    Point { x, y }.times(1.0 / zoom)
  })
}

test "as it's written, each outline stays inside its cell and the rim" (sample: Sample) {
  set_time_limit(120s)
  all_cells = cells_of(sample.design())
  for scale in black_scales(all_cells) {
    points = points_of(outline(scale, plain))
    expect points.size == 2 * scale.core.sides.size
    for point in points {
      expect point.length() < 1.0001
      expect all_cells[scale.floret].sides.all(wall => wall.height_of(point) < -scale.margin / 2.0)
    }
  }
}

// An arc of nearly half a circle is the least exact, since a small error in its ends moves its
// center a long way.
test "all along its arcs, an outline keeps the same distance from its core" (sample: Sample) {
  set_time_limit(120s)
  for scale in black_scales(cells_of(sample.design())) {
    for point in viewer.trace_path(outline(scale, plain)) {
      distance = distance_to_outline(scale.core, point.times(1.0 / zoom))
      expect distance.is_near(scale.rounding, 0.8 * scale.margin)
    }
  }
}

test "a square core is drawn as four quarter circles" {
  core = polygon.around_unit_circle(4).inset(0.5)
  scale = Scale { floret: 0, core, rounding: 0.1, margin: 0.05, color: black }
  expect outline(scale, plain)
    == "M778 -71A100 100 0 0 1 778 71L71 778A100 100 0 0 1 -71 778"
      + "L-778 71A100 100 0 0 1 -778 -71L-71 -778A100 100 0 0 1 71 -778Z"
}

// If anything went through the whole cycle for each floret, this would run out of steps.
test "a cycle as long as the head is large doesn't slow the picture, with or without a gap" {
  count = 100_000
  head = design(count, "1/{count}turn", 1.0)
  var cycle = List.filled_by<Color?>(count, at => {
    colors.rgb(u8(at / 65_536), u8(at / 256 % 256), u8(at % 256))
  })

  if each<Size?>(none, count - 1) is some(gap) { cycle[gap] = none }
  coloring = cycles.fit(cycle, count, head.angle) else panic("it fits")
  all_cells = List.filled(count, polygon.around_unit_circle(3))
  painted = painting.paint(head, all_cells, [coloring], black).map(paint => paint.color)
  drawn = picture(scales.fit(all_cells, painted), plain).xml()
  expect drawn.count("id=\"floret-") == count
}
