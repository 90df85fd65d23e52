import ./cells
import ./helpers { Sample }

// Returns the point that each of a path's commands ends at, in a head of radius 1.
fn points_of(path: Str) -> List<Point> {
  commands = ascii_set("MLAZ")
  path.split_in(commands).filter(part => not part.is_empty()).map(part => {
    [x, y] = part.words().filter_map(word => word.to_float()).last_items(2) else panic("no point")
    Point { x, y }.times(1.0 / head_radius)
  })
}

test "as it's written, each outline stays inside its cell and the rim" (sample: Sample) {
  set_time_limit(120s)
  all_cells = cells.find(sample.design().place_florets())
  for scale in scales.fit(all_cells, List.filled(all_cells.size, colors.rgb(0, 0, 0))) {
    points = points_of(outline(scale))
    expect points.size == 2 * scale.core.sides.size
    for point in points {
      expect point.length() < 1.0001
      expect all_cells[scale.floret].sides.all(wall => wall.height_of(point) < -scale.margin / 2.0)
    }
  }
}
