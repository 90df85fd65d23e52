import ./helpers { Sample, design }

// A slow model. Returns the length of the line between two florets that's inside the circle of
// radius 1, and is nearer to those two than to any other.
fn model_border(centers: [Point], a: Size, b: Size) -> F64 {
  middle = centers[a].plus(centers[b]).times(0.5)
  step = centers[b].minus(centers[a])
  along = Point { x: -step.y, y: step.x }.times(1.0 / step.length())
  offset = middle.dot(along)
  half_chord = (1.0 - middle.dot(middle) + offset * offset).sqrt()
  var low = -offset - half_chord, high = -offset + half_chord
  for other, center in centers {
    if other == a or other == b { continue }
    slope = 2.0 * along.dot(center.minus(centers[a]))
    room = center.distance(middle).powi(2) - centers[a].distance(middle).powi(2)
    if slope > 0.0 { high = min(high, room / slope) }
    if slope < 0.0 { low = max(low, room / slope) }
    if slope == 0.0 and room < 0.0 { return 0.0 }
    if high <= low { return 0.0 }
  }

  high - low
}

// Returns the length of a cell's border with this floret that's inside the circle of radius 1.
fn found_border(cell: Polygon, neighbor: Size) -> F64 {
  at = cell.sides.find_where(side => side.neighbor == neighbor) else return 0.0
  side = cell.sides[at]
  along = Point { x: -side.normal.y, y: side.normal.x }
  half_chord = max(1.0 - side.start.dot(side.normal).powi(2), 0.0).sqrt()
  low = max(side.start.dot(along), -half_chord)
  max(min(cell.side_after(at).start.dot(along), half_chord) - low, 0.0)
}

fn neighbors(cell: Polygon) -> List<Size> { cell.sides.filter_map(side => side.neighbor).sorted() }

test "every pair of florets has the border that a slow model gives it" (sample: Sample) {
  set_time_limit(120s)
  centers = sample.design().place_florets()
  for a, cell in find(centers) {
    for b in 0..centers.size {
      if a != b {
        expect found_border(cell, b).is_near(model_border(centers, a, b), 1e-8)
      }
    }
  }
}

test "the cells hold their florets, and add up to the whole medallion" (sample: Sample) {
  centers = sample.design().place_florets()
  var area = 0.0
  for floret, cell in find(centers) {
    expect cell.sides.all(side => side.height_of(centers[floret]) < 0.0)
    area += cell.area()
  }

  expect area.is_near(polygon.around_unit_circle(rim_sides).area(), 1e-9)
}

test "a floret in a sunflower has neighbors at Fibonacci numbers" {
  cells = find(design(500, "golden", 1.0).place_florets())
  expect neighbors(cells[200]) == [200 - 55, 200 - 34, 200 - 21, 200 + 21, 200 + 34, 200 + 55]
}

test "a floret on a ray has neighbors on the next rays, however far away they are" {
  cells = find(design(2_000, "90", 1.0).place_florets())
  expect neighbors(cells[600]) == [596, 597, 599, 601, 603, 604]
}

test "florets in one line have only the one before and the one after" {
  cells = find(design(2_000, "0", each(0.1, 10.0)).place_florets())
  for floret in 1..1_999 { expect neighbors(cells[floret]) == [floret - 1, floret + 1] }
}
