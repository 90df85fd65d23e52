import ./helpers { Sample, design }

// A slow model. Returns the length of the line between two florets that's inside the rim, and is
// nearer to those two than to any other. `rivals` has every floret, and is quickest with the ones
// nearest to `a` first.
fn model_border(centers: [Point], rivals: [Size], a: Size, b: Size) -> F64 {
  middle = centers[a].plus(centers[b]).times(0.5)
  step = centers[b].minus(centers[a])
  along = Point { x: -step.y, y: step.x }.times(1.0 / step.length())
  var span = Span { low: -2.0, high: 2.0 }
  for other in rivals {
    if other == a or other == b { continue }
    center = centers[other]
    room = center.distance(middle).powi(2) - centers[a].distance(middle).powi(2)
    span.limit(2.0 * along.dot(center.minus(centers[a])), room)
    if span.high <= span.low { return 0.0 }
  }

  for side in 0..240 {
    outward = geometry.toward((F64(side) + 0.5) / 240.0)
    span.limit(along.dot(outward), 1.0 - middle.dot(outward))
  }

  max(span.high - span.low, 0.0)
}

// The positions on a line from `low` to `high`.
data Span { low: F64, high: F64 }

// Keeps the positions where `slope * position <= room`.
fn Span.limit(edit self, slope: F64, room: F64) {
  if slope > 0.0 { @high = min(@high, room / slope) }
  if slope < 0.0 { @low = max(@low, room / slope) }
  if slope == 0.0 and room < 0.0 { @high = @low }
}

fn neighbors(cell: Polygon) -> List<Size> { cell.sides.filter_map(side => side.neighbor).sorted() }

// A cell has to record each real border once, at its real length, and no other neighbor.
fn expect_model_borders(centers: [Point], floret: Size, cell: Polygon) {
  recorded = neighbors(cell)
  expect recorded.all(other => other != floret and other < centers.size)
  expect Set.of(recorded).size == recorded.size
  distances = centers.map(center => center.distance(centers[floret]))
  rivals = List.filled_by<Size>(centers.size, other => other).sorted_by(other => distances[other])
  for other in 0..centers.size {
    if other == floret { continue }
    length = model_border(centers, rivals, floret, other)
    if cell.sides.find_where(side => side.neighbor == other) is some(at) {
      expect length > 1e-11
      expect cell.side_length(at).is_near(length, 1e-8)
    } else {
      expect length < 1e-9
    }
  }
}

test "every pair of florets has the border that a slow model gives it" (sample: Sample) {
  set_time_limit(120s)
  centers = sample.design().place_florets()
  for floret, cell in find(centers) { expect_model_borders(centers, floret, cell) }
}

test "the default head, and others of its size, have the model's borders" {
  set_time_limit(120s)
  (turn, growth) = each(("golden", 1.8), ("lucas", 0.1), ("137.3", 10.0), ("3/8turn", 1.8))
  centers = design(800, turn, growth).place_florets()
  for floret, cell in find(centers) { expect_model_borders(centers, floret, cell) }
}

test "in a large head, neighbors are mutual, and some from center to rim match the model" {
  set_time_limit(120s)
  (count, turn) = each((20_000, "golden"), (5_000, "1"), (3_000, "2/7turn"))
  centers = design(count, turn, 1.8).place_florets()
  cells = find(centers)
  for floret, cell in cells {
    if floret < 4 or floret % (count / 20 + 1) == 0 or floret >= count - 4 {
      expect_model_borders(centers, floret, cell)
    }

    for other in neighbors(cell) { expect neighbors(cells[other]).has(floret) }
  }
}

// At each of these growths, one border has just shrunk to a point.
test "florets whose cells only meet at a corner aren't neighbors" {
  (head, floret, other) =
    each((design(8, "1", 0.5045562015310171), 7, 2), (design(12, "179", 0.5596708887014644), 11, 1))
  centers = head.place_florets()
  cells = find(centers)
  expect not neighbors(cells[floret]).has(other) and not neighbors(cells[other]).has(floret)
  for number, cell in cells { expect_model_borders(centers, number, cell) }
}

test "in a square grid, florets on a diagonal aren't neighbors" {
  centers = List.filled_by(25, at => Point { x: F64(at % 5 - 2), y: F64(at / 5 - 2) }.times(0.25))
  cells = find(centers)
  expect neighbors(cells[12]) == [7, 11, 13, 17]
  for floret, cell in cells { expect_model_borders(centers, floret, cell) }
}

// Moving one floret of a grid a little opens borders about that long at the corners of its cell.
// The rows are far apart, so that the florets beyond those corners aren't close ones.
test "a very short border still makes neighbors" {
  var centers =
    List.filled_by(64, at => Point { x: F64(at % 16 - 8) / 32.0, y: F64(at / 16 - 2) / 4.0 })
  moved = each(17..31)
  centers[moved].y += 1e-8
  cells = find(centers)
  expect neighbors(cells[moved]).has(moved + 15) and neighbors(cells[moved]).has(moved + 17)
  for floret, cell in cells { expect_model_borders(centers, floret, cell) }
}

test "the cells hold their florets, and add up to the whole medallion" (sample: Sample) {
  centers = sample.design().place_florets()
  var area = 0.0
  for floret, cell in find(centers) {
    expect cell.sides.all(side => side.height_of(centers[floret]) < 0.0)
    area += cell.area()
  }

  expect area.is_near(polygon.around_unit_circle(rim_sides).area(), 1e-9)
}

test "a floret in a sunflower has neighbors at Fibonacci numbers" {
  cells = find(design(500, "golden", 1.0).place_florets())
  expect neighbors(cells[200]) == [200 - 55, 200 - 34, 200 - 21, 200 + 21, 200 + 34, 200 + 55]
}

test "a floret on a ray has neighbors on the next rays, however far away they are" {
  cells = find(design(2_000, "90", 1.0).place_florets())
  expect neighbors(cells[600]) == [596, 597, 599, 601, 603, 604]
}

test "florets in one line have only the one before and the one after" {
  cells = find(design(2_000, "0", each(0.1, 10.0)).place_florets())
  for floret in 1..1_999 { expect neighbors(cells[floret]) == [floret - 1, floret + 1] }
}
