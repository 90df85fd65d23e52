// Convex polygons, which are made by cutting larger ones.
import math { pi }
import ./geometry { Point }

// A side runs clockwise from `start` to the next side's start. It keeps its own outward `normal`,
// of length 1, since a very short side's ends are too close to give a direction. `neighbor` is the
// floret on its other side, and is none at the rim, or if the side is really just a corner.
pub data Side { start: Point, normal: Point, neighbor: Size? }
pub data Polygon { sides: List<Side> }

// Returns a regular polygon around the circle of radius 1.
pub fn around_unit_circle(side_count: Size) -> Polygon {
  require side_count >= 3

  count = F64(side_count)
  sides = List.filled_by(side_count, at => Side {
    start: geometry.toward(F64(at) / count).times(1.0 / (pi / count).cos()),
    normal: geometry.toward((F64(at) + 0.5) / count),
    neighbor: none,
  })

  Polygon { sides }
}

pub fn Polygon.side_after(self, at: Size) -> Side {
  require at < @sides.size

  @sides[if at + 1 == @sides.size { 0 } else { at + 1 }]
}

pub fn Polygon.side_length(self, at: Size) -> F64 {
  require at < @sides.size

  @sides[at].start.distance(@side_after(at).start)
}

// Returns the length of the side that's shared with this floret, which is 0 if none is.
pub fn Polygon.border_with(self, floret: Size) -> F64 {
  at = @sides.find_where(side => side.neighbor == floret) else return 0.0
  @side_length(at)
}

pub fn Polygon.area(self) -> F64 {
  var total = 0.0
  for at, side in @sides {
    total += side.start.minus(@sides[0].start).dot(side.normal) * @side_length(at) / 2.0
  }

  total
}

pub fn Polygon.perimeter(self) -> F64 {
  var total = 0.0
  for at in 0..@sides.size { total += @side_length(at) }
  total
}

// Returns the average of all the points on its sides.
pub fn Polygon.middle(self) -> Point {
  var total = Point { x: 0.0, y: 0.0 }
  for at, side in @sides {
    total = total.plus(side.start.plus(@side_after(at).start).times(@side_length(at) / 2.0))
  }

  total.times(1.0 / @perimeter())
}

// Returns the part that's at least this far from every side.
pub fn Polygon.inset(self, distance: F64) -> Polygon {
  var inner = self
  for side in @sides {
    inner.cut(Side { ..side, start: side.start.minus(side.normal.times(distance)) })
  }

  inner
}

// Removes all that's beyond the line of `edge`, which becomes a side if it crosses the polygon.
pub fn Polygon.cut(edit self, edge: Side) {
  if @sides.all(side => edge.height_of(side.start) <= 0.0) { return }
  var kept = List<Side>()
  for at, side in @sides {
    end = @side_after(at).start
    start_height = edge.height_of(side.start)
    end_height = edge.height_of(end)
    if start_height <= 0.0 { kept.push(side) }
    if (start_height <= 0.0) != (end_height <= 0.0) {
      part = start_height / (start_height - end_height)
      crossing = side.start.plus(end.minus(side.start).times(part))
      continued = if start_height <= 0.0 { edge } else { side }
      kept.push(Side { ..continued, start: crossing })
    }
  }

  @sides = kept
}

// Returns how far the point is beyond this side's line. It's negative on the inner side.
pub fn Side.height_of(self, point: Point) -> F64 { point.minus(@start).dot(@normal) }

test "a cut through a square leaves a rectangle that knows its neighbor" {
  var square = around_unit_circle(4)
  expect square.area().is_near(4.0, 1e-12)
  normal = square.sides[0].normal
  square.cut(Side { start: normal.times(3.0), normal, neighbor: 9 })
  square.cut(Side { start: normal.times(0.5), normal, neighbor: 7 })
  expect square.area().is_near(3.0, 1e-12)
  expect square.sides.size == 4
  expect square.sides.filter_map(side => side.neighbor) == [7]
}
