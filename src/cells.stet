// Finds each floret's cell, which is the part of the medallion that's nearer to it than to any
// other floret (its Voronoi cell). Florets whose cells share a border are true neighbors.
//
// No number of nearest florets is enough to search: on straight rays, a floret's neighbor on the
// next ray is farther away than thousands on its own. So the search goes through a k-d tree of all
// the florets, and skips only those boxes that can't cut the cell.
import ./geometry { Point }
import ./polygon { Polygon, Side }

const rim_sides = 240
const florets_per_leaf = 8

// Where four cells meet at one corner, rounding can leave a side between two that are opposite
// each other. This is far longer than such a side, and far shorter than a floret is wide.
const shortest_border = 1e-10

data Floret { number: Size, center: Point }
data Bounds { low: Point, high: Point }
data Tree { bounds: Bounds, contents: Contents }
type Contents = leaf(List<Floret>) | halves(Box<Tree>, Box<Tree>)

// The centers have to be distinct, and inside the circle of radius 1.
pub fn find(centers: [Point]) -> List<Polygon> {
  // Every floret gets one cell.
  claim result.size == centers.size

  // A border with no length doesn't make two florets neighbors.
  claim every cell in result { has_only_real_borders(cell) }

  find_some(centers, 0, centers.size)
}

// Returns just the cells of the florets `first..end`.
pub fn find_some(centers: [Point], first: Size, end: Size) -> List<Polygon> {
  require first <= end <= centers.size
  claim result.size == end - first
  claim every cell in result { has_only_real_borders(cell) }

  var florets = List.filled_by(centers.size, number => Floret { number, center: centers[number] })
  tree = build_tree(edit florets)
  rim = polygon.around_unit_circle(rim_sides)
  var cells = List.filled(end - first, Polygon { sides: [] })
  cells.parallel_each((at, edit cell) => {
    owner = Floret { number: first + at, center: centers[first + at] }
    cell = rim

    // Close florets go first. A cell that was left open on one side would gain a side for each
    // floret on the next ray, only to lose them all.
    close = 2.0 * tree.nearest_distance(owner, F64.infinity())
    tree.trim_by_close(edit cell, owner, close)
    tree.trim_by_distant(edit cell, owner, close)
    forget_corner_neighbors(edit cell)
  })

  cells
}

spec fn has_only_real_borders(cell: Polygon) -> Bool {
  every at, side in cell.sides { side.neighbor is none or cell.side_length(at) > 0.0 }
}

fn forget_corner_neighbors(edit cell: Polygon) {
  claim has_only_real_borders(cell)

  for at in 0..cell.sides.size {
    is_border = cell.side_length(at) >= shortest_border
    if not is_border { cell.sides[at].neighbor = none }
  }
}

fn build_tree(edit florets: [Floret]) -> Tree {
  bounds = bounds_of(florets)
  if florets.size <= florets_per_leaf { return Tree { bounds, contents: :leaf(copy florets) } }
  extent = bounds.high.minus(bounds.low)
  florets.sort_by(floret => if extent.x > extent.y { floret.center.x } else { floret.center.y })
  middle = florets.size / 2
  first = build_tree(edit florets[..middle])
  second = build_tree(edit florets[middle..])
  Tree { bounds, contents: :halves(Box.of(first), Box.of(second)) }
}

fn bounds_of(florets: [Floret]) -> Bounds {
  var low = Point { x: F64.infinity(), y: F64.infinity() }
  var high = low.times(-1.0)
  for Floret { center, .. } in florets {
    low = Point { x: min(low.x, center.x), y: min(low.y, center.y) }
    high = Point { x: max(high.x, center.x), y: max(high.y, center.y) }
  }

  Bounds { low, high }
}

// Returns the distance to the nearest other floret in this tree, or `limit` if that's less.
fn Tree.nearest_distance(self, owner: Floret, limit: F64) -> F64 {
  if @bounds.gap_to(owner) >= limit { return limit }
  match @contents {
    :leaf(florets) => {
      var nearest = limit
      for other in florets {
        if other.number != owner.number { nearest = min(nearest, owner.gap_to(other)) }
      }

      nearest
    }
    :halves(first, second) => if first.bounds.gap_to(owner) <= second.bounds.gap_to(owner) {
      second.nearest_distance(owner, first.nearest_distance(owner, limit))
    } else {
      first.nearest_distance(owner, second.nearest_distance(owner, limit))
    }
  }
}

// Cuts from the owner's cell all that's nearer to another floret within the distance `close`.
fn Tree.trim_by_close(self, edit cell: Polygon, owner: Floret, close: F64) {
  if @bounds.gap_to(owner) > close { return }
  match @contents {
    :leaf(florets) => for other in florets {
      if other.number != owner.number and owner.gap_to(other) <= close {
        cell.cut(border(owner, other))
      }
    }
    :halves(first, second) => {
      first.trim_by_close(edit cell, owner, close)
      second.trim_by_close(edit cell, owner, close)
    }
  }
}

// Does the same for the florets beyond that distance.
fn Tree.trim_by_distant(self, edit cell: Polygon, owner: Floret, close: F64) {
  if @bounds.reach_into(cell, owner) < 0.0 { return }
  match @contents {
    :leaf(florets) => for other in florets {
      if owner.gap_to(other) > close { cell.cut(border(owner, other)) }
    }
    // The deeper cut goes first, since it rules out most of the other half.
    :halves(first, second) => if first.bounds.reach_into(cell, owner)
        >= second.bounds.reach_into(cell, owner) {
      first.trim_by_distant(edit cell, owner, close)
      second.trim_by_distant(edit cell, owner, close)
    } else {
      second.trim_by_distant(edit cell, owner, close)
      first.trim_by_distant(edit cell, owner, close)
    }
  }
}

fn border(owner: Floret, other: Floret) -> Side {
  step = other.center.minus(owner.center)
  Side {
    start: owner.center.plus(step.times(0.5)),
    normal: step.times(1.0 / step.length()),
    neighbor: other.number,
  }
}

// Returns how deep a floret in these bounds might cut into the cell, which is negative if none can.
// It cuts only if it's nearer than the owner to one of the cell's corners, so this is the largest
// difference between those two squared distances.
fn Bounds.reach_into(self, cell: Polygon, owner: Floret) -> F64 {
  var reach = -F64.infinity()
  for side in cell.sides {
    // This form doesn't subtract one large square from another.
    rival = @nearest_to(side.start).minus(owner.center)
    reach = max(reach, 2.0 * rival.dot(side.start.minus(owner.center)) - rival.dot(rival))
  }

  reach
}

fn Floret.gap_to(self, other: Floret) -> F64 { @center.distance(other.center) }
fn Bounds.gap_to(self, floret: Floret) -> F64 { @nearest_to(floret.center).distance(floret.center) }

fn Bounds.nearest_to(self, point: Point) -> Point {
  Point { x: min(max(point.x, @low.x), @high.x), y: min(max(point.y, @low.y), @high.y) }
}
