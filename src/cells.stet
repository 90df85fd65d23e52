// Finds each floret's cell, which is the part of the medallion that's nearer to it than to any
// other floret (its Voronoi cell). Florets whose cells share a border are true neighbors.
//
// No number of nearest florets is enough to search: on straight rays, a floret's neighbor on the
// next ray is farther away than thousands on its own. So the search goes through a k-d tree of all
// the florets, and skips only those boxes that can't cut the cell.
import ./geometry { Point }
import ./polygon { Polygon, Side }

const rim_sides = 240
const florets_per_leaf = 8

data Floret { number: Size, center: Point }
data Bounds { low: Point, high: Point }
data Tree { bounds: Bounds, contents: Contents }
type Contents = leaf(List<Floret>) | halves(Box<Tree>, Box<Tree>)

// The centers have to be distinct, and inside the circle of radius 1.
pub fn find(centers: [Point]) -> List<Polygon> {
  // Every floret gets one cell.
  claim result.size == centers.size

  var florets = List.filled_by(centers.size, number => Floret { number, center: centers[number] })
  tree = build_tree(edit florets)
  rim = polygon.around_unit_circle(rim_sides)
  var cells = List.filled(centers.size, Polygon { sides: [] })
  cells.parallel_each((number, edit cell) => {
    cell = rim
    tree.trim(edit cell, Floret { number, center: centers[number] })
  })

  cells
}

fn build_tree(edit florets: [Floret]) -> Tree {
  bounds = bounds_of(florets)
  if florets.size <= florets_per_leaf { return Tree { bounds, contents: :leaf(copy florets) } }
  extent = bounds.high.minus(bounds.low)
  florets.sort_by(floret => if extent.x > extent.y { floret.center.x } else { floret.center.y })
  middle = florets.size / 2
  first = build_tree(edit florets[..middle])
  second = build_tree(edit florets[middle..])
  Tree { bounds, contents: :halves(Box.of(first), Box.of(second)) }
}

fn bounds_of(florets: [Floret]) -> Bounds {
  var low = Point { x: F64.infinity(), y: F64.infinity() }
  var high = low.times(-1.0)
  for Floret { center, .. } in florets {
    low = Point { x: min(low.x, center.x), y: min(low.y, center.y) }
    high = Point { x: max(high.x, center.x), y: max(high.y, center.y) }
  }

  Bounds { low, high }
}

// Cuts from the owner's cell all that's nearer to another floret in this tree.
fn Tree.trim(self, edit cell: Polygon, owner: Floret) {
  if not @bounds.could_cut(cell, owner.center) { return }
  match @contents {
    :leaf(florets) => for other in florets {
      if other.number != owner.number { cell.cut(border(owner, other)) }
    }
    :halves(first, second) => if first.bounds.gap_to(owner) <= second.bounds.gap_to(owner) {
      // The nearer half goes first, since it shrinks the cell and so rules out more of the other.
      first.trim(edit cell, owner)
      second.trim(edit cell, owner)
    } else {
      second.trim(edit cell, owner)
      first.trim(edit cell, owner)
    }
  }
}

fn border(owner: Floret, other: Floret) -> Side {
  step = other.center.minus(owner.center)
  Side {
    start: owner.center.plus(step.times(0.5)),
    normal: step.times(1.0 / step.length()),
    neighbor: other.number,
  }
}

// A floret cuts a convex cell only if it's nearer than the owner to one of the cell's corners.
fn Bounds.could_cut(self, cell: Polygon, owner: Point) -> Bool {
  cell.sides.any(side => {
    // This compares the two distances without subtracting one large square from another.
    rival = @nearest_to(side.start).minus(owner)
    rival.dot(rival) <= 2.0 * rival.dot(side.start.minus(owner))
  })
}

fn Bounds.gap_to(self, floret: Floret) -> F64 { @nearest_to(floret.center).distance(floret.center) }

fn Bounds.nearest_to(self, point: Point) -> Point {
  Point { x: min(max(point.x, @low.x), @high.x), y: min(max(point.y, @low.y), @high.y) }
}
