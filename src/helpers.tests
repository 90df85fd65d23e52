// The setups and slow models that the tests of several modules share.
import colors { Color }
import ./angle { Angle }
import ./cells
import ./geometry { Point }
import ./growth { Design, FloretCount, Growth }
import ./palette { Palette }
import ./polygon { Polygon, Side }
import ./rings { Ring }
import ./scales { Scale }

pub fn design(florets: FloretCount, angle_text: Str, growth_factor: Growth) -> Design {
  turn = Angle.read(angle_text) else panic("the test's angle is valid")
  Design { florets, angle: turn, growth: growth_factor }
}

pub fn cells_of(head: Design) -> List<Polygon> { cells.find(head.place_florets()) }
pub fn rings_of(head: Design) -> List<Ring> { rings.find(head, cells_of(head)) }
pub fn palette_of(names: Str) -> Palette { Palette.read(names) else panic("these are colors") }

// These two are for tests of shapes, in which the colors don't matter.
pub fn all_black(count: Size) -> List<Color> { List.filled(count, colors.rgb(0, 0, 0)) }

pub fn black_scales(all_cells: [Polygon]) -> List<Scale> {
  scales.fit(all_cells, all_black(all_cells.size))
}

// A design for generated tests. Simple fractions of a turn make the hardest heads, since their
// florets lie on straight rays.
pub data Sample { florets: SampleCount, turn: SampleTurn, growth_tenths: Tenths }
pub type SampleCount = Int where 1 <= it <= 150
pub type SampleTurn = golden | lucas | fraction(u8, u8) | hundredths_of_degree(u16)
pub type Tenths = Int where 1 <= it <= 100

pub fn Sample.design(self) -> Design {
  angle_text: Text = match @turn {
    :golden => "golden"
    :lucas => "lucas"
    :fraction(top, bottom) => "{top}/{Int(bottom) + 1}turn"
    :hundredths_of_degree(count) => "{count}/36000turn"
  }

  design(@florets, angle_text, F64(@growth_tenths) / 10.0)
}

// A head to make as a real piece, with lengths in hundredths of a millimeter.
pub data Job { sample: Sample, size: JobSize, wall_size: JobWidth, cutter_size: JobWidth }
pub type JobSize = Int where 100 <= it <= 100_000
pub type JobWidth = Int where 5 <= it <= 1000

pub fn Job.diameter(self) -> F64 { F64(@size) / 100.0 }
pub fn Job.wall(self) -> F64 { F64(@wall_size) / 100.0 }
pub fn Job.cutter(self) -> F64 { F64(@cutter_size) / 100.0 }

// A slow model, which cuts no polygon. Returns the width of the widest circle in a cell. Such a
// circle touches three sides that surround it, so this tries each such three.
pub fn widest_circle(cell: Polygon) -> F64 {
  var radius = 0.0
  for i, a in cell.sides {
    for j, b in cell.sides[..i] {
      for c in cell.sides[..j] {
        if not (turns_right(c, b) and turns_right(b, a) and turns_right(a, c)) { continue }

        // The center is as far from b and c as it is from a.
        (u, v) = (b.normal.minus(a.normal), c.normal.minus(a.normal))
        (p, q) = (-b.height_of(a.start), -c.height_of(a.start))
        determinant = u.x * v.y - u.y * v.x
        if determinant == 0.0 { continue }
        step = Point { x: p * v.y - q * u.y, y: q * u.x - p * v.x }.times(1.0 / determinant)
        center = a.start.plus(step)
        if -a.height_of(center) > radius
            and cell.sides.all(side => -side.height_of(center) > radius) {
          radius = cell.sides.map(side => -side.height_of(center)).min() else panic("it has sides")
        }
      }
    }
  }

  2.0 * radius
}

// Whether it's at most half a turn clockwise from one side to the other.
fn turns_right(from: Side, to: Side) -> Bool {
  from.normal.x * to.normal.y - from.normal.y * to.normal.x > -1e-9
}

pub fn distance_to_outline(core: Polygon, point: Point) -> F64 {
  var nearest = F64.infinity()
  for at, side in core.sides {
    step = core.side_after(at).start.minus(side.start)
    along = if step.length() == 0.0 {
      0.0
    } else {
      point.minus(side.start).dot(step) / step.dot(step)
    }

    nearest = min(nearest, point.distance(side.start.plus(step.times(along.clamp(0.0, 1.0)))))
  }

  nearest
}

// Returns this many different colors.
pub fn grays(count: Size) -> List<Color?> {
  List.filled_by(count, level => colors.rgb(u8(level), u8(level), u8(level)))
}
