// Fits the scales that a round cutter can clear, leaving a wall of metal between them.
import colors { Color }
import ./piece { Diameter }
import ./polygon { Polygon }
import ./scales { Scale }

// A circle that fits its cell exactly has no room. This part of the head's radius keeps rounding
// from deciding that.
const least_clearance = 1e-12

pub type Width = F64 where 0.05 <= it <= 10.0, "must be from 0.05 to 10"

pub const default_cutter: Width = 0.5

// The wall's thickness and the cutter's diameter, in millimeters.
pub data Cut { wall: Width, cutter: Width }

// `cramped` of the head's `florets` have no room. All of them have at the diameter `enough`.
pub data NoRoom { cramped: Size, florets: Size, enough: Int? }

// Whether there's anywhere in this cell for the cutter to go.
pub spec fn has_room(cell: Polygon, cut: Cut, diameter: Diameter) -> Bool {
  is_roomy(cut.core_in(cell, diameter))
}

pub fn fit(cells: [Polygon], painted: [Color], cut: Cut, diameter: Diameter) -> List<Scale> {
  require painted.size == cells.size

  // A head is refused just when some floret has no room.
  claim succeeds == every cell in cells { has_room(cell, cut, diameter) }

  // Every floret has exactly one scale, in its own color, and none is too small to cut.
  claim if succeeds {
    result.size == cells.size and every floret, scale in result {
      scale.floret == floret and scale.color == painted[floret] and scale.core.area() > 0.0
    }
  }

  // A refusal counts the florets with no room, and suggests the smallest diameter.
  claim if fails NoRoom(refusal) {
    refusal.florets == cells.size
      and refusal.cramped == cells.count(cell => not has_room(cell, cut, diameter))
      and refusal.enough == cut.smallest_diameter(cells)
  }

  margin = cut.wall / 2.0 / piece.head_radius_mm(diameter)
  rounding = cut.cutter / 2.0 / piece.head_radius_mm(diameter)
  fitted = List.filled_by(cells.size, floret => {
    core = cut.core_in(cells[floret], diameter)
    Scale { floret, core, rounding, margin, color: painted[floret] }
  })

  cramped = fitted.count(scale => not is_roomy(scale.core))
  if cramped > 0 {
    fail NoRoom { cramped, florets: cells.size, enough: cut.smallest_diameter(cells) }
  }

  fitted
}

// Returns the smallest whole diameter at which every floret has room, if any that's allowed will
// do.
fn Cut.smallest_diameter(self, cells: [Polygon]) -> Int? {
  // It would be accepted, and none that's smaller would. If there's none, nor would any to 1000.
  claim if result is some(whole) {
    1 <= whole <= 1000 and every cell in cells { has_room(cell, self, F64(whole)) }
  }

  claim every smaller in 1..(result else 1001) {
    any cell in cells { not has_room(cell, self, F64(smaller)) }
  }

  // Each search starts at the cell that stopped the last one, since those before it had room even
  // then. So all the searches together go through the head only about twice.
  var cramped: Size = 0
  for whole in 1..=piece.largest_diameter {
    diameter: Diameter = F64(whole)
    if @first_cramped(cells[cramped..], diameter) is some(at) {
      cramped += at
    } else {
      cramped = @first_cramped(cells[..cramped], diameter) else return whole
    }
  }

  none
}

fn Cut.first_cramped(self, cells: [Polygon], diameter: Diameter) -> Size? {
  cells.find_where(cell => not is_roomy(@core_in(cell, diameter)))
}

// Returns where the cutter's center can go in this cell.
fn Cut.core_in(self, cell: Polygon, diameter: Diameter) -> Polygon {
  cell.inset((@wall + @cutter) / 2.0 / piece.head_radius_mm(diameter) + least_clearance)
}

fn is_roomy(core: Polygon) -> Bool { core.area() > 0.0 }

pub fn NoRoom.message(self) -> Text {
  hint: Text = if @enough is some(whole) { " (a diameter of {whole} mm would do)" } else { "" }
  "no room for this wall and cutter in {@cramped} of {@florets} florets{hint}"
}
