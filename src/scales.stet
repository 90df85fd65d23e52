// Fits a rounded scale into each cell, leaving a margin around it.
import colors { Color }
import math { pi }
import ./polygon { Polygon }

// These are parts of a cell's area over its perimeter. A convex cell can be inset by that much and
// still have something left, so while they add up to less than 1, even a sliver gets a scale.
const margin_part = 0.17
const rounding_part = 0.8

// A scale is all that's within `rounding` of its `core`. It's `margin` from its cell's sides.
pub data Scale { floret: Size, core: Polygon, rounding: F64, margin: F64, color: Color }

// Adds to the core a strip along each side, and the corners, which make one whole disk.
pub fn Scale.area(self) -> F64 {
  @core.area() + @core.perimeter() * @rounding + pi * @rounding * @rounding
}

pub fn fit(cells: [Polygon], painted: [Color]) -> List<Scale> {
  require painted.size == cells.size

  // Every floret has exactly one scale, in its own color.
  claim result.size == cells.size
  claim every floret, scale in result { scale.floret == floret and scale.color == painted[floret] }

  List.filled_by(cells.size, floret => fit_one(floret, cells[floret], painted[floret]))
}

fn fit_one(floret: Size, cell: Polygon, color: Color) -> Scale {
  depth = cell.area() / cell.perimeter()
  margin = depth * margin_part
  rounding = depth * rounding_part
  Scale { floret, core: cell.inset(margin + rounding), rounding, margin, color }
}
