// Writes a scale's outline as SVG path data. The head's radius is 1 in all the geometry, and `zoom`
// is how many of the drawing's own units that comes to.
import ./geometry { Point }
import ./piece { Diameter }
import ./scales { Scale }

// How far an exact outline may stray, in millimeters. A wall lies between two outlines, and may be
// 0.001 mm too thin at most.
const tolerance = 0.0004

// An outline is rounded to steps so fine that this many fit in the margin round its scale.
const steps_per_margin = 20.0

// Rounding moves an arc's ends and its radius, and the center that SVG finds from them, and those
// errors add up. So an exact outline is rounded to steps this many times finer than it may stray.
const steps_per_allowance = 4.0

// Goes along each side of the core, moved outward, and then round the corner to the next.
pub fn path(scale: Scale, zoom: F64, places: Int) -> Text {
  radius = (scale.rounding * zoom).to_fixed(places)
  var text = ""
  for at, side in scale.core.sides {
    next = scale.core.side_after(at)
    arc_start = next.start.plus(side.normal.times(scale.rounding)).times(zoom)
    arc_end = next.start.plus(next.normal.times(scale.rounding)).times(zoom)
    text.add("{if at == 0 { "M" } else { "L" }}{coordinates(arc_start, places)}")
    text.add("A{radius} {radius} 0 0 1 {coordinates(arc_end, places)}")
  }

  text + "Z"
}

// Returns enough places that rounding moves the outline by only a small part of its margin.
pub fn rough_places(scale: Scale, zoom: F64) -> Int {
  places_for(steps_per_margin / (scale.margin * zoom))
}

// Returns enough places to cut from, in a piece of this diameter.
//
// SVG finds an arc's center from its ends and radius. That divides their error by the cosine of
// half the arc's angle, so a sharp corner needs more places. Even in a half circle, the arc strays
// by only the square root of the error times the radius, which limits how many.
pub fn exact_places(scale: Scale, zoom: F64, diameter: Diameter) -> Int {
  allowed = min(tolerance / piece.head_radius_mm(diameter), scale.margin / steps_per_margin)
  var cosine = 1.0
  for at, side in scale.core.sides {
    cosine = min(cosine, side.normal.plus(scale.core.side_after(at).normal).length() / 2.0)
  }

  places_for(steps_per_allowance / (allowed * max(cosine, allowed / scale.rounding) * zoom))
}

// Returns how many decimal places divide a unit into this many steps or more.
pub fn places_for(steps: F64) -> Int {
  max(0, steps.log10().ceil().to_int() else panic("nothing that's drawn has a size of 0"))
}

fn coordinates(point: Point, places: Int) -> Text {
  "{point.x.to_fixed(places)} {point.y.to_fixed(places)}"
}
