// Places the florets in a head whose radius is 1.
import math { pi }
import ./angle { Angle }
import ./geometry { Point }

pub type FloretCount = Int where 1 <= it <= 1_000_000, "must be from 1 to 1000000"

// How many times wider a floret is at the rim than at the center. Far outside this range, the
// florets of a straight ray come too close for an F64 to tell which of them are neighbors.
pub type Growth = F64 where 0.1 <= it <= 10.0, "must be from 0.1 to 10"

pub data Design { florets: FloretCount, angle: Angle, growth: Growth }

// Returns the radius of the disk that holds the first `count` florets. Each floret's area is the
// same multiple of the last one's, so the disk's area is a geometric series.
pub fn Design.radius_around(self, count: F64) -> F64 {
  part = count / F64(@florets)
  rate = 2.0 * @growth.ln()
  if rate == 0.0 { part.sqrt() } else { ((rate * part).expm1() / rate.expm1()).sqrt() }
}

// Returns the side of a square with the area that this floret adds to the head.
pub fn Design.width_of(self, floret: Size) -> F64 {
  inner = @radius_around(F64(floret))
  outer = @radius_around(F64(floret) + 1.0)
  (pi * (outer * outer - inner * inner)).sqrt()
}

// Returns the least width among the florets `first..=last`.
pub fn Design.narrowest_width(self, first: Size, last: Size) -> F64 {
  @width_of(if @growth < 1.0 { last } else { first })
}

// Returns the center of each floret. Floret 0 is the innermost.
pub fn Design.place_florets(self) -> List<Point> {
  claim result.size == @florets

  List.filled_by(@florets, floret => @center_of(floret))
}

// Does the same for the head after it has grown `more` florets, shrunk to a radius of 1 again.
pub fn Design.place_florets_and(self, more: Size) -> List<Point> {
  claim result.size == @florets + more

  shrink = 1.0 / @radius_around(F64(@florets + more))
  List.filled_by(@florets + more, floret => @center_of(floret).times(shrink))
}

fn Design.center_of(self, floret: Size) -> Point {
  geometry.toward(@angle.direction_after(floret)).times(@radius_around(F64(floret) + 0.5))
}

// Returns the distance between florets that are `arms` apart, if the whole head were packed as it
// is at this floret. Unlike the distance to one real floret, it changes smoothly, even at the
// center.
pub fn Design.spacing_along_arm(self, floret: Size, arms: Size) -> F64 {
  outward = (@radius_around(F64(floret) + 1.0) - @radius_around(F64(floret))) * F64(arms)
  sideways = 2.0 * pi * @radius_around(F64(floret) + 0.5) * @angle.slant_after(arms)
  outward.hypot(sideways)
}
