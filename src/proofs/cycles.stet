// The number theory behind the order of a family's arms.
part of cycles

// The greatest factor that the arms and the turns have in common. That many arms run along each
// curve.
spec fn Coloring.arms_per_curve(self) -> Int { @arms.gcd(@turns) }

// How many arms of the same curve come before this floret's.
spec fn Coloring.along_curve(self, floret: Size) -> Int {
  floret % @arms / (@arms / @arms_per_curve())
}

// An arm's bearing, but a full turn for the arms that are just counterclockwise of floret 0's.
spec fn Coloring.curve_of(self, floret: Size) -> Int {
  is_behind = @is_counterclockwise and @bearing_of(floret) == 0 and floret % @arms > 0
  if is_behind { @arms } else { @bearing_of(floret) }
}

// The place and the heading are both on the side of the curve that it winds to.
proof fn place_is_near_curve(coloring: Coloring, floret: Size) {
  spec arms = coloring.arms
  spec curve = coloring.curve_of(floret)
  spec along = coloring.along_curve(floret)
  claim curve % coloring.arms_per_curve() == 0 and 0 <= along < coloring.arms_per_curve()
  claim if coloring.is_counterclockwise {
    coloring.place_of(floret) == curve - along
      and coloring.heading_of(floret) == curve * arms - floret % arms
  } else {
    coloring.place_of(floret) == curve + along
      and coloring.heading_of(floret) == curve * arms + floret % arms
  }

  bearings_are_apart(coloring, floret)
  if curve == arms { later_is_farther_along(coloring, 0, floret) }
}

proof fn curves_are_apart(coloring: Coloring, floret: Size, other: Size) {
  require coloring.heading_of(floret) <= coloring.heading_of(other)
  require coloring.curve_of(floret) != coloring.curve_of(other)
  claim coloring.curve_of(floret) + coloring.arms_per_curve() <= coloring.curve_of(other)

  place_is_near_curve(coloring, floret)
  place_is_near_curve(coloring, other)
  prove coloring.curve_of(floret) < coloring.curve_of(other)
}

proof fn later_is_farther_along(coloring: Coloring, floret: Size, other: Size) {
  spec arms = coloring.arms

  require coloring.bearing_of(floret) == coloring.bearing_of(other)

  claim if floret % arms < other % arms {
    coloring.along_curve(floret) < coloring.along_curve(other)
  }

  if floret % arms < other % arms {
    same_bearing_is_far(arms, coloring.turns, floret % arms, other % arms)
  }
}

// Bearings are a curve's worth of arms apart, so those arms have room for places of their own.
proof fn bearings_are_apart(coloring: Coloring, floret: Size) {
  spec arms = coloring.arms
  spec common = coloring.arms_per_curve()
  spec bearing = coloring.bearing_of(floret)
  claim bearing == floret % arms * coloring.turns % arms
  claim bearing % common == 0 and bearing + common <= arms
  claim 0 <= coloring.along_curve(floret) < common

  remainder_keeps_factor(floret, coloring.turns, arms, common)
}

proof fn remainder_keeps_factor(steps: Int, turns: Int, arms: Int, factor: Int) {
  require steps >= 0, turns >= 0, arms > 0, factor > 0, turns % factor == 0, arms % factor == 0
  claim steps * turns % arms % factor == 0 and steps * turns % arms + factor <= arms

  spec laps = steps * turns / arms
  spec quotient = steps * (turns / factor) - laps * (arms / factor)
  prove steps * turns % arms == quotient * factor
}

proof fn same_place_is_same_arm(coloring: Coloring, floret: Size, other: Size) {
  require coloring.place_of(floret) == coloring.place_of(other)
  claim floret % coloring.arms == other % coloring.arms

  if coloring.heading_of(floret) < coloring.heading_of(other) {
    places_go_clockwise(coloring, floret, other)
  }

  if coloring.heading_of(other) < coloring.heading_of(floret) {
    places_go_clockwise(coloring, other, floret)
  }

  // So they have one heading, which puts them on one curve.
  prove coloring.curve_of(floret) == coloring.curve_of(other) by {
    place_is_near_curve(coloring, floret)
    place_is_near_curve(coloring, other)
  }
}

// Two arms with the same bearing are at least a whole round of the curves apart.
proof fn same_bearing_is_far(arms: Size, turns: Size, first: Int, second: Int) {
  require arms > 0, 0 <= first < second, first * turns % arms == second * turns % arms
  claim second - first >= arms / arms.gcd(turns)

  spec steps = second - first
  spec common = arms.gcd(turns)
  spec found = euclid(arms, turns)

  // `arms` divides `steps * turns`.
  division_is_unique(steps * turns, arms, second * turns / arms - first * turns / arms, 0)

  // It divides `steps * arms` too.
  division_is_unique(steps * arms, arms, steps, 0)
  divides_euclid(arms, turns, steps, arms)
  prove common % found == 0
  prove steps * found >= arms

  // The same goes for the greatest common factor, which is no smaller.
  prove steps * common >= arms
}

// Euclid's algorithm, whose steps a proof can follow.
spec fn euclid(a: Int, b: Int) -> Int {
  decreases max(b, 0)
  claim if a > 0 and b >= 0 { 0 < result <= a and a % result == 0 and b % result == 0 }

  if a <= 0 or b <= 0 { a } else { euclid(b, a % b) }
}

proof fn divides_euclid(a: Int, b: Int, steps: Int, arms: Int) {
  require a > 0, b >= 0, steps > 0, arms > 0
  require steps * a % arms == 0, steps * b % arms == 0
  decreases b
  claim steps * euclid(a, b) % arms == 0

  if b > 0 { divides_euclid(b, a % b, steps, arms) }
}
