// The number theory behind the order of a family's arms.
part of cycles

// The greatest factor that the arms and the turns have in common. That many arms run along each
// curve.
spec fn Coloring.arms_per_curve(self) -> Int { @arms.gcd(@turns) }

// Bearings are that far apart, so the arms of one curve have room for places of their own.
proof fn place_is_near_bearing(coloring: Coloring, floret: Size) {
  spec arms = coloring.arms
  spec common = coloring.arms_per_curve()
  spec bearing = coloring.bearing_of(floret)
  claim bearing == floret % arms * coloring.turns % arms
  claim bearing % common == 0 and bearing + common <= arms
  claim 0 <= floret % arms / (arms / common) < common

  remainder_keeps_factor(floret, coloring.turns, arms, common)
}

proof fn remainder_keeps_factor(steps: Int, turns: Int, arms: Int, factor: Int) {
  require steps >= 0, turns >= 0, arms > 0, factor > 0, turns % factor == 0, arms % factor == 0
  claim steps * turns % arms % factor == 0 and steps * turns % arms + factor <= arms

  spec laps = steps * turns / arms
  spec quotient = steps * (turns / factor) - laps * (arms / factor)
  prove steps * turns % arms == quotient * factor
}

proof fn same_place_is_same_arm(coloring: Coloring, floret: Size, other: Size) {
  require coloring.place_of(floret) == coloring.place_of(other)
  claim floret % coloring.arms >= other % coloring.arms

  spec arms = coloring.arms
  if coloring.bearing_of(floret) < coloring.bearing_of(other) {
    places_go_clockwise(coloring, floret, other)
  }

  if coloring.bearing_of(other) < coloring.bearing_of(floret) {
    places_go_clockwise(coloring, other, floret)
  }

  // So they're on one curve, and in the same round of the curves.
  prove coloring.bearing_of(floret) == coloring.bearing_of(other)
  place_is_near_bearing(coloring, other)
  if floret % arms < other % arms {
    same_bearing_is_far(arms, coloring.turns, floret % arms, other % arms)
  }
}

// Two arms with the same bearing are at least a whole round of the curves apart.
proof fn same_bearing_is_far(arms: Size, turns: Size, first: Int, second: Int) {
  require arms > 0, 0 <= first < second, first * turns % arms == second * turns % arms
  claim second - first >= arms / arms.gcd(turns)

  spec steps = second - first
  spec common = arms.gcd(turns)
  spec found = euclid(arms, turns)

  // `arms` divides `steps * turns`.
  division_is_unique(steps * turns, arms, second * turns / arms - first * turns / arms, 0)

  // It divides `steps * arms` too.
  division_is_unique(steps * arms, arms, steps, 0)
  divides_euclid(arms, turns, steps, arms)
  prove common % found == 0
  prove steps * found >= arms

  // The same goes for the greatest common factor, which is no smaller.
  prove steps * common >= arms
}

// Euclid's algorithm, whose steps a proof can follow.
spec fn euclid(a: Int, b: Int) -> Int {
  decreases max(b, 0)
  claim if a > 0 and b >= 0 { 0 < result <= a and a % result == 0 and b % result == 0 }

  if a <= 0 or b <= 0 { a } else { euclid(b, a % b) }
}

proof fn divides_euclid(a: Int, b: Int, steps: Int, arms: Int) {
  require a > 0, b >= 0, steps > 0, arms > 0
  require steps * a % arms == 0, steps * b % arms == 0
  decreases b
  claim steps * euclid(a, b) % arms == 0

  if b > 0 { divides_euclid(b, a % b, steps, arms) }
}
