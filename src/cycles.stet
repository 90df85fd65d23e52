// Lays a cycle of colors around the arms of one spiral family.
part proofs/cycles

import colors { Color }
import ./angle { Angle }
import ./families { ArmCount }

// A none is a gap, which leaves that arm to the other families.
pub type Cycle = List<Color?>

// Whether each color differs from the next, and the last from the first.
pub spec fn differs_all_round(cycle: Cycle) -> Bool {
  every place in 0..cycle.size { cycle[place] != cycle[(place + 1) % cycle.size] }
}

pub fn has_alike_neighbors(cycle: Cycle) -> Bool {
  claim result != differs_all_round(cycle)

  for at, color in cycle {
    if color == cycle[(at + 1) % cycle.size] { return true }
  }

  false
}

// The florets of one arm are `arms` apart, and between two of them the head makes `turns` whole
// turns, give or take the arm's own slant. If it's a little less, the arm winds counterclockwise as
// it goes outward.
pub type Coloring {
  pub readonly arms: ArmCount,
  pub readonly cycle: Cycle,
  pub readonly turns: Size,
  pub readonly is_counterclockwise: Bool,
  pub readonly is_ribbons: Bool,
}
  // A cycle is used on a family only if its length divides the number of arms.
  claim @cycle.size > 0 and @arms % @cycle.size == 0

  // A cycle with gaps makes ribbons, which lie across the other families.
  claim @is_ribbons == @cycle.has(none)

pub fn fit(take cycle: Cycle, arms: ArmCount, turn: Angle) -> Coloring? {
  claim (result is not none) == ((old cycle).size > 0 and arms % (old cycle).size == 0)
  claim if result is some(coloring) { coloring.arms == arms and coloring.cycle == old cycle }
  claim if result is some(coloring) { coloring.follows(turn) }

  if cycle.is_empty() or arms % cycle.size != 0 { return none }
  is_ribbons = cycle.has(none)
  is_counterclockwise = turn.falls_short_after(arms)
  Coloring { arms, cycle, turns: turn.whole_turns_in(arms), is_counterclockwise, is_ribbons }
}

pub spec fn Coloring.follows(self, turn: Angle) -> Bool {
  @turns == turn.whole_turns_in(@arms) and @is_counterclockwise == turn.falls_short_after(@arms)
}

pub spec fn has_ribbon_in(colorings: [Coloring], color: Color) -> Bool {
  any coloring in colorings { coloring.is_ribbons and coloring.cycle.has(color) }
}

// Where a floret's arm crosses the circle that floret 0 is on, clockwise from floret 0, in a full
// turn of `arms` units. Sliding a floret inward along its arm takes away the arm's slant, which
// leaves `turns / arms` of a turn for each floret before it.
pub spec fn Coloring.bearing_of(self, floret: Size) -> Int { floret * @turns % @arms }

// Arms that lie along one curve have the same bearing. So this slides an arm's first floret not
// quite all the way, which leaves it a little to the side that the curve winds to, and the more so
// the later it is. It's clockwise from floret 0, in a full turn of `arms * arms` units.
pub spec fn Coloring.heading_of(self, floret: Size) -> Int {
  lean = if @is_counterclockwise { -(floret % @arms) } else { floret % @arms }
  (@bearing_of(floret) * @arms + lean).floor_mod(@arms * @arms)
}

// Returns the place of a floret's arm, counting clockwise from the arm of floret 0.
pub fn Coloring.place_of(self, floret: Size) -> Int {
  claim 0 <= result < @arms
  claim if floret == 0 { result == 0 }

  // Each floret is `turns` arms farther round than the last. If that shares a factor with the
  // number of arms, several arms run along one curve, and they take the places that would be
  // skipped, in the direction that the curve winds.
  remainder = floret % @arms
  curves = @arms / @arms.gcd(@turns)
  along = if @is_counterclockwise { -(remainder / curves) } else { remainder / curves }
  (Int(i128(remainder) * @turns % @arms) + along).floor_mod(@arms)
}

fn Coloring.color_at(self, place: Size) -> Color? { @cycle[place % @cycle.size] }

pub fn Coloring.color_of(self, floret: Size) -> Color? {
  claim @cycle.has(result)
  claim result == @cycle[@place_of(floret) % @cycle.size]

  @color_at(@place_of(floret))
}

// The next arm always has the next color, even from the last arm to the first.
pub proof fn has_no_seam(coloring: Coloring, place: Size) {
  require place < coloring.arms
  claim coloring.color_at((place + 1) % coloring.arms)
    == coloring.cycle[(place + 1) % coloring.cycle.size]
}

// A family gives one color to the whole of an arm.
pub proof fn arm_has_one_color(coloring: Coloring, floret: Size, other: Size) {
  require floret % coloring.arms == other % coloring.arms
  claim coloring.color_of(floret) == coloring.color_of(other)
}

// An arm that's farther clockwise has a later place, even along one curve.
pub proof fn places_go_clockwise(coloring: Coloring, floret: Size, other: Size) {
  require coloring.heading_of(floret) < coloring.heading_of(other)
  claim coloring.place_of(floret) < coloring.place_of(other)

  place_is_near_curve(coloring, floret)
  place_is_near_curve(coloring, other)
  if coloring.curve_of(floret) == coloring.curve_of(other) {
    later_is_farther_along(coloring, floret, other)
    later_is_farther_along(coloring, other, floret)
  } else {
    curves_are_apart(coloring, floret, other)
  }
}

// Each arm has one place, and no two share it. So no place is skipped either.
pub proof fn each_arm_has_its_own_place(coloring: Coloring, floret: Size, other: Size) {
  claim (coloring.place_of(floret) == coloring.place_of(other))
    == (floret % coloring.arms == other % coloring.arms)

  if coloring.place_of(floret) == coloring.place_of(other) {
    same_place_is_same_arm(coloring, floret, other)
  }
}

// Lists the lengths of the cycles that fit a family.
pub fn lengths_text(arms: ArmCount) -> Text {
  lengths = List.filled_by(arms, below => below + 1).filter(length => arms % length == 0)
  lengths.map(length => "{length}").join(", ")
}
