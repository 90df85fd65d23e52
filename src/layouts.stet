// The ways to lay a list of colors out on a family's arms. palette.stet chooses among them.
import colors { Color }
import ./cycles { Cycle }
import ./families { ArmCount }
import ./shades

const fewest_arms_per_lap = 4

// A blend is replaced unless it's farther than `too_close` from the last arm's color.
pub table Contrast | too_close: F64 {
  bold             | 0.04  // Any closer, and two arms read as one.
  faint            | 0.0   // Only the very same color is too close.
}

// Returns as many of the colors as divide the number of arms, if two or more do.
pub fn as_many_as_fit(given: [Color], arms: ArmCount) -> Cycle? {
  count = given.size
  for length in reverse 2..=count {
    if arms % length == 0 {
      // Each family starts at a color of its own, so that two that meet can be told apart.
      spread: Cycle = List.filled_by(length, at => given[(arms + at * count / length) % count])

      // Leaving colors out mustn't bring together one that the palette has twice.
      if length == count or not cycles.has_alike_neighbors(spread) { return spread }
      first_few: Cycle = List.filled_by(length, at => given[at])
      if not cycles.has_alike_neighbors(first_few) { return first_few }
    }
  }

  none
}

// Blends that went from one of two colors to the other and back would pass each shade twice, and
// give two arms the same one. So these only go one way, and start again about every four arms.
pub fn ramps(from: Color, to: Color, arms: ArmCount) -> Cycle {
  require arms >= 3

  // An odd number of arms is one off four times this, so the two have no factor in common.
  laps = (arms + 1) / 4
  List.filled_by(arms, place => shades.mix(from, to, F64(place * laps % arms) / F64(arms - 1)))
}

// The blends go through the colors a whole number of times, so they meet themselves smoothly. One
// that's too close to the last arm's color is replaced by the given color that it was mixed from.
pub fn blends(given: [Color], arms: ArmCount, contrast: Contrast) -> Cycle {
  require given.size > 0

  count = given.size
  laps = max(1, arms / max(count, fewest_arms_per_lap))
  var cycle: Cycle = [given[0]], last = given[0]
  for place in 1..arms {
    progress = place * laps % arms * count
    at = progress / arms
    blend = shades.mix(given[at], given[(at + 1) % count], F64(progress % arms) / F64(arms))

    // Where the palette turns back at a color, the blends on each side of it can look alike.
    last = if shades.distance(last, blend) > contrast.too_close { blend } else { given[at] }
    cycle.push(last)
  }

  cycle
}

// Goes through the colors a whole number of times, and skips as few as it takes to come out even.
// The skips are spread round the head, so the last arm meets the first like any other two.
pub fn taking_turns(distinct: [Color], arms: ArmCount) -> Cycle {
  require distinct.size > 0

  claim result.size == arms
  claim every entry in result { entry is some(color) and distinct.has(color) }
  claim if arms >= 2 and distinct.size >= 3 and distinct.all_distinct(color => color) {
    cycles.differs_all_round(result)
  }

  count = distinct.size
  steps = arms.round_up(count)
  prove every place in 0..arms {
    if arms >= 2 and count >= 3 {
      place * steps / arms % count != (place + 1) % arms * steps / arms % count
    }
  } by {
    if arms >= 2 and count >= 3 { next_arm_differs(place, arms, count, steps) }
  }

  List.filled_by(arms, place => distinct[place * steps / arms % count])
}

// Each arm is at least one color on from the last, and less than a whole lap.
proof fn next_arm_differs(place: Int, arms: Int, count: Int, steps: Int) {
  require 0 <= place < arms, arms >= 2, count >= 3
  require arms <= steps < arms + count, steps % count == 0
  claim place * steps / arms % count != (place + 1) % arms * steps / arms % count

  spec here = place * steps / arms
  spec next = (place + 1) * steps / arms
  prove here < next < here + count
  prove (place + 1) % arms * steps / arms % count == next % count by { cases place + 1 == arms }
}
