// Makes a cycle that fits a family, out of a list of colors.
import colors { Color }
import ./cycles { Cycle }
import ./families { ArmCount }
import ./shades

// Two arms whose colors are closer than this, in Oklab, read as one.
const least_distance = 0.04

pub type Palette { colors: List<Color> } where colors.size > 0

pub const standard: Palette =
  Palette.read("#b8321f,#f0a424,#f7edd3,#0f8b93,#16306b") else panic("these are colors")

pub Palette is Shown {
  fn text(self) -> Text { @colors.map(color => shades.hex(color)).join(",") }
}

pub Palette is FromText {
  misfit = "must be opaque colors with commas between them, such as teal,ivory,#b8321f"

  fn read(text: Str) -> Palette? {
    var list = List<Color>()
    for word in text.split(',') { list.push(try shades.parse(word)) }
    Palette { colors: list }
  }
}

// Returns as many of the colors as divide the number of arms. Where no two or more do, as with 13
// or 89 arms, each arm gets a blend of its own.
pub fn Palette.cycle_for(self, arms: ArmCount) -> Cycle {
  claim result.size > 0 and arms % result.size == 0

  // It leaves no arm without a color.
  claim not result.has(none)

  // Arms side by side differ, however close the shades are.
  claim if arms > 1 and @keeps_arms_apart(false) { cycles.differs_all_round(result) }
  claim if @colors.size == 2 and arms % 2 == 0 { result == [@colors[0], @colors[1]] }

  count = @colors.size
  if arms == 1 or count == 1 { return [@colors[0]] }
  for length in reverse 2..=count {
    if arms % length == 0 {
      // Each family starts at a color of its own, so that two that meet can be told apart.
      spread: Cycle = List.filled_by(length, at => @colors[(arms + at * count / length) % count])

      // Leaving colors out mustn't bring together one that the palette has twice.
      if length == count or not has_alike_neighbors(spread) { return spread }
      first_few: Cycle = List.filled_by(length, at => @colors[at])
      if not has_alike_neighbors(first_few) { return first_few }
    }
  }

  if @colors is [from, to] { ramps(from, to, arms) } else { @blends_kept_apart(arms) }
}

pub fn Palette.has(self, color: Color) -> Bool { @colors.has(color) }

// Whether a cycle has only the palette's colors, and gaps.
pub spec fn Palette.has_all(self, cycle: Cycle) -> Bool {
  every entry in cycle {
    if entry is some(color) { @colors.has(color) }
  }
}

// Whether the jeweler is promised that arms side by side get different colors from this palette.
pub spec fn Palette.keeps_arms_apart(self, is_palette_only: Bool) -> Bool {
  @colors.all_distinct(color => color) and @colors.size >= if is_palette_only { 2 } else { 3 }
}

// Returns the last color that isn't taken, or the very last if they all are.
pub fn Palette.last_except(self, is_taken: fn(Color) -> Bool) -> Color {
  @colors.last_where(color => not is_taken(color)) else @colors[@colors.size - 1]
}

fn Palette.has_blend(self, cycle: Cycle) -> Bool {
  cycle.any(entry => entry is some(color) and not @has(color))
}

// Whether, with no blends, two colors would have to take turns on an odd number of arms. If one of
// them is in the palette twice, they may have a longer cycle that fits.
pub fn Palette.needs_seam(self, arms: ArmCount) -> Bool {
  if arms == 1 or arms % 2 == 0 or Set.of(@colors).size != 2 { return false }
  @colors.size == 2 or @has_blend(@cycle_for(arms))
}

// Returns the same as `cycle_for`, unless that has a blend. Then the palette's own colors take
// turns instead. Two colors make a cycle of two, even for a family that it doesn't fit.
pub fn Palette.unblended_cycle_for(self, arms: ArmCount) -> Cycle {
  claim result.size > 0 and (arms % result.size != 0) == @needs_seam(arms)

  // Every arm has one of the palette's colors.
  claim @has_all(result) and not result.has(none)

  // A cycle with no blends is kept.
  claim if @has_all(@cycle_for(arms)) and not @needs_seam(arms) { result == @cycle_for(arms) }

  // In any other, arms side by side differ if the palette has two different colors.
  claim if not @has_all(@cycle_for(arms)) and Set.of(@colors).size >= 2 {
    cycles.differs_all_round(result)
  }

  claim if arms > 1 and @keeps_arms_apart(true) { cycles.differs_all_round(result) }

  usual = @cycle_for(arms)
  if not @has_blend(usual) and not @needs_seam(arms) { return usual }
  distinct = Set.of(@colors).keys()
  if distinct is [first, second] { [first, second] } else { repeats(distinct, arms) }
}

// Goes through the colors a whole number of times, and skips as few as it takes to come out even.
// The skips are spread round the head, so the last arm meets the first like any other two.
fn repeats(distinct: [Color], arms: ArmCount) -> Cycle {
  require distinct.size > 0

  claim result.size == arms
  claim every entry in result { entry is some(color) and distinct.has(color) }
  claim if arms >= 2 and distinct.size >= 3 and distinct.all_distinct(color => color) {
    cycles.differs_all_round(result)
  }

  count = distinct.size
  steps = arms.round_up(count)
  prove if arms >= 2 and count >= 3 {
    every place in 0..arms {
      place * steps / arms % count != (place + 1) % arms * steps / arms % count
    }
  } by {
    prove every place in 0..arms {
      place * steps / arms % count != (place + 1) % arms * steps / arms % count
    } by {
      next_arm_differs(place, arms, count, steps)
    }
  }

  List.filled_by(arms, place => distinct[place * steps / arms % count])
}

// Each arm is at least one color on from the last, and less than a whole lap.
proof fn next_arm_differs(place: Int, arms: Int, count: Int, steps: Int) {
  require 0 <= place < arms, arms >= 2, count >= 3
  require arms <= steps < arms + count, steps % count == 0
  claim place * steps / arms % count != (place + 1) % arms * steps / arms % count

  spec here = place * steps / arms
  spec next = (place + 1) * steps / arms
  prove here < next < here + count
  prove (place + 1) % arms * steps / arms % count == next % count by { cases place + 1 == arms }
}

fn has_alike_neighbors(cycle: Cycle) -> Bool {
  claim result != cycles.differs_all_round(cycle)

  for at, color in cycle {
    if color == cycle[(at + 1) % cycle.size] { return true }
  }

  false
}

// Blends that went from one of two colors to the other and back would pass each shade twice, and
// give two arms the same one. So these only go one way, and start again about every four arms.
fn ramps(from: Color, to: Color, arms: ArmCount) -> Cycle {
  require arms >= 3

  // An odd number of arms is one off four times this, so the two have no factor in common.
  laps = (arms + 1) / 4
  List.filled_by(arms, place => shades.mix(from, to, F64(place * laps % arms) / F64(arms - 1)))
}

// Between close shades, the color that replaces a faint blend can be the last arm's own, so there
// the faint blends stay. If there are too few shades even for that, the palette's colors take
// turns. A palette that has a color twice asks for wide arms, and keeps them.
fn Palette.blends_kept_apart(self, arms: ArmCount) -> Cycle {
  bold = @blends(arms, least_distance)
  if Set.of(@colors).size < @colors.size or not has_alike_neighbors(bold) { return bold }
  faint = @blends(arms, 0.0)
  if @has_blend(faint) and not has_alike_neighbors(faint) { faint } else { repeats(@colors, arms) }
}

// The blends go through the palette a whole number of times, so they meet themselves smoothly. One
// that's within `too_close` of the last arm's color is replaced by a color of the palette's.
fn Palette.blends(self, arms: ArmCount, too_close: F64) -> Cycle {
  count = @colors.size
  fewest_arms_per_lap = 4
  laps = max(1, arms / max(count, fewest_arms_per_lap))
  var cycle: Cycle = [@colors[0]], last = @colors[0]
  for place in 1..arms {
    progress = place * laps % arms * count
    at = progress / arms
    blend = shades.mix(@colors[at], @colors[(at + 1) % count], F64(progress % arms) / F64(arms))

    // Where the palette turns back at a color, the blends on each side of it can look alike.
    last = if shades.distance(last, blend) > too_close { blend } else { @colors[at] }
    cycle.push(last)
  }

  cycle
}
