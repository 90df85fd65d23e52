import ./helpers { palette_of }

test "a palette is read from names and hex digits" {
  expect Palette.read("teal, #F00")?.text() == "#008080,#ff0000"
  expect Palette.read(each("", "teal,", "tael", "transparent", "#ff000080")) is none
}

test "a family gets as many of the palette's own colors as fit" {
  (arms, length) = each((1, 1), (8, 4), (21, 3), (34, 2), (55, 5), (144, 4))
  cycle = standard.cycle_for(arms).map(entry => entry else panic("it has no gaps"))
  expect Set.of(cycle.map(color => color.rgba)).size == length and cycle.size == length
  expect cycle.all(color => standard.colors.has(color))
}

fn lightness_of_arms(names: Str, arms: ArmCount) -> List<F64> {
  palette_of(names).cycle_for(arms).filter_map(entry => entry?.to_oklab()).map(lab => lab.0)
}

test "a prime number of arms gets blends, with no larger step where they meet" {
  cycle = lightness_of_arms("black,red,white", 13)
  expect cycle.size == 13

  // Three laps of three colors take nine steps, of at most one unit of lightness.
  for at in 0..13 {
    expect (cycle[at] - cycle[(at + 1) % 13]).abs() < 9.0 / 13.0 + 0.01
  }
}

test "two colors make ramps, which meet themselves like any other two arms" {
  cycle = lightness_of_arms("black,white", 13)
  expect cycle.size == 13

  // There are 13 shades, and each arm is three shades on from the last.
  for at in 0..13 {
    step = (cycle[(at + 1) % 13] - cycle[at]) * 12.0
    expect step.is_near(3.0, 0.2) or step.is_near(3.0 - 13.0, 0.2)
  }
}

test "a cycle from the palette keeps the palette's order, from wherever it starts" {
  arms = each(6, 8, 21, 55, 76, 144)
  positions = standard.cycle_for(arms).map(entry => {
    standard.colors.find_where(color => entry == color) else panic("it's one of the palette's")
  })

  past_first = positions.map(at => (at - positions[0]).floor_mod(standard.colors.size))
  expect positions.size >= 3 and past_first.is_sorted()
}

fn contrast(first: Color?, second: Color?) -> F64 {
  (some(a), some(b)) = (first?.to_oklab(), second?.to_oklab()) else panic("it has no gaps")
  (a.0 - b.0).hypot(a.1 - b.1).hypot(a.2 - b.2)
}

// The eye can just tell apart two colors whose contrast is 0.02.
fn expect_arms_apart(cycle: Cycle) {
  for place, color in cycle {
    expect contrast(color, cycle[(place + 1) % cycle.size]) > 0.04
  }
}

test "from a palette of distinct colors, arms that lie side by side are easy to tell apart" {
  names = ["black", "white", "red", "lime", "blue", "yellow", "magenta"]
  (first, count) = (each(0..7), each(2..=7))
  words = List.filled_by(count, at => names[(first + at) % names.size])
  given = palette_of(words.join(","))
  for arms in 2..=400 {
    cycle = given.cycle_for(arms)
    expect_arms_apart(cycle)

    // With many more, two blends round to one color. There are few shades close to black.
    if arms <= (if words.has("black") { 15 } else { 55 }) {
      expect cycle.all(color => cycle.count(other => other == color) == 1)
    }
  }
}

test "arms side by side are easy to tell apart from a palette of shades, or one with a repeat" {
  names = each("black,gray,white", "navy,blue,white", "white,navy,blue", "red,white,red,black")
  given = palette_of(names)
  for arms in 2..=400 { expect_arms_apart(given.cycle_for(arms)) }
}

test "a color that's given twice in a row stays on two arms in a row" {
  given = palette_of("red,red,white")
  expect given.cycle_for(21) == given.colors.map(color => some(color))
}

// Returns the place in the palette of each color in the unblended cycle.
fn unblended_positions(given: Palette, arms: ArmCount) -> List<Int> {
  cycle = given.unblended_cycle_for(arms) else panic("it needs no seam")
  cycle.map(entry => {
    given.colors.find_where(color => entry == color) else panic("it's one of the palette's")
  })
}

test "with no blending, a family that had no blends keeps its colors" {
  (given, arms) = each(
    (standard, 1),
    (standard, 21),
    (standard, 34),
    (standard, 55),
    (palette_of("teal"), 13),
    (palette_of("teal,teal"), 13),
    (palette_of("teal,gold"), 1),
    (palette_of("red,red,white"), 21),
    (palette_of("red,red,red,white"), 2),
  )
  expect given.unblended_cycle_for(arms) == given.cycle_for(arms)
}

test "with no blending, the palette's colors take turns, and a repeated one counts once" {
  expect unblended_positions(standard, 13) == [0, 1, 2, 3, 4, 0, 1, 3, 4, 0, 1, 2, 3]
  expect unblended_positions(palette_of("red,white,#f00,black"), 5) == [0, 1, 3, 0, 1]
}

test "with no blending, two colors have no cycle for an odd number of arms" {
  expect palette_of("black,white").unblended_cycle_for(5) is none
}

test "in place of blends, the colors keep their order, and get even shares of the arms" {
  count = each(3..=12)
  given = Palette { colors: List.filled_by(count, at => colors.rgb(u8(at * 20), 0, 0)) }
  for arms in 2..=400 {
    if any length in 2..=count { arms % length == 0 } { continue }
    positions = unblended_positions(given, arms)
    expect positions.size == arms and positions[0] == 0
    for color in 0..count {
      expect arms / count <= positions.count(at => at == color) <= arms.ceil_div(count)
    }

    // Each arm has the next color, but for a few that skip one.
    steps =
      List.filled_by(arms, at => (positions[(at + 1) % arms] - positions[at]).floor_mod(count))
    expect steps.all(step => step == 1 or step == 2)
    expect steps.count(step => step != 1) < count
  }
}

// A palette from just four jars often has one of them twice.
type Jar = red | white | black | teal
type FewArms = Int where 1 <= it <= 400

test "in place of blends, arms side by side differ, and only two colors can fail to fit" (
  first: Jar,
  others: List<Jar>,
  arms: FewArms,
) {
  given = palette_of(([first] + others).map(jar => "{jar}").join(","))
  is_kept = given.unblended_cycle_for(arms) == given.cycle_for(arms)
  is_misfit = not is_kept and Set.of(given.colors).size == 2 and arms % 2 == 1
  expect (given.unblended_cycle_for(arms) is none) == is_misfit
  if is_misfit { return }
  positions = unblended_positions(given, arms)
  expect arms % positions.size == 0
  if is_kept { return }
  for at, position in positions { expect position != positions[(at + 1) % positions.size] }
}

test "shades with no blends between them take turns, with or without blending" {
  given = palette_of(each("#000000,#000001,#000002", "#000000,#000002,#000001"))
  arms = each(5, 7, 13, 89)
  expect unblended_positions(given, arms) == unblended_positions(palette_of("red,lime,blue"), arms)
  expect given.cycle_for(arms) == given.unblended_cycle_for(arms)
}

test "close shades that have room between them give each arm a blend of its own" {
  given = palette_of(each("turquoise,skyblue,indigo", "red,crimson,white", "ivory,beige,linen"))
  arms = each(5, 7, 11, 13)
  expect Set.of(given.cycle_for(arms)).size == arms
}
