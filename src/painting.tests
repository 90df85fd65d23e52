import ./angle
import ./helpers { cells_of, design, grays }
import ./palette

const ground = colors.rgb(1, 2, 3)

fn golden_coloring(arms: ArmCount, length: Size) -> Coloring {
  cycles.fit(grays(length), arms, angle.golden) else panic("the cycle fits")
}

fn sunflower_paints(colorings: [Coloring]) -> List<Paint> {
  head = design(800, "golden", 1.0)
  paint(head, cells_of(head), colorings, ground)
}

fn paint_sunflower(colorings: [Coloring]) -> List<Color> {
  sunflower_paints(colorings).map(floret => floret.color)
}

fn hidden_in_sunflower(colorings: [Coloring]) -> List<Int> {
  hidden(colorings, sunflower_paints(colorings)).map(coloring => Int(coloring.arms))
}

test "one family colors the whole head" {
  coloring = golden_coloring(21, 3)
  for floret, color in paint_sunflower([coloring]) { expect color == coloring.color_of(floret) }
}

// With no growth, 34 and 55 are equally close where they cross at right angles, near floret 340.
test "two families each color the part of the head where they're closer" {
  (inner, outer) = (golden_coloring(34, 2), golden_coloring(55, 5))
  painted = paint_sunflower([outer, inner])
  for floret in 0..320 { expect painted[floret] == inner.color_of(floret) }
  for floret in 380..800 { expect painted[floret] == outer.color_of(floret) }
}

// The 55 family's florets touch from about floret 100 outward, and 34 is closer until floret 340.
test "ribbons lie across another family, and end where their florets stop touching" {
  red = colors.rgb(255, 0, 0)
  ribbons = cycles.fit([red, none, none, none, none], 55, angle.golden) else panic("it fits")
  field = golden_coloring(34, 2)
  alone = paint_sunflower([ribbons])
  crossed = paint_sunflower(each([ribbons, field], [field, ribbons]))
  for floret in 0..800 {
    if 80 <= floret < 130 { continue }
    is_ribbon = floret >= 130 and floret % 5 == 0
    expect alone[floret] == if is_ribbon { red } else { ground }
    expect crossed[floret] == if is_ribbon { red } else { field.color_of(floret) }
  }
}

test "a prime number of arms, with a blend for each, doesn't slow the painting" {
  head = design(100_000, "1/99991turn", 1.0)
  blends = cycles.fit(palette.standard.cycle_for(99_991), 99_991, head.angle) else panic("it fits")
  painted = paint(head, List.filled(100_000, Polygon { sides: [] }), [blends], ground)
  expect painted[99_999].color == blends.color_of(8)
}

test "a family that's never the closest is hidden, though another has its color" {
  expect hidden_in_sunflower([golden_coloring(34, 1), golden_coloring(55, 1)]) == []
  expect hidden_in_sunflower([144, 55, 233].map(arms => golden_coloring(arms, 1))) == [144, 233]
}

// No two florets that are 233 apart touch in this head.
test "the ground's color neither hides a family nor shows one" {
  var cycle: cycles.Cycle = [ground]
  cycle.grow_to(233, none)
  ribbons = cycles.fit(cycle, 233, angle.golden) else panic("it fits")
  field = cycles.fit([ground], 233, angle.golden) else panic("it fits")
  expect hidden_in_sunflower([ribbons]) == [233]
  expect hidden_in_sunflower([field]) == []
}

test "one floret is enough for a family to show" {
  coloring = golden_coloring(34, 2)
  var painted = List.filled(3, Paint { color: ground, family: none })
  expect hidden([coloring], painted) == [coloring]
  painted[each(0..3)].family = 34
  expect hidden([coloring], painted) == []
}
