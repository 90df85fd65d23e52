test "a palette is read from names and hex digits" {
  expect Palette.read("teal, #F00")?.text() == "#008080,#ff0000"
  expect Palette.read(each("", "teal,", "tael", "transparent", "#ff000080")) is none
}

test "a family gets as many of the palette's own colors as fit" {
  (arms, length) = each((1, 1), (8, 4), (21, 3), (34, 2), (55, 5), (144, 4))
  cycle = enamels.cycle_for(arms).map(entry => entry else panic("it has no gaps"))
  expect Set.of(cycle.map(color => color.rgba)).size == length and cycle.size == length
  expect cycle.all(color => enamels.colors.has(color))
}

test "a prime number of arms gets blends, with no larger step where they meet" {
  two = Palette.read("black,white") else panic("these are colors")
  cycle = two.cycle_for(13).filter_map(entry => entry?.to_oklab()).map(lab => lab.0)
  expect cycle.size == 13

  // Three laps of black to white and back take six units of lightness.
  for at in 0..13 {
    expect (cycle[at] - cycle[(at + 1) % 13]).abs() < 6.0 / 13.0 + 0.01
  }
}

test "a cycle from the palette keeps the palette's order, from wherever it starts" {
  arms = each(6, 8, 21, 55, 76, 144)
  positions = enamels.cycle_for(arms).map(entry => {
    enamels.colors.find_where(color => entry == color) else panic("it's one of the palette's")
  })

  past_first = positions.map(at => (at - positions[0]).floor_mod(enamels.colors.size))
  expect positions.size >= 3 and past_first.is_sorted()
}
