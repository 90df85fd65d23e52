import ./families { Family }
import ./helpers { design, rings_of }

test "the families that lead are found from the center outward" {
  (florets, turn, expected) = each(
    (800, "golden", "[21, 34, 55]"),
    (800, "90", "[4]"),
    (800, "10", "[1, 36]"),
    (1, "golden", "[]"),
  )
  expect "{leading(rings_of(design(florets, turn, 1.8)))}" == expected
}

test "a family is chosen if it leads in two rings, even apart, or at the rim" {
  leaders = [3, 5, 8, 5, 13, 13, 21, 34]
  all_rings = List.filled_by(leaders.size, at => {
    Ring { first: at, end: at + 1, families: [Family { arms: leaders[at], share: 1.0 }] }
  })

  expect leading(all_rings) == [5, 13, 34]
}
