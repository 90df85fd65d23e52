import ./helpers { design, grays }

test "a cycle fits only if its length divides the number of arms" {
  lengths = List.filled_by(60, n => n).filter(n => fit(grays(n), 55, angle.golden) is not none)
  expect lengths == [1, 5, 11, 55]
}

test "each arm has a place of its own" (arms_less_one: u8, turns: u8, is_counterclockwise: Bool) {
  arms = Int(arms_less_one) + 1
  coloring = Coloring { arms, cycle: grays(1), turns, is_counterclockwise, is_ribbons: false }
  places = List.filled_by(arms, floret => coloring.place_of(floret))
  expect places.sorted() == List.filled_by(arms, place => place)
}

test "the colors go clockwise around the head, in the cycle's order" {
  (turn, arms, length) = each(
    ("golden", 55, 5),
    ("golden", 21, 3),
    ("golden", 34, 17),
    ("lucas", 76, 4),
    ("3/8turn", 8, 4),
  )
  head = design(100_000, turn, 1.0)
  coloring = fit(grays(length), arms, head.angle) else panic("the cycle fits")

  // Slide one floret of each arm along that arm, to where they all cross the same circle.
  slant = (head.angle.direction_after(arms) + 0.5).floor_mod(1.0) - 0.5
  clockwise = List.filled_by(arms, floret => floret).sorted_by(floret => {
    (head.angle.direction_after(floret) - slant * F64(floret) / F64(arms)).floor_mod(1.0)
  })

  for place, floret in clockwise {
    expect coloring.color_of(floret) == grays(length)[place % length]
  }
}

test "at any angle, the places follow the arms' real directions" (steps: u16, arms_less_one: u8) {
  arms = Int(arms_less_one) + 1

  // With an odd denominator, no arm goes exactly half a turn at a step, and so winds both ways.
  turn = design(1, "{steps}/36001turn", 1.0).angle
  coloring = fit(grays(1), arms, turn) else panic("one color fits")
  slant = (turn.direction_after(arms) + 0.5).floor_mod(1.0) - 0.5

  // Each floret slides not quite all the way, so that the arms of one curve stay in their order.
  slide = slant / F64(arms) * (1.0 - 1.0 / F64(arms))
  var last = -1.0
  for floret in List.filled_by(arms, floret => floret).sorted_by(at => coloring.place_of(at)) {
    direction = (turn.direction_after(floret) - slide * F64(floret) + 1e-12).floor_mod(1.0)
    expect direction > last - 1e-12
    last = direction
  }
}

test "at the opposite angle, the places go round the other way" (steps: u16, arms_less_one: u8) {
  arms = Int(arms_less_one) + 1
  turn = design(1, "{steps}/36001turn", 1.0).angle
  opposite = design(1, "-{steps}/36001turn", 1.0).angle

  // Arms that lie along one straight ray are their own mirror image, and are never a family.
  if turn.slant_after(arms) == 0.0 and arms.gcd(turn.whole_turns_in(arms)) > 1 { return }
  coloring = fit(grays(1), arms, turn) else panic("one color fits")
  mirrored = fit(grays(1), arms, opposite) else panic("one color fits")
  for floret in 0..arms {
    expect (coloring.place_of(floret) + mirrored.place_of(floret)) % arms == 0
  }
}
