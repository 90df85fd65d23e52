fn direction(text: Str, steps: Size) -> F64 {
  angle = Angle.read(text) else panic("the test's angle is valid")
  angle.direction_after(steps)
}

test "an angle can be in degrees or in turns" {
  expect direction(each("135", "135.00", "495", "-225", "3/8turn", "0.375turn"), 1) == 0.375
}

test "the named angles have their textbook values" {
  root_five = 5.0.sqrt()
  expect direction("golden", 1).is_near((3.0 - root_five) / 2.0, 1e-15)
  expect direction("lucas", 1).is_near((5.0 - root_five) / 10.0, 1e-15)
}

test "a ray stays straight however far it goes" {
  expect direction("1/7turn", 7_000_000_000_001) == direction("1/7turn", 1)
}

test "what isn't an angle is refused" {
  text = each("", ".", "turn", "nan", "1e3", ".-5", "3/8", "1/0turn", "1/-2turn", "1.2.3")
  expect Angle.read(text) is none
  expect Angle.read("137.50776405003785464") is none
}

test "any text is read or refused" (text: Text, steps: Size) {
  if Angle.read(text) is some(angle) { expect 0.0 <= angle.direction_after(steps) <= 1.0 }
}
