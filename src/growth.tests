import ./helpers { Sample, design }

test "each floret is a quarter turn clockwise from the last, and adds the same area" {
  centers = design(4, "90", 1.0).place_florets()
  expected = [(0.0, -0.35355), (0.61237, 0.0), (0.0, 0.79057), (-0.93541, 0.0)]
  for floret, (x, y) in expected { expect centers[floret].distance(Point { x, y }) < 1e-5 }
}

test "growth is the width at the rim over the width at the center" {
  growth = each(0.1, 0.5, 1.0, 1.0000000000000002, 3.0, 10.0)
  head = design(10_000, "golden", growth)
  expect (head.width_of(9_999) / head.width_of(0) / growth).is_near(1.0, 1e-3)
}

test "florets go outward one at a time, and stay inside the rim" (sample: Sample) {
  var last = 0.0
  for center in sample.design().place_florets() {
    expect last < center.length() < 1.0
    last = center.length()
  }
}

test "a head that has grown on is the same as a larger one" {
  larger = design(300, "golden", 8.0).place_florets()
  for floret, center in design(200, "golden", 4.0).place_florets_and(100) {
    expect center.distance(larger[floret]) < 1e-12
  }
}

test "away from the center, the spacing along an arm is the distance between its florets" {
  head = design(5_000, "golden", 2.0)
  centers = head.place_florets()
  half = each(17, 72)
  distance = centers[3_000 - half].distance(centers[3_000 + half])
  expect (head.spacing_along_arm(3_000, 2 * half) / distance).is_near(1.0, 1e-3)
}
