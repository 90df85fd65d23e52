import ./polygon

// Each scale is a square of side 2 with no rounding, so its area is 4 square head radii.
fn squares(names: [Str]) -> List<Scale> {
  List.filled_by(names.size, floret => Scale {
    floret,
    core: polygon.around_unit_circle(4),
    rounding: 0.0,
    margin: 0.1,
    color: shades.parse(names[floret]) else panic("it's a color"),
  })
}

test "most scales come first, ties go to the lower hex code, and one color is one enamel" {
  found = find(squares(["white", "red", "blue", "#f00", "#000100", "#0000ff", "#fff", "white"]))
  expect found.map(enamel => "{shades.hex(enamel.color)} {enamel.florets}")
    == ["#ffffff [0, 6, 7]", "#0000ff [2, 5]", "#ff0000 [1, 3]", "#000100 [4]"]
}

// The head's radius is 0.6 mm, so each area is 1.44.
test "the total is summed before rounding" {
  expect describe(squares(["red", "lime", "blue"]), 1.308) == """
    Enamel  Color    Scales  Area (mm2)
    1       #0000ff  1       1.4
    2       #00ff00  1       1.4
    3       #ff0000  1       1.4
    Total            3       4.3

    """
}
