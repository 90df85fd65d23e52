// The cycles that the palette makes for a family that has none of its own.
import server/scenarios { run_command }
import ../main { floret_colors, with_tool }

test "arms with no colors of their own take the palette's" with scenarios {
  with_tool(() => {
    painted = floret_colors(run_command("-n 100 --arms 34 -p black,white").stdout)
    expect painted == List.filled_by<Text>(100, floret => ["000000", "ffffff"][floret % 2])
  })
}

test "a palette of two colors gives three rays three colors" with scenarios {
  with_tool(() => {
    painted = floret_colors(run_command("-n 60 -a 120 --arms 3 -p black,white").stdout)
    expect Set.of(painted).size == 3
  })
}

test "seven arms get seven enamels, though two of the palette's shades are close" with scenarios {
  with_tool(() => {
    picture = run_command("-n 100 -a lucas --arms 7 -p turquoise,skyblue,indigo").stdout
    expect Set.of(floret_colors(picture)).size == 7
  })
}

// Floret 8 is on the next of the 13 arms from floret 0.
test "close shades don't make a wide arm in a default family" with scenarios {
  with_tool(() => {
    painted = floret_colors(run_command("-n 200 -p ivory,beige,teal").stdout)
    expect painted[0] != painted[8]
  })
}
