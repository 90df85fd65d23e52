// The cycles that the palette makes for a family that has none of its own.
import server/scenarios { run_command }
import ../helpers { cells_of, design }
import ../main { floret_colors, with_tool }

test "arms with no colors of their own take the palette's" with scenarios {
  with_tool(() => {
    painted = floret_colors(run_command("-n 100 --arms 34 -p black,white").stdout)
    expect painted == List.filled_by<Text>(100, floret => ["000000", "ffffff"][floret % 2])
  })
}

test "a palette of two colors gives three rays three colors" with scenarios {
  with_tool(() => {
    painted = floret_colors(run_command("-n 60 -a 120 --arms 3 -p black,white").stdout)
    expect Set.of(painted).size == 3
  })
}

test "two colors give a prime number of arms a shade each" with scenarios {
  arguments = "-n 100 --arms 13 -p black,white --diameter 40 --enamels"
  with_tool(() => {
    expect run_command(arguments).stdout == """
      Enamel  Color    Scales  Area (mm2)
      1       #000000  8       65.3
      2       #020202  8       66.4
      3       #0f0f0f  8       69.7
      4       #222222  8       66.0
      5       #363636  8       69.3
      6       #636363  8       68.4
      7       #949494  8       68.3
      8       #c8c8c8  8       67.5
      9       #ffffff  8       66.9
      10      #4c4c4c  7       61.6
      11      #7b7b7b  7       61.4
      12      #aeaeae  7       61.2
      13      #e3e3e3  7       61.0
      Total            100     852.9

      """
  })
}

test "seven arms get seven enamels, though two of the palette's shades are close" with scenarios {
  with_tool(() => {
    picture = run_command("-n 100 -a lucas --arms 7 -p turquoise,skyblue,indigo").stdout
    expect Set.of(floret_colors(picture)).size == 7
  })
}

test "close shades keep their faint blends" with scenarios {
  arguments = "-n 100 -a lucas --arms 7 -p turquoise,skyblue,indigo --diameter 40 --enamels"
  with_tool(() => {
    expect run_command(arguments).stdout == """
      Enamel  Color    Scales  Area (mm2)
      1       #40e0d0  15      125.6
      2       #80d1e7  15      125.5
      3       #52328f  14      122.0
      4       #5a8ab2  14      119.2
      5       #604aa1  14      119.8
      6       #66d9dc  14      118.6
      7       #7999ce  14      122.6
      Total            100     853.3

      """
  })
}

// Floret 8 is on the next of the 13 arms from floret 0.
test "close shades don't make a wide arm in a default family" with scenarios {
  with_tool(() => {
    painted = floret_colors(run_command("-n 200 -p ivory,beige,teal").stdout)
    expect painted[0] != painted[8]
  })
}

// This is README.md's example. The 14 arms lie along two curves, and a curve's last arm touches its
// first, though they aren't next to each other in the clockwise order.
test "arms that touch but aren't side by side may share an enamel" with scenarios {
  expect cells_of(design(60, "177", 1.8))[14].border_with(12) > 0.0
  with_tool(() => {
    painted = floret_colors(run_command("-n 60 -a 177 --arms 14 -p red,lime,blue").stdout)
    expect painted[12] == painted[14]
  })
}
