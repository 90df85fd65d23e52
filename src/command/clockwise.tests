// A cycle's colors go clockwise round the picture, in the order given.
import math { tau }
import server/scenarios { run_command }
import ../main { direction_of, floret_colors, with_tool }
import ../viewer

test "going clockwise round the picture, the colors come in the order given" with scenarios {
  (turn, arms, cycle) = each(
    ("golden", 55, "110000,220000,330000,440000,550000"),
    ("golden", 21, "110000,220000,330000"),
    ("222.4922", 55, "110000,220000,330000,440000,550000"),
    ("lucas", 76, "110000,220000,330000,440000"),
    ("3/8turn", 8, "110000,220000,330000,440000"),
  )
  given = cycle.split(',').list()
  with_tool(() => {
    shapes = viewer.read(run_command("-a {turn} --arms {arms}:#{given.join(",#")}").stdout).shapes

    // These are one floret from each arm, all at much the same radius. The first is on floret 0's.
    first = 600 / arms * arms
    start = direction_of(shapes[first])
    circle =
      shapes[first..first + arms].sorted_by(shape => (direction_of(shape) - start).floor_mod(tau))
    for place, shape in circle { expect shape.color == given[place % given.size] }
    for floret in arms..shapes.size { expect shapes[floret].color == shapes[floret - arms].color }
  })
}

test "the colors go clockwise where the florets go counterclockwise along one curve"
    with scenarios {
  (head, arms, cycle) = each(
    ("-n 100 --angle -10", 3, "ff0000,00ff00,0000ff"),
    ("-n 200 --angle -45", 4, "ff0000,00ff00,0000ff,ffffff"),
  )
  given = cycle.split(',').list()
  with_tool(() => {
    shapes = viewer.read(run_command("{head} --arms {arms}:#{given.join(",#")}").stdout).shapes

    // These follow each other along the curve, and the first is on floret 0's arm.
    start = direction_of(shapes[60])
    run = shapes[60..60 + arms].sorted_by(shape => (direction_of(shape) - start).floor_mod(tau))
    for place, shape in run { expect shape.color == given[place] }
  })
}

test "the opposite angle, with the cycle reversed, has the same colors" with scenarios {
  arguments = "-n 101 --angle -10 --arms 3:red,lime,blue"
  with_tool(() => {
    expect floret_colors(run_command(arguments).stdout)
      == floret_colors(run_command("-n 101 --angle 10 --arms 3:red,blue,lime").stdout)
    expect run_command("{arguments} --diameter 40 --enamels").stdout == """
      Enamel  Color    Scales  Area (mm2)
      1       #0000ff  34      277.0
      2       #ff0000  34      286.4
      3       #00ff00  33      266.6
      Total            101     830.0

      """
  })
}
