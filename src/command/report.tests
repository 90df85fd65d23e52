// What --report says, and which options it ignores.
import server/scenarios { run_command }
import ../main { with_tool }

test "the report gives each ring's families, and the zones" with scenarios {
  with_tool(() => {
    expect run_command("-n 12 -a 90 --report").stdout == """
      12 florets, angle 90, growth 1.8

      Ring  Florets  Radius   Dominant  Shares of border
      1     0-2      0-39%    1 and 2   1 (84%), 2 (16%)
      2     3-11     39-100%  1 and 4   4 (73%), 1 (18%), 3 (9%)

      Zone                 Florets  Radius
      1 and 2              0-2      0-39%
        2 giving way to 4  0-11     0-100%
      1 and 4              3-11     39-100%

      Arms  Going outward  Cycle lengths that fit
      1     clockwise      1
      2     straight       1, 2
      4     straight       1, 2, 4

      """
  })
}

test "at three eighths of a turn, the spirals give way to eight straight rays" with scenarios {
  arguments = "-n 40 -a 3/8turn -g 1 --report"
  with_tool(() => {
    expect run_command(arguments).stdout == """
      40 florets, angle 3/8turn, growth 1

      Ring  Florets  Radius   Dominant  Shares of border
      1     0-2      0-27%    1 and 2   1 (56%), 2 (44%)
      2     3-11     27-55%   3 and 5   3 (48%), 5 (28%), 8 (21%)
      3     12-26    55-82%   3 and 8   8 (73%), 3 (16%), 5 (10%)
      4     27-39    82-100%  8         8 (87%), 3 (8%), 5 (5%)

      Zone                             Florets  Radius
      1 and 2                          0-2      0-27%
        1 and 2 giving way to 3 and 5  0-11     0-55%
      3 and 5                          3-11     27-55%
        5 giving way to 8              3-26     27-82%
      3 and 8                          12-26    55-82%
        3 fading                       12-39    55-100%
      8                                27-39    82-100%

      Arms  Going outward     Cycle lengths that fit
      1     clockwise         1
      2     counterclockwise  1, 2
      3     clockwise         1, 3
      5     counterclockwise  1, 5
      8     straight          1, 2, 4, 8

      """
  })
}

test "the report says that a sunflower's families wind in turn one way and the other"
    with scenarios {
  with_tool(() => {
    expect run_command("-n 300 --report").stdout.ends_with("""
      21    clockwise         1, 3, 7, 21
      34    counterclockwise  1, 2, 17, 34

      """)
  })
}

test "the report names a family that fades or rises alone, and a head that has none"
    with scenarios {
  (arguments, line) = each(
    ("-n 40 -a 180", "  1 fading  0-10     0-41%"),
    ("-n 40 -a 180", "1     straight       1"),
    ("-n 100 -a 10", "  36 rising  26-64    40-72%"),
    ("-n 1", "none  0-0      0-100%"),
  )
  with_tool(() => {
    expect run_command("{arguments} --report").stdout.lines().has(line)
  })
}

test "the report doesn't take the rim for a change of count" with scenarios {
  with_tool(() => {
    lines = run_command("-n 410 --report").stdout.lines().map(line => copy line)
    expect lines.any(line => line.starts_with("  21 giving way to 55"))
    expect not lines.any(line => line.starts_with("  55 giving way to 21"))
  })
}

test "where florets shrink toward the rim, the report has the outer spirals" with scenarios {
  with_tool(() => {
    expect run_command("-n 100 --growth 0.2 --report").stdout.contains("giving way to 34")
    expect run_command("-n 200 --growth 0.1 --report").stdout == """
      200 florets, angle golden, growth 0.1

      Ring  Florets  Radius   Dominant   Shares of border
      1     0-2      0-26%    1 and 2    1 (52%), 2 (48%)
      2     3-11     26-49%   3 and 5    5 (44%), 3 (29%), 8 (21%)
      3     12-27    49-69%   8 and 13   8 (50%), 13 (38%), 5 (12%)
      4     28-51    69-84%   13 and 21  13 (48%), 21 (43%), 8 (9%)
      5     52-87    84-94%   21 and 34  21 (48%), 34 (42%), 13 (11%)
      6     88-144   94-99%   34 and 55  34 (47%), 55 (43%), 21 (10%)
      7     145-199  99-100%  55 and 89  89 (48%), 55 (46%), 34 (6%)

      Zone                              Florets  Radius
      1 and 2                           0-2      0-26%
        1 and 2 giving way to 3 and 5   0-11     0-49%
      3 and 5                           3-11     26-49%
        3 and 5 giving way to 8 and 13  3-27     26-69%
      8 and 13                          12-27    49-69%
        8 giving way to 21              12-51    49-84%
      13 and 21                         28-51    69-84%
        13 giving way to 34             28-87    69-94%
      21 and 34                         52-87    84-94%
        21 giving way to 55             52-144   84-99%
      34 and 55                         88-144   94-99%
        34 giving way to 89             88-199   94-100%
      55 and 89                         145-199  99-100%

      Arms  Going outward     Cycle lengths that fit
      1     clockwise         1
      2     counterclockwise  1, 2
      3     clockwise         1, 3
      5     counterclockwise  1, 5
      8     clockwise         1, 2, 4, 8
      13    counterclockwise  1, 13
      21    clockwise         1, 3, 7, 21
      34    counterclockwise  1, 2, 17, 34
      55    clockwise         1, 5, 11, 55
      89    counterclockwise  1, 89

      """
  })
}

test "the report ignores the options for colors" with scenarios {
  with_tool(() => {
    expect run_command("-n 30 --report --arms 999:red,lime") == run_command("-n 30 --report")
  })
}

test "the report ignores --palette-only" with scenarios {
  with_tool(() => {
    expect run_command("-n 5 --report --ground red --palette-only {each("", "--arms 2:lime")}")
      == run_command("-n 5 --report")
  })
}

test "the report ignores a wall and a cutter that are in range" with scenarios {
  arguments = each("--wall 0.3", "--cutter 1", "--wall 10 --diameter 1", "--wall 1 --diameter 5000")
  with_tool(() => {
    expect run_command("-n 30 --report {arguments}") == run_command("-n 30 --report")
  })
}
