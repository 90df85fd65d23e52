// Which color a scale gets where no arm colors it.
import server/scenarios { run_command }
import ../main { floret_colors, with_tool }

test "with no ribbons, the ground is the one given, or #141c33, or --palette-only's last color"
    with scenarios {
  (arguments, ground) = each(
    ("-p teal,gold", "141c33"),
    ("-p teal,gold --palette-only", "ffd700"),
    ("-p teal,gold,teal --palette-only", "008080"),
    ("-p teal,gold --palette-only --ground teal", "008080"),
    ("-p #141c33,gold --palette-only --ground #141c33", "141c33"),
  )
  with_tool(() => {
    expect floret_colors(run_command("-n 1 {arguments}").stdout) == [ground]
  })
}

test "with --palette-only, ribbons that don't have the palette's last color lie on it"
    with scenarios {
  arguments = "-n 700 --arms 55:#f0a424,#f7edd3,-,-,- --diameter 45 --enamels --palette-only"
  with_tool(() => {
    expect run_command(arguments).stdout == """
      Enamel  Color    Scales  Area (mm2)
      1       #16306b  467     691.5
      2       #f7edd3  117     195.9
      3       #f0a424  116     194.6
      Total            700     1082.0

      """
  })
}

test "with --palette-only, ribbons in the palette's last color lie on another" with scenarios {
  arguments = "-n 200 --arms 34:gold,- -p teal,gold --palette-only --diameter 40 --enamels"
  with_tool(() => {
    expect run_command(arguments).stdout == """
      Enamel  Color    Scales  Area (mm2)
      1       #008080  121     485.0
      2       #ffd700  79      376.5
      Total            200     861.6

      """
  })
}

test "with --palette-only, the ground is the last color that's in no cycle with a gap"
    with scenarios {
  (arguments, ground) = each(
    ("--arms 2:-,blue", "00ff00"),
    ("--arms 2:-,blue --arms 3:-,lime,lime", "ff0000"),
    ("--arms 2:-,blue --arms 3:-,red,lime", "0000ff"),
    ("--arms 2:-,blue --ground blue", "0000ff"),
    ("--arms 2:-,red", "0000ff"),
  )
  with_tool(() => {
    picture = run_command("-n 5 -p red,lime,blue --palette-only {arguments}").stdout
    expect floret_colors(picture)[0] == ground
  })
}

test "with --palette-only, the ground is the last color if every color is in a ribbon"
    with scenarios {
  arguments =
    "-n 200 --arms 34:gold,- --arms 21:teal,-,- -p teal,gold --palette-only --diameter 40 --enamels"
  with_tool(() => {
    expect run_command(arguments).stdout == """
      Enamel  Color    Scales  Area (mm2)
      1       #ffd700  137     583.6
      2       #008080  63      277.9
      Total            200     861.6

      """
  })
}
