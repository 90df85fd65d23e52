// With --palette-only, the piece takes no enamel that isn't in the palette.
import sim
import server/scenarios { CommandResult, read_file, run_command }
import ../default_families
import ../helpers { Job, palette_of, rings_of }
import ../main {
  Options, bad_option, direction_of, floret_colors, hint, listed_colors, make_output, no_room,
  options_with_room, refusal, warning_line, with_tool,
}
import ../rings { Ring }
import ../selection { Selection }
import ../viewer

// Whether the palette has to color an odd number of arms, other than one.
fn has_only_odd_choices(options: Options, all_rings: [Ring]) -> Bool {
  if options.arms is [only] {
    return only.cycle is none and only.arms > 1 and only.arms % 2 == 1
  }

  default_families.leading(all_rings).any(arms => arms > 1)
    and all_rings.all(ring => ring.dominant().all(arms => arms % 2 == 1))
}

// Half of the runs select a family, which gets the palette's cycle or is a ribbon.
test "with --palette-only, no picture, template or list has an enamel outside the palette" (
  job: Job,
) {
  set_time_limit(120s)
  stock = List.filled_by<Text>(1 + Sim.below(6), _ => Sim.below(1 << 24).hex(6))
  given = palette_of("#{stock.join(",#")}")
  var options = Options { ..options_with_room(job), palette: given, palette_only: true }
  all_rings = rings_of(job.sample.design())
  found = all_rings.flat_map(ring => copy ring.families)
  if found.size > 0 and Sim.below(2) == 0 {
    arms = found[Sim.below(found.size)].arms
    cycle: Text = if Sim.below(2) == 0 { "" } else { ":#{stock[0]}{",-".repeat(arms - 1)}" }
    options.arms = [Selection.read("{arms}{cycle}") else panic("it's a selection")]
  }

  if stock.size == 2 and stock[0] != stock[1] and has_only_odd_choices(options, all_rings) {
    expect make_output(options) fails :cycle_does_not_fit(_, 2)
    return
  }

  listed = listed_colors(make_output(Options { ..options, enamels: true }).text)
  expect listed.size > 0 and listed.all(color => stock.has(color))
  drawn = viewer.read_template(make_output(Options { ..options, template: true }).text)
  expect drawn.groups.sorted() == listed
  expect Set.of(floret_colors(make_output(options).text)) == Set.of(listed)
}

const default_palette: List<Text> = ["0f8b93", "16306b", "b8321f", "f0a424", "f7edd3"]

test "--palette-only takes the blends out of selected families, and of the default ones"
    with scenarios {
  head = "-n 200 --diameter 40 {each("", "--arms 13 --arms 21 --arms 34")}"
  with_tool(() => {
    expect listed_colors(run_command("{head} --enamels").stdout).size == 16
    expect listed_colors(run_command("{head} --enamels --palette-only").stdout) == default_palette
  })
}

test "--palette-only changes only the scales of a family that had blends" with scenarios {
  with_tool(() => {
    expect run_command("--palette-only") == run_command("")
    blended = floret_colors(run_command("-n 200").stdout)
    stocked = floret_colors(run_command("-n 200 --palette-only").stdout)
    marked = floret_colors(run_command("-n 200 --arms 13:black --arms 21 --arms 34").stdout)
    for floret, color in marked {
      if color != "000000" { expect stocked[floret] == blended[floret] }
    }
  })
}

test "with --palette-only, a family that three colors divide gets those three, evenly"
    with scenarios {
  arguments = "-n 150 --arms 21 -p teal,gold,navy --diameter 37 --wall 0.3 --enamels --palette-only"
  with_tool(() => {
    expect run_command(arguments).stdout == """
      Enamel  Color    Scales  Area (mm2)
      1       #000080  50      232.6
      2       #008080  50      233.0
      3       #ffd700  50      233.3
      Total            150     698.9

      """
    expect run_command("-n 150 --arms 21 --palette-only -o brooch.svg") == CommandResult {}
  })
}

test "with --palette-only, each arm of a prime family stands out from the next in the picture"
    with scenarios {
  (turn, arms) = each(("golden", 13), ("golden", 89), ("lucas", 47), ("3/7turn", 7))
  given = each("teal,gold,navy", "red,white,red,black", "red,lime,blue,black,white")
  with_tool(() => {
    picture = run_command("-a {turn} --arms {arms} -p {given} --palette-only").stdout
    shapes = viewer.read(picture).shapes

    // These are one floret from each arm, all at much the same radius.
    circle = shapes[600..600 + arms].sorted_by(shape => direction_of(shape))
    for place, shape in circle { expect shape.color != circle[(place + 1) % arms].color }
    for floret in arms..shapes.size { expect shapes[floret].color == shapes[floret - arms].color }
  })
}

test "with --palette-only, close shades are laid out as any others are" with scenarios {
  arguments = "-n 200 --arms 13 --palette-only --diameter 40 --enamels"
  with_tool(() => {
    expect run_command("{arguments} -p ivory,beige,linen").stdout == """
      Enamel  Color    Scales  Area (mm2)
      1       #fffff0  76      332.7
      2       #faf0e6  64      272.1
      3       #f5f5dc  60      256.7
      Total            200     861.6

      """
    expect run_command("{arguments} -p ivory,beige,linen").stdout.replace("#faf0e6", "#000080")
      == run_command("{arguments} -p ivory,beige,navy").stdout
  })
}

test "with --palette-only, two colors on an odd number of arms are refused like a cycle of two"
    with scenarios {
  (arms, given) = each((21, "teal,gold"), (21, "#000000,#000001"), (13, "teal,gold,teal"))
  with_tool(() => {
    refused = run_command("-n 200 --arms {arms} -p {given} --palette-only")
    expect refused.exit_code == 2 and refused == run_command("-n 200 --arms {arms}:teal,gold")
  })
}

test "two colors with one given twice are refused only where they'd get blends" with scenarios {
  arguments = "-n 200 --arms 21 -p teal,gold,teal --palette-only --diameter 40 --enamels"
  with_tool(() => {
    expect run_command(arguments).stdout == """
      Enamel  Color    Scales  Area (mm2)
      1       #008080  134     575.6
      2       #ffd700  66      285.9
      Total            200     861.6

      """
    expect run_command("-n 200 --arms 13 -p teal,gold,teal --palette-only")
      == refusal("a cycle of 2 doesn't divide the 13-arm family (lengths that do: 1, 13)")
  })
}

test "with --palette-only, colors are compared by value, and gaps and any metal are allowed"
    with scenarios {
  arguments = "-n 300 -a lucas -g 1.2 --arms 18:#ff0000,-,- -p red,white,black --ground #ffffff --metal silver --diameter 50 --wall 0.4 --enamels --palette-only"
  with_tool(() => {
    expect run_command(arguments).stdout == """
      Enamel  Color    Scales  Area (mm2)
      1       #ffffff  202     767.3
      2       #ff0000  98      374.0
      Total            300     1141.3

      """
  })
}

test "the first color that isn't in the palette is refused, before any other refusal"
    with scenarios {
  (arguments, color) = each(
    ("--ground blue --arms 34:teal,red --arms 55:lime -p teal,gold", "#ff0000"),
    ("--arms 55:-,lime,red,-,- --arms 34:blue", "#00ff00"),
    ("--arms 34:teal,gold -p teal,gold --ground black", "#000000"),
    ("--ground #141c33", "#141c33"),
    ("-n 450 --arms 34:teal --arms 55:#008081 -p teal", "#008081"),
    ("--arms 7:red --diameter 5 --wall 1 --template", "#ff0000"),
    ("--arms 999 --arms 34 --arms 34 --arms 21:-,- --ground red", "#ff0000"),
    ("--ground red --diameter 5 --wall 1 --enamels", "#ff0000"),
  )
  with_tool(() => {
    expect run_command("--palette-only {arguments} {each("", "-o a.svg")}")
      == refusal("{color} is not in the palette")
    expect read_file("a.svg") is none
  })
}

test "with --palette-only, bad options come first, and the other refusals and warnings stay"
    with scenarios {
  with_tool(() => {
    expect run_command("--palette-only --ground red --wall 0.3")
      == bad_option("--wall needs a --diameter from 1 to 1000")
    expect run_command("--palette-only -n 100 --arms 999")
      == refusal("this head has no 999-arm family (see --report)")
    expect run_command("--palette-only --diameter 35 --wall 0.3")
      == refusal("{no_room} 138 of 800 florets (a diameter of 43 mm would do)")
    expect run_command("--palette-only --arms 89 --arms 55 -o a.svg")
      == CommandResult { stderr: warning_line(89, hint) }
  })
}
