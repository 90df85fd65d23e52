// A selected family that colors no scale is named in a warning.
import sim
import server/scenarios { CommandResult, read_file, run_command }
import ../helpers { Sample, rings_of }
import ../main { floret_colors, hint, refusal, warning_line, with_tool }

test "each selected family that colors no scale is warned of, in the order given" with scenarios {
  (arguments, stderr) = each(
    ("-n 450 --arms 34:red --arms 55:blue", warning_line(55, hint)),
    ("-n 450 --arms 55:red --arms 34:red", warning_line(55, hint)),
    ("-n 450 --arms 34:red --arms 55:blue --ground blue", warning_line(55, hint)),
    ("--arms 89 --arms 55", warning_line(89, hint)),
    ("--arms 34:-", warning_line(34, "")),
    (
      "--arms 89 --arms 21:- --arms 55 --arms 34:-,-",
      warning_line(89, hint) + warning_line(21, "") + warning_line(34, ""),
    ),
  )
  with_tool(() => {
    expect run_command("{arguments} -o a.svg") == CommandResult { stderr }
    picture = read_file("a.svg") else panic("the picture is saved")
    expect picture.ends_with("</svg>\n") and not picture.contains("warning")
    expect run_command(arguments) == CommandResult { stdout: picture, stderr }
  })
}

// Each family gets a color of its own, so the picture says which of them show.
test "a selected family is either in the picture or warned of, and never both" (sample: Sample)
    with scenarios {
  set_time_limit(120s)
  head = sample.design()
  var unused =
    Set.of(rings_of(head).flat_map(ring => ring.families.map(family => family.arms))).keys()
  var arguments = "-n {head.florets} -a {head.angle} -g {head.growth}"
  var selected = List<(Int, Text, Bool)>()
  for at in 0..min(unused.size, 1 + Sim.below(4)) {
    arms = unused.remove(Sim.below(unused.size))
    color = "00000{at}"
    is_one_ribbon = arms > 1 and Sim.below(2) == 0
    arguments.add(" --arms {arms}:#{color}{",-".repeat(if is_one_ribbon { arms - 1 } else { 0 })}")
    selected.push((arms, color, is_one_ribbon))
  }

  with_tool(() => {
    run = run_command(arguments)
    painted = floret_colors(run.stdout)
    var expected = ""
    for (arms, color, has_gap) in selected {
      if not painted.has(color) {
        expected.add(warning_line(arms, if has_gap { "" } else { hint }))
      }
    }

    expect run.exit_code == 0 and run.stderr == expected
  })
}

test "a hidden family leaves the picture as it is without that family" with scenarios {
  with_tool(() => {
    expect run_command("-n 450 --arms 34:red --arms 55:blue").stdout
      == run_command("-n 450 --arms 34:red").stdout
  })
}

test "there's no warning when each selected family shows, or for a report" with scenarios {
  arguments = each(
    "-n 450 --arms 34:red,- --arms 55:blue",
    "-n 450 --arms 34:navy --ground navy",
    "-n 3 --arms 2:- --report",
  )
  with_tool(() => {
    expect run_command("{arguments} -o a.svg") == CommandResult {}
  })
}

test "a run that's refused, or can't be saved, gives only its error" with scenarios {
  with_tool(() => {
    expect run_command("-n 100 --arms 34:- --arms 999")
      == refusal("this head has no 999-arm family (see --report)")
    unsaved = run_command("-n 100 --arms 34:- -o missing/a.svg")
    expect unsaved.exit_code == 1 and unsaved.stderr.lines().size == 1
    expect unsaved == run_command("-n 100 -o missing/a.svg")
  })
}
