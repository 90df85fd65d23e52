// These tests run the real main on a simulated machine.
import server/scenarios { CommandResult, read_file, run_command }

fn with_tool(scene: fn()) { scenarios.run(main, autostart: false, scene) }

fn refusal(message: Str) -> CommandResult {
  CommandResult { exit_code: 2, stderr: "medallion: {message} (see --help)\n" }
}

test "every floret is in the picture exactly once" with scenarios {
  count = each(1, 2, 3, 60)
  turn = each("golden", "0", "90", "180", "1")
  with_tool(() => {
    picture = run_command("-n {count} -a {turn}").stdout
    expect picture.count("id=\"floret-") == count
    for floret in 0..count { expect picture.count("id=\"floret-{floret}\"") == 1 }
  })
}

test "it saves what it would print" with scenarios {
  with_tool(() => {
    expect run_command("-n 30 -o head.svg") == CommandResult {}
    expect read_file("head.svg") == run_command("-n 30").stdout
    expect run_command("-n 30 -o missing/head.svg").exit_code == 1
  })
}

test "a design that's out of range is refused" with scenarios {
  with_tool(() => {
    expect run_command("-n 0") == refusal("--florets: must be at least 1")
    expect run_command("-g 0") == refusal("--growth: must be from 0.1 to 10")
    expect run_command("-g nan").exit_code == 2
    expect run_command("-a 3/8").exit_code == 2
  })
}

test "the report gives each ring's families, and the zones" with scenarios {
  with_tool(() => {
    expect run_command("-n 12 -a 90 --report").stdout == """
      12 florets, angle 90, growth 1.8

      Ring  Florets  Radius   Dominant  Shares of border
      1     0-2      0-39%    1 and 2   1 (84%), 2 (16%)
      2     3-11     39-100%  1 and 4   4 (75%), 1 (16%), 3 (9%)

      Zone                 Florets  Radius
      1 and 2              0-2      0-39%
        2 giving way to 4  0-11     0-100%
      1 and 4              3-11     39-100%

      """
  })
}
