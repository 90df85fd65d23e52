// Which families are colored when none is selected.
import server/scenarios { CommandResult, run_command }
import ../main { floret_colors, refusal, with_tool }

test "with no selection, the leading families are colored, and no scale is left bare"
    with scenarios {
  with_tool(() => {
    picture = run_command("").stdout
    expect picture == run_command("--arms 21 --arms 34 --arms 55").stdout
    expect not floret_colors(picture).has("141c33")
  })
}

test "where florets shrink toward the rim, the family that leads there is colored" with scenarios {
  with_tool(() => {
    expect run_command("-n 200 --growth 0.1").stdout
      == run_command("-n 200 --growth 0.1 --arms 89").stdout
  })
}

test "default families that two colors fit are kept, and one arm keeps its one color"
    with scenarios {
  (head, arms) = each(("-n 100 -a 10", "--arms 1 --arms 36"), ("-n 20 -a 10", "--arms 1:teal"))
  with_tool(() => {
    expect run_command("{head} -p teal,gold --palette-only")
      == CommandResult { stdout: run_command("{head} {arms} -p teal,gold").stdout }
  })
}

test "where two colors don't fit a default family, the even families are colored instead"
    with scenarios {
  arguments = "-n 200 -p teal,gold --palette-only"
  with_tool(() => {
    expect run_command(arguments)
      == CommandResult { stdout: run_command("{arguments} --arms 2 --arms 8 --arms 34").stdout }
    expect run_command("{arguments} --diameter 40 --enamels").stdout == """
      Enamel  Color    Scales  Area (mm2)
      1       #008080  100     430.8
      2       #ffd700  100     430.8
      Total            200     861.6

      """
  })
}

test "with no even family to stand in, the first default that two colors don't fit is refused"
    with scenarios {
  with_tool(() => {
    expect run_command("-n 60 -a 40 -p teal,gold --palette-only")
      == refusal("a cycle of 2 doesn't divide the 9-arm family (lengths that do: 1, 3, 9)")
  })
}
