// Which families --arms may select, and how they cross in the picture.
import sim
import server/scenarios { read_file, run_command }
import ../helpers { Sample, cells_of }
import ../main { Options, floret_colors, make_output, options_for, refusal, with_tool }
import ../selection { Selection }

test "the selected arms get the given colors" with scenarios {
  with_tool(() => {
    painted = floret_colors(run_command("-n 100 --arms 21:red,lime,blue").stdout)

    // Each floret is 8 of the 21 arms farther round than the last, so it's two colors on.
    expect painted
      == List.filled_by<Text>(100, floret => ["ff0000", "0000ff", "00ff00"][floret % 3])
  })
}

// The 55 family's florets touch from about floret 100 outward.
test "a ribbon crosses another selected family in the picture" with scenarios {
  with_tool(() => {
    painted = floret_colors(run_command("-g 1 --arms 34:black,white --arms 55:red,-,-,-,-").stdout)
    for floret, color in painted {
      if 80 <= floret < 130 { continue }
      is_ribbon = floret >= 130 and floret % 5 == 0
      expect color == if is_ribbon { "ff0000" } else { ["000000", "ffffff"][floret % 2] }
    }
  })
}

test "a family can be selected just when two neighbors have its index difference" (sample: Sample) {
  set_time_limit(120s)
  head = sample.design()
  var differences = Set<Int>()
  for floret, cell in cells_of(head) {
    differences.extend(cell.sides.filter_map(side => side.neighbor.map(other => floret - other)))
  }

  arms = 1 + Sim.below(head.florets)
  options = Options { ..options_for(head), arms: [Selection { arms }] }
  if differences.has(arms) {
    expect make_output(options) succeeds
  } else {
    expect make_output(options) fails :no_such_family(_)
  }
}

test "a selection that can't be honored is refused, and nothing is saved" with scenarios {
  with_tool(() => {
    expect run_command("-n 100 -o a.svg --arms 34:red,lime,blue")
      == refusal("a cycle of 3 doesn't divide the 34-arm family (lengths that do: 1, 2, 17, 34)")
    expect run_command("-n 100 -o a.svg --arms 21:red,-")
      == refusal("a cycle of 2 doesn't divide the 21-arm family (lengths that do: 1, 3, 7, 21)")
    expect run_command("-n 100 -o a.svg -a lucas --arms 21")
      == refusal("this head has no 21-arm family (see --report)")
    expect run_command("-n 100 -o a.svg --arms 21 --arms 21:red")
      == refusal("the 21-arm family is selected twice")
    for arms in ["0", "x", "21:", "21:red,", "21:transparent", "99999999999999999999"] {
      expect run_command("-n 100 -o a.svg --arms {arms}").exit_code == 2
    }

    expect read_file("a.svg") is none
  })
}
