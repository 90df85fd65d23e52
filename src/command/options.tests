// Which options are accepted, and what the help says of them.
import server/scenarios { CommandResult, read_file, run_command }
import ../main { bad_option, with_tool }

test "a design that's out of range is refused" with scenarios {
  with_tool(() => {
    expect run_command("-n 0") == bad_option("--florets: must be from 1 to 1000000")
    expect run_command("-g 0") == bad_option("--growth: must be from 0.1 to 10")
    expect run_command("-g nan").exit_code == 2
    expect run_command("-a 3/8").exit_code == 2
  })
}

test "any whole number of florets but 1 to a million is refused, and nothing is written"
    with scenarios {
  count = each("0", "-1", "1000001", "99999999999", "9223372036854775808", "-99999999999999999999")
  rest = each("", "--report", "-o a.svg")
  with_tool(() => {
    expect run_command("-n {count} {rest}") == bad_option("--florets: must be from 1 to 1000000")
    expect read_file("a.svg") is none
  })
}

test "a wall or a cutter that's out of range is refused, even with a report" with scenarios {
  option = each("--wall", "--cutter")
  width = each("0.049", "10.01", "0", "-1")
  rest = each("--diameter 45 -o a.svg", "--report")
  with_tool(() => {
    expect run_command("{option} {width} {rest}") == bad_option("{option}: must be from 0.05 to 10")
    expect run_command("{option} nan {rest}").exit_code == 2
    expect read_file("a.svg") is none
  })
}

test "the ends of each range are accepted, and a plain picture may be any size" with scenarios {
  arguments = each(
    "--diameter 1 --wall 0.05 --cutter 0.05",
    "--diameter 1000 --wall 10 --cutter 10",
    "--diameter 0.5",
    "--diameter 5000",
  )
  with_tool(() => {
    expect run_command("-n 5 {arguments} -o a.svg") == CommandResult {}
  })
}

const only_one = "only one of --report, --template and --enamels may be given"

test "an option that's missing or clashes is named, and nothing is written" with scenarios {
  (arguments, message) = each(
    ("--wall 0.3", "--wall needs a --diameter from 1 to 1000"),
    ("--wall 0.3 --cutter 1 --diameter 0.99", "--wall needs a --diameter from 1 to 1000"),
    ("--wall 0.3 --diameter 1000.01", "--wall needs a --diameter from 1 to 1000"),
    ("--cutter 0.5 --diameter 45", "--cutter needs --wall"),
    ("--enamels", "--enamels needs a --diameter from 1 to 1000"),
    ("--enamels --diameter 1001", "--enamels needs a --diameter from 1 to 1000"),
    ("--template", "--template needs a --diameter from 1 to 1000"),
    ("--template --diameter 0.5", "--template needs a --diameter from 1 to 1000"),
    ("--diameter 45 --enamels --report", only_one),
    ("--diameter 45 --template --report", only_one),
    ("--diameter 45 --template --enamels", only_one),
    ("--cutter 0.5", "--cutter needs --wall, and a --diameter from 1 to 1000"),
  )
  with_tool(() => {
    expect run_command("{arguments} --arms 999 -o a.svg") == bad_option(message)
    expect read_file("a.svg") is none
  })
}

test "the help gives the range of florets, and a count has to be a whole number" with scenarios {
  with_tool(() => {
    expect run_command("--help").stdout.contains("florets to grow, from 1 to 1000000 ")
    expect run_command("-n 1.5") == bad_option("--florets has to be an integer")
  })
}

test "the help has the options for the real piece" with scenarios {
  with_tool(() => {
    help = run_command("--help").stdout
    for words in ["--wall MM ", "--cutter MM ", "--template ", "--enamels ", "need 1 to 1000"] {
      expect help.contains(words)
    }
  })
}

test "the help has --palette-only, and both defaults for the ground" with scenarios {
  with_tool(() => {
    help = run_command("--help").stdout
    for words in ["--palette-only ", "the last as the default ground", "(#141c33 by default)"] {
      expect help.contains(words)
    }
  })
}
