// What --enamels lists.
import server/scenarios { CommandResult, read_file, run_command }
import ../main { hint, warning_line, with_tool }

test "the list gives each enamel's scales, and their area inside the walls" with scenarios {
  arguments = "-n 150 --arms 21:teal,gold,navy --diameter 37 --wall 0.3 --enamels"
  with_tool(() => {
    expect run_command(arguments).stdout == """
      Enamel  Color    Scales  Area (mm2)
      1       #000080  50      232.6
      2       #008080  50      233.0
      3       #ffd700  50      233.3
      Total            150     698.9

      """
  })
}

test "with no wall, the list measures the picture's usual scales" with scenarios {
  arguments = "-n 150 --arms 21:teal,gold,navy --diameter 35 --enamels"
  with_tool(() => {
    expect run_command(arguments).stdout == """
      Enamel  Color    Scales  Area (mm2)
      1       #000080  50      218.5
      2       #008080  50      218.7
      3       #ffd700  50      219.1
      Total            150     656.3

      """
  })
}

test "a ground in the color of an arm is the same enamel" with scenarios {
  arguments = "-n 300 -a lucas -g 1.2 --arms 18:red,-,white,-,-,- --ground white --diameter 50 --wall 0.4 --cutter 1 --enamels"
  with_tool(() => {
    expect run_command(arguments).stdout == """
      Enamel  Color    Scales  Area (mm2)
      1       #ffffff  251     921.5
      2       #ff0000  49      180.5
      Total            300     1102.0

      """
  })
}

test "the list follows -o, and has the picture's warnings" with scenarios {
  arguments = "-n 450 --arms 34:red --arms 55:blue --diameter 45 --wall 0.3 --enamels"
  with_tool(() => {
    expect run_command("{arguments} -o list.txt")
      == CommandResult { stderr: warning_line(55, hint) }
    expect read_file("list.txt") == """
      Enamel  Color    Scales  Area (mm2)
      1       #ff0000  450     917.9
      Total            450     917.9

      """
  })
}
