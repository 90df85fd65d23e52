// The tests in command/ try the whole command, a subject to a file. These are the helpers that they
// share. `with_tool` runs the real main on a simulated machine.
import server/scenarios { CommandResult, read_file, run_command }
import ./helpers { Job }
import ./viewer

pub fn with_tool(scene: fn()) { scenarios.run(main, autostart: false, scene) }

pub fn options_for(head: Design) -> Options {
  Design { florets, angle, growth } = head
  Options {
    florets,
    angle,
    growth,
    arms: [],
    palette_only: false,
    ground: none,
    diameter: none,
    wall: none,
    cutter: none,
    report: false,
    template: false,
    enamels: false,
    out: none,
  }
}

// Returns a job's options. If it has no room, they have the diameter that the refusal suggests,
// where the tightest floret only just fits, or else no wall.
pub fn options_with_room(job: Job) -> Options {
  plain = Options { ..options_for(job.sample.design()), diameter: job.diameter() }
  walled = Options { ..plain, wall: job.wall(), cutter: job.cutter() }
  _ = make_output(walled) catch walls.NoRoom(refused) {
    whole = refused.enough else return plain
    return Options { ..walled, diameter: F64(whole) }
  }

  walled
}

pub fn refusal(message: Str) -> CommandResult {
  CommandResult { exit_code: 2, stderr: "medallion: {message}\n" }
}

pub fn bad_option(message: Str) -> CommandResult { refusal("{message} (see --help)") }

pub const no_room = "no room for this wall and cutter in"

pub const hint = " (a - in a cycle lets crossing families both show)"

pub fn warning_line(arms: Int, ending: Str) -> Text {
  "medallion: warning: the {arms}-arm family colors no scale{ending}\n"
}

// Returns the color of each floret in a picture, as six hex digits.
pub fn floret_colors(picture: Str) -> List<Text> {
  viewer.read(picture).shapes.map(shape => copy shape.color)
}

// Returns the colors in a list of enamels, as six hex digits, in order of those digits.
pub fn listed_colors(list: Str) -> List<Text> {
  list.words().filter_map(word => word.strip_prefix("#").map(digits => copy digits)).sorted()
}

// Returns the direction of a shape's middle, in radians clockwise from the top.
pub fn direction_of(shape: viewer.Shape) -> F64 {
  points = viewer.trace_path(shape.path)
  points.sum(point => point.x).atan2(-points.sum(point => point.y))
}

test "it saves what it would print" with scenarios {
  with_tool(() => {
    expect run_command("-n 30 -o head.svg") == CommandResult {}
    expect read_file("head.svg") == run_command("-n 30").stdout
    expect run_command("-n 30 -o missing/head.svg").exit_code == 1
  })
}
