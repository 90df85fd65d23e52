// The tests in command/ try the whole command, a subject to a file. These are the helpers that they
// share. `with_tool` runs the real main on a simulated machine.
import server/scenarios { CommandResult, read_file, run_command }
import ./geometry { Point }
import ./helpers { Job, Sample, cells_of, design }
import ./viewer

pub fn with_tool(scene: fn()) { scenarios.run(main, autostart: false, scene) }

pub fn refusal(message: Str) -> CommandResult {
  CommandResult { exit_code: 2, stderr: "medallion: {message}\n" }
}

pub fn options_for(head: Design) -> Options {
  Design { florets, angle, growth } = head
  Options {
    florets,
    angle,
    growth,
    arms: [],
    palette_only: false,
    ground: none,
    diameter: none,
    wall: none,
    cutter: none,
    report: false,
    template: false,
    enamels: false,
    out: none,
  }
}

pub fn bad_option(message: Str) -> CommandResult { refusal("{message} (see --help)") }

// Returns the color of each floret in a picture, as six hex digits.
pub fn floret_colors(picture: Str) -> List<Text> {
  viewer.read(picture).shapes.map(shape => copy shape.color)
}

// Returns the direction of a shape's middle, in radians clockwise from the top.
pub fn direction_of(shape: viewer.Shape) -> F64 {
  points = viewer.trace_path(shape.path)
  points.sum(point => point.x).atan2(-points.sum(point => point.y))
}

pub const hint = " (a - in a cycle lets crossing families both show)"

pub fn warning_line(arms: Int, ending: Str) -> Text {
  "medallion: warning: the {arms}-arm family colors no scale{ending}\n"
}

// Returns the colors in a list of enamels, as six hex digits, in order of those digits.
pub fn listed_colors(list: Str) -> List<Text> {
  list.words().filter_map(word => word.strip_prefix("#").map(digits => copy digits)).sorted()
}

pub const no_room = "no room for this wall and cutter in"

// Returns a job's options. If it has no room, they have the diameter that the refusal suggests,
// where the tightest floret only just fits, or else no wall.
pub fn options_with_room(job: Job) -> Options {
  plain = Options { ..options_for(job.sample.design()), diameter: job.diameter() }
  walled = Options { ..plain, wall: job.wall(), cutter: job.cutter() }
  _ = make_output(walled) catch walls.NoRoom(refused) {
    whole = refused.enough else return plain
    return Options { ..walled, diameter: F64(whole) }
  }

  walled
}

test "every floret is in the picture exactly once" with scenarios {
  count = each(1, 2, 3, 60)
  turn = each("golden", "0", "90", "180", "1")
  with_tool(() => {
    picture = run_command("-n {count} -a {turn}").stdout
    expect picture.count("id=\"floret-") == count
    for floret in 0..count { expect picture.count("id=\"floret-{floret}\"") == 1 }
  })
}

// Checks that the picture has one shape for each floret, which fills most of that floret's cell and
// keeps inside it. The cells don't overlap, so neither do the shapes.
fn expect_fitted_shapes(picture: Str, head: Design) {
  view = viewer.read(picture)
  bed = view.disks.min() else panic("the scales have a bed")
  expect view.disks.all(radius => radius <= view.reach)
  expect view.shapes.size == head.florets
  for floret, cell in cells_of(head) {
    shape = view.shapes[floret]
    expect shape.id == "floret-{floret}"
    drawn = viewer.trace_path(shape.path)
    expect drawn.all(point => point.length() < bed)
    points = drawn.map(point => point.times(1.0 / 1000.0))
    expect points.all(point => cell.sides.all(wall => wall.height_of(point) < 0.0))

    // The worst cell is a tapering sliver. Its thin end is too narrow for the round corners, which
    // leaves a scale with 53% of it.
    expect viewer.area_inside(points) > 0.5 * cell.area()
  }
}

test "each floret is drawn as a shape that fits its own cell" (sample: Sample) {
  set_time_limit(120s)
  head = sample.design()
  expect_fitted_shapes(make_output(options_for(head)).text, head)
}

test "the shapes fit in the default picture, and in slivers" with scenarios {
  set_time_limit(120s)
  (arguments, head) = each(
    ("", design(800, "golden", 1.8)),
    ("-n 10 -a 0.01 -g 0.1", design(10, "0.01", 0.1)),
    ("-n 500 -a 0 -g 0.1", design(500, "0", 0.1)),
    ("-n 500 -a 45 -g 10", design(500, "45", 10.0)),
  )
  with_tool(() => expect_fitted_shapes(run_command(arguments).stdout, head))
}

test "it saves what it would print" with scenarios {
  with_tool(() => {
    expect run_command("-n 30 -o head.svg") == CommandResult {}
    expect read_file("head.svg") == run_command("-n 30").stdout
    expect run_command("-n 30 -o missing/head.svg").exit_code == 1
  })
}

test "the mount has the given metal and size, and each enamel that's used is defined"
    with scenarios {
  with_tool(() => {
    picture =
      run_command("-n 60 --arms 21:red,-,- --ground navy --metal silver --diameter 42.5").stdout
    expect picture.contains("width=\"42.5mm\" height=\"42.5mm\"") and picture.contains("#c0c0c0")
    expect Set.of(floret_colors(picture)).keys().sorted() == ["000080", "ff0000"]
    for color in floret_colors(picture) { expect picture.count("id=\"enamel-{color}\"") == 1 }
    for option in ["--diameter 0", "--diameter inf", "--metal transparent", "--ground tael"] {
      expect run_command(option).exit_code == 2
    }
  })
}

test "a head with no room is refused, after its arms, with no output or warning" with scenarios {
  rest = each("-o a.svg", "--enamels -o a.svg", "--template -o a.svg", "--template")
  with_tool(() => {
    expect run_command("--diameter 35 --wall 0.3 --arms 34:- {rest}")
      == refusal("{no_room} 138 of 800 florets (a diameter of 43 mm would do)")
    expect run_command("--diameter 1000 --wall 10 --cutter 10 -n 5000 {rest}")
      == refusal("{no_room} 5000 of 5000 florets")
    expect run_command("--diameter 35 --wall 0.3 --arms 999 {rest}")
      == refusal("this head has no 999-arm family (see --report)")
    expect read_file("a.svg") is none
  })
}

test "a wall changes no color, and the cutter is 0.5 mm by default" with scenarios {
  with_tool(() => {
    head = "-n 200 --arms 34:red,- --arms 21 --diameter 45"
    picture = run_command("{head} --wall 0.3").stdout
    expect floret_colors(picture) == floret_colors(run_command(head).stdout)
    expect picture == run_command("{head} --wall 0.3 --cutter 0.5").stdout
    expect picture != run_command("{head} --wall 0.3 --cutter 0.6").stdout
  })
}

// Checks each path against its floret's cell, in a drawing whose head has a radius of `unit`.
// The cells don't overlap, so two paths that each stay half a wall inside are a wall apart.
fn expect_walls(paths: [Text], unit: F64, options: Options) {
  wall = options.wall else return
  millimeters = options.real_size() * 50.0 / 109.0
  head = Design { florets: options.florets, angle: options.angle, growth: options.growth }
  expect paths.size == head.florets
  for floret, cell in cells_of(head) {
    for point in viewer.trace_path(paths[floret]) {
      gaps = cell.sides.map(side => -side.height_of(point.times(1.0 / unit)) * millimeters)
      expect gaps.all(gap => gap > wall / 2.0 - 0.0005)
    }

    // Nothing that the cutter can reach is left: it goes right along a wall from corner to corner.
    arcs = viewer.arcs_of(paths[floret])
    for at, arc in arcs {
      expect (arc.radius / unit * millimeters).is_near((options.cutter else 0.5) / 2.0, 0.0005)
      ends = [arc.to, arcs[(at + 1) % arcs.size].from].map(end => end.times(1.0 / unit))
      expect cell.sides.any(side => {
        ends.all(end => (-side.height_of(end) * millimeters).is_near(wall / 2.0, 0.0005))
      })
    }
  }
}

test "in the picture, a scale is what the cutter clears half a wall from its cell's sides" (
  job: Job,
) {
  set_time_limit(120s)
  options = options_with_room(job)
  paths = viewer.read(make_output(options).text).shapes.map(shape => copy shape.path)
  expect_walls(paths, 1000.0, options)
}

// This uses no cells, and only measures the drawing. It returns the least distance from a point
// of one outline to a point of another, in the drawing's units.
fn thinnest_metal(paths: [Text]) -> F64 {
  traced = paths.map(path => viewer.trace_path(path))
  var thinnest = F64.infinity()
  for at, points in traced {
    for others in traced[..at] {
      for point in points {
        for other in others { thinnest = min(thinnest, point.distance(other)) }
      }
    }
  }

  thinnest
}

test "the thinnest metal in the picture is the wall that was asked for" with scenarios {
  set_time_limit(120s)
  (arguments, diameter, wall) = each(
    ("-n 100", 37.0, 0.3),
    ("-n 40 -a 90 -g 0.3 --cutter 0.05", 30.0, 0.05),
    ("-n 60 -a 45 --cutter 10", 1000.0, 10.0),
  )
  with_tool(() => {
    picture = run_command("{arguments} --diameter {diameter} --wall {wall}").stdout
    paths = viewer.read(picture).shapes.map(shape => copy shape.path)
    expect wall - 0.001 < thinnest_metal(paths) * diameter / 2180.0 < wall * 1.01
  })
}

test "the list gives each enamel's scales, and their area inside the walls" with scenarios {
  arguments = "-n 150 --arms 21:teal,gold,navy --diameter 37 --wall 0.3 --enamels"
  with_tool(() => {
    expect run_command(arguments).stdout == """
      Enamel  Color    Scales  Area (mm2)
      1       #000080  50      232.6
      2       #008080  50      233.0
      3       #ffd700  50      233.3
      Total            150     698.9

      """
  })
}

test "with no wall, the list measures the picture's usual scales" with scenarios {
  arguments = "-n 150 --arms 21:teal,gold,navy --diameter 35 --enamels"
  with_tool(() => {
    expect run_command(arguments).stdout == """
      Enamel  Color    Scales  Area (mm2)
      1       #000080  50      218.5
      2       #008080  50      218.7
      3       #ffd700  50      219.1
      Total            150     656.3

      """
  })
}

test "a ground in the color of an arm is the same enamel" with scenarios {
  arguments = "-n 300 -a lucas -g 1.2 --arms 18:red,-,white,-,-,- --ground white --diameter 50 --wall 0.4 --cutter 1 --enamels"
  with_tool(() => {
    expect run_command(arguments).stdout == """
      Enamel  Color    Scales  Area (mm2)
      1       #ffffff  251     921.5
      2       #ff0000  49      180.5
      Total            300     1102.0

      """
  })
}

test "the list follows -o, and has the picture's warnings" with scenarios {
  arguments = "-n 450 --arms 34:red --arms 55:blue --diameter 45 --wall 0.3 --enamels"
  with_tool(() => {
    expect run_command("{arguments} -o list.txt")
      == CommandResult { stderr: warning_line(55, hint) }
    expect read_file("list.txt") == """
      Enamel  Color    Scales  Area (mm2)
      1       #ff0000  450     917.9
      Total            450     917.9

      """
  })
}

test "the template is the piece's real size, follows -o, and has the picture's warnings"
    with scenarios {
  with_tool(() => {
    expect run_command("--diameter 43 --wall 0.3 --template -o cut.svg") == CommandResult {}
    drawn = viewer.read_template(read_file("cut.svg") else panic("it's saved"))
    expect drawn.size == "43mm" and drawn.reach == 21.5 and drawn.edge == 21.5
    expect drawn.shapes.size == 800

    arguments = "-n 100 --arms 34:- --diameter 42.5 --template"
    stderr = warning_line(34, "")
    expect run_command("{arguments} -o cut.svg") == CommandResult { stderr }
    stdout = read_file("cut.svg") else panic("it's saved")
    expect run_command(arguments) == CommandResult { stdout, stderr }
  })
}

// A wide font's digits take 0.64 of its size, and its line goes from 0.93 above the baseline to
// 0.24 below. Labels are in the same order as the scales.
fn expect_labels(drawn: viewer.Template) {
  expect drawn.labels.size == drawn.shapes.size
  for at, label in drawn.labels {
    shape = drawn.shapes[at]
    place = drawn.groups.find(shape.color) else panic("it's in a group")
    expect label.text == "{place + 1}"
    points = viewer.trace_path(shape.path)
    half = 0.32 * F64(label.text.size)
    for (x, y) in [(-half, -0.93), (half, -0.93), (-half, 0.24), (half, 0.24)] {
      expect viewer.encloses(points, label.anchor.plus(Point { x, y }.times(label.font_size)))
    }

    // It isn't needlessly small. Area over perimeter is at most the widest circle's radius.
    perimeter = List
      .filled_by(points.size, step => { points[step].distance(points[(step + 1) % points.size]) })
      .sum()
    expect label.font_size * F64(label.text.size) > 0.5 * viewer.area_inside(points) / perimeter
  }
}

// Checks that the template has each floret of the picture once, with its color and its outline,
// and that the list counts and measures the template's groups.
fn expect_agreement(options: Options) {
  pictured = viewer.read(make_output(options).text).shapes
  drawn = viewer.read_template(make_output(Options { ..options, template: true }).text)
  shapes = drawn.shapes.sorted_by(shape => (shape.id.size, shape.id[..]))
  expect shapes.size == options.florets and drawn.edge == options.real_size() / 2.0
  expect shapes.map(shape => (shape.id, shape.color))
    == pictured.map(shape => (shape.id, shape.color))
  millimeters = options.real_size() / 2180.0
  for floret, shape in shapes {
    arcs = viewer.arcs_of(shape.path)
    pictured_arcs = viewer.arcs_of(pictured[floret].path)
    expect arcs.size == pictured_arcs.size
    for at, arc in pictured_arcs {
      // With no wall, the picture is rounded by up to a hundredth of a corner's radius.
      allowed = if options.wall is none { arcs[at].radius / 100.0 } else { 0.0005 }
      expect arc.from.times(millimeters).distance(arcs[at].from) < allowed
      expect arc.to.times(millimeters).distance(arcs[at].to) < allowed
      expect (arc.radius * millimeters).is_near(arcs[at].radius, allowed)
    }
  }

  expect_walls(shapes.map(shape => copy shape.path), 1000.0 * millimeters, options)
  expect_labels(drawn)
  lines = make_output(Options { ..options, enamels: true }).text.lines().map(line => copy line)
  expect lines.size == drawn.groups.size + 2 and Set.of(drawn.groups).size == drawn.groups.size
  for at, color in drawn.groups {
    members = shapes.filter(shape => shape.color == color)
    [number, hex, count, area] = lines[at + 1].words().list() else panic("a row has four columns")
    expect number == "{at + 1}" and hex == "#{color}" and count == "{members.size}"
    listed = area.to_float() else panic("an area is a number")
    measured = members.sum(shape => viewer.exact_area(shape.path))
    expect listed.is_near(measured, 0.05 + measured / 1000.0)
  }
}

test "the picture, the template and the list agree, with walls and without" (job: Job) {
  set_time_limit(120s)
  options = options_with_room(job)
  expect_agreement(options)
  expect_agreement(Options { ..options, wall: none, cutter: none })
}

test "they agree on the default head where it only just fits, and on slivers" {
  set_time_limit(120s)
  (head, diameter, wall) = each<(Design, F64, F64?)>(
    (design(800, "golden", 1.8), 43.0, 0.3),
    (design(100, "0", 1.0), 1000.0, 0.05),
    (design(500, "45", 10.0), 1.0, none),
  )
  expect_agreement(Options { ..options_for(head), diameter, wall })
}

test "numbers of three digits fit their scales too" with scenarios {
  cycle = List.filled_by<Text>(144, at => "#0000{at.hex(2)}").join(",")
  with_tool(() => {
    drawing = run_command("-n 1000 -g 1 --arms 144:{cycle} --diameter 60 --template").stdout
    drawn = viewer.read_template(drawing)
    expect drawn.groups.size == 144
    expect_labels(drawn)
  })
}
