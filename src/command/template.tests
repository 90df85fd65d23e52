// The template has the picture's scales at their real size, with the list's numbers.
import server/scenarios { CommandResult, read_file, run_command }
import ../geometry { Point }
import ../growth { Design }
import ../helpers { Job, design }
import ../main { Options, make_output, options_for, options_with_room, warning_line, with_tool }
import ../viewer
import ./walls { expect_walls }

test "the template is the piece's real size, follows -o, and has the picture's warnings"
    with scenarios {
  with_tool(() => {
    expect run_command("--diameter 43 --wall 0.3 --template -o cut.svg") == CommandResult {}
    drawn = viewer.read_template(read_file("cut.svg") else panic("it's saved"))
    expect drawn.size == "43mm" and drawn.reach == 21.5 and drawn.edge == 21.5
    expect drawn.shapes.size == 800

    arguments = "-n 100 --arms 34:- --diameter 42.5 --template"
    stderr = warning_line(34, "")
    expect run_command("{arguments} -o cut.svg") == CommandResult { stderr }
    stdout = read_file("cut.svg") else panic("it's saved")
    expect run_command(arguments) == CommandResult { stdout, stderr }
  })
}

// A wide font's digits take 0.64 of its size, and its line goes from 0.93 above the baseline to
// 0.24 below. Labels are in the same order as the scales.
fn expect_labels(drawn: viewer.Template) {
  expect drawn.labels.size == drawn.shapes.size
  for at, label in drawn.labels {
    shape = drawn.shapes[at]
    place = drawn.groups.find(shape.color) else panic("it's in a group")
    expect label.text == "{place + 1}"
    points = viewer.trace_path(shape.path)
    half = 0.32 * F64(label.text.size)
    for (x, y) in [(-half, -0.93), (half, -0.93), (-half, 0.24), (half, 0.24)] {
      expect viewer.encloses(points, label.anchor.plus(Point { x, y }.times(label.font_size)))
    }

    // It isn't needlessly small. Area over perimeter is at most the widest circle's radius.
    perimeter = List
      .filled_by(points.size, step => { points[step].distance(points[(step + 1) % points.size]) })
      .sum()
    expect label.font_size * F64(label.text.size) > 0.5 * viewer.area_inside(points) / perimeter
  }
}

test "numbers of three digits fit their scales too" with scenarios {
  cycle = List.filled_by<Text>(144, at => "#0000{at.hex(2)}").join(",")
  with_tool(() => {
    drawing = run_command("-n 1000 -g 1 --arms 144:{cycle} --diameter 60 --template").stdout
    drawn = viewer.read_template(drawing)
    expect drawn.groups.size == 144
    expect_labels(drawn)
  })
}

// Checks that the template has each floret of the picture once, with its color and its outline,
// and that the list counts and measures the template's groups.
fn expect_agreement(options: Options) {
  pictured = viewer.read(make_output(options).text).shapes
  drawn = viewer.read_template(make_output(Options { ..options, template: true }).text)
  shapes = drawn.shapes.sorted_by(shape => (shape.id.size, shape.id[..]))
  expect shapes.size == options.florets and drawn.edge == options.real_size() / 2.0
  expect shapes.map(shape => (shape.id, shape.color))
    == pictured.map(shape => (shape.id, shape.color))
  millimeters = options.real_size() / 2180.0
  for floret, shape in shapes {
    arcs = viewer.arcs_of(shape.path)
    pictured_arcs = viewer.arcs_of(pictured[floret].path)
    expect arcs.size == pictured_arcs.size
    for at, arc in pictured_arcs {
      // With no wall, the picture is rounded by up to a hundredth of a corner's radius.
      allowed = if options.wall is none { arcs[at].radius / 100.0 } else { 0.0005 }
      expect arc.from.times(millimeters).distance(arcs[at].from) < allowed
      expect arc.to.times(millimeters).distance(arcs[at].to) < allowed
      expect (arc.radius * millimeters).is_near(arcs[at].radius, allowed)
    }
  }

  expect_walls(shapes.map(shape => copy shape.path), 1000.0 * millimeters, options)
  expect_labels(drawn)
  lines = make_output(Options { ..options, enamels: true }).text.lines().map(line => copy line)
  expect lines.size == drawn.groups.size + 2 and Set.of(drawn.groups).size == drawn.groups.size
  for at, color in drawn.groups {
    members = shapes.filter(shape => shape.color == color)
    [number, hex, count, area] = lines[at + 1].words().list() else panic("a row has four columns")
    expect number == "{at + 1}" and hex == "#{color}" and count == "{members.size}"
    listed = area.to_float() else panic("an area is a number")
    measured = members.sum(shape => viewer.exact_area(shape.path))
    expect listed.is_near(measured, 0.05 + measured / 1000.0)
  }
}

test "the picture, the template and the list agree, with walls and without" (job: Job) {
  set_time_limit(120s)
  options = options_with_room(job)
  expect_agreement(options)
  expect_agreement(Options { ..options, wall: none, cutter: none })
}

test "all three agree on the default head where it only just fits, and on slivers" {
  set_time_limit(120s)
  (head, diameter, wall) = each<(Design, F64, F64?)>(
    (design(800, "golden", 1.8), 43.0, 0.3),
    (design(100, "0", 1.0), 1000.0, 0.05),
    (design(500, "45", 10.0), 1.0, none),
  )
  expect_agreement(Options { ..options_for(head), diameter, wall })
}
