// With --wall, the scales leave that much metal between them, or the run is refused.
import server/scenarios { read_file, run_command }
import ../growth { Design }
import ../helpers { Job, cells_of }
import ../main {
  Options, floret_colors, make_output, no_room, options_with_room, refusal, with_tool,
}
import ../viewer

// Checks each path against its floret's cell, in a drawing whose head has a radius of `unit`.
// The cells don't overlap, so two paths that each stay half a wall inside are a wall apart.
pub fn expect_walls(paths: [Text], unit: F64, options: Options) {
  wall = options.wall else return
  millimeters = options.real_size() * 50.0 / 109.0
  head = Design { florets: options.florets, angle: options.angle, growth: options.growth }
  expect paths.size == head.florets
  for floret, cell in cells_of(head) {
    for point in viewer.trace_path(paths[floret]) {
      gaps = cell.sides.map(side => -side.height_of(point.times(1.0 / unit)) * millimeters)
      expect gaps.all(gap => gap > wall / 2.0 - 0.0005)
    }

    // Nothing that the cutter can reach is left: it goes right along a wall from corner to corner.
    arcs = viewer.arcs_of(paths[floret])
    for at, arc in arcs {
      expect (arc.radius / unit * millimeters).is_near((options.cutter else 0.5) / 2.0, 0.0005)
      ends = [arc.to, arcs[(at + 1) % arcs.size].from].map(end => end.times(1.0 / unit))
      expect cell.sides.any(side => {
        ends.all(end => (-side.height_of(end) * millimeters).is_near(wall / 2.0, 0.0005))
      })
    }
  }
}

test "in the picture, a scale is what the cutter clears half a wall from its cell's sides" (
  job: Job,
) {
  set_time_limit(120s)
  options = options_with_room(job)
  paths = viewer.read(make_output(options).text).shapes.map(shape => copy shape.path)
  expect_walls(paths, 1000.0, options)
}

// This uses no cells, and only measures the drawing. It returns the least distance from a point
// of one outline to a point of another, in the drawing's units.
fn thinnest_metal(paths: [Text]) -> F64 {
  traced = paths.map(path => viewer.trace_path(path))
  var thinnest = F64.infinity()
  for at, points in traced {
    for others in traced[..at] {
      for point in points {
        for other in others { thinnest = min(thinnest, point.distance(other)) }
      }
    }
  }

  thinnest
}

test "the thinnest metal in the picture is the wall that was asked for" with scenarios {
  set_time_limit(120s)
  (arguments, diameter, wall) = each(
    ("-n 100", 37.0, 0.3),
    ("-n 40 -a 90 -g 0.3 --cutter 0.05", 30.0, 0.05),
    ("-n 60 -a 45 --cutter 10", 1000.0, 10.0),
  )
  with_tool(() => {
    picture = run_command("{arguments} --diameter {diameter} --wall {wall}").stdout
    paths = viewer.read(picture).shapes.map(shape => copy shape.path)
    expect wall - 0.001 < thinnest_metal(paths) * diameter / 2180.0 < wall * 1.01
  })
}

test "a wall changes no color, and the cutter is 0.5 mm by default" with scenarios {
  with_tool(() => {
    head = "-n 200 --arms 34:red,- --arms 21 --diameter 45"
    picture = run_command("{head} --wall 0.3").stdout
    expect floret_colors(picture) == floret_colors(run_command(head).stdout)
    expect picture == run_command("{head} --wall 0.3 --cutter 0.5").stdout
    expect picture != run_command("{head} --wall 0.3 --cutter 0.6").stdout
  })
}

test "a head with no room is refused, after its arms, with no output or warning" with scenarios {
  rest = each("-o a.svg", "--enamels -o a.svg", "--template -o a.svg", "--template")
  with_tool(() => {
    expect run_command("--diameter 35 --wall 0.3 --arms 34:- {rest}")
      == refusal("{no_room} 138 of 800 florets (a diameter of 43 mm would do)")
    expect run_command("--diameter 1000 --wall 10 --cutter 10 -n 5000 {rest}")
      == refusal("{no_room} 5000 of 5000 florets")
    expect run_command("--diameter 35 --wall 0.3 --arms 999 {rest}")
      == refusal("this head has no 999-arm family (see --report)")
    expect read_file("a.svg") is none
  })
}
