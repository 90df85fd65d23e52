// Reads a finished picture as a viewer would, by the SVG standard and with none of svg.stet's code.
// It panics at whatever it can't draw, so that nothing can hide or move a scale unnoticed.
import html
import math { tau }
import ./geometry { Point }

const steps_per_arc = 6

// `color` is six hex digits, from the middle of the gradient that fills it.
pub data Shape { id: Text, color: Text, path: Text }

// `reach` is how far the view goes from the origin, and `disks` has the radii of the filled
// circles that lie under the shapes.
pub data View { reach: F64, disks: List<F64>, shapes: List<Shape> }

pub fn read(picture: Str) -> View {
  var view = View { reach: 0.0, disks: [], shapes: [] }
  var open = List<html.Tag>(), fills = Map<Text, Text>()
  for token in html.tokens(picture) {
    match token {
      :start(tag) => {
        if tag.name != "path" and not view.shapes.is_empty() { panic("it covers the scales") }
        match tag.name {
          "svg" => view.reach = reach_of(tag)
          "circle" => if tag.get("fill") is not none {
            view.disks.push(number(attribute(tag, "r")))
          }
          "stop" => if attribute(tag, "offset") == "0.45" {
            fill = "url(#{attribute(open[open.size - 1], "id")})"
            fills[fill] = attribute(tag, "stop-color").trim_prefix("#")
          }
          "path" => view.shapes.push(shape_of(tag, open, fills))
          "defs" | "g" | "lineargradient" | "radialgradient" => {}
          else => panic("an unknown element")
        }

        if not tag.is_self_closing { open.push(tag) }
      }
      :end(name) => if open.pop()?.name != name { panic("the tags don't match") }
      :text(_) | :comment(_) => {}
    }
  }

  if not open.is_empty() { panic("an element isn't closed") }
  view
}

// `anchor` is the middle of the text's baseline.
pub data Label { anchor: Point, font_size: F64, text: Text }

// `groups` has each enamel's six hex digits, and `shapes` is in the order that they're written.
pub data Template {
  size: Text,
  reach: F64,
  edge: F64,
  groups: List<Text>,
  shapes: List<Shape>,
  labels: List<Label>,
}

pub fn read_template(drawing: Str) -> Template {
  var template = Template { size: "", reach: 0.0, edge: 0.0, groups: [], shapes: [], labels: [] }
  var open = List<html.Tag>()
  for token in html.tokens(drawing) {
    match token {
      :start(tag) => {
        if tag.name != "text" and not template.labels.is_empty() { panic("the labels aren't last") }
        match (open.size, summary(tag)[..]) {
          (0, "svg height viewbox width xmlns") => {
            expect attribute(tag, "width") == attribute(tag, "height")
            template.size = attribute(tag, "width")
            template.reach = reach_of(tag)
            expect numbers(attribute(tag, "viewbox"))[2..].all(side => side == 2.0 * template.reach)
          }
          (1, "circle cx cy fill id r stroke stroke-width") => {
            expect_thin_lines(tag)
            expect attribute(tag, "id") == "edge" and template.edge == 0.0
            expect attribute(tag, "cx") == "0" and attribute(tag, "cy") == "0"
            template.edge = number(attribute(tag, "r"))
          }
          (1, "g fill id stroke stroke-width") => {
            expect_thin_lines(tag)
            template.groups.push(enamel_of(tag))
          }
          (1, "g font-family id text-anchor") => {
            expect attribute(tag, "id") == "labels" and attribute(tag, "text-anchor") == "middle"
          }
          (2, "text font-size x y") => {
            expect attribute(open[1], "id") == "labels"
            anchor = Point { x: number(attribute(tag, "x")), y: number(attribute(tag, "y")) }
            font_size = number(attribute(tag, "font-size"))
            template.labels.push(Label { anchor, font_size, text: "" })
          }
          (2, "path d id") => template.shapes.push(Shape {
            id: attribute(tag, "id"),
            color: enamel_of(open[1]),
            path: attribute(tag, "d"),
          })
          else => panic("an unknown element")
        }

        if not tag.is_self_closing { open.push(tag) }
      }
      :end(name) => if open.pop()?.name != name { panic("the tags don't match") }
      :text(words) => if open.last()?.name == "text" {
        template.labels[template.labels.size - 1].text.add(words)
      }
      :comment(_) => {}
    }
  }

  if not open.is_empty() { panic("an element isn't closed") }
  template
}

fn expect_thin_lines(tag: html.Tag) {
  expect attribute(tag, "fill") == "none" and attribute(tag, "stroke") == "black"
  expect 0.0 < number(attribute(tag, "stroke-width")) <= 0.05
}

fn enamel_of(group: html.Tag) -> Text {
  attribute(group, "id").strip_prefix("enamel-") else panic("it isn't an enamel's group")
}

fn reach_of(root: html.Tag) -> F64 {
  if attribute(root, "xmlns") != "http://www.w3.org/2000/svg" { panic("it isn't SVG") }
  [x, y, width, height] = numbers(attribute(root, "viewbox")) else panic("a view is four numbers")
  min(min(-x, -y), min(x + width, y + height))
}

fn shape_of(tag: html.Tag, parents: [html.Tag], fills: Map<Text, Text>) -> Shape {
  expect parents.map(parent => summary(parent)) == ["svg height viewbox width xmlns", "g id"]
  expect summary(tag) == "path d fill id"
  color = fills.get(attribute(tag, "fill")) else panic("the fill isn't defined")
  Shape { id: attribute(tag, "id"), color, path: attribute(tag, "d") }
}

// Returns an element's name, and those of its attributes.
fn summary(tag: html.Tag) -> Text {
  "{tag.name} {tag.attributes.map(((name, _)) => copy name).sorted().join(" ")}"
}

fn attribute(tag: html.Tag, name: Str) -> Text { tag.get(name) else panic("it has no {name}") }
fn number(word: Str) -> F64 { word.to_float() else panic("{word} isn't a number") }
fn numbers(text: Str) -> List<F64> { text.words().map(word => number(word)) }

// Returns points all along one closed path, with several on each arc.
pub fn trace_path(path: Str) -> List<Point> {
  expect path.starts_with("M") and path.count("M") == 1
  expect path.ends_with("Z") and path.count("Z") == 1
  var points = List<Point>()
  for command in path.trim_suffix("Z").replace("L", ";L").replace("A", ";A").split(';') {
    match (command[0], numbers(command[1..])) {
      ('M' | 'L', [x, y]) => points.push(Point { x, y })
      ('A', [radius, other_radius, _, large, sweep, x, y]) => {
        expect radius > 0.0 and other_radius == radius
        expect [large, sweep].all(flag => flag == 0.0 or flag == 1.0)
        from = points[points.size - 1]
        points.append(trace_arc(from, Point { x, y }, radius, large == 1.0, sweep == 1.0))
      }
      else => panic("{command} isn't a command")
    }
  }

  points
}

pub data Arc { from: Point, to: Point, radius: F64 }

// Returns the arcs of a path in which they take turns with straight lines.
pub fn arcs_of(path: Str) -> List<Arc> {
  path.trim_prefix("M").trim_suffix("Z").split('L').map(part => {
    [x, y, radius, _, _, _, _, end_x, end_y] =
      numbers(part.replace("A", " ")) else panic("{part} isn't one arc")
    Arc { from: Point { x, y }, to: Point { x: end_x, y: end_y }, radius }
  })
}

// Returns the area inside a path of small clockwise arcs. That's the polygon of their ends, and the
// bulge of each.
pub fn exact_area(path: Str) -> F64 {
  arcs = arcs_of(path)
  bulges = arcs.sum(arc => {
    turn = 2.0 * min(arc.from.distance(arc.to) / 2.0 / arc.radius, 1.0).asin()
    arc.radius * arc.radius * (turn - turn.sin()) / 2.0
  })

  area_inside(arcs.flat_map(arc => [arc.from, arc.to])) + bulges
}

fn trace_arc(
  from: Point,
  to: Point,
  radius: F64,
  is_large: Bool,
  is_clockwise: Bool,
) -> List<Point> {
  if from == to { return [to] }

  // A radius that's too short to join the ends is stretched until it does.
  half = to.minus(from).times(0.5)
  rise = max(radius * radius - half.dot(half), 0.0).sqrt()
  right = Point { x: -half.y, y: half.x }.times(1.0 / half.length())
  center = from.plus(half).plus(right.times(if is_large == is_clockwise { -rise } else { rise }))
  small_turn = 2.0 * half.length().atan2(rise)
  turn = if is_large { tau - small_turn } else { small_turn }
  spoke = from.minus(center)
  List.filled_by(steps_per_arc, step => {
    by = F64(step + 1) / F64(steps_per_arc) * if is_clockwise { turn } else { -turn }
    center.plus(spoke.times(by.cos())).plus(Point { x: -spoke.y, y: spoke.x }.times(by.sin()))
  })
}

// Whether the point is inside an outline, which a ray to its right then crosses an odd number of
// times.
pub fn encloses(points: [Point], point: Point) -> Bool {
  var is_inside = false
  for at, a in points {
    b = points[(at + 1) % points.size]
    if (a.y > point.y) != (b.y > point.y)
        and a.x + (b.x - a.x) * (point.y - a.y) / (b.y - a.y) > point.x {
      is_inside = not is_inside
    }
  }

  is_inside
}

// Returns the area inside these points, which is negative if they go counterclockwise.
pub fn area_inside(points: [Point]) -> F64 {
  var total = 0.0
  for at in 1..points.size {
    (a, b) = (points[at - 1].minus(points[0]), points[at].minus(points[0]))
    total += (a.x * b.y - a.y * b.x) / 2.0
  }

  total
}

test "an arc's flags choose among the four ways to join its ends" {
  (flags, x, y) =
    each(("0 1", 7.07, -7.07), ("0 0", 2.93, -2.93), ("1 1", 17.07, -17.07), ("1 0", -7.07, 7.07))
  points = trace_path("M0 -10A10 10 0 {flags} 10 0Z")
  expect points[steps_per_arc / 2].distance(Point { x, y }) < 0.01
  expect points[steps_per_arc].distance(Point { x: 10.0, y: 0.0 }) < 1e-9
}
