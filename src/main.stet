import cli
import colors
import io
import system
import ./angle { Angle }
import ./cells
import ./cycles { Coloring }
import ./default_families
import ./enamels
import ./growth { Design, FloretCount, Growth }
import ./painting
import ./palette { Palette }
import ./piece { Diameter }
import ./report
import ./rings
import ./scales
import ./selection { Selection }
import ./svg
import ./template
import ./walls { Cut, Width }

pub type Opaque = colors.Color where it.alpha() == 255, "must be opaque"

const default_ground = colors.rgb(0x14, 0x1c, 0x33)

// Grows a sunflower head, and draws it as an SVG medallion.
pub data Options {
  florets: FloretCount = 800,   // how many florets to grow, from 1 to 1000000
  angle: Angle = angle.golden,  // the turn between florets: golden, lucas, 137.3 or 3/8turn
  growth: Growth = 1.8,         // how many times wider florets are at the rim, from 0.1 to 10
  // a family to color, such as 55, 34:teal,ivory or 21:red,-,-
  arms: List<Selection>,
  palette: Palette = palette.standard,  // the colors to make cycles from
  // give every scale one of the palette's colors, with the last as the default ground
  // (if a ribbon has that one, the last that no ribbon has)
  palette_only: Bool,
  ground: Opaque?,  // the color of scales that no arm colors (#141c33 by default)
  // the color of the bezel, and of the bed under the scales
  metal: Opaque = colors.rgb(0xc9, 0xa0, 0x4a),
  // the medallion's real width, bezel and all (--wall, --template and --enamels need 1 to 1000)
  diameter: svg.Millimeters?,
  wall: Width?,    // the metal to leave between scales, from 0.05 to 10
  cutter: Width?,  // the round cutter's diameter for --wall, from 0.05 to 10 (0.5 by default)
  report: Bool,    // describe the spiral families instead of drawing
  template: Bool,  // make a flat SVG to cut from instead of the picture
  enamels: Bool,   // list the enamels and their areas instead of drawing
  out: cli.File?,  // save to FILE instead of printing
}
  where [report, template, enamels].count(is_given => is_given) <= 1,
    "only one of --report, --template and --enamels may be given",
    report or cutter is none or wall is not none or is_real_size(diameter),
    "--cutter needs --wall, and a --diameter from 1 to 1000",
    report or cutter is none or wall is not none, "--cutter needs --wall",
    report or wall is none or is_real_size(diameter), "--wall needs a --diameter from 1 to 1000",
    not template or is_real_size(diameter), "--template needs a --diameter from 1 to 1000",
    not enamels or is_real_size(diameter), "--enamels needs a --diameter from 1 to 1000"

fn is_real_size(diameter: svg.Millimeters?) -> Bool {
  diameter is some(size) and Diameter.of(size) is not none
}

pub fn Options.real_size(self) -> Diameter {
  require is_real_size(@diameter)

  @diameter else panic("it has a diameter")
}

fn Options.ground_color(self) -> colors.Color {
  @ground else if @palette_only { selection.ground_under(@arms, @palette) } else { default_ground }
}

Options is cli.Cli {
  florets as "-n --florets N",
  angle as "-a --angle ANGLE",
  growth as "-g --growth FACTOR",
  arms as "--arms COUNT[:COLORS]",
  palette as "-p --palette COLORS",
  ground as "--ground COLOR",
  metal as "--metal COLOR",
  diameter as "--diameter MM",
  wall as "--wall MM",
  cutter as "--cutter MM",
  out as "-o --out FILE"
}

// `hidden` has the families in `--arms` that color no scale.
pub data Output { text: Text, hidden: List<Coloring> = [] }

pub fn make_output(options: Options) -> Output {
  // The jeweler's own selections, ground and walls can be refused. What's chosen for her is refused
  // only if two colors would leave a seam in a leading family, and no even family dominates a ring.
  claim if options.report { succeeds }
  claim if fails walls.NoRoom(_) { options.wall is not none }
  claim if options.arms.is_empty() and fails selection.Refusal(_) {
    options.palette_only and any rings.find returned all_rings {
      default_families.leading(all_rings).any(arms => options.palette.needs_seam(arms))
        and default_families.even(all_rings).is_empty()
    }
  }

  // With --palette-only, nothing is made from a scale whose enamel isn't in her palette.
  claim before present(made, _) {
    if options.palette_only {
      every scale in made { options.palette.has(scale.color) }
    }
  }

  // No two arms side by side have one enamel, unless she asks for it.
  claim before painting.paint(_, _, colorings, _) {
    every coloring in colorings {
      if coloring.arms > 1
          and options.palette.has_no_color_twice()
          and options.palette.colors.size >= (if options.palette_only { 2 } else { 3 }) {
        cycles.differs_all_round(coloring.cycle) or any selected in options.arms {
          selected.arms == coloring.arms and selected.cycle is not none
        }
      }
    }
  }

  // With --palette-only, no ribbon vanishes into a ground that she didn't choose, unless every
  // color in her palette is in some ribbon.
  claim before painting.paint(_, _, colorings, ground) {
    if options.palette_only and options.ground is none and cycles.has_ribbon_in(colorings, ground) {
      every color: colors.Color {
        if options.palette.has(color) { cycles.has_ribbon_in(colorings, color) }
      }
    }
  }

  // She's told that a color isn't in her palette just when she gives one, whatever else is wrong.
  spec is_ground_refused =
    options.palette_only and options.ground is some(ground) and not options.palette.has(ground)
  claim (fails selection.NotInPalette)
    == (options.palette_only
      and not options.report
      and (is_ground_refused or not selection.is_in_palette(options.arms, options.palette)))

  // A wall that she asks for is never left out, and is cut with her own measures.
  claim if succeeds and not options.report { (walls.fit returned _) == (options.wall is not none) }

  claim before walls.fit(_, _, cut, diameter) {
    options.wall == cut.wall
      and (options.cutter else 0.5) == cut.cutter
      and options.diameter == diameter
  }

  // A refusal of her arms comes before a lack of room.
  claim before walls.fit(_, _, _, _) { selection.colorings returned _ }

  // Nothing is made from a cycle that doesn't divide its arms.
  claim if succeeds and not options.report {
    every selected in options.arms {
      if selected.cycle is some(cycle) { cycle.size > 0 and selected.arms % cycle.size == 0 }
    }
  }

  // Only her own selections are warned of, and never with a report.
  claim if succeeds and (options.report or options.arms.is_empty()) { result.hidden.is_empty() }
  claim if succeeds {
    every coloring in result.hidden {
      any selected in options.arms { selected.arms == coloring.arms }
    }
  }

  // Each family that she selects either colors a floret or is hidden, and never both.
  claim if succeeds and not options.report {
    any painting.paint returned painted {
      every selected in options.arms {
        (any floret in painted { floret.family == selected.arms })
          != any coloring in result.hidden { coloring.arms == selected.arms }
      }
    }
  }

  if options.palette_only and not options.report {
    selection.check_colors(options.arms, options.ground_color(), options.palette)
  }

  design = Design { florets: options.florets, angle: options.angle, growth: options.growth }
  all_cells = cells.find(design.place_florets())
  all_rings = rings.find(design, all_cells)
  if options.report { return Output { text: report.describe(design, all_rings) } }
  selections = if options.arms.is_empty() {
    default_families
      .choose(all_rings, arms => options.palette_only and options.palette.needs_seam(arms))
      .map(arms => Selection { arms })
  } else {
    options.arms
  }

  found = all_rings.flat_map(ring => ring.families.map(family => family.arms))
  colorings =
    selection.colorings(selections, found, options.palette, options.palette_only, design.angle)
  painted = painting.paint(design, all_cells, colorings, options.ground_color())
  scale_colors = painted.map(paint => paint.color)
  all_scales = if options.wall is some(wall) {
    cut = Cut { wall, cutter: options.cutter else walls.default_cutter }
    walls.fit(all_cells, scale_colors, cut, options.real_size())
  } else {
    scales.fit(all_cells, scale_colors)
  }

  text = present(all_scales, options)
  if options.arms.is_empty() { return Output { text } }
  Output { text, hidden: painting.hidden(colorings, painted) }
}

fn present(all_scales: [scales.Scale], options: Options) -> Text {
  if options.template { return template.draw(all_scales, options.real_size()).xml() }
  if options.enamels { return enamels.describe(all_scales, options.real_size()) }
  has_walls = options.wall is not none
  mount = svg.Mount { metal: options.metal, diameter: options.diameter, has_walls }
  svg.picture(all_scales, mount).xml()
}

fn warning(hidden: Coloring) -> Text {
  hint = if hidden.is_ribbons { "" } else { " (a - in a cycle lets crossing families both show)" }
  "medallion: warning: the {hidden.arms}-arm family colors no scale{hint}"
}

// A count that's too long for an Int never gets to FloretCount's rule, and cli would only say that
// it's "out of range".
fn report_bad_option(e: cli.Error) -> u8 {
  if e.reason is :invalid and e.name.unquoted() == "--florets" {
    return cli.report(cli.invalid("medallion", "--florets: must be from 1 to 1000000"))
  }

  cli.report(e)
}

fn main() -> u8 {
  // A warning comes only after the whole output is written, and the run still succeeds.
  claim before io.print_error(_) { io.save_or_print returned _ }
  claim if io.print_error called { result == 0 }

  // There's one for each hidden family, in order, and no other.
  claim before io.print_error(line) {
    last make_output returned output
      and io.print_error.calls.size < output.hidden.size
      and line == warning(output.hidden[io.print_error.calls.size])
  }

  claim every make_output returned output {
    if result == 0 { io.print_error.calls.size == output.hidden.size }
  }

  options = cli.read<Options>("medallion") catch e { return report_bad_option(e) }
  output = make_output(options) catch refusal {
    message = match refusal {
      selection.NotInPalette(reason) => reason.message()
      selection.Refusal(reason) => reason.message()
      walls.NoRoom(reason) => reason.message()
    }

    return io.report(2, "medallion: {system.unquoted_line(message)}")
  }

  io.save_or_print(options.out?.path(), add => add(output.text)) catch e {
    return io.report(1, "medallion: {e}")
  }

  for coloring in output.hidden { io.print_error(warning(coloring)) }

  0
}
