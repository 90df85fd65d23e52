import cli
import colors
import io
import system
import ./angle { Angle }
import ./cells
import ./cycles { Coloring }
import ./enamels
import ./growth { Design, FloretCount, Growth }
import ./painting { Paint }
import ./palette { Palette }
import ./piece { Diameter }
import ./polygon { Polygon }
import ./report
import ./rings
import ./scales { Scale }
import ./scheme { NotInPalette, Refusal, Scheme }
import ./selection { Selection }
import ./svg
import ./template
import ./walls { Cut, Width }

pub type Opaque = colors.Color where it.alpha() == 255, "must be opaque"

// Grows a sunflower head, and draws it as an SVG medallion.
pub data Options {
  florets: FloretCount = 800,   // how many florets to grow, from 1 to 1000000
  angle: Angle = angle.golden,  // the turn between florets: golden, lucas, 137.3 or 3/8turn
  growth: Growth = 1.8,         // how many times wider florets are at the rim, from 0.1 to 10
  // a family to color, such as 55, 34:teal,ivory or 21:red,-,-
  arms: List<Selection>,
  palette: Palette = palette.standard,  // the colors to make cycles from
  // give every scale one of the palette's colors, with the last as the default ground
  // (if a ribbon has that one, the last that no ribbon has)
  palette_only: Bool,
  ground: Opaque?,  // the color of scales that no arm colors (#141c33 by default)
  // the color of the bezel, and of the bed under the scales
  metal: Opaque = colors.rgb(0xc9, 0xa0, 0x4a),
  // the medallion's real width, bezel and all (--wall, --template and --enamels need 1 to 1000)
  diameter: svg.Millimeters?,
  wall: Width?,    // the metal to leave between scales, from 0.05 to 10
  cutter: Width?,  // the round cutter's diameter for --wall, from 0.05 to 10 (0.5 by default)
  report: Bool,    // describe the spiral families instead of drawing
  template: Bool,  // make a flat SVG to cut from instead of the picture
  enamels: Bool,   // list the enamels and their areas instead of drawing
  out: cli.File?,  // save to FILE instead of printing
}
  where [report, template, enamels].count(is_given => is_given) <= 1,
    "only one of --report, --template and --enamels may be given",
    // The first rule that fails gives the message. So a cutter that lacks both a wall and a
    // diameter is told of both at once, and one that lacks only the wall gets the shorter message.
    report or cutter is none or wall is not none or is_real_size(diameter),
    "--cutter needs --wall, and a --diameter from 1 to 1000",
    report or cutter is none or wall is not none, "--cutter needs --wall",
    report or wall is none or is_real_size(diameter), "--wall needs a --diameter from 1 to 1000",
    not template or is_real_size(diameter), "--template needs a --diameter from 1 to 1000",
    not enamels or is_real_size(diameter), "--enamels needs a --diameter from 1 to 1000"

fn is_real_size(diameter: svg.Millimeters?) -> Bool {
  diameter is some(size) and Diameter.of(size) is not none
}

pub fn Options.real_size(self) -> Diameter {
  require is_real_size(@diameter)

  @diameter else panic("it has a diameter")
}

fn Options.scheme(self) -> Scheme {
  // So what's claimed of the scheme is claimed of the options that she gave.
  claim result.selections == @arms and result.palette == @palette
  claim result.is_palette_only == @palette_only and result.ground == @ground

  Scheme { selections: @arms, palette: @palette, is_palette_only: @palette_only, ground: @ground }
}

spec fn Options.has_measures(self, cut: Cut, diameter: Diameter) -> Bool {
  @wall == cut.wall and (@cutter else 0.5) == cut.cutter and @diameter == diameter
}

Options is cli.Cli {
  florets as "-n --florets N",
  angle as "-a --angle ANGLE",
  growth as "-g --growth FACTOR",
  arms as "--arms COUNT[:COLORS]",
  palette as "-p --palette COLORS",
  ground as "--ground COLOR",
  metal as "--metal COLOR",
  diameter as "--diameter MM",
  wall as "--wall MM",
  cutter as "--cutter MM",
  out as "-o --out FILE"
}

// `hidden` has the families in `--arms` that color no scale.
pub data Output { text: Text, hidden: List<Coloring> = [] }

pub fn make_output(options: Options) -> Output {
  spec wanted = options.scheme()

  // A report is never refused, and has no warnings.
  claim if options.report { succeeds and result.hidden.is_empty() }

  // She's told that a color isn't in her palette just when she gives one, whatever else is wrong.
  claim (fails NotInPalette) == not (options.report or wanted.stocks_all_given())

  // The families that are chosen for her are refused only if there's no other choice.
  claim if options.arms.is_empty() and fails Refusal(_) {
    any rings.find returned all_rings { wanted.has_no_defaults_in(all_rings) }
  }

  // Nothing is made from a cycle that doesn't fit, or with an enamel that she doesn't stock.
  claim if succeeds and not options.report { wanted.has_fitting_cycles() }
  claim before present(made, _) { made.all(scale => wanted.stocks(scale.color)) }

  // No arm vanishes into the next, and no ribbon into the ground, unless she asks for it.
  claim before painting.paint(_, _, colorings, ground) {
    wanted.has_arms_apart_in(colorings) and wanted.has_ribbons_apart_from(ground, colorings)
  }

  // A wall is cut just when she asks for one, with her own measures, once her arms are accepted.
  claim if fails walls.NoRoom(_) { options.wall is not none }
  claim if succeeds and not options.report { (walls.fit returned _) == (options.wall is not none) }
  claim before walls.fit(_, _, cut, diameter) {
    options.has_measures(cut, diameter) and Scheme.colorings returned _
  }

  // She's warned of each family that she selects and that colors no floret, and of no other.
  claim if succeeds { wanted.selects_all(result.hidden) }
  claim if succeeds and not options.report {
    any painting.paint returned painted { wanted.is_shown_or_hidden(painted, result.hidden) }
  }

  scheme = options.scheme()
  if not options.report { scheme.check_colors() }

  design = Design { florets: options.florets, angle: options.angle, growth: options.growth }
  all_cells = cells.find(design.place_florets())
  all_rings = rings.find(design, all_cells)
  if options.report { return Output { text: report.describe(design, all_rings) } }

  colorings = scheme.colorings(all_rings, design.angle)
  painted = painting.paint(design, all_cells, colorings, scheme.ground_color())
  all_scales = fit_scales(all_cells, painted, options)
  Output { text: present(all_scales, options), hidden: scheme.hidden(colorings, painted) }
}

fn fit_scales(all_cells: [Polygon], painted: [Paint], options: Options) -> List<Scale> {
  scale_colors = painted.map(paint => paint.color)
  wall = options.wall else return scales.fit(all_cells, scale_colors)
  cut = Cut { wall, cutter: options.cutter else walls.default_cutter }
  walls.fit(all_cells, scale_colors, cut, options.real_size())
}

fn present(all_scales: [Scale], options: Options) -> Text {
  if options.template { return template.draw(all_scales, options.real_size()).xml() }
  if options.enamels { return enamels.describe(all_scales, options.real_size()) }
  has_walls = options.wall is not none
  mount = svg.Mount { metal: options.metal, diameter: options.diameter, has_walls }
  svg.picture(all_scales, mount).xml()
}

fn warning(hidden: Coloring) -> Text {
  hint = if hidden.is_ribbons { "" } else { " (a - in a cycle lets crossing families both show)" }
  "medallion: warning: the {hidden.arms}-arm family colors no scale{hint}"
}

// A count that's too long for an Int never gets to FloretCount's rule, and cli would only say that
// it's "out of range".
fn report_bad_option(e: cli.Error) -> u8 {
  if e.reason is :invalid and e.name.unquoted() == "--florets" {
    return cli.report(cli.invalid("medallion", "--florets: must be from 1 to 1000000"))
  }

  cli.report(e)
}

fn main() -> u8 {
  // A warning comes only after the whole output is written, and the run still succeeds.
  claim before io.print_error(_) { io.save_or_print returned _ }
  claim if io.print_error called { result == 0 }

  // There's one for each hidden family, in order, and no other.
  claim before io.print_error(line) {
    last make_output returned output
      and io.print_error.calls.size < output.hidden.size
      and line == warning(output.hidden[io.print_error.calls.size])
  }

  claim every make_output returned output {
    if result == 0 { io.print_error.calls.size == output.hidden.size }
  }

  options = cli.read<Options>("medallion") catch e { return report_bad_option(e) }
  output = make_output(options) catch refusal {
    message = match refusal {
      NotInPalette(reason) => reason.message()
      Refusal(reason) => reason.message()
      walls.NoRoom(reason) => reason.message()
    }

    return io.report(2, "medallion: {system.unquoted_line(message)}")
  }

  io.save_or_print(options.out?.path(), add => add(output.text)) catch e {
    return io.report(1, "medallion: {e}")
  }

  for coloring in output.hidden { io.print_error(warning(coloring)) }

  0
}
