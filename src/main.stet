import cli
import io
import ./angle { Angle }
import ./cells
import ./growth { Design, FloretCount, Growth }
import ./report
import ./rings
import ./svg

// Grows a sunflower head, and draws it as an SVG medallion.
data Options {
  florets: FloretCount = 800,   // how many florets to grow
  angle: Angle = angle.golden,  // the turn between florets: golden, lucas, 137.3 or 3/8turn
  growth: Growth = 1.8,         // how many times wider florets are at the rim, from 0.1 to 10
  report: Bool,                 // describe the spiral families instead of drawing
  out: cli.File?,               // save to FILE instead of printing
}

Options is cli.Cli {
  florets as "-n --florets N",
  angle as "-a --angle ANGLE",
  growth as "-g --growth FACTOR",
  out as "-o --out FILE"
}

fn make_output(options: Options) -> Text {
  design = Design { florets: options.florets, angle: options.angle, growth: options.growth }
  all_cells = cells.find(design.place_florets())
  if options.report {
    return report.describe(design, rings.find(design, all_cells))
  }

  svg.picture(all_cells).into_text()
}

fn main() -> u8 {
  options = cli.read<Options>("medallion") catch e { return cli.report(e) }
  output = make_output(options)
  io.save_or_print(options.out?.path(), add => add(output)) catch e {
    return io.report(1, "medallion: {e}")
  }

  0
}
