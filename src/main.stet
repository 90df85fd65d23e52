import cli
import io
import ./angle { Angle }
import ./cells
import ./growth { Design, FloretCount, Growth }
import ./svg

// Grows a sunflower head, and draws it as an SVG medallion.
data Options {
  florets: FloretCount = 800,   // how many florets to grow
  angle: Angle = angle.golden,  // the turn between florets: golden, lucas, 137.3 or 3/8turn
  growth: Growth = 1.8,         // how many times wider florets are at the rim, from 0.1 to 10
  out: cli.File?,               // save to FILE instead of printing
}

Options is cli.Cli {
  florets as "-n --florets N",
  angle as "-a --angle ANGLE",
  growth as "-g --growth FACTOR",
  out as "-o --out FILE"
}

fn main() -> u8 {
  options = cli.read<Options>("medallion") catch e { return cli.report(e) }
  design = Design { florets: options.florets, angle: options.angle, growth: options.growth }
  picture = svg.picture(cells.find(design.place_florets()))
  io.save_or_print(options.out?.path(), add => add(picture.text())) catch e {
    return io.report(1, "medallion: {e}")
  }

  0
}
