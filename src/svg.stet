// Writes the medallion as SVG.
import colors { Color }
import markup
import ./geometry { Point }
import ./palette
import ./scales { Scale }

const head_radius = 1000.0

pub fn picture(all_scales: [Scale]) -> Html {
  """
    <svg xmlns="http://www.w3.org/2000/svg" viewBox="-1100 -1100 2200 2200">
    <circle r="1020" fill="#b08a3c"/>
    <g id="scales">
    {scale_elements(all_scales)}</g>
    </svg>

    """
}

fn scale_elements(all_scales: [Scale]) -> List<Html> {
  claim result.size == all_scales.size

  all_scales.map(scale => scale_element(scale))
}

fn scale_element(scale: Scale) -> Html {
  fill = palette.hex(scale.color)
  "<path id=\"floret-{scale.floret}\" fill=\"{fill}\" d=\"{outline(scale)}\"/>\n"
}

// Goes along each side of the core, moved outward, and then round the corner to the next.
fn outline(scale: Scale) -> Text {
  places = decimal_places(scale)
  radius = (scale.rounding * head_radius).to_fixed(places)
  var path = ""
  for at, side in scale.core.sides {
    next = scale.core.side_after(at)
    arc_start = coordinates(next.start.plus(side.normal.times(scale.rounding)), places)
    arc_end = coordinates(next.start.plus(next.normal.times(scale.rounding)), places)
    path.add("{if at == 0 { "M" } else { "L" }}{arc_start}A{radius} {radius} 0 0 1 {arc_end}")
  }

  path + "Z"
}

// Returns enough places that rounding moves the outline by only a small part of its margin.
fn decimal_places(scale: Scale) -> Int {
  needed = (20.0 / (scale.margin * head_radius)).log10().ceil()
  max(0, needed.to_int() else panic("a scale has a margin"))
}

fn coordinates(point: Point, places: Int) -> Text {
  "{(point.x * head_radius).to_fixed(places)} {(point.y * head_radius).to_fixed(places)}"
}
