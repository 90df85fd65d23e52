// Writes the flat SVG to cut from, in which one unit is a millimeter.
import markup
import ./enamels { Enamel }
import ./outlines
import ./piece { Diameter }
import ./scales { Scale }
import ./svg

// No line is wider than the thinnest wall, and a tiny piece has thinner ones.
const widest_line = 0.05

pub fn draw(all_scales: [Scale], diameter: Diameter) -> Html {
  line = min(widest_line, diameter / 1000.0).round_to(3).without_exponent()
  groups = enamels.find(all_scales).map(enamel => group(enamel, all_scales, diameter, line))
  size = diameter.without_exponent()
  radius = (diameter / 2.0).without_exponent()
  """
    <svg xmlns="http://www.w3.org/2000/svg" width="{size}mm" height="{size}mm" viewBox="-{radius} -{radius} {size} {size}">
    <circle id="edge" cx="0" cy="0" r="{radius}" fill="none" stroke="black" stroke-width="{line}"/>
    {groups}</svg>

    """
}

fn group(enamel: Enamel, all_scales: [Scale], diameter: Diameter, line: Str) -> Html {
  paths = enamel.florets.map(floret => scale_element(all_scales[floret], diameter))
  """
    <g id="{svg.enamel_id(enamel.color)}" fill="none" stroke="black" stroke-width="{line}">
    {paths}</g>

    """
}

fn scale_element(scale: Scale, diameter: Diameter) -> Html {
  head_radius = piece.head_radius(diameter)
  outline = outlines.path(scale, head_radius, outlines.exact_places(scale, head_radius, diameter))
  "<path id=\"floret-{scale.floret}\" d=\"{outline}\"/>\n"
}
