// Writes the flat SVG to cut from, in which one unit is a millimeter.
import markup
import ./enamels { Enamel }
import ./labels
import ./outlines
import ./piece { Diameter }
import ./scales { Scale }
import ./svg

// No line is wider than the thinnest wall, and a tiny piece has thinner ones.
const widest_line = 0.05

// A label's position and size are rounded to a hundredth of its font's size, or finer.
const steps_per_font_size = 100.0

pub fn draw(all_scales: [Scale], diameter: Diameter) -> Html {
  line = min(widest_line, diameter / 1000.0).round_to(3).without_exponent()
  all_enamels = enamels.find(all_scales)
  groups = all_enamels.map(enamel => group(enamel, all_scales, diameter, line))
  size = diameter.without_exponent()
  radius = (diameter / 2.0).without_exponent()
  """
    <svg xmlns="http://www.w3.org/2000/svg" width="{size}mm" height="{size}mm" viewBox="-{radius} -{radius} {size} {size}">
    <circle id="edge" cx="0" cy="0" r="{radius}" fill="none" stroke="black" stroke-width="{line}"/>
    {groups}<g id="labels" font-family="sans-serif" text-anchor="middle">
    {label_elements(all_enamels, all_scales, diameter)}</g>
    </svg>

    """
}

fn group(enamel: Enamel, all_scales: [Scale], diameter: Diameter, line: Str) -> Html {
  paths = enamel.florets.map(floret => scale_element(all_scales[floret], diameter))
  """
    <g id="{svg.enamel_id(enamel.color)}" fill="none" stroke="black" stroke-width="{line}">
    {paths}</g>

    """
}

fn scale_element(scale: Scale, diameter: Diameter) -> Html {
  zoom = piece.head_radius_mm(diameter)
  outline = outlines.path(scale, zoom, outlines.exact_places(scale, zoom, diameter))
  "<path id=\"floret-{scale.floret}\" d=\"{outline}\"/>\n"
}

fn label_elements(all_enamels: [Enamel], all_scales: [Scale], diameter: Diameter) -> List<Html> {
  var elements = List<Html>()
  for at, enamel in all_enamels {
    for floret in enamel.florets {
      elements.push(label_element("{at + 1}", all_scales[floret], piece.head_radius_mm(diameter)))
    }
  }

  elements
}

fn label_element(number: Str, scale: Scale, zoom: F64) -> Html {
  label = labels.fit(scale, number.size)
  (anchor, size) = (label.anchor.times(zoom), label.font_size * zoom)
  places = outlines.places_for(steps_per_font_size / size)
  (x, y) = (anchor.x.to_fixed(places), anchor.y.to_fixed(places))
  "<text x=\"{x}\" y=\"{y}\" font-size=\"{size.to_fixed(places)}\">{number}</text>\n"
}
