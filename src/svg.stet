// Writes the medallion as SVG.
import colors { Color }
import markup
import ./outlines
import ./scales { Scale }
import ./shades

// The head's radius is this many of the picture's units.
const zoom = 1000.0

const white = colors.rgb(255, 255, 255)
const black = colors.rgb(0, 0, 0)

pub type Millimeters = F64 where 0.0 < it <= F64.max_value(), "must be more than 0"

// What holds the scales. With no diameter, the picture fills the window that shows it. One with
// walls is drawn exactly enough to measure them.
pub data Mount { metal: Color, diameter: Millimeters?, has_walls: Bool = false }

// The beads on the bezel are one dashed line, so that none can be mistaken for a floret. There are
// 150 of them.
pub fn picture(all_scales: [Scale], mount: Mount) -> Html {
  size: Text = if mount.diameter is some(diameter) {
    "{diameter.without_exponent()}mm"
  } else {
    "100%"
  }

  metal = shades.hex(mount.metal)
  shine = shades.hex(shades.mix(mount.metal, white, 0.6))
  shade = shades.hex(shades.mix(mount.metal, black, 0.25))
  recess = shades.hex(shades.mix(mount.metal, black, 0.45))
  """
    <svg xmlns="http://www.w3.org/2000/svg" width="{size}" height="{size}" viewBox="-1090 -1090 2180 2180">
    <defs>
    <linearGradient id="metal" x1="0" y1="0" x2="1" y2="1">
    <stop offset="0.15" stop-color="{shine}"/><stop offset="0.5" stop-color="{metal}"/><stop offset="0.9" stop-color="{shade}"/>
    </linearGradient>
    {gradients(all_scales)}</defs>
    <g id="mount">
    <circle r="1090" fill="url(#metal)"/>
    <circle r="1006" fill="{recess}"/>
    <g fill="none" stroke-linecap="round">
    <circle r="1046" stroke="{recess}" stroke-width="52"/>
    <circle r="1046" stroke="url(#metal)" stroke-width="41" stroke-dasharray="0 43.8147"/>
    <circle r="1046" cx="-6" cy="-6" stroke="{shine}" stroke-width="13" stroke-dasharray="0 43.8147"/>
    </g>
    </g>
    <g id="scales">
    {scale_elements(all_scales, mount)}</g>
    </svg>

    """
}

// Returns a gradient for each color in use, which makes a scale look domed and lit from the top
// left.
fn gradients(all_scales: [Scale]) -> List<Html> {
  var elements = List<Html>(), seen = Set<u32>()
  for Scale { color, .. } in all_scales {
    if seen.has(color.rgba) { continue }
    seen.add(color.rgba)
    light = shades.hex(shades.mix(color, white, 0.3))
    dark = shades.hex(shades.mix(color, black, 0.2))
    elements.push("""
      <radialGradient id="{enamel_id(color)}" cx="0.42" cy="0.4" r="0.68" fx="0.33" fy="0.3">
      <stop offset="0" stop-color="{light}"/><stop offset="0.45" stop-color="{shades.hex(color)}"/><stop offset="1" stop-color="{dark}"/>
      </radialGradient>

      """)
  }

  elements
}

pub fn enamel_id(color: Color) -> Text { "enamel-{shades.hex(color).trim_prefix("#")}" }

fn scale_elements(all_scales: [Scale], mount: Mount) -> List<Html> {
  claim result.size == all_scales.size

  all_scales.map(scale => scale_element(scale, mount))
}

fn scale_element(scale: Scale, mount: Mount) -> Html {
  id = enamel_id(scale.color)
  "<path id=\"floret-{scale.floret}\" fill=\"url(#{id})\" d=\"{outline(scale, mount)}\"/>\n"
}

fn outline(scale: Scale, mount: Mount) -> Text {
  places = if mount.has_walls and mount.diameter is some(diameter) {
    outlines.exact_places(scale, zoom, diameter)
  } else {
    outlines.rough_places(scale, zoom)
  }

  outlines.path(scale, zoom, places)
}
