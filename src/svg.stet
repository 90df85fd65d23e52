// Writes the medallion as SVG.
import colors { Color }
import markup
import math { tau }
import ./outlines
import ./piece
import ./scales { Scale }
import ./shades

// The head's radius is this many of the picture's units.
const zoom = 1000.0

// The radii of the bezel's outer edge and of the circle that its beads lie on, in those units.
const edge_radius = zoom * piece.whole_parts / piece.head_parts
const bead_circle = 1046.0
const bead_count = 150.0

const white = colors.rgb(255, 255, 255)
const black = colors.rgb(0, 0, 0)

pub type Millimeters = F64 where 0.0 < it <= F64.max_value(), "must be more than 0"

// What holds the scales. With no diameter, the picture fills the window that shows it. One with
// walls is drawn exactly enough to measure them.
pub data Mount { metal: Color, diameter: Millimeters?, has_walls: Bool = false }

// The beads on the bezel are one dashed line, so that none can be mistaken for a floret. Each is a
// dash of no length, with round ends.
pub fn picture(all_scales: [Scale], mount: Mount) -> Html {
  size: Text = if mount.diameter is some(diameter) {
    "{diameter.without_exponent()}mm"
  } else {
    "100%"
  }

  width = 2.0 * edge_radius
  bead_spacing = (tau * bead_circle / bead_count).to_fixed(4)
  metal = shades.hex(mount.metal)
  shine = shades.hex(shades.mix(mount.metal, white, 0.6))
  shade = shades.hex(shades.mix(mount.metal, black, 0.25))
  recess = shades.hex(shades.mix(mount.metal, black, 0.45))
  """
    <svg xmlns="http://www.w3.org/2000/svg" width="{size}" height="{size}" viewBox="-{edge_radius} -{edge_radius} {width} {width}">
    <defs>
    <linearGradient id="metal" x1="0" y1="0" x2="1" y2="1">
    <stop offset="0.15" stop-color="{shine}"/><stop offset="0.5" stop-color="{metal}"/><stop offset="0.9" stop-color="{shade}"/>
    </linearGradient>
    {gradients(all_scales)}</defs>
    <g id="mount">
    <circle r="{edge_radius}" fill="url(#metal)"/>
    <circle r="1006" fill="{recess}"/>
    <g fill="none" stroke-linecap="round">
    <circle r="{bead_circle}" stroke="{recess}" stroke-width="52"/>
    <circle r="{bead_circle}" stroke="url(#metal)" stroke-width="41" stroke-dasharray="0 {bead_spacing}"/>
    <circle r="{bead_circle}" cx="-6" cy="-6" stroke="{shine}" stroke-width="13" stroke-dasharray="0 {bead_spacing}"/>
    </g>
    </g>
    <g id="scales">
    {scale_elements(all_scales, mount)}</g>
    </svg>

    """
}

// Returns a gradient for each color in use, which makes a scale look domed and lit from the top
// left.
fn gradients(all_scales: [Scale]) -> List<Html> {
  var elements = List<Html>(), seen = Set<u32>()
  for Scale { color, .. } in all_scales {
    if seen.has(color.rgba) { continue }
    seen.add(color.rgba)
    light = shades.hex(shades.mix(color, white, 0.3))
    dark = shades.hex(shades.mix(color, black, 0.2))
    elements.push("""
      <radialGradient id="{enamel_id(color)}" cx="0.42" cy="0.4" r="0.68" fx="0.33" fy="0.3">
      <stop offset="0" stop-color="{light}"/><stop offset="0.45" stop-color="{shades.hex(color)}"/><stop offset="1" stop-color="{dark}"/>
      </radialGradient>

      """)
  }

  elements
}

pub fn enamel_id(color: Color) -> Text { "enamel-{shades.hex(color).trim_prefix("#")}" }

fn scale_elements(all_scales: [Scale], mount: Mount) -> List<Html> {
  claim result.size == all_scales.size

  all_scales.map(scale => scale_element(scale, mount))
}

fn scale_element(scale: Scale, mount: Mount) -> Html {
  id = enamel_id(scale.color)
  "<path id=\"floret-{scale.floret}\" fill=\"url(#{id})\" d=\"{outline(scale, mount)}\"/>\n"
}

fn outline(scale: Scale, mount: Mount) -> Text {
  places = if mount.has_walls and mount.diameter is some(diameter) {
    outlines.exact_places(scale, zoom, diameter)
  } else {
    outlines.rough_places(scale, zoom)
  }

  outlines.path(scale, zoom, places)
}
