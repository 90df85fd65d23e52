// Sorts the scales by enamel, and lists how much of each the piece takes.
import colors { Color }
import unicode
import ./palette
import ./piece { Diameter }
import ./scales { Scale }

// `florets` has the positions of the scales in this color.
pub data Enamel { color: Color, florets: List<Size> }

// Returns the enamels in the order in which they're numbered.
pub fn find(all_scales: [Scale]) -> List<Enamel> {
  florets = List.filled_by<Size>(all_scales.size, floret => floret)
  groups = florets.group_by(floret => all_scales[floret].color)
  found = groups.map((color, members) => Enamel { color, florets: members })
  found.sorted_by(enamel => (-enamel.florets.size, enamel.color.rgba))
}

pub fn describe(all_scales: [Scale], diameter: Diameter) -> Text {
  var rows: List<List<Text>> = [["Enamel", "Color", "Scales", "Area (mm2)"]], total = 0.0
  unit_area = piece.head_radius(diameter).powi(2)
  for at, enamel in find(all_scales) {
    area = enamel.florets.sum(floret => all_scales[floret].area()) * unit_area
    total += area
    rows.push(["{at + 1}", palette.hex(enamel.color), "{enamel.florets.size}", area.to_fixed(1)])
  }

  rows.push(["Total", "", "{all_scales.size}", total.to_fixed(1)])
  unicode.format_table(rows, [])
}
