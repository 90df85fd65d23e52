// Sorts the scales by enamel, and lists how much of each the piece takes.
import colors { Color }
import unicode
import ./piece { Diameter }
import ./scales { Scale }
import ./shades

// `florets` has the positions of the scales in this color.
pub data Enamel { color: Color, florets: List<Size> }

// Returns the enamels in the order in which they're numbered.
pub fn find(all_scales: [Scale]) -> List<Enamel> {
  // Every floret is in an enamel of its own color, and an enamel has no other florets.
  claim every floret, scale in all_scales {
    any enamel in result { enamel.color == scale.color and enamel.florets.has(floret) }
  }

  claim every enamel in result {
    enamel.florets.size > 0 and every floret in enamel.florets {
      floret < all_scales.size and all_scales[floret].color == enamel.color
    }
  }

  // None is counted twice.
  claim every enamel in result {
    enamel.florets
      == range_list(0, all_scales.size).filter(floret => all_scales[floret].color == enamel.color)
  }

  // The same color is one enamel. Most scales come first, and ties go to the lower hex code.
  claim every later, enamel in result {
    every earlier in result[..later] {
      earlier.color != enamel.color
        and earlier.florets.size >= enamel.florets.size
        and if earlier.florets.size == enamel.florets.size {
          earlier.color.rgba < enamel.color.rgba
        }
    }
  }

  florets = List.filled_by<Size>(all_scales.size, floret => floret)
  prove identical(florets, range_list(0, all_scales.size))
  groups = florets.group_by(floret => all_scales[floret].color)
  found = groups.map((color, members) => Enamel { color, florets: members })
  prove every enamel in found {
    identical(enamel.florets, florets.filter(floret => all_scales[floret].color == enamel.color))
  }

  found.sorted_by(enamel => (-enamel.florets.size, enamel.color.rgba))
}

pub fn describe(all_scales: [Scale], diameter: Diameter) -> Text {
  var rows: List<List<Text>> = [["Enamel", "Color", "Scales", "Area (mm2)"]], total = 0.0
  unit_area = piece.head_radius_mm(diameter).powi(2)
  for at, enamel in find(all_scales) {
    area = enamel.florets.sum(floret => all_scales[floret].area()) * unit_area
    total += area
    rows.push(["{at + 1}", shades.hex(enamel.color), "{enamel.florets.size}", area.to_fixed(1)])
  }

  rows.push(["Total", "", "{all_scales.size}", total.to_fixed(1)])
  unicode.format_table(rows, [])
}
