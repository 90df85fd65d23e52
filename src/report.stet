// Describes a head's spirals in plain text.
import unicode
import ./families { Family }
import ./growth { Design }
import ./rings { Ring }

pub fn describe(design: Design, all_rings: [Ring]) -> Text {
  florets = design.florets.with_noun("floret", "florets")
  "{florets}, angle {design.angle}, growth {design.growth}\n\n{ring_table(design, all_rings)}"
}

fn ring_table(design: Design, all_rings: [Ring]) -> Text {
  var rows: List<List<Text>> = [["Ring", "Florets", "Radius", "Dominant", "Shares of border"]]
  for at, ring in all_rings {
    rows.push([
      "{at + 1}",
      floret_range(ring.first, ring.end),
      radius_range(design, ring.first, ring.end),
      counts(ring.dominant()),
      ring.families.first_items(3).map(family => share_text(family)).join(", "),
    ])
  }

  unicode.format_table(rows, [])
}

fn counts(arms: [families.ArmCount]) -> Text {
  if arms.is_empty() { "none" } else { arms.sorted().map(count => "{count}").join(" and ") }
}

fn share_text(family: Family) -> Text { "{family.arms} ({percent(family.share)}%)" }
fn floret_range(first: Size, end: Size) -> Text { "{first}-{end - 1}" }
fn percent(part: F64) -> Text { (part * 100.0).to_fixed(0) }

fn radius_range(design: Design, first: Size, end: Size) -> Text {
  "{percent(design.radius_around(F64(first)))}-{percent(design.radius_around(F64(end)))}%"
}
