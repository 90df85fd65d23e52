// Describes a head's spirals in plain text.
import unicode
import ./cycles
import ./families { ArmCount, Family }
import ./growth { Design }
import ./rings { Ring }
import ./zones { Transition }

pub fn describe(design: Design, all_rings: [Ring]) -> Text {
  florets = design.florets.with_noun("floret", "florets")
  heading = "{florets}, angle {design.angle}, growth {design.growth}\n"
  tables = [
    ring_table(design, all_rings),
    zone_table(design, all_rings),
    family_table(design, all_rings),
  ]
  "{heading}\n{tables.join("\n")}"
}

fn ring_table(design: Design, all_rings: [Ring]) -> Text {
  var rows: List<List<Text>> = [["Ring", "Florets", "Radius", "Dominant", "Shares of border"]]
  for at, ring in all_rings {
    rows.push([
      "{at + 1}",
      floret_range(ring.first, ring.end),
      radius_range(design, ring.first, ring.end),
      counts(ring.dominant()),
      ring.families.first_items(3).map(family => share_text(family)).join(", "),
    ])
  }

  unicode.format_table(rows, [])
}

fn zone_table(design: Design, all_rings: [Ring]) -> Text {
  var rows: List<List<Text>> = [["Zone", "Florets", "Radius"]]
  all_zones = zones.find(all_rings)
  for at, zone in all_zones {
    if at > 0 {
      change = zones.transition(all_rings, all_zones[at - 1], zone)
      rows.push(zone_row(design, "  {transition_text(change)}", change.first, change.end))
    }

    rows.push(zone_row(design, counts(zone.dominant), zone.first, zone.end))
  }

  unicode.format_table(rows, [])
}

fn zone_row(design: Design, name: Str, first: Size, end: Size) -> List<Text> {
  [name, floret_range(first, end), radius_range(design, first, end)]
}

fn transition_text(change: Transition) -> Text {
  if change.leaving.is_empty() { return "{counts(change.arriving)} rising" }
  if change.arriving.is_empty() { return "{counts(change.leaving)} fading" }
  "{counts(change.leaving)} giving way to {counts(change.arriving)}"
}

fn family_table(design: Design, all_rings: [Ring]) -> Text {
  var rows: List<List<Text>> = [["Arms", "Going outward", "Cycle lengths that fit"]]
  for arms in rings.dominant_families(all_rings) {
    rows.push(["{arms}", hand(design.angle.slant_after(arms)), cycles.lengths_text(arms)])
  }

  unicode.format_table(rows, [])
}

// An arm that goes half a turn at each step crosses the center, and so turns neither way.
fn hand(slant: F64) -> Str {
  if slant == 0.0 or slant == -0.5 { return "straight" }
  if slant > 0.0 { "clockwise" } else { "counterclockwise" }
}

fn counts(arms: [ArmCount]) -> Text {
  if arms.is_empty() { "none" } else { arms.sorted().map(count => "{count}").join(" and ") }
}

fn share_text(family: Family) -> Text { "{family.arms} ({percent(family.share)}%)" }
fn floret_range(first: Size, end: Size) -> Text { "{first}-{end - 1}" }
fn percent(part: F64) -> Text { (part * 100.0).to_fixed(0) }

fn radius_range(design: Design, first: Size, end: Size) -> Text {
  "{percent(design.radius_around(F64(first)))}-{percent(design.radius_around(F64(end)))}%"
}
