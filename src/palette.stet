// The jeweler's list of colors, and which cycle it gives a family.
import colors { Color }
import ./cycles { Cycle }
import ./families { ArmCount }
import ./layouts
import ./shades

pub type Palette { pub readonly colors: List<Color> } where colors.size > 0

pub const standard: Palette =
  Palette.read("#b8321f,#f0a424,#f7edd3,#0f8b93,#16306b") else panic("these are colors")

pub Palette is Shown {
  fn text(self) -> Text { @colors.map(color => shades.hex(color)).join(",") }
}

pub Palette is FromText {
  misfit = "must be opaque colors with commas between them, such as teal,ivory,#b8321f"

  fn read(text: Str) -> Palette? {
    var list = List<Color>()
    for word in text.split(',') { list.push(try shades.parse(word)) }
    Palette { colors: list }
  }
}

pub fn Palette.has(self, color: Color) -> Bool { @colors.has(color) }

// Returns the last color that isn't taken, or the very last if they all are.
pub fn Palette.last_except(self, is_taken: fn(Color) -> Bool) -> Color {
  @colors.last_where(color => not is_taken(color)) else @colors[@colors.size - 1]
}

// Whether a cycle has only the palette's colors, and gaps.
pub spec fn Palette.has_all(self, cycle: Cycle) -> Bool {
  every entry in cycle {
    if entry is some(color) { @colors.has(color) }
  }
}

pub spec fn Palette.has_no_color_twice(self) -> Bool { @colors.all_distinct(color => color) }

// Returns the palette's own colors if some of them fit the family, and otherwise blends, as with 13
// or 89 arms. The layouts are tried from top to bottom.
pub fn Palette.cycle_for(self, arms: ArmCount) -> Cycle {
  claim result.size > 0 and arms % result.size == 0

  // It leaves no arm without a color.
  claim not result.has(none)

  // Arms side by side differ, however close the shades are.
  claim if arms > 1 and @colors.size >= 3 and @has_no_color_twice() {
    cycles.differs_all_round(result)
  }

  claim if @colors.size == 2 and arms % 2 == 0 { result == [@colors[0], @colors[1]] }

  if arms == 1 or @colors.size == 1 { return [@colors[0]] }
  if layouts.as_many_as_fit(@colors, arms) is some(own) { return own }
  if @colors is [from, to] { return layouts.ramps(from, to, arms) }

  // A palette that has a color twice asks for wide arms, and keeps them.
  bold = layouts.blends(@colors, arms, :bold)
  if Set.of(@colors).size < @colors.size or not cycles.has_alike_neighbors(bold) { return bold }

  // The shades are so close that a color which replaced a faint blend was the last arm's own.
  faint = layouts.blends(@colors, arms, :faint)
  if @has_blend(faint) and not cycles.has_alike_neighbors(faint) { return faint }

  // There are too few shades between them even for faint blends.
  layouts.taking_turns(@colors, arms)
}

// Returns the same as `cycle_for`, unless that has a blend. Then the palette's own colors take
// turns instead. There's no such cycle if they'd need a seam.
pub fn Palette.unblended_cycle_for(self, arms: ArmCount) -> Cycle? {
  claim (result is none) == @needs_seam(arms)

  // It fits, and every arm has one of the palette's colors.
  claim if result is some(cycle) {
    cycle.size > 0 and arms % cycle.size == 0 and @has_all(cycle) and not cycle.has(none)
  }

  // A cycle with no blends is kept.
  claim if result is some(cycle) and @has_all(@cycle_for(arms)) { cycle == @cycle_for(arms) }

  // In any other, arms side by side differ if the palette has two different colors.
  claim if result is some(cycle) and not @has_all(@cycle_for(arms)) and Set.of(@colors).size >= 2 {
    cycles.differs_all_round(cycle)
  }

  claim if result is some(cycle) and arms > 1 and @colors.size >= 2 and @has_no_color_twice() {
    cycles.differs_all_round(cycle)
  }

  if @needs_seam(arms) { return none }
  usual = @cycle_for(arms)
  if not @has_blend(usual) { return usual }
  distinct = Set.of(@colors).keys()
  if distinct is [first, second] { return [first, second] }
  layouts.taking_turns(distinct, arms)
}

// Whether, with no blends, two colors would have to take turns on an odd number of arms. If one of
// them is in the palette twice, they may have a longer cycle that fits.
pub fn Palette.needs_seam(self, arms: ArmCount) -> Bool {
  if arms == 1 or arms % 2 == 0 or Set.of(@colors).size != 2 { return false }
  @colors.size == 2 or @has_blend(@cycle_for(arms))
}

fn Palette.has_blend(self, cycle: Cycle) -> Bool {
  cycle.any(entry => entry is some(color) and not @has(color))
}
