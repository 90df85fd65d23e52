// The size of the real piece, in millimeters.

pub const largest_diameter = 1000

// The medallion's whole width, bezel and all.
pub type Diameter = F64 where 1.0 <= it <= 1000.0

// The bezel's size. The head is `head_parts` wide, in a medallion that's `whole_parts` wide.
pub const head_parts = 100.0
pub const whole_parts = 109.0

// Returns the radius of the head inside the bezel, which is the unit of all the geometry.
pub fn head_radius_mm(diameter: Diameter) -> F64 { diameter / 2.0 * head_parts / whole_parts }

expect head_radius_mm(109.0) == 50.0
