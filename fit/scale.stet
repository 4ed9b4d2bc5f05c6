// The line that the curves lie on, and how narrow they may be there.

// These limits keep the square of any distance, measured in spreads, inside an F64.
pub const largest_reading = 1e100
pub const smallest_floor = 1e-50

pub type Floor = F64 where smallest_floor <= it <= largest_reading

pub data Scale { floor: Floor }

pub fn Scale.new(floor: Floor) -> Scale { Scale { floor } }
