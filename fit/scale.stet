// The line that the curves lie on, and how it relates to the user's units.
//
// On a linear scale, a reading's place is the reading itself. On a logarithmic one, it's
// ln(reading + floor), less ln(floor) so that small readings stay accurate. The other modules in
// this folder only ever see places, and call them readings.

// These limits keep the square of any distance, measured in spreads, inside an F64.
pub const largest_reading = 1e100
pub const smallest_floor = 1e-50

pub type Floor = F64 where smallest_floor <= it <= largest_reading

pub data Scale { floor: Floor, is_logarithmic: Bool }

pub fn Scale.new(floor: Floor, is_logarithmic: Bool = false) -> Scale {
  Scale { floor, is_logarithmic }
}

pub fn Scale.lowest_reading(self) -> F64 {
  if @is_logarithmic { 0.0 } else { -largest_reading }
}

pub fn Scale.accepts(self, value: F64) -> Bool { @lowest_reading() <= value <= largest_reading }

pub fn Scale.place_of(self, reading: F64) -> F64 {
  if @is_logarithmic { (reading / @floor).log1p() } else { reading }
}

pub fn Scale.reading_at(self, place: F64) -> F64 {
  if @is_logarithmic { @floor * place.expm1() } else { place }
}

// The spread on the scale that is one floor in the user's units, for a curve with this center.
pub fn Scale.least_spread(self, center: F64) -> F64 {
  if @is_logarithmic { (-max(center, 0.0)).exp().log1p() } else { @floor }
}

// Whether a long-tailed kind here is still clearly lopsided on the scale. Adding the floor squeezes
// its lower side, and that matters up to about ten floors.
pub fn Scale.is_lopsided_at(self, place: F64) -> Bool {
  @is_logarithmic and @reading_at(place) < 10.0 * @floor
}

// A curve's center in the user's units. Rounding can carry 1e100 just out of range on its way back.
pub fn Scale.listed_center(self, center: F64) -> F64 {
  claim if @is_logarithmic { 0.0 <= result <= 1e100 } else { identical(result, center) }

  if @is_logarithmic { @nearest_accepted(@reading_at(center)) } else { center }
}

// How far it is, in the user's units, from a curve's center to one spread above it. Rounding can
// leave the least spread just short of the floor, and an enormous one can overflow.
pub fn Scale.listed_spread(self, center: F64, spread: F64) -> F64 {
  claim if @is_logarithmic {
    result >= @floor and result.is_finite()
  } else {
    identical(result, spread)
  }

  if not @is_logarithmic { return spread }
  listed = (@listed_center(center) + @floor) * spread.expm1()
  if listed > @floor { min(listed, F64.max_value()) } else { @floor }
}

// The accepted reading that is nearest to `offset` from a curve's center. It's measured from the
// listed center, since an offset can be too small to survive being added to a place.
pub fn Scale.reading_beside(self, center: F64, offset: F64) -> F64 {
  claim @accepts(result)

  listed = @listed_center(center)
  reading = if not @is_logarithmic {
    listed + offset
  } else if offset > -1.0 {
    listed + (listed + @floor) * offset.expm1()
  } else {
    // Far below the center, that sum would cancel and leave only rounding.
    (listed + @floor) * offset.exp() - @floor
  }

  @nearest_accepted(reading)
}

fn Scale.nearest_accepted(self, value: F64) -> F64 {
  require not value.is_nan()

  value.clamp(@lowest_reading(), largest_reading)
}
