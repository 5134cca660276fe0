// The station's instruments, and the units that they measure in.

pub type Instrument = wind | pressure | rain | cloud

// Degrees clockwise from north, where the wind comes from.
pub type Bearing = Int where 0 <= it < 360

pub type Knots = Decimal(1)
pub type Hectopascals = Decimal(2)
pub type Millimeters = Decimal(1)
pub type Feet = Int

// Eighths of the sky.
pub type Oktas = Int where 1 <= it <= 8

pub fn bearing(degrees: Int) -> Bearing { degrees.floor_mod(360) }
