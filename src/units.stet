// The quantities that a designer gives and is shown. All of them are exact.

pub const max_length = 1_000_000

// A length in hundredths of a millimeter.
pub type Length = Int where 1 <= it <= max_length

// A length as it's read and printed.
pub type Millimeters = Decimal(2)

// Its unit is a cubic millimeter.
pub type Milliliters = Decimal(3)

// Glass is counted this finely so that even the shortest nudge changes the score.
pub type CubicMillimeters = Decimal(2)

pub type Degrees = Decimal(2)

pub type Grams = Decimal(2)

pub fn millimeters(length: Length) -> Millimeters { Millimeters.units(length) }

expect "{millimeters(1205)}" == "12.05"
