// What glass and perfume weigh. Weights here are in grams, and aren't rounded.
import ./units { CubicMillimeters, Milliliters }

// These are in grams per milliliter.
pub const glass_density = 2.5
pub const perfume_density = 0.85

pub fn glass_weight(glass: CubicMillimeters) -> F64 { F64(glass) / 1000.0 * glass_density }

pub fn perfume_weight(perfume: Milliliters) -> F64 { F64(perfume) * perfume_density }
