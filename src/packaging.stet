// What a bottle is sold with.
import ./units { Grams, Length }

// Its weight is on the bottle's axis at `center`, and it ends at `top`. Both are above the mouth.
pub data Part { weight: Grams, center: Length, top: Length } where center <= top

// It needs an opening of `bore` from the mouth down to `depth`.
pub data Pump { part: Part, bore: Length, depth: Length }

// These are its inside measurements.
pub data Carton { height: Length, width: Length }
