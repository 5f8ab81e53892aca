// What a bottle is sold with.
import ./units { Length }

// These are its inside measurements.
pub data Carton { height: Length, width: Length }
