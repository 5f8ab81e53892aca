// What a bottle is sold with, and how large and heavy it is with all that.
import ./materials { glass_weight, perfume_weight }
import ./outline { Outline }
import ./units { CubicMillimeters, Grams, Length, Milliliters, Millimeters }

// Its weight is on the bottle's axis at `center`, and it ends at `top`. Both are above the mouth.
pub data Part { weight: Grams, center: Length, top: Length } where center <= top

// It needs an opening of `bore` from the mouth down to `depth`.
pub data Pump { part: Part, bore: Length, depth: Length }

// These are its inside measurements.
pub data Carton { height: Length, width: Length }

pub data Packaging { pump: Pump? = none, cap: Part? = none, carton: Carton? = none }

pub fn Packaging.is_empty(self) -> Bool { @pump is none and @cap is none and @carton is none }

// The cap goes over the pump, so only the greater `top` adds to the glass.
pub fn Packaging.packed_height(self, outline: Outline) -> Millimeters {
  Millimeters.units(outline.height() + max(@pump?.part.top else 0, @cap?.top else 0))
}

// Returns the weight in grams of a filled bottle, with its pump and cap.
pub fn Packaging.packed_weight(self, glass: CubicMillimeters, perfume: Milliliters) -> F64 {
  parts = (@pump?.part.weight else 0) + (@cap?.weight else 0)
  glass_weight(glass) + F64(parts) + perfume_weight(perfume)
}

// Returns how far the packed bottle sticks out of its carton, if it has one. Every place that's too
// wide counts, and not just the widest, so that narrowing any of them helps.
pub fn Packaging.overhang(self, outline: Outline) -> Millimeters {
  claim (result == 0) == @has_room_for(outline)

  carton = @carton else return 0
  too_tall = max(@packed_height(outline).units - carton.height, 0)
  var total = too_tall + max(outline.foot - carton.width, 0)
  for section in outline.sections { total += max(section.diameter - carton.width, 0) }
  Millimeters.units(total)
}

// The outline goes into the carton, if there is one, with the pump and the cap on top.
pub spec fn Packaging.has_room_for(self, outline: Outline) -> Bool {
  carton = @carton else return true
  room_above = carton.height - outline.sections.sum(section => section.height)
  room_above >= 0
    and (if @pump is some(pump) { pump.part.top <= room_above })
    and (if @cap is some(cap) { cap.top <= room_above })
    and outline.foot <= carton.width
    and every section in outline.sections { section.diameter <= carton.width }
}
