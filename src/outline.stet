// One bottle's outline, which is turned about its axis to give the glass.
import ./units { Length }

// How a section gets from the diameter below it to its own.
pub type Curve =
  | straight
  | bowl  // a quarter of an ellipse that starts level and ends upright
  | dome  // a quarter of an ellipse that starts upright and ends level
  | ogee  // an S that's upright at both ends

// The diameter is that of the section's top.
pub data Section { curve: Curve, height: Length, diameter: Length }

pub data Outline {
  wall: Length,             // the thickness of the side
  base: Length,             // the thickness of the bottom
  foot: Length,             // the diameter that it stands on
  sections: List<Section>,  // from the foot up to the mouth
}

pub fn Outline.height(self) -> Int { @sections.sum(section => section.height) }

// Returns the greatest diameter. No curve swings out beyond its ends.
pub fn Outline.width(self) -> Length {
  claim @foot <= result and every section in @sections { section.diameter <= result }
  claim result == @foot or any section in @sections { section.diameter == result }

  var widest = @foot
  for section in @sections { widest = max(widest, section.diameter) }
  widest
}

// Returns the outside radius halfway up each slice. Slices are a hundredth of a millimeter thick,
// so every section has a whole number of them, and that's also the unit of the radii.
pub fn Outline.radii(self) -> List<F64> {
  var radii = List.filled(@height(), 0.0)
  var bottom = 0, diameter_below = @foot
  for section in @sections {
    section.draw(F64(diameter_below) / 2.0, edit radii[bottom..bottom + section.height])
    bottom += section.height
    diameter_below = section.diameter
  }

  radii
}

simd fn Section.draw(self, radius_below: F64, edit radii: [F64]) {
  flare = F64(@diameter) / 2.0 - radius_below
  slice_share = 1.0 / F64(radii.size)
  for i in 0..radii.size {
    radii[i] = radius_below + flare * @curve.progress((F64(i) + 0.5) * slice_share)
  }
}

// Returns the share of the change in diameter that's made by a given share of the height.
inline fn Curve.progress(self, rise: F64) -> F64 {
  match self {
    :straight => rise
    :bowl => (rise * (2.0 - rise)).sqrt()
    :dome => 1.0 - (1.0 - rise * rise).sqrt()
    :ogee => rise * rise * (3.0 - 2.0 * rise)
  }
}

test "every curve runs from one diameter to the other" {
  curve = each(Curve.all)
  expect curve.progress(0.0) == 0.0 and curve.progress(1.0) == 1.0
}
