// The designer's outline, in which some lengths are left for the program to choose.
import ./limits { Limits }
import ./outline { Curve, Outline, Section }
import ./pattern { Range, Shape }
import ./units { Length, Milliliters }

pub data Dimension { name: Text, start: Length, range: Range }
  where range.least <= start <= range.most

// Moves the start to the nearest multiple of the unit that's in the range, if the range has one.
pub fn Dimension.rounded(self, unit: Length) -> Dimension? {
  claim if result is some(rounded) {
    rounded.name == @name and rounded.range == @range and rounded.start % unit == 0
  }

  // If the range has a multiple, none is nearer than the new start, or as near and larger.
  claim every size in @range.least..=@range.most {
    if size % unit == 0 {
      result is some(rounded)
        and (rounded.start - @start).abs() <= (size - @start).abs()
        and if (rounded.start - @start).abs() == (size - @start).abs() { size <= rounded.start }
    }
  }

  (lowest, highest) = (@range.least.round_up(unit), @range.most / unit * unit)
  if lowest > highest { return none }
  nearest = (@start + unit / 2) / unit * unit
  Dimension { ..self, start: nearest.clamp(lowest, highest) }
}

// `adjusted` holds a position in the design's adjustable dimensions.
pub type Extent = fixed(Length) | adjusted(Size) | fitted

pub data OpenSection { curve: Curve, height: Extent, diameter: Extent }

pub data Design {
  volume: Milliliters,  // The limits ask for this and the headspace.
  limits: Limits,
  unit: Length = 1,  // Every size that the program chooses is a multiple of this.
  adjustable: List<Dimension>,
  // This one isn't searched. Each trial makes it just large enough for the bottle to hold enough.
  fitted: Dimension?,
  wall: Extent,
  base: Extent,
  foot: Extent,
  sections: List<OpenSection>,
}
  where adjustable.all(dimension => dimension.start % unit == 0),
    if fitted is some(dimension) { dimension.start % unit == 0 } else { true }

pub fn Design.start(self) -> Shape { @adjustable.map(dimension => dimension.start) }

pub fn Design.ranges(self) -> List<Range> { @adjustable.map(dimension => dimension.range) }

pub fn Design.outline(self, shape: Shape, fitted: Length?) -> Outline {
  Outline {
    wall: @wall.length(shape, fitted),
    base: @base.length(shape, fitted),
    foot: @foot.length(shape, fitted),
    sections: @sections.map(section => Section {
      curve: section.curve,
      height: section.height.length(shape, fitted),
      diameter: section.diameter.length(shape, fitted),
    }),
  }
}

fn Extent.length(self, shape: Shape, fitted: Length?) -> Length {
  match self {
    :fixed(length) => length
    :adjusted(dimension) => shape[dimension]
    :fitted => fitted else panic("a fitted dimension is given a size")
  }
}
