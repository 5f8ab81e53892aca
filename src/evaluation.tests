import ./design { Extent, OpenSection }
import ./design_file
import ./limits { Limits }
import ./outline { Curve, Outline, Section }
import ./packaging { Packaging, Part, Pump }
import ./plain_bottle { PlainBottle }
import ./units { Grams, Milliliters, millimeters }

// A tube for 10 ml and 1 ml of headspace, whose diameter is adjustable. Its glass is 1 mm thick.
fn tube_design(height: Extent) -> Design {
  range = Range { least: 500, most: 5000 }
  Design {
    volume: 10,
    limits: Limits { capacity: 11, tilt: 20 },
    adjustable: [Dimension { name: "width", start: 2200, range }],
    fitted: if height is :fitted { Dimension { name: "height", start: 1000, range } } else { none },
    wall: :fixed(100),
    base: :fixed(100),
    foot: :adjusted(0),
    sections: [OpenSection { curve: :straight, height, diameter: :adjusted(0) }],
  }
}

test "volumes are rounded down, and only a bottle that holds enough is tilted" {
  short = measure(tube_design(:fixed(3601)), [2200])  // pi * 10 * 10 * 35.01 is 10998.7.
  expect short
    == Measurement { glass: 2689.86, capacity: 10.998, tall: 36.01, wide: 22, tilt: none }
  expect measure(tube_design(:fixed(3602)), [2200]).tilt is not none
}

type Width = Int where 2000 <= it <= 5000

test "a fitted dimension is the least that holds enough" (width: Width) {
  bottle = measure(tube_design(:fitted), [width])
  height = bottle.fitted else panic("it's fitted")
  expect bottle.capacity >= 11 and measure(tube_design(:fixed(height - 1)), [width]).capacity < 11
  expect bottle == Measurement { ..measure(tube_design(:fixed(height)), [width]), fitted: height }
}

test "a fitted dimension stays in its range" {
  narrow = measure(tube_design(:fitted), [500])
  expect narrow.fitted == 5000 and narrow.capacity == 0.346

  wide = measure(tube_design(:fitted), [9000])
  expect wide.fitted == 500 and wide.capacity == 24.328
}

type Unit = Int where 1 <= it <= 1000

test "a fitted dimension is the least multiple that holds enough, or else the largest" (
  width: Width,
  unit: Unit,
  spans: (u8, u8),
) {
  start = 1000.round_up(unit)
  range = Range { least: start - Int(spans.0), most: start + 11 * Int(spans.1) }
  design = Design {
    ..tube_design(:fitted),
    unit,
    adjustable: [try tube_design(:fitted).adjustable[0].rounded(unit)],
    fitted: Dimension { name: "height", start, range },
  }

  bottle = measure(design, [width])
  height = bottle.fitted else panic("it's fitted")
  expect height % unit == 0 and range.least <= height <= range.most
  expect bottle.capacity >= 11 or height + unit > range.most
  expect height - unit < range.least
    or measure(tube_design(:fixed(height - unit)), [width]).capacity < 11
  expect bottle == Measurement { ..measure(tube_design(:fixed(height)), [width]), fitted: height }
}

fn measure_jar(top: Str) -> Measurement {
  jar = "volume 0.045\ntilt 0\nwall 0.5\nbase 0.5\nfoot 6\nstraight 3 6"
  measure(design_file.parse("{jar}\n{top}"), [])
}

// With its cap, the jar is 7 mm tall. Its foot and its sections' tops are 6, 6, 7 and 4 mm across.
fn overhang_in(carton: Str) -> Text {
  "{measure_jar("bowl 1 7\ndome 1 4\ncap 1 center 1 top 2\ncarton {carton}").overhang}"
}

test overhang_in {
  "7 7"    => "0.00"
  "6.99 9" => "0.01"
  "9 6.99" => "0.01"
  "7 5"    => "4.00"
  "4 3"    => "14.00"
}

// Fitting takes for granted that more holds more, which this scan doesn't.
test "any curve's height or diameter is fitted as a scan would fit it, from any start" {
  top = "{each(Curve.all).name} {each("size 1.2", "0.05 size")}"
  var least = 1
  while measure_jar(top.replace("size", "{millimeters(least)}")).capacity < 0.045 { least += 1 }

  for start in ["0.01", "1", "6"] {
    expect measure_jar("fit size {start} from 0.01 to 6\n{top}").fitted == least
  }
}

// Fills this share of the bottle, and leaves the rest as headspace.
fn expect_as_modeled(outline: Outline, percent_full: Int, pump: Pump? = none, cap: Part? = none) {
  model = PlainBottle(outline).wearing(pump?.part)
  room = model.capacity().floor().to_int() else panic("a capacity is finite")
  volume = max(room * percent_full / 100, 1)
  packaging = Packaging { pump, cap }
  design = Design {
    volume: Milliliters.units(volume),
    limits: Limits { capacity: Milliliters.units(max(room, volume)), tilt: 0, packaging },
    adjustable: [],
    fitted: none,
    wall: :fixed(outline.wall),
    base: :fixed(outline.base),
    foot: :fixed(outline.foot),
    sections: outline.sections.map(section => OpenSection {
      curve: section.curve,
      height: :fixed(section.height),
      diameter: :fixed(section.diameter),
    }),
  }

  bottle = measure(design, [])
  expect bottle.capacity.units == room
  expect bottle.glass.units == (100.0 * model.glass()).floor().to_int()

  // The model works in millimeters, in which a whole hundredth can come out a hair short.
  bore = pump.map(inserted => 100.0 * model.bore(F64(inserted.depth) / 100.0) + 1e-9)
  expect bottle.bore.map(found => F64(found.units)) == bore.map(exact => exact.floor())
  is_too_tight = pump is some(inserted) and bore is some(exact) and exact < F64(inserted.bore)
  expect (bottle.tilt is none) == (room == 0 or is_too_tight)

  tilt = F64(bottle.tilt else return)
  expect model.stands_both_ways(cap, F64(volume), tilt)
  expect not model.stands_both_ways(cap, F64(volume), tilt + 0.01)
}

test "a bottle is tilted with up to its stated volume inside, and its headspace empty" {
  // Perfume makes the goblet tip sooner the more there is. In the dish, a part fill runs downhill.
  goblet: List<Section> = [
    Section { curve: :straight, height: 200, diameter: 60 },
    Section { curve: :bowl, height: 400, diameter: 600 },
  ]
  dish: List<Section> = [Section { curve: :bowl, height: 100, diameter: 1500 }]
  sections = if each(true, false) { goblet } else { dish }
  expect_as_modeled(Outline { wall: 10, base: 10, foot: 300, sections }, each(10, 50, 90, 100))
}

// A surface that was placed to a thousandth of a slice gave the first too steep a slope, and the
// second too gentle a one.
test "the slope is right for a shallow pool" {
  saucer: List<Section> = [
    Section { curve: :bowl, height: 4, diameter: 501 },
    Section { curve: :bowl, height: 2, diameter: 446 },
    Section { curve: :dome, height: 4, diameter: 501 },
  ]
  expect_as_modeled(Outline { wall: 1, base: 1, foot: 57, sections: saucer }, 100)

  cup: List<Section> = [
    Section { curve: :dome, height: 1, diameter: 279 },
    Section { curve: :straight, height: 1, diameter: 501 },
    Section { curve: :bowl, height: 199, diameter: 890 },
  ]
  expect_as_modeled(Outline { wall: 2, base: 1, foot: 279, sections: cup }, 2)
}

type Thickness = Int where 1 <= it <= 40
type Height = Int where 1 <= it <= 200
type Percent = Int where 1 <= it <= 100
type DrawnSection = (Curve, Height, u8)

// The widths are spread out, since most generated numbers are too small for a bottle to hold
// anything.
test "any bottle measures as the plain model does" (
  wall: Thickness,
  base: Thickness,
  foot: u8,
  parts: [DrawnSection; 3],
  percent_full: Percent,
) {
  sections =
    parts.map(((curve, height, width)) => Section { curve, height, diameter: spread(width) })
  expect_as_modeled(Outline { wall, base, foot: spread(foot), sections }, percent_full)
}

fn spread(width: u8) -> Length { 1 + (500 + 389 * Int(width)) % 1000 }

// A wide belly on a small foot is at its worst part of the way up, and these have two of them.
test "a bottle with two bellies stands on its slope with every amount, and on no steeper one" (
  foot: u8,
  lower: (u8, u8),
  waist: u8,
  upper: (u8, u8),
  percent_empty: Percent,
) {
  sections: List<Section> = [
    Section { curve: :bowl, height: 10 + spread(lower.0) / 16, diameter: 500 + spread(lower.1) },
    Section { curve: :dome, height: 20, diameter: 60 },
    Section { curve: :straight, height: 1 + spread(waist) / 6, diameter: 60 },
    Section { curve: :bowl, height: 10 + spread(upper.0) / 10, diameter: 300 + spread(upper.1) },
    Section { curve: :dome, height: 20, diameter: 60 },
  ]
  outline = Outline { wall: 3, base: 8, foot: 20 + spread(foot) / 4, sections }
  expect_as_modeled(outline, 101 - percent_empty)
}

// It weighs from a small share of these bottles' glass to several times as much.
fn light_part(drawn: (u8, u8)) -> Part {
  (weight, center) = drawn
  Part { weight: Grams.units(1 + Int(weight) % 40), center: spread(center) / 4 + 1, top: 300 }
}

// A low cap steadies a wide dish, and a high one tips it.
test "a dish stands on its slope with its cap on or off, and on no steeper one" (
  foot: u8,
  belly: u8,
  neck: Height,
  cap: (u8, u8),
  percent_empty: Percent,
) {
  sections: List<Section> = [
    Section { curve: :bowl, height: 100, diameter: 800 + spread(belly) },
    Section { curve: :dome, height: 20, diameter: 100 },
    Section { curve: :straight, height: neck, diameter: 100 },
  ]
  outline = Outline { wall: 5, base: 8, foot: 20 + spread(foot) / 4, sections }
  expect_as_modeled(outline, 101 - percent_empty, cap: light_part(cap))
}

test "any bottle with a pump, and with a cap or none, measures as the plain model does" (
  wall: Thickness,
  foot: u8,
  parts: [DrawnSection; 3],
  pump: ((u8, u8), Height),
  cap: (u8, u8),
  percent_empty: Percent,
) {
  sections =
    parts.map(((curve, height, width)) => Section { curve, height, diameter: spread(width) })
  outline = Outline { wall, base: 1, foot: spread(foot), sections }
  inserted = Pump { part: light_part(pump.0), bore: 100, depth: pump.1 }
  expect_as_modeled(outline, 101 - percent_empty, inserted, each(none, light_part(cap)))
}
