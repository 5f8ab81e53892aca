import ./design_file
import ./evaluation { measure }
import ./outline { Curve }
import ./plain_bottle { PlainBottle }
import ./search { hand_out, sound }
import ./units { CubicMillimeters }

test "a long history is printed whole and in order, with its late winners" {
  design = design_file.parse("""
    volume 50
    tilt 20
    adjust height 900 from 0.01 to 1000
    adjust width 5 from 0.01 to 10
    wall 0.1
    base 0.2
    foot width
    straight height width
    """)
  var search = Search(design.limits, design.ranges(), design.unit, design.start(), sound(1000))
  var expected: List<Text> = ["1 900.00 5.00 50.000 20.00 1000.00"], glass = 1000
  for _ in 0..60 {
    trials = List.filled_by(3, _ => hand_out(edit search))
    for winner in reverse trials[1..] {
      glass -= 1
      search.record(winner, sound(CubicMillimeters(glass)))
      sizes = winner.shape.map(size => "{size / 100}.{(size % 100).zero_pad(2)}").join(" ")
      expected.push("{winner.number} {sizes} 50.000 20.00 {glass}.00")
    }

    search.record(trials[0], sound(1000))
  }

  (history_table, rest) = text(design, search).cut_text("\n\n")
  expect history_table.lines()[2..].map(line => line.words().list().join(" ")) == expected
  expect (try rest).starts_with(
    "Shapes measured: 181\nResults that came after the search had moved on: 120\n"
  )
}

type Thickness = Int where 1 <= it <= 40
type Height = Int where 1 <= it <= 100

// Inside, these are closed, just open, just under or at 3 mm, or wider.
fn diameter_near_a_warning(wall: Thickness, width: u8) -> Text {
  insides = [500, 1, 400, 0, 299, 700, 300, -1, 150, 301]
  "{millimeters(2 * wall + insides[Int(width) % insides.size])}"
}

test "any best outline ends with just the warnings that the plain model calls for" (
  wall: Thickness,
  base: Thickness,
  foot: u8,
  parts: [(Curve, Height, u8); 4],
  has_pump: Bool,
) {
  var lines = "volume 0.001\ntilt 0\nwall {millimeters(wall)}\nbase {millimeters(base)}\n"
  if has_pump { lines.add("pump 1 center 1 top 1 bore 0.01 depth 0.01\n") }
  lines.add("foot {diameter_near_a_warning(wall, foot)}\n")
  for (curve, height, width) in parts {
    lines.add("{curve.name} {millimeters(height)} {diameter_near_a_warning(wall, width)}\n")
  }

  design = design_file.parse(lines)
  search = Search(design.limits, [], design.unit, [], measure(design, []))
  if not search.has_best() { return }

  // The model works in millimeters, in which a whole hundredth can come out a hair short.
  model = PlainBottle(design.outline([], none))
  opening = (100.0 * model.narrowest_opening() + 1e-9).floor() / 100.0
  var expected = ""
  if opening < 3.0 {
    expected.add("Its narrowest opening is only {opening.to_fixed(2)} mm across.\n")
  }

  if (100.0 * model.solid_height()).round() > F64(base) {
    expected.add("Its lowest {model.solid_height().to_fixed(2)} mm are solid glass.\n")
  }

  // The last of the other sentences gives a weight.
  expect text(design, search).split_text(" g.\n").last() == expected
}
