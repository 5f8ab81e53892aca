import ./design_file
import ./limits { Measurement }
import ./search { Trial }
import ./units { CubicMillimeters }

const tube = """
  volume 1
  tilt 20
  adjust height 900 from 0.01 to 1000
  adjust width 5 from 0.01 to 10
  wall 0.1
  base 0.2
  foot width
  straight height width
  """

fn sound(glass: Int) -> Measurement {
  Measurement { glass: CubicMillimeters(glass), capacity: 1, tall: 900, wide: 5, tilt: 20 }
}

fn hand_out(edit search: Search) -> Trial { search.next_trial() else panic("there's a trial") }

test "a long history is printed whole and in order, with its late winners" {
  design = design_file.parse(tube)
  var search = Search(design.limits, design.ranges(), design.unit, design.start(), sound(1000))
  var expected: List<Text> = ["1 900.00 5.00 1.000 20.00 1000.00"], glass = 1000
  for _ in 0..60 {
    trials = List.filled_by(3, _ => hand_out(edit search))
    for winner in reverse trials[1..] {
      glass -= 1
      search.record(winner, sound(glass))
      sizes = winner.shape.map(size => "{size / 100}.{(size % 100).zero_pad(2)}").join(" ")
      expected.push("{winner.number} {sizes} 1.000 20.00 {glass}.00")
    }

    search.record(trials[0], sound(1000))
  }

  (history_table, rest) = text(design, search).cut_text("\n\n")
  expect history_table.lines()[2..].map(line => line.words().list().join(" ")) == expected
  expect (try rest).starts_with(
    "Shapes measured: 181\nResults that came after the search had moved on: 120\n"
  )
}
