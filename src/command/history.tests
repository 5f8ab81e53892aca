// The history that's printed, row by row against the plain model.
import server/scenarios
import ../design_file
import ../main { run_bottle }
import ../plain_bottle { PlainBottle }

with scenarios

// It starts too small, and tips once it's wide enough. Its outline comes from `cup_outline`.
const cup = """
  volume 0.03
  headspace 0.01
  tilt 40
  adjust sole 1.5 from 1 to 3
  adjust belly 3 from 3 to 5
  fit body 2 from 0.5 to 3

  """

fn cup_outline(sole: Str, belly: Str, body: Str) -> Text {
  """
    wall 0.20
    base 0.30
    foot {sole}
    bowl 1.00 {belly}
    straight {body} {belly}

    """
}

fn number(word: Str) -> F64 { word.to_float() else panic("{word} is a number") }

// Checks a row of the cup's history against the plain model, and returns the row's outline.
fn checked_outline(row: Str) -> Text {
  words = row.words().list()
  [_, sole, belly, body, holds, tilt, glass, ..] = words else panic("a row has seven numbers")
  expect 1.0 <= number(sole) <= 3.0 and 3.0 <= number(belly) <= 5.0 and 0.5 <= number(body) <= 3.0

  lines = cup_outline(sole, belly, body)
  model = PlainBottle(design_file.parse("volume 1\ntilt 0\n{lines}").outline([], none))
  expect number(holds) <= model.capacity() / 1000.0 < number(holds) + 0.001
  expect number(glass) <= model.glass() < number(glass) + 0.01

  remark = words[7..].join(" ")
  if model.capacity() < 40.0 {
    expect tilt == "-" and remark == "too small"
  } else {
    expect model.stands(30.0, number(tilt)) and not model.stands(30.0, number(tilt) + 0.01)
    expect remark == if model.stands(30.0, 40.0) { "" } else { "tips" }
  }

  lines
}

test "each row of the history is true of its shape, and the last is the best outline" {
  ran = run_bottle("- -w {each(1, 5)}", cup + cup_outline("sole", "belly", "body"))
  lines = ran.stdout.cut_text("\n\n").0.lines()
  expect lines[1] == "trial  sole  belly  body  holds ml   tilt  glass mm³"
  expect lines[2].starts_with("    1  1.50   3.00 ") and lines[2].ends_with("too small")
  expect lines.any(line => line.ends_with("tips")) and lines[lines.size - 1].words().count() == 7

  var outline = ""
  for row in lines[2..] { outline = checked_outline(row) }
  expect ran.exit_code == 0 and ran.stdout.contains("\nBest outline\n{outline}\n")
}
