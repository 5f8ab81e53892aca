import ./outline { Outline, Section }

const flask: Str = embed "../designs/flask.txt"

test "the flask" {
  design = parse(each(flask, "\u{feff}" + flask.replace("\n", "\r\n").replace(" ", " \t")))
  expect design.volume == 50 and design.limits == Limits { capacity: 53, tilt: 25 }
  expect design.start() == [3400, 4000, 4000, 800, 800]
  expect design.ranges()[0] == Range { least: 1600, most: 4400 }
  expect design.outline([1, 2, 3, 4, 5], 6) == Outline {
    wall: 250,
    base: 600,
    foot: 1,
    sections: [
      Section { curve: :bowl, height: 4, diameter: 2 },
      Section { curve: :straight, height: 6, diameter: 3 },
      Section { curve: :dome, height: 5, diameter: 1500 },
      Section { curve: :straight, height: 1200, diameter: 1500 },
    ],
  }
}

table LineEnd | text: Str {
  lf          | "\n"
  cr          | "\r"
  cr_lf       | "\r\n"
}

test "every line is read and numbered, however each one ends" (
  endings: [(Bool, LineEnd); 21],
  is_last_ended: Bool,
) {
  var text = "", previous = LineEnd.lf
  for i, line in flask.lines() {
    expect parse("{text}cork") fails Mistake { line_number: some(number), .. } and number == i + 1

    // A CR, an empty line and an LF would be one CR LF.
    (has_comment, end) = endings[i]
    is_joined = previous == :cr and line.is_empty() and end == :lf
    text.add(
      "{line}{if has_comment { "# a note" } else if is_joined { " " } else { "" }}{end.text}"
    )
    previous = end
  }

  expect parse(if is_last_ended { text } else { text.trim_end() }) == parse(flask)
}

// An editor may show any of these as the end of a line.
test "a comment hides no line behind another kind of line break" {
  mark = each("\u{b}", "\u{c}", "\u{85}", "\u{2028}", "\u{2029}")
  expect complaint("headspace 3", "# a note{mark}{each("", "# another{mark}")}headspace 3")
    == "line 3: a line has to end with LF, CR LF or CR"
  expect complaint("headspace 3", "headspace 3 # a note{mark} {each("", "# another")}")
    == "accepted"
}

test "a length reads back as it's printed" (length: Length) {
  expect read_length("{millimeters(length)}") == length
}

// Returns what's said of the flask after an edit.
fn complaint(before: Str, after: Str) -> Text {
  _ = parse(flask.replace(before, after)) catch mistake { return "{mistake}" }
  "accepted"
}

test complaint {
  "wall 2.5", "wall 2.505"    => "line 13: `2.505` isn't a length in whole hundredths of a millimeter"
  "wall 2.5", "wall 0"        => "line 13: a length has to be from 0.01 to 10000.00 mm"
  "wall 2.5", "wall 10000.01" => "line 13: a length has to be from 0.01 to 10000.00 mm"
  "wall 2.5", "wall thin"     => "line 13: `thin` isn't declared above"
  "wall 2.5", "wall body"     => "line 13: a thickness can't be fitted, since more of it holds less"
  "wall 2.5", "wall"          => "line 13: expected `wall LENGTH`"
  "wall 2.5", "cork 2.5"      => "line 13: a line can't begin with `cork`"
  "wall 2.5", ""              => "there's no `wall` line"
  "wall 2.5", "base 2.5"      => "line 14: there can be only one `base` line"
  "volume 50", "volume 0"     => "line 2: expected at least 0.001 ml, to at most three places"
  "space 3", "space -1"       => "line 3: expected at least 0.000 ml, to at most three places"
  "headspace 3", ""           => "accepted"
  "tilt 25", "tilt 90"        => "line 4: expected from 0 to 89.99 degrees, to at most two places"
  "sole 34", "sole 45"        => "line 6: `sole` starts outside its range"
  "16 to 44", "44 to 16"      => "line 6: `sole` starts outside its range"
  "16 to 44", "16"            => "line 6: expected `adjust NAME START from LEAST to MOST`"
  "sole 34", "5 34"           => "line 6: a name has to begin with a letter from a to z"
  "belly 40", "sole 40"       => "line 7: `sole` is declared twice"
  "adjust heel", "fit heel"   => "line 11: there can be only one `fit` line"
  "foot sole", "foot 30"      => "the outline doesn't use `sole`"
  "heel belly", "heel"        => "line 18: expected `bowl HEIGHT DIAMETER`"
}

test "an outline needs a section, and a volume that can be added up" {
  expect parse("volume 5") fails Mistake { message: "the outline has no sections", .. }
  expect parse("volume 9000000000000000\nheadspace 9000000000000000") fails Mistake {
    message: "the volume is too large",
    ..,
  }
}

// Returns what's said of the flask with these lines after it.
fn complaint_with(lines: Str) -> Text { complaint("straight 12 15", "straight 12 15\n{lines}") }

// A carton has two lengths, and is given once.
test complaint_with {
  "carton 10000 0.01"      => "accepted"
  "carton 90"              => "line 22: expected `carton HEIGHT WIDTH`"
  "carton 0 50"            => "line 22: a length has to be from 0.01 to 10000.00 mm"
  "carton 90 belly"        => "line 22: `belly` isn't a length in whole hundredths of a millimeter"
  "carton 9 5\ncarton 9 5" => "line 23: there can be only one `carton` line"
}

// A cap's numbers are checked.
test complaint_with {
  "cap 0.01 center 24 top 24"                  => "accepted"
  "cap 10000 center 0.01 top 10000"            => "accepted"
  "cap 15 center 24.01 top 24"                 => "line 22: a `center` can't be above its `top`"
  "cap 15 center 0 top 24"                     => "line 22: a length has to be from 0.01 to 10000.00 mm"
  "cap 15 top 24 center 10"                    => "line 22: expected `cap GRAMS center LENGTH top LENGTH`"
  "cap 1 center 1 top heel"                    => "line 22: `heel` isn't a length in whole hundredths of a millimeter"
  "cap 1 center 1 top 1\ncap 1 center 1 top 1" => "line 23: there can be only one `cap` line"
}

// A weight is from 0.01 to 10000 grams, to two places.
test complaint_with {
  "cap 0 center 1 top 1"        => "line 22: expected from 0.01 to 10000 grams, to at most two places"
  "cap -1 center 1 top 1"       => "line 22: expected from 0.01 to 10000 grams, to at most two places"
  "cap 10000.01 center 1 top 1" => "line 22: expected from 0.01 to 10000 grams, to at most two places"
  "cap 1.005 center 1 top 1"    => "line 22: expected from 0.01 to 10000 grams, to at most two places"
  "cap heel center 1 top 1"     => "line 22: expected from 0.01 to 10000 grams, to at most two places"
}

// A pump's numbers are checked.
test complaint_with {
  "pump 6 center 14 top 14 bore 9 depth 18"    => "accepted"
  "pump 6 center 14.01 top 14 bore 9 depth 18" => "line 22: a `center` can't be above its `top`"
  "pump 0 center 4 top 14 bore 9 depth 18"     => "line 22: expected from 0.01 to 10000 grams, to at most two places"
  "pump 6 center 4 top 14 bore 0 depth 18"     => "line 22: a length has to be from 0.01 to 10000.00 mm"
  "pump 6 center 4 top 14 bore 9 depth body"   => "line 22: `body` isn't a length in whole hundredths of a millimeter"
  "pump 6 center 4 top 14 bore 9 depth 18\npump 6 center 4 top 14 bore 9 depth 18" => "line 23: there can be only one `pump` line"
  "pump 6 center 4 top 14 bore 9"              => "line 22: expected `pump GRAMS center LENGTH top LENGTH bore LENGTH depth LENGTH`"
}

// A unit is a length, and is given once.
test complaint_with {
  "round 0.01"       => "accepted"
  "round 0"          => "line 22: a length has to be from 0.01 to 10000.00 mm"
  "round 10000.01"   => "line 22: a length has to be from 0.01 to 10000.00 mm"
  "round 0.005"      => "line 22: `0.005` isn't a length in whole hundredths of a millimeter"
  "round heel"       => "line 22: `heel` isn't a length in whole hundredths of a millimeter"
  "round"            => "line 22: expected `round LENGTH`"
  "round 0.5 1"      => "line 22: expected `round LENGTH`"
  "round 1\nround 1" => "line 23: there can be only one `round` line"
}

// Returns the start that a dimension gets, or what's wrong with it.
fn start_of(keyword: Str, sizes: Str, unit: Str) -> Text {
  text = "volume 1\ntilt 0\n{keyword} size {sizes}\nwall 1\nbase 1\nfoot 9\nstraight size 9\nround {unit}"
  design = parse(text) catch mistake { return "{mistake}" }
  "{millimeters((design.fitted else design.adjustable[0]).start)}"
}

test "a start goes to the nearest multiple in its range, and a half goes up" {
  (sizes, unit, start) = each(
    ("24.25 from 14 to 30", "0.5", "24.50"),
    ("24.24 from 14 to 30", "0.5", "24.00"),
    ("1.02 from 0.5 to 2", "0.05", "1.00"),
    ("1.03 from 0.5 to 2", "0.05", "1.05"),
    ("14.1 from 14.1 to 30", "0.5", "14.50"),
    ("29.9 from 14 to 29.9", "0.5", "29.50"),
    ("14.1 from 14.1 to 14.5", "0.5", "14.50"),
    ("0.01 from 0.01 to 10000", "10000", "10000.00"),
    ("10000 from 0.01 to 10000", "6000", "6000.00"),
  )
  expect start_of(each("adjust", "fit"), sizes, unit) == start
}

test "a range has to have a multiple of the unit" {
  sizes = each("14.2 from 14.01 to 14.49", "14.2 from 14.2 to 14.2", "0.1 from 0.01 to 0.49")
  expect start_of(each("adjust", "fit"), sizes, "0.5")
    == "the range of `size` has no multiple of the `round` unit, 0.50 mm"
}
