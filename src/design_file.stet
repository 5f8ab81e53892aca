// Reads a design from its text, which README.md describes.
import system
import ./design { Design, Dimension, Extent, OpenSection }
import ./limits { Limits }
import ./outline { Curve }
import ./packaging { Carton, Packaging, Part, Pump }
import ./pattern { Range }
import ./units { Degrees, Grams, Length, Milliliters, Millimeters, max_length, millimeters }

pub data Mistake { message: Text, line_number: Int? = none }

pub Mistake is Shown {
  fn text(self) -> LogLine {
    message = system.unquoted_line(@message)
    if @line_number is some(number) { "line {number}: {message}" } else { message }
  }
}

pub fn parse(text: Str) -> Design {
  var draft = Draft {}
  with_lf = text.trim_prefix("\u{feff}").replace("\r\n", "\n").replace("\r", "\n")
  for index, line in with_lf.lines() {
    draft.add_line(read_words(line)) catch mistake {
      fail Mistake { ..mistake, line_number: index + 1 }
    }
  }

  draft.finish()
}

fn read_words(line: Str) -> List<Str> {
  (content, comment) = line.cut('#')
  if comment is some(ignored) and hides_a_line(ignored) {
    fail Mistake { message: "a line has to end with LF, CR LF or CR" }
  }

  content.words().list()
}

// An editor may show a new line after these other breaks, and its words mustn't be silently lost.
fn hides_a_line(comment: Str) -> Bool {
  var looks_like_comment = true
  for char in comment.chars {
    match char {
      '\u{b}' | '\u{c}' | '\u{85}' | '\u{2028}' | '\u{2029}' => looks_like_comment = false
      '#' => looks_like_comment = true
      else => if not looks_like_comment and not char.is_space() { return true }
    }
  }

  false
}

type Draft {
  volume: Milliliters? = none,
  headspace: Milliliters? = none,
  tilt: Degrees? = none,
  pump: Pump? = none,
  cap: Part? = none,
  carton: Carton? = none,
  unit: Length? = none,
  adjustable: List<Dimension> = [],
  fitted: Dimension? = none,
  wall: Extent? = none,
  base: Extent? = none,
  foot: Extent? = none,
  sections: List<OpenSection> = [],
  names: Map<Text, Extent> = Map(),
  used_names: Set<Text> = Set(),
}

fn Draft.add_line(edit self, words: [Str]) {
  match words {
    [] => {}
    ["volume", amount] => set_once(edit @volume, "volume", read_volume(amount, 0.001))
    ["headspace", amount] => set_once(edit @headspace, "headspace", read_volume(amount, 0))
    ["tilt", angle] => set_once(edit @tilt, "tilt", read_angle(angle))
    ["pump", weight, "center", center, "top", top, "bore", bore, "depth", depth] => {
      part = read_part(weight, center, top)
      set_once(edit @pump, "pump", Pump {
        part,
        bore: read_length(bore),
        depth: read_length(depth),
      })
    }
    ["cap", weight, "center", center, "top", top] =>
      set_once(edit @cap, "cap", read_part(weight, center, top))
    ["carton", height, width] => {
      carton = Carton { height: read_length(height), width: read_length(width) }
      set_once(edit @carton, "carton", carton)
    }
    ["round", unit] => set_once(edit @unit, "round", read_length(unit))
    ["adjust", name, start, "from", least, "to", most] => {
      @declare(name, :adjusted(@adjustable.size))
      @adjustable.push(read_dimension(name, start, least, most))
    }
    ["fit", name, start, "from", least, "to", most] => {
      @declare(name, :fitted)
      set_once(edit @fitted, "fit", read_dimension(name, start, least, most))
    }
    ["wall", thickness] => set_once(edit @wall, "wall", @read_thickness(thickness))
    ["base", thickness] => set_once(edit @base, "base", @read_thickness(thickness))
    ["foot", diameter] => set_once(edit @foot, "foot", @read_extent(diameter))
    [keyword, height, diameter] if Curve.from_name(keyword) is some(curve) => {
      section = OpenSection {
        curve,
        height: @read_extent(height),
        diameter: @read_extent(diameter),
      }

      @sections.push(section)
    }
    [keyword, ..] => fail Mistake { message: expected_form(keyword) }
  }
}

fn expected_form(keyword: Str) -> Text {
  match keyword {
    "volume" | "headspace" => "expected `{keyword} MILLILITERS`"
    "tilt" => "expected `tilt DEGREES`"
    "pump" => "expected `pump GRAMS center LENGTH top LENGTH bore LENGTH depth LENGTH`"
    "cap" => "expected `cap GRAMS center LENGTH top LENGTH`"
    "carton" => "expected `carton HEIGHT WIDTH`"
    "adjust" | "fit" => "expected `{keyword} NAME START from LEAST to MOST`"
    "wall" | "base" | "foot" | "round" => "expected `{keyword} LENGTH`"
    _ if Curve.from_name(keyword) is not none => "expected `{keyword} HEIGHT DIAMETER`"
    else => "a line can't begin with `{keyword}`"
  }
}

fn Draft.declare(edit self, name: Str, extent: Extent) {
  if not is_name(name) {
    fail Mistake { message: "a name has to begin with a letter from a to z" }
  }

  if @names.has(name) { fail Mistake { message: "`{name}` is declared twice" } }
  @names[name] = extent
}

fn Draft.read_extent(edit self, word: Str) -> Extent {
  if not is_name(word) { return :fixed(read_length(word)) }
  @used_names.add(word)
  @names.get(word) else fail Mistake { message: "`{word}` isn't declared above" }
}

fn Draft.read_thickness(edit self, word: Str) -> Extent {
  thickness = @read_extent(word)
  if thickness is :fitted {
    fail Mistake { message: "a thickness can't be fitted, since more of it holds less" }
  }

  thickness
}

fn Draft.finish(self) -> Design {
  volume = required(@volume, "volume")
  capacity = volume.checked_add(@headspace else 0)
    else fail Mistake { message: "the volume is too large" }
  if @sections.is_empty() { fail Mistake { message: "the outline has no sections" } }

  // Nudging a dimension that isn't used would measure the same bottle again.
  for name, _ in @names {
    if not @used_names.has(name) { fail Mistake { message: "the outline doesn't use `{name}`" } }
  }

  unit = @unit else 1
  Design {
    volume,
    limits: Limits {
      capacity,
      tilt: required(@tilt, "tilt"),
      packaging: Packaging { pump: @pump, cap: @cap, carton: @carton },
    },
    unit,
    adjustable: @adjustable.map(dimension => round_start(dimension, unit)),
    fitted: @fitted.map(dimension => round_start(dimension, unit)),
    wall: required(@wall, "wall"),
    base: required(@base, "base"),
    foot: required(@foot, "foot"),
    sections: @sections,
  }
}

fn round_start(dimension: Dimension, unit: Length) -> Dimension {
  if dimension.rounded(unit) is some(rounded) { return rounded }
  (name, size) = (dimension.name, millimeters(unit))
  fail Mistake { message: "the range of `{name}` has no multiple of the `round` unit, {size} mm" }
}

fn set_once<T>(edit setting: T?, keyword: Str, take value: T) {
  if setting is not none {
    fail Mistake { message: "there can be only one `{keyword}` line" }
  }

  setting = value
}

fn required<T: Copy>(setting: T?, keyword: Str) -> T {
  setting else fail Mistake { message: "there's no `{keyword}` line" }
}

fn is_name(word: Str) -> Bool { word.get(0) is some(first) and first.is_letter() }

fn read_dimension(name: Str, start_word: Str, least_word: Str, most_word: Str) -> Dimension {
  (start, least, most) = (read_length(start_word), read_length(least_word), read_length(most_word))
  if not least <= start <= most {
    fail Mistake { message: "`{name}` starts outside its range" }
  }

  Dimension { name, start, range: Range { least, most } }
}

fn read_part(weight_word: Str, center_word: Str, top_word: Str) -> Part {
  (weight, center, top) =
    (read_weight(weight_word), read_length(center_word), read_length(top_word))
  if center > top {
    fail Mistake { message: "a `center` can't be above its `top`" }
  }

  Part { weight, center, top }
}

fn read_length(word: Str) -> Length {
  exact = Millimeters.read(word)
    else fail Mistake { message: "`{word}` isn't a length in whole hundredths of a millimeter" }
  Length.of(exact.units)
    else fail Mistake { message: "a length has to be from 0.01 to {millimeters(max_length)} mm" }
}

fn read_volume(word: Str, least: Milliliters) -> Milliliters {
  if Milliliters.read(word) is some(volume) and volume >= least { return volume }
  fail Mistake { message: "expected at least {least} ml, to at most three places" }
}

fn read_weight(word: Str) -> Grams {
  if Grams.read(word) is some(weight) and 0.01 <= weight <= 10_000 { return weight }
  fail Mistake { message: "expected from 0.01 to 10000 grams, to at most two places" }
}

fn read_angle(word: Str) -> Degrees {
  if Degrees.read(word) is some(angle) and 0 <= angle < 90 { return angle }
  fail Mistake { message: "expected from 0 to 89.99 degrees, to at most two places" }
}
