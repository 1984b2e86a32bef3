// Reads the text that describes a plant. README.md gives the format.
import unicode
import ./plant {
  Figure, FlowId, Part, Place, Plant, Reading, Side, Stream, Target, Uncertainty, Weighing,
}

pub data Mistake { line_number: Int?, message: Text }

// A mistake in one line, whose number the caller adds.
type BadLine { message: Text }

// A float holds about 16 digits. With a finer uncertainty than this fraction of the reading,
// rounding the reading could pass for a disagreement between scales.
const finest_relative_uncertainty = 1e-12

const weigh_usage = "weigh STREAM MATERIAL|total READING +- UNCERTAINTY [scale NAME]"
const purity_usage = "purity MATERIALS in STREAMS [at least|at most P%]"
const recovery_usage = "recovery MATERIALS from STREAMS to STREAMS [at least|at most P%]"

pub fn parse(text: Str) -> Plant fails Mistake {
  var plant = Plant {}, stream_lines = List<Int>()
  for index, line in with_ordinary_spaces(text).lines() {
    line_number = index + 1
    read_line(edit plant, line, line_number) catch bad {
      fail Mistake { line_number, message: bad.message }
    }

    stream_lines.grow_to(plant.streams.size, line_number)
  }

  if plant.streams.is_empty() {
    fail Mistake { line_number: none, message: "the plant has no streams" }
  }

  if plant.find_stranded_stream() is some(stream) {
    fail Mistake {
      line_number: stream_lines[stream],
      message: "nothing can flow through '{plant.streams[stream].name}', since it's neither "
        + "on a way through the plant nor on a loop. Is a stream missing or reversed?",
    }
  }

  plant
}

// Text that's pasted from a document can have no-break spaces, thin ones and so on.
fn with_ordinary_spaces(text: Str) -> Text {
  var plain = ""
  for char in text.chars {
    plain.push_char(if unicode.category(char) is :space_separator { ' ' } else { char })
  }

  plain
}

fn reject(message: Str) -> never fails BadLine { fail BadLine { message } }

fn read_line(edit plant: Plant, line: Str, line_number: Int) {
  // What follows one of these looks like a new line, so it mustn't pass for more of this one.
  if line.trim().chars.any(char => is_line_break(char)) {
    reject("lines have to end with LF or CR LF")
  }

  (words, joined_to_comment) = words_before_comment(line)
  for word in words {
    for char in word.chars {
      if char.is_unsafe_to_print() { reject("the line has a control character") }
      if char is '\u{200b}' | '\u{2060}' | '\u{feff}' {
        reject("the line has an invisible character, U+{Int(char).hex(4).upper_ascii()}")
      }
    }
  }

  match words {
    [] => {}
    ["unit", _, ..] => {
      if plant.unit is not none { reject("the unit is given twice") }
      plant.unit = words[1..].join(" ")
    }
    ["materials", _, ..] => {
      // The materials after it would be lost, and the rest of a total put down to those before.
      if joined_to_comment is some(word) {
        reject(
          "'{word}' ends with #, which would start a comment. Remove it, or put a space before it"
        )
      }

      declare(edit plant.materials, words[1..], "material", reserved: "total")
    }
    ["machines", _, ..] => declare(edit plant.machines, words[1..], "machine", reserved: "outside")
    ["stream", name, source, "->", target] => {
      if plant.streams.any(stream => stream.name == name) {
        reject("there's already a stream named '{name}'")
      }

      plant.streams.push(Stream {
        name,
        source: find_place(plant, source),
        target: find_place(plant, target),
      })
    }
    ["weigh", ..] => plant.weighings.push(read_weighing(plant, words[1..], line_number))
    ["purity", ..] => plant.figures.push(read_purity(plant, words, line_number))
    ["recovery", ..] => plant.figures.push(read_recovery(plant, words, line_number))
    ["unit"] => reject("expected: unit NAME")
    ["materials" | "machines"] => reject("expected: {words[0]} NAME...")
    ["stream", ..] => reject("expected: stream NAME FROM -> TO")
    [other, ..] => reject(
      "expected unit, materials, machines, stream, weigh, purity or recovery, and not '{other}'"
    )
  }
}

fn is_line_break(char: Char) -> Bool {
  char is '\r' | '\u{b}' | '\u{c}' | '\u{85}' | '\u{2028}' | '\u{2029}'
}

// A # starts a comment, unless it's inside a word, as in belt#2. If the comment starts at the end
// of the last word, this also returns that word as it was written, with its #.
fn words_before_comment(line: Str) -> (List<Str>, Str?) {
  var words = List<Str>()
  for word in line.words() {
    if word.starts_with("#") { break }
    words.push(word.trim_chars("#"))
    if word.ends_with("#") { return (words, word) }
  }

  (words, none)
}

fn declare(edit declared: List<Text>, names: [Str], kind: Str, reserved: Str) {
  for name in names {
    if name == reserved { reject("a {kind} can't be named '{name}'") }
    if declared.has(name) { reject("there's already a {kind} named '{name}'") }
    declared.push(name)
  }
}

fn find_place(plant: Plant, name: Str) -> Place {
  if name == "outside" { return :outside }
  :machine(plant.machines.find(name) else reject("no machine named '{name}' is declared above"))
}

fn find_stream(plant: Plant, name: Str) -> Size {
  plant.streams.find_where(stream => stream.name == name)
    else reject("no stream named '{name}' is declared above")
}

fn find_part(plant: Plant, name: Str) -> Part {
  if name == "total" { return :total }
  :material(plant.materials.find(name) else reject("no material named '{name}' is declared above"))
}

fn read_weighing(plant: Plant, words: [Str], line_number: Int) -> Weighing {
  [stream_name, part_name, reading_word, "+-" | "+/-" | "±", uncertainty_word, ..] =
    words else reject("expected: {weigh_usage}")
  scale: Text? = match words[5..] {
    [] => none
    ["scale", name] => name
    else => reject("expected: {weigh_usage}")
  }

  stream = find_stream(plant, stream_name)
  part = find_part(plant, part_name)
  reading =
    Reading.of(read_number(reading_word)) else reject("a reading has to be between -1e50 and 1e50")
  uncertainty = read_uncertainty(uncertainty_word, reading)
  Weighing { stream, part, reading, uncertainty, scale, line_number }
}

// Reads an amount, or a percentage of the reading.
fn read_uncertainty(word: Str, reading: Reading) -> Uncertainty {
  amount = match word.strip_suffix("%") {
    some(_) if reading == 0.0 => reject("a reading of 0 needs an amount, not a percentage")
    some(percent) => read_number(percent) * reading.abs() / 100.0
    none => read_number(word)
  }

  if amount <= 0.0 { reject("an uncertainty has to be above 0") }
  if amount < reading.abs() * finest_relative_uncertainty {
    reject("an uncertainty below 1e-12 of its reading would be lost in rounding")
  }

  Uncertainty.of(amount) else reject("an uncertainty has to be between 1e-50 and 1e50")
}

fn read_purity(plant: Plant, words: [Str], line_number: Int) -> Figure {
  var line = FigureLine { words, usage: purity_usage }
  material_names = line.list_after("purity")
  stream_names = line.list_after("in")
  target = line.target()
  if target is some(wanted) and wanted.percent > 100.0 { reject("a purity can't be over 100%") }
  if material_names.has("total") { reject("a purity is of materials, and not of 'total'") }

  Figure {
    kind: :purity,
    top: find_flows(plant, material_names, stream_names),
    bottom: find_flows(plant, ["total"], stream_names),
    target,
    wording: line.text_so_far(),
    line_number,
  }
}

fn read_recovery(plant: Plant, words: [Str], line_number: Int) -> Figure {
  var line = FigureLine { words, usage: recovery_usage }
  part_names = line.list_after("recovery")
  from_names = line.list_after("from")
  to_names = line.list_after("to")
  target = line.target()
  if part_names.has("total") and part_names.size > 1 {
    reject("'total' can't be listed beside a material")
  }

  Figure {
    kind: :recovery,
    top: find_flows(plant, part_names, to_names),
    bottom: find_flows(plant, part_names, from_names),
    target,
    wording: line.text_so_far(),
    line_number,
  }
}

fn find_flows(plant: Plant, part_names: [Text], stream_names: [Text]) -> List<FlowId> {
  parts = part_names.map(name => find_part(plant, name))
  streams = stream_names.map(name => find_stream(plant, name))
  streams.flat_map(stream => parts.map(part => FlowId { stream, part }))
}

// Reads a purity or a recovery from left to right. A word's place decides whether it's a name, so
// that none is reserved.
type FigureLine { words: [Str], usage: Str, position: Size = 0 }

// Reads a keyword, and then names with + between them.
fn FigureLine.list_after(edit self, keyword: Str) -> List<Text> {
  var names = List<Text>()
  while @words[@position..] is [lead, name, ..] {
    if lead != (if names.is_empty() { keyword } else { "+" }) { break }
    if names.has(name) { reject("'{name}' is in one list twice") }
    names.push(name)
    @position += 2
  }

  if names.is_empty() { reject("expected: {@usage}") }
  names
}

// The rest of the line has to be a target, or nothing.
fn FigureLine.target(self) -> Target? {
  rest = @words[@position..]
  side: Side = match rest {
    [] => return none
    ["at", "least", _] => :at_least
    ["at", "most", _] => :at_most
    else => reject("expected: {@usage}")
  }

  percent = read_number(rest[2].strip_suffix("%") else reject("expected: {@usage}"))
  if percent < 0.0 { reject("a target can't be below 0%") }
  Target { side, percent, wording: rest.join(" ") }
}

fn FigureLine.text_so_far(self) -> Text { @words[..@position].join(" ") }

fn read_number(word: Str) -> F64 { word.to_float() else reject("'{word}' isn't a number") }
