import random

const layout = """
  unit t / h  # Comments and blank lines are skipped.

  materials paper pet
  machines screen
  stream feed outside -> screen
  stream overs screen -> outside

  """

test "a plant is read with its weighings" {
  weighings = "weigh feed total 200 +- 2% scale belt\r\n\tweigh overs pet -0.5 ± 1e-1"
  expect parse(layout + weighings) == Plant {
    unit: "t / h",
    materials: ["paper", "pet"],
    machines: ["screen"],
    streams: [
      Stream { name: "feed", source: :outside, target: :machine(0) },
      Stream { name: "overs", source: :machine(0), target: :outside },
    ],
    weighings: [
      Weighing {
        stream: 0,
        part: :total,
        reading: 200.0,
        uncertainty: 4.0,
        scale: "belt",
        line_number: 7,
      },
      Weighing { stream: 1, part: :material(1), reading: -0.5, uncertainty: 0.1, line_number: 8 },
    ],
  }
}

test "a percentage of a negative reading is a positive uncertainty" {
  expect parse(layout + "weigh feed pet -50 +/- 10%").weighings[0].uncertainty == 5.0
}

test "a # inside a name doesn't start a comment" {
  plant = parse(layout + "materials hdpe#2 pp#5\nweigh feed total 1 +- 1 scale belt#3")
  expect plant.materials == ["paper", "pet", "hdpe#2", "pp#5"]
  expect plant.weighings[0].scale == "belt#3"
}

test "a no-break space doesn't join two names" {
  expect parse(layout + "materials hdpe\u{a0}pp").materials == ["paper", "pet", "hdpe", "pp"]
}

// Numbered things are named like this, with any mark that can be typed before the number.
type Mark = u8 where '!' <= it <= '~'
type Marks = List<Mark> where it.size <= 3

test "every name is read whole, and no comment is read at all" (marks: Marks, mark: Mark) {
  number = "{marks.map(each => "{Char(each)}").join("")}{Char(mark)}1"
  comment = each("", " #", " # a{number} b", "\t#{number} b", "# b", "## b")
  lines = [
    "unit t{number}",
    "materials a{number} b{number} ",  // Here, a # can't come straight after a name.
    "machines c{number} d{number}",
    "stream e{number} d{number} -> d{number}",
    "weigh e{number} b{number} 1 +- 1 scale f{number}",
    "",
  ]
  expect parse(lines.map(line => line + comment).join("\n")) == Plant {
    unit: "t{number}",
    materials: ["a{number}", "b{number}"],
    machines: ["c{number}", "d{number}"],
    streams: [Stream { name: "e{number}", source: :machine(1), target: :machine(1) }],
    weighings: [
      Weighing {
        stream: 0,
        part: :material(1),
        reading: 1.0,
        uncertainty: 1.0,
        scale: "f{number}",
        line_number: 5,
      },
    ],
  }
}

// Returns the complaint about a line that's added to the layout.
fn complaint(line: Str) -> Text {
  _ = parse(layout + line) catch mistake {
    expect mistake.line_number == 7
    return mistake.message
  }

  "none"
}

test "a mistake in the layout is refused with its line" {
  expect complaint("belt a").ends_with("and not 'belt'")
  expect complaint("unit") == "expected: unit NAME"
  expect complaint("unit kg") == "the unit is given twice"
  expect complaint("machines") == "expected: machines NAME..."
  expect complaint("machines outside") == "a machine can't be named 'outside'"
  expect complaint("machines a\u{1b}[2J") == "the line has a control character"
  expect complaint("materials total") == "a material can't be named 'total'"
  expect complaint("materials glass pet") == "there's already a material named 'pet'"
  expect complaint("stream a screen outside") == "expected: stream NAME FROM -> TO"
  expect complaint("stream feed screen -> outside") == "there's already a stream named 'feed'"
  expect complaint("stream a screen -> baler") == "no machine named 'baler' is declared above"
  expect parse("") fails Mistake { line_number: none, .. }
}

test "a material isn't lost to a # or a zero-width space" {
  expect complaint("materials tin# hdpe#")
    == "'tin#' ends with #, which would start a comment. Remove it, or put a space before it"
  expect complaint("materials tin\u{200b}hdpe") == "the line has an invisible character, U+200B"
}

test "a mistake in a weighing is refused with its line" {
  expect complaint("weigh feed total 1") == "expected: {weigh_usage}"
  expect complaint("weigh feed total 1 +- 1 belt") == "expected: {weigh_usage}"
  expect complaint("weigh fed total 1 +- 1") == "no stream named 'fed' is declared above"
  expect complaint("weigh feed tin 1 +- 1") == "no material named 'tin' is declared above"
  expect complaint("weigh feed pet 1,5 +- 1") == "'1,5' isn't a number"
  expect complaint("weigh feed pet nan +- 1") == "'nan' isn't a number"
  expect complaint("weigh feed pet 1e51 +- 1%") == "a reading has to be between -1e50 and 1e50"
  expect complaint("weigh feed pet 1 +- {each("0", "-1", "0%")}")
    == "an uncertainty has to be above 0"
  expect complaint("weigh feed pet 0 +- 5%") == "a reading of 0 needs an amount, not a percentage"
  expect complaint("weigh feed pet 100 +- 1e-11").ends_with("would be lost in rounding")
  expect complaint("weigh feed pet 0 +- {each("1e-51", "1e51")}").ends_with("1e-50 and 1e50")
}

test "a purity is some materials over their streams' totals" {
  expect parse(layout + "purity  pet\tin feed + overs  at  least 90.0% # note").figures == [
    Figure {
      kind: :purity,
      top: [FlowId { stream: 0, part: :material(1) }, FlowId { stream: 1, part: :material(1) }],
      bottom: [FlowId { stream: 0, part: :total }, FlowId { stream: 1, part: :total }],
      target: Target { side: :at_least, percent: 90.0, wording: "at least 90.0%" },
      wording: "purity pet in feed + overs",
      line_number: 7,
    },
  ]
}

test "a recovery is what arrives over what set out" {
  expect parse(layout + "recovery pet + paper from feed to overs").figures == [
    Figure {
      kind: :recovery,
      top: [FlowId { stream: 1, part: :material(1) }, FlowId { stream: 1, part: :material(0) }],
      bottom: [FlowId { stream: 0, part: :material(1) }, FlowId { stream: 0, part: :material(0) }],
      wording: "recovery pet + paper from feed to overs",
      line_number: 7,
    },
  ]
}

test "a figure reserves no name" {
  name = each("+", "in", "from", "to", "at", "least", "most", "5%", "purity", "recovery")
  text = layout + """
    materials X
    stream X outside -> screen
    purity X in X
    purity X + pet in feed + X at least 5%
    recovery pet + X from X + feed to X at most 5%
    """
  expect parse(text.replace("X", name)).figures.map(each => (each.top, each.bottom, each.target))
    == parse(text).figures.map(each => (each.top, each.bottom, each.target))
}

test "a figure in any other form is refused" {
  for line in [
    "purity",
    "purity pet",
    "purity pet in",
    "purity pet paper in feed",
    "purity pet + in feed",
    "purity pet in feed +",
    "purity pet in feed overs",
    "purity pet from feed to overs",
    "purity pet in feed at least",
    "purity pet in feed at least 5",
    "purity pet in feed at least 5 %",
    "purity pet in feed at best 5%",
    "purity pet in feed at least 5% at most 9%",
  ] {
    expect complaint(line) == "expected: {purity_usage}"
  }

  for rest in ["", "pet in feed", "pet from feed", "pet from feed to", "pet to feed from overs"] {
    expect complaint("recovery {rest}") == "expected: {recovery_usage}"
  }
}

test "a mistake in a figure's names is refused with its line" {
  expect complaint("purity tin in feed\nmaterials tin")
    == "no material named 'tin' is declared above"
  expect complaint("recovery pet from feed to bin") == "no stream named 'bin' is declared above"
  expect complaint("purity pet + pet in feed") == "'pet' is in one list twice"
  expect complaint("recovery pet from feed to overs + feed + overs")
    == "'overs' is in one list twice"
  expect complaint("recovery total from feed to feed") == "none"
  expect complaint("purity {each("total", "pet + total")} in feed")
    == "a purity is of materials, and not of 'total'"
  expect complaint("recovery {each("total + pet", "pet + total")} from feed to overs")
    == "'total' can't be listed beside a material"
}

test "a target is a finite number of 0 or more, and at most 100 for a purity" {
  for percent in ["0", "100", "1e-3"] {
    expect complaint("purity pet in feed at least {percent}%") == "none"
  }

  expect complaint("purity pet in feed at most 100.01%") == "a purity can't be over 100%"

  recovery = "recovery pet from feed to overs at most"
  expect complaint("{recovery} 1e308%") == "none"
  expect complaint("{recovery} -0.1%") == "a target can't be below 0%"
  for bad in ["nan", "inf", "1e999", "", "5%"] {
    expect complaint("{recovery} {bad}%") == "'{bad}' isn't a number"
  }
}

test "weighings whose lines end with a bare CR don't vanish into a comment" {
  expect complaint("# Monday\rweigh feed total 10 +- 1\rweigh overs total 90 +- 1\r")
    == "lines have to end with LF or CR LF"
}

test "two lines are never read as one, whichever of Unicode's line breaks parts them" {
  first = each("# note", "materials tin", "weigh feed pet 1 +- 1 # note")
  second = each("materials glass", "weigh overs pet 2 +- 1")
  line_break = each("\r\n", "\r", "\u{b}", "\u{c}", "\u{85}", "\u{2028}", "\u{2029}")
  plant = parse(layout + first + line_break + second) catch mistake {
    expect mistake.line_number == 7 and line_break != "\r\n"
    return
  }

  expect plant == parse(layout + first + "\n" + second)
}

// All of Unicode's category Zs.
const spaces = " \u{a0}\u{1680}\u{2000}\u{2001}\u{2002}\u{2003}\u{2004}\u{2005}\u{2006}\u{2007}"
  + "\u{2008}\u{2009}\u{200a}\u{202f}\u{205f}\u{3000}"

type Answer = accepted(Plant) | refused(Mistake)

fn answer(text: Str) -> Answer {
  plant = parse(text) catch mistake { return :refused(mistake) }
  :accepted(plant)
}

const invisible: List<Text> = ["\u{200b}", "\u{2060}", "\u{feff}"]

test "a line that seems to list two materials declares both, or is refused" {
  gap = each(invisible + ["", "#", "##"]) + each(invisible + [" ", "\t", "\u{a0}"])
  expect match answer(layout + "materials tin{gap}hdpe") {
    :accepted(plant) => plant.materials == ["paper", "pet", "tin", "hdpe"]
    :refused(mistake) => mistake.line_number == 7 and gap != " "
  }
}

test "an invisible character is refused anywhere but in a comment, or as a byte-order mark" {
  text = layout + "weigh feed pet 1 +- 1 scale belt # a#\n# note\npurity pet in feed"
  char = each(invisible)
  for at in 0..=text.size {
    lines = text[..at].split('\n').list()
    found = answer(text[..at] + char + text[at..])
    if lines[lines.size - 1].has('#') or (at == 0 and char == "\u{feff}") {
      expect found == answer(text)
    } else {
      expect found is :refused(mistake)
        and mistake.line_number == lines.size
        and mistake.message.contains("invisible")
    }
  }
}

test "swapping spaces for other kinds changes neither a plant nor a complaint" (seed: Int) {
  var rng = random.new(seed), text = copy layout
  text.add("materials tin\nweigh feed tin 1200 +- 2% scale belt#2 # note\n")

  // A few more spaces go anywhere, some of them beside a # or a line break.
  extras = [" ", "  ", " #", "# ", " \t", "\r ", " \r", "\u{c} \n", "\n \r", " \u{2028}"]
  for _ in 0..rng.below(4) {
    text.insert(rng.below(text.size + 1), extras[rng.below(extras.size)])
  }

  kinds = spaces.char_list()
  var swapped = ""
  for char in text.chars {
    swapped.push_char(if char == ' ' { kinds[rng.below(kinds.size)] } else { char })
  }

  expect answer(swapped) == answer(text)
}

test "a stream into a loop that has no way out is refused, and a closed loop isn't" {
  closed = layout + "machines a b\nstream there a -> b\nstream back b -> a\n"
  expect parse(closed).streams.size == 4
  expect parse(closed + "stream trap screen -> a") fails Mistake { line_number: 10, .. }
  expect parse(closed + "stream spring a -> screen") fails Mistake { line_number: 10, .. }
}
