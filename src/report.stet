// Lays out the report.
import unicode
import ./figures { Decimals }
import ./flows { Flow }
import ./plant { Part, Plant }
import ./reconciliation { Reconciliation }

// A flow that's this many standard deviations below 0 is hard to put down to noise.
const clearly_negative = 3.0

pub fn write(plant: Plant, outcome: Reconciliation, decimals: Decimals) -> Text {
  var sections: List<Text> = [flow_section(plant, outcome, decimals)]
  if not plant.weighings.is_empty() { sections.push(weighing_section(plant, outcome, decimals)) }
  sections.join("\n")
}

fn flow_section(plant: Plant, outcome: Reconciliation, decimals: Decimals) -> Text {
  var rows: List<List<Text>> = [["stream", "material", "flow", "+-"]]
  for index, stream in plant.streams {
    for part in plant.parts() {
      flow = outcome.flows.get(index, part)
      (amount, uncertainty) = figures.flow(flow, decimals)
      rows.push([
        stream.name,
        part_name(plant, part),
        amount,
        uncertainty,
        sign_note(flow, decimals),
      ])
    }
  }

  unit = if plant.unit is some(name) { " in {name}" } else { "" }
  "Corrected flows{unit}, with one standard deviation\n"
    + unicode.format_table(rows, [:left, :left, :right, :right])
}

// A negative flow is shown as it is, since raising it to 0 would unbalance its machines.
fn sign_note(flow: Flow, decimals: Decimals) -> Text {
  :known(amount, uncertainty) = flow else return ""
  if amount < -clearly_negative * uncertainty { return "negative: check the layout and the scales" }
  if amount < 0.0 and not figures.rounds_to_zero(amount, decimals) {
    return "negative, but could be 0"
  }

  ""
}

fn weighing_section(plant: Plant, outcome: Reconciliation, decimals: Decimals) -> Text {
  var rows: List<List<Text>> = [
    ["line", "scale", "stream", "material", "reading", "+-", "adjustment"],
  ]
  for index, weighing in plant.weighings {
    rows.push([
      "{weighing.line_number}",
      weighing.scale else "-",
      plant.streams[weighing.stream].name,
      part_name(plant, weighing.part),
      figures.amount(weighing.reading, decimals),
      figures.uncertainty(weighing.uncertainty, decimals),
      figures.amount(outcome.fit.adjustment(index), decimals),
    ])
  }

  checks = outcome.fit.check_count.with_noun("independent check", "independent checks")
  "Weighings\n"
    + unicode.format_table(rows, [:right, :left, :left, :left, :right, :right, :right])
    + "Chi-square is {outcome.fit.chi_square().to_fixed(2)}, from {checks}.\n"
}

fn part_name(plant: Plant, part: Part) -> Text {
  match part {
    :total => "total"
    :material(material) => plant.materials[material]
  }
}
