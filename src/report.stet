// Lays out the report.
import unicode
import ./figures { Decimals }
import ./flows { Flow }
import ./plant { Part, Plant, Weighing }
import ./reconciliation { Reconciliation }
import ./suspects { Finding, Standing }

// A flow that's this many standard deviations below 0 is hard to put down to noise.
const clearly_negative = 3.0

pub fn write(plant: Plant, outcome: Reconciliation, decimals: Decimals) -> Text {
  var sections: List<Text> = [flow_section(plant, outcome, decimals)]
  if not plant.weighings.is_empty() { sections.push(weighing_section(plant, outcome, decimals)) }
  sections.push(suspect_section(plant, outcome))
  sections.join("\n")
}

fn flow_section(plant: Plant, outcome: Reconciliation, decimals: Decimals) -> Text {
  var rows: List<List<Text>> = [["stream", "material", "flow", "+-"]]
  for index, stream in plant.streams {
    for part in plant.parts() {
      flow = outcome.flows.get(index, part)
      (amount, uncertainty) = figures.flow(flow, decimals)
      rows.push([
        stream.name,
        part_name(plant, part),
        amount,
        uncertainty,
        sign_note(flow, decimals),
      ])
    }
  }

  unit = if plant.unit is some(name) { " in {name}" } else { "" }
  "Corrected flows{unit}, with one standard deviation\n"
    + unicode.format_table(rows, [:left, :left, :right, :right])
}

// A negative flow is shown as it is, since raising it to 0 would unbalance its machines.
fn sign_note(flow: Flow, decimals: Decimals) -> Text {
  :known(amount, uncertainty) = flow else return ""
  if amount < -clearly_negative * uncertainty { return "negative: check the layout and the scales" }
  if amount < 0.0 and not figures.rounds_to_zero(amount, decimals) {
    return "negative, but could be 0"
  }

  ""
}

fn weighing_section(plant: Plant, outcome: Reconciliation, decimals: Decimals) -> Text {
  var rows: List<List<Text>> = [
    ["line", "scale", "stream", "material", "reading", "+-", "adjustment", "disagreement"],
  ]
  for index, weighing in plant.weighings {
    adjustment = figures.amount(outcome.fit.adjustment(index), decimals)
    (disagreement, mark) = describe(outcome.diagnosis.standing(index))
    rows.push([
      "{weighing.line_number}",
      weighing.scale else "-",
      plant.streams[weighing.stream].name,
      part_name(plant, weighing.part),
      figures.amount(weighing.reading, decimals),
      figures.uncertainty(weighing.uncertainty, decimals),
      if outcome.dropped.has(index) { "dropped" } else { adjustment },
      disagreement,
      mark,
    ])
  }

  checks = outcome.fit.check_count.with_noun("independent check", "independent checks")
  "Weighings\n"
    + unicode.format_table(rows, [:right, :left, :left, :left, :right, :right, :right, :right])
    + "Chi-square is {outcome.fit.chi_square().to_fixed(2)}, from {checks}.\n"
}

// Returns a weighing's disagreement, and the mark beside it.
fn describe(standing: Standing) -> (Text, Text) {
  match standing {
    :unchecked => ("unchecked", "")
    :agrees(disagreement) => (disagreement.to_fixed(2), "")
    :suspect(disagreement) => (disagreement.to_fixed(2), "suspect")
  }
}

fn suspect_section(plant: Plant, outcome: Reconciliation) -> Text {
  diagnosis = outcome.diagnosis
  var text = "Suspect scales, at a threshold of {diagnosis.threshold} standard deviations\n"
  if diagnosis.findings.is_empty() {
    unchecked = plant.weighings.size - diagnosis.kept.size
    if unchecked == 0 { return text + "None.\n" }
    return text + "None, but nothing checks {unchecked.with_noun("weighing", "weighings")}.\n"
  }

  for finding in diagnosis.findings {
    text.add(heading(finding))
    for suspect in finding.suspects {
      name = weighing_name(plant, plant.weighings[suspect.weighing])
      text.add("  {name} disagrees by {suspect.disagreement.to_fixed(2)}\n")
    }
  }

  if not diagnosis.is_complete {
    text.add("Not every set of scales was tried, so others may explain the data as well.\n")
  }

  text.add("Each disagreement above is measured with the other faults set aside.\n")
  if not outcome.dropped.is_empty() {
    return text + "The corrected flows leave the suspects out.\n"
  }

  text + "The corrected flows still use the suspects. To leave them out, pass --drop-suspects.\n"
}

fn heading(finding: Finding) -> Text {
  if finding.suspects.size == 1 { return "Faulty:\n" }
  verb = if finding.fault_count == 1 { "is" } else { "are" }
  "The data can't tell which {finding.fault_count} of these {finding.suspects.size} {verb} faulty:\n"
}

fn weighing_name(plant: Plant, weighing: Weighing) -> Text {
  weighed = "{plant.streams[weighing.stream].name} {part_name(plant, weighing.part)}"
  match weighing.scale {
    some(scale) => "{scale} ({weighed}, line {weighing.line_number})"
    none => "{weighed} (line {weighing.line_number})"
  }
}

fn part_name(plant: Plant, part: Part) -> Text {
  match part {
    :total => "total"
    :material(material) => plant.materials[material]
  }
}
