// Lays out the report.
import unicode
import ./assessment { Assessment, Verdict }
import ./findings { Finding }
import ./flows { Flow }
import ./numbers { Decimals }
import ./plant { Figure, FlowId, Part, Plant, Weighing }
import ./reconciliation { Reconciliation }
import ./scores { Score }
import ./suspects { Standing }

const negative_in_sum = "negative in sum: check the layout and the scales"
const percent_decimals = 2

pub fn write(plant: Plant, outcome: Reconciliation, chosen_decimals: Decimals?) -> Text {
  // A scale is only ever named as faulty in the last section.
  claim never uses weighing_name except [suspect_line]
  claim never uses suspect_line except [list_findings]
  claim list_findings.calls.size == 1
  claim result.bytes.ends_with(suspect_section(plant, outcome).bytes)

  decimals = chosen_decimals else numbers.decimals_for(plant.weighings)
  var text = flow_section(plant, outcome, decimals) + "\n"
  if not plant.figures.is_empty() {
    text.add(figure_section(plant, outcome, chosen_decimals else percent_decimals) + "\n")
  }

  if not plant.weighings.is_empty() { text.add(weighing_section(plant, outcome, decimals) + "\n") }
  text + suspect_section(plant, outcome)
}

fn flow_section(plant: Plant, outcome: Reconciliation, decimals: Decimals) -> Text {
  // The table has a row for each part of each stream, and no others.
  claim before unicode.format_table(rows, _) {
    rows.size == 1 + plant.streams.size * (plant.materials.size + 1)
      and every stream in 0..plant.streams.size {
        every part in plant.parts() { rows.has(flow_row(plant, outcome, stream, part, decimals)) }
      }
  }

  var rows: List<List<Text>> = [["stream", "material", "flow", "+-"]]
  for stream in 0..plant.streams.size {
    for part in plant.parts() { rows.push(flow_row(plant, outcome, stream, part, decimals)) }
  }

  unit = if plant.unit is some(name) { " in {name}" } else { "" }
  "Corrected flows{unit}, with one standard deviation\n"
    + unicode.format_table(rows, [:left, :left, :right, :right])
}

fn flow_row(
  plant: Plant,
  outcome: Reconciliation,
  stream: Size,
  part: Part,
  decimals: Decimals,
) -> List<Text> {
  // A row has the figures of the flow that it names, and none if that's undetermined.
  claim result.size == 5 and result[0] == plant.streams[stream].name
  claim result[1] == if part is :material(material) { plant.materials[material] } else { "total" }
  spec column = if part is :material(material) { material + 1 } else { 0 }
  claim match outcome.flows.by_stream[stream][column] {
    :undetermined => result[2] == "undetermined"
      and result[3] == ""
      and result[4]
        == if outcome.in_negative_sums.has(FlowId { stream, part }) { negative_in_sum } else { "" }
    :known(amount, uncertainty) => result[2] == numbers.amount(amount, decimals)
      and result[3] == numbers.uncertainty(uncertainty, decimals)
  }

  flow = outcome.flows.get(stream, part)
  (amount, uncertainty) = numbers.flow(flow, decimals)
  [
    plant.streams[stream].name,
    plant.part_name(part),
    amount,
    uncertainty,
    sign_note(flow, outcome.in_negative_sums.has(FlowId { stream, part }), decimals),
  ]
}

// A negative flow is shown as it is, since raising it to 0 would unbalance its machines.
fn sign_note(flow: Flow, is_in_negative_sum: Bool, decimals: Decimals) -> Text {
  :known(amount, _) = flow else {
    return if is_in_negative_sum { negative_in_sum } else { "" }
  }

  if flow.is_clearly_negative() { return "negative: check the layout and the scales" }

  if amount < 0.0 and not numbers.rounds_to_zero(amount, decimals) {
    return "negative, but could be 0"
  }

  ""
}

fn figure_section(plant: Plant, outcome: Reconciliation, decimals: Decimals) -> Text {
  // The table has a row for each figure, in order.
  claim before unicode.format_table(rows, _) {
    rows.size == 1 + plant.figures.size and every index, figure in plant.figures {
      rows[index + 1] == figure_row(figure, outcome.assessments[index], decimals)
    }
  }

  var rows: List<List<Text>> = [["line", "figure", "percent", "+-", "target", "verdict"]]
  for index, figure in plant.figures {
    rows.push(figure_row(figure, outcome.assessments[index], decimals))
  }

  "Purity and recovery, with one standard deviation\n"
    + unicode.format_table(rows, [:right, :left, :right, :right])
}

fn figure_row(figure: Figure, assessment: Assessment, decimals: Decimals) -> List<Text> {
  // A row has its figure's number if there is one, and says met or missed only for that verdict.
  claim result.size == 6 and result[1] == figure.wording
  claim match assessment.estimate {
    :undetermined => result[2] == "undetermined" and result[3] == ""
    :too_little_flow => result[2] == "too little flow" and result[3] == ""
    :known(value, spread) => result[2] == numbers.amount(value, decimals)
      and result[3] == numbers.uncertainty(spread, decimals)
  }

  claim (result[5] == "met") == (assessment.verdict == :met)
  claim (result[5] == "missed") == (assessment.verdict == :missed)

  (percent, uncertainty) = numbers.estimate(assessment.estimate, decimals)
  target = figure.target?.wording else ""
  verdict = assessment.verdict.map(verdict_text) else ""
  ["{figure.line_number}", figure.wording, percent, uncertainty, target, verdict]
}

table verdict_text(verdict: Verdict) -> Str {
  :impossible          => "impossible: check the layout and the scales"
  :depends_on_suspects => "depends on the suspects"
  :met                 => "met"
  :missed              => "missed"
  :too_close           => "too close to call"
}

fn weighing_section(plant: Plant, outcome: Reconciliation, decimals: Decimals) -> Text {
  // The table has a row for each weighing, in order.
  claim before unicode.format_table(rows, _) {
    rows.size == 1 + plant.weighings.size and every index in 0..plant.weighings.size {
      rows[index + 1] == weighing_row(plant, outcome, index, decimals)
    }
  }

  var rows: List<List<Text>> = [
    ["line", "scale", "stream", "material", "reading", "+-", "adjustment", "disagreement"],
  ]
  for index in 0..plant.weighings.size { rows.push(weighing_row(plant, outcome, index, decimals)) }

  checks = outcome.fit.check_count.with_noun("independent check", "independent checks")
  "Weighings\n"
    + unicode.format_table(rows, [:right, :left, :left, :left, :right, :right, :right, :right])
    + "Chi-square is {outcome.fit.chi_square().to_fixed(2)}, from {checks}.\n"
}

fn weighing_row(
  plant: Plant,
  outcome: Reconciliation,
  index: Size,
  decimals: Decimals,
) -> List<Text> {
  // A weighing's line is marked exactly when it's under a heading.
  claim result.size == 9 and result[0] == "{plant.weighings[index].line_number}"
  claim result[8] == if outcome.diagnosis.names(index) { "suspect" } else { "" }

  weighing = plant.weighings[index]
  adjustment = numbers.amount(outcome.fit.adjustment(index), decimals)
  (disagreement, mark) = describe(outcome.diagnosis.standing(index))
  [
    "{weighing.line_number}",
    weighing.scale else "-",
    plant.streams[weighing.stream].name,
    plant.part_name(weighing.part),
    numbers.amount(weighing.reading, decimals),
    numbers.uncertainty(weighing.uncertainty, decimals),
    if outcome.dropped.has(index) { "dropped" } else { adjustment },
    disagreement,
    mark,
  ]
}

// Returns a weighing's disagreement, and the mark beside it.
fn describe(standing: Standing) -> (Text, Text) {
  match standing {
    :unchecked => ("unchecked", "")
    :agrees(disagreement) => (disagreement.to_fixed(2), "")
    :suspect(disagreement) => (disagreement.to_fixed(2), "suspect")
  }
}

fn suspect_section(plant: Plant, outcome: Reconciliation) -> Text {
  claim result.bytes
    == title(outcome.diagnosis.threshold).bytes
      + list_findings(plant, outcome.diagnosis.findings).bytes
      + closing_notes(outcome).bytes

  title(outcome.diagnosis.threshold)
    + list_findings(plant, outcome.diagnosis.findings)
    + closing_notes(outcome)
}

fn title(threshold: F64) -> Text {
  "Suspect scales, at a threshold of {threshold} standard deviations\n"
}

fn list_findings(plant: Plant, findings: [Finding]) -> Text {
  // Each heading is followed by a line for each of its suspects, and there's nothing else.
  claim result.bytes == findings.flat_map(finding => finding_text(plant, finding).bytes)

  var text = ""
  for finding in findings { text.add(finding_text(plant, finding)) }
  text
}

fn finding_text(plant: Plant, finding: Finding) -> Text {
  claim result.bytes
    == heading(finding).bytes
      + finding.suspects.flat_map(suspect => suspect_line(plant, suspect).bytes)

  var text = heading(finding)
  for suspect in finding.suspects { text.add(suspect_line(plant, suspect)) }
  text
}

fn heading(finding: Finding) -> Text {
  claim (result == "Faulty:\n") == (finding.suspects.size == 1)

  if finding.suspects.size == 1 { return "Faulty:\n" }
  verb = if finding.fault_count == 1 { "is" } else { "are" }
  "The data can't tell which {finding.fault_count} of these {finding.suspects.size} {verb} faulty:\n"
}

fn suspect_line(plant: Plant, suspect: Score) -> Text {
  // It gives the suspect's own line of the input, and its own disagreement.
  spec line_number = plant.weighings[suspect.weighing].line_number
  claim result.bytes.ends_with(
    "line {line_number}) disagrees by {suspect.disagreement.to_fixed(2)}\n".bytes
  )

  name = weighing_name(plant, plant.weighings[suspect.weighing])
  "  {name} disagrees by {suspect.disagreement.to_fixed(2)}\n"
}

const not_all_tried = "Not every set of scales was tried, so others may explain the data as well.\n"

fn closing_notes(outcome: Reconciliation) -> Text {
  claim if not outcome.diagnosis.is_complete { result.bytes.starts_with(not_all_tried.bytes) }

  diagnosis = outcome.diagnosis
  var text = ""
  if not diagnosis.is_complete { text.add(not_all_tried) }
  if diagnosis.findings.is_empty() {
    unchecked = diagnosis.unchecked_count
    if unchecked == 0 { return text + "None.\n" }
    return text + "None, but nothing checks {unchecked.with_noun("weighing", "weighings")}.\n"
  }

  text.add("Each disagreement above is measured with the other faults set aside.\n")
  if not outcome.dropped.is_empty() {
    return text + "The corrected flows leave the suspects out.\n"
  }

  text + "The corrected flows still use the suspects. To leave them out, pass --drop-suspects.\n"
}

fn weighing_name(plant: Plant, weighing: Weighing) -> Text {
  weighed = plant.flow_name(weighing.flow())
  match weighing.scale {
    some(scale) => "{scale} ({weighed}, line {weighing.line_number})"
    none => "{weighed} (line {weighing.line_number})"
  }
}
