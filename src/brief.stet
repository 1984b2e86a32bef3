// The one line that --brief prints in place of the report.
import ./findings { Finding }
import ./plant { Plant }
import ./reconciliation { Reconciliation }
import ./scores { Score }
import ./suspects { Diagnosis }

const not_all_tried = "; not every set of scales was tried"
const check_the_layout = "; check the layout and the scales"

spec fn has_one_line_names(plant: Plant) -> Bool {
  every material in plant.materials { not material.has('\n') }
    and every stream in plant.streams { not stream.name.has('\n') }
    and every weighing in plant.weighings { not (weighing.scale is some(name) and name.has('\n')) }
}

pub fn write(plant: Plant, outcome: Reconciliation) -> Text {
  // No suspect is left out, and nor is the warning or the advice.
  claim every finding in outcome.diagnosis.findings {
    every suspect in finding.suspects { result.contains(suspect_name(plant, suspect)) }
  }

  claim if not outcome.diagnosis.is_complete { result.contains(not_all_tried) }
  claim if outcome.looks_impossible() { result.contains(check_the_layout) }
  claim result.starts_with("No suspects") == outcome.diagnosis.findings.is_empty()

  // It's exactly one line.
  claim result.ends_with("\n")
  claim if has_one_line_names(plant) { not result.bytes[..result.size - 1].has('\n') }

  warning = if outcome.diagnosis.is_complete { "" } else { not_all_tried }
  advice = if outcome.looks_impossible() { check_the_layout } else { "" }
  suspect_part(plant, outcome.diagnosis) + warning + advice + target_part(plant, outcome) + "\n"
}

fn suspect_part(plant: Plant, diagnosis: Diagnosis) -> Text {
  claim every finding in diagnosis.findings { result.contains(entry(plant, finding)) }
  claim if has_one_line_names(plant) { not result.has('\n') }

  if diagnosis.findings.is_empty() {
    unchecked = diagnosis.unchecked_count
    return if unchecked == 0 { "No suspects" } else { "No suspects, {unchecked} unchecked" }
  }

  findings = diagnosis.findings.sorted_by(finding => rank(worst_first(finding)[0]))
  "Faulty: " + findings.map(finding => entry(plant, finding)).join(", ")
}

// Suspects that the data can't tell apart are all named, since picking one could hide the fault.
fn entry(plant: Plant, finding: Finding) -> Text {
  claim every suspect in finding.suspects { result.contains(suspect_name(plant, suspect)) }
  claim if has_one_line_names(plant) { not result.has('\n') }

  names = worst_first(finding).map(suspect => suspect_name(plant, suspect)).join(" or ")
  if finding.suspects.size == 1 or finding.fault_count == 1 { return names }
  "{finding.fault_count} of {names}"
}

fn worst_first(finding: Finding) -> List<Score> {
  finding.suspects.sorted_by(suspect => rank(suspect))
}

// The weighings are in line order, so the earlier line wins a tie.
fn rank(suspect: Score) -> (F64, Size) { (-as_reported(suspect.disagreement), suspect.weighing) }

// This goes through the text, since near a half `round_to` can differ from what the report shows.
fn as_reported(disagreement: F64) -> F64 {
  disagreement.to_fixed(2).to_float() else panic("a disagreement is finite")
}

fn suspect_name(plant: Plant, suspect: Score) -> Text {
  claim if has_one_line_names(plant) { not result.has('\n') }

  weighing = plant.weighings[suspect.weighing]
  name = weighing.scale else plant.flow_name(weighing.flow())
  "{name} (line {weighing.line_number})"
}

fn target_part(plant: Plant, outcome: Reconciliation) -> Text {
  target_count = plant.figures.count(figure => figure.target is not none)
  if target_count == 0 { return "" }

  met_count = outcome.assessments.count(assessment => assessment.verdict == :met)
  "; targets met: {met_count} of {target_count}"
}
