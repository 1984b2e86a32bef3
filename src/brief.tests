import ./diagnosis_model as model
import ./report
import ./samples {
  crowded_feed, extreme_plant, line_with_no_sure_fault, loop_plant, repeated, small_plants,
  with_figures,
}

const advice = "check the layout and the scales"

fn line_for(plant: Plant) -> Text { write(plant, Reconciliation(plant, 3.0)) }

test "with no suspects, it counts the weighings that nothing checks" {
  feed = "weigh feed total 100 +- 3"
  expect line_for(loop_plant([])) == "No suspects\n"
  expect line_for(loop_plant([feed])) == "No suspects, 1 unchecked\n"
  expect line_for(loop_plant([feed, feed])) == "No suspects\n"
  expect line_for(loop_plant([feed, feed, "weigh overs total 9 +- 1", "weigh unders total 9 +- 1"]))
    == "No suspects, 2 unchecked; {advice}\n"
}

test "a weighing with no scale goes by its stream and material" {
  sound = "weigh feed pet 5 +- 1"
  expect line_for(loop_plant(["materials paper pet", sound, sound, "weigh feed pet 50 +- 1"]))
    == "Faulty: feed pet (line 10)\n"
}

// Two fine readings fix the feed at 0, so each fault's disagreement is the size of its reading.
fn line_for_faults(readings: [Str]) -> Text {
  faults = readings.map(reading => "{reading} +- 1 scale belt")
  line_for(repeated(["0 +- 1e-4", "0 +- 1e-4"] + faults.map(fault => fault[..])))
}

test "the largest disagreement is first, by two decimals, and then the earlier line" {
  in_line_order = "Faulty: belt (line 9), belt (line 10)\n"
  swapped = "Faulty: belt (line 10), belt (line 9)\n"
  expect line_for_faults(["9", "-10"]) == swapped
  expect line_for_faults(["10", "-9"]) == in_line_order
  expect line_for_faults(["9.996", "-10.004"]) == in_line_order
  expect line_for_faults(["10.004", "-10.006"]) == swapped
}

expect as_reported(2.675) == 2.67

test "suspects that the data can't tell apart are all named" {
  expect line_for(repeated(["100 +- 3 scale infeed", "150 +- 4"]))
    == "Faulty: infeed (line 7) or feed total (line 8)\n"
  expect line_for(repeated(["100 +- 1 scale a", "120 +- 1 scale b", "150 +- 1 scale c"]))
    == "Faulty: 2 of a (line 7) or c (line 9) or b (line 8)\n"
}

test "a scale that one explanation keeps doesn't stand alone" {
  plant = line_with_no_sure_fault()
  expect line_for(plant)
    == "Faulty: 2 of rest total (line 29) or residue total (line 31) or pet total (line 28) "
      + "or return total (line 30)\n"
}

// The rivals a and b disagree by 14.14 and 14.20, and the hopper by 13.88, 14.17 or 14.29.
test "an entry of several suspects goes where its worst would" {
  (rivals, hopper) = ("b (line 8) or a (line 7)", "hopper (line 12)")
  (reading, expected) = each(("27.35", "{rivals}, {hopper}"), ("27.5", "{hopper}, {rivals}"))
  plant = loop_plant([
    "weigh feed total 100 +- 1 scale a",
    "weigh feed total 120 +- 1 scale b",
    "weigh feed total 101 +- 10",
    "weigh return total 10 +- 1",
    "weigh return total 10 +- 1 scale spare",
    "weigh return total {reading} +- 1 scale hopper",
  ])
  expect line_for(plant) == "Faulty: {expected}\n"
}

test "it says when there are too many faults to try every set" {
  five = "Faulty: " + List.filled_by(5, at => "feed total (line {22 + at})").join(", ")
  expect line_for(crowded_feed(5)) == "{five}\n"
  expect line_for(crowded_feed(6))
    == "{five}, feed total (line 27); not every set of scales was tried\n"
}

test "a target with no number, or an impossible one, counts and isn't met" {
  plant = loop_plant([
    "materials paper pet",
    "weigh feed total 10 +- 0.1",
    "weigh feed paper 15 +- 0.1",
    "weigh return total 0 +- 0.1",
    "purity paper in feed at least 95%",
    "purity paper in overs at least 0%",
    "recovery total from return to feed at least 0%",
  ])
  expect line_for(plant) == "No suspects, 3 unchecked; {advice}; targets met: 0 of 3\n"
}

test "the targets end the line, even after the warning" {
  expect line_for(crowded_feed(6, ["recovery total from feed to unders + product at least 99%"]))
    .ends_with("(line 27); not every set of scales was tried; targets met: 1 of 1\n")
}

// The first weighing is on line 1, and its scale is w1.
fn numbered(take plant: Plant) -> Plant {
  for index, edit weighing in plant.weighings {
    weighing.line_number = index + 1
    weighing.scale = "w{index + 1}"
  }

  plant
}

test "no scale of a smallest explanation is hidden, and none is blamed alone on a guess" (
  seed: Int,
) {
  for plant in small_plants(seed) {
    entries = line_for(numbered(plant)).trim().trim_prefix("Faulty: ").split_text(", ").list()
    explanations = model.smallest_explanations(plant)
    for index in 0..plant.weighings.size {
      name = "w{index + 1} (line {index + 1})"
      if explanations.any(set => set.has(index)) {
        expect entries.count(each => each.contains(name)) == 1
      }

      if entries.has(name[..]) { expect explanations.all(set => set.has(index)) }
    }
  }
}

test "a flow, a sum or a figure is enough for the advice, by the fit that the report uses" {
  (total, paper) = ("weigh feed total 10 +- 0.1", "weigh feed paper 15 +- 0.1")

  // No flow is three deviations below 0, and no one balance has both of the figure's.
  figure_alone = loop_plant([
    "materials paper pet",
    "weigh feed pet 5 +- 0.1",
    "weigh unders pet -0.25 +- 0.1",
    "weigh return pet -0.25 +- 0.1",
    "recovery pet from feed to unders + return",
  ])
  sound = "weigh feed paper 9 +- 0.1"
  drop_suspects = each(false, true)
  for (plant, count) in [
    (loop_plant(["materials paper pet", total, paper]), 1),
    (loop_plant(["materials paper pet tin", total, paper]), 1),
    (figure_alone, 1),
    (loop_plant(["materials paper pet", total, "weigh feed paper 10.3 +- 0.1"]), 0),
    (
      loop_plant(["materials paper pet", total, paper, sound, sound]),
      if drop_suspects { 0 } else { 1 },
    ),
  ] {
    outcome = Reconciliation(plant, 3.0, drop_suspects)
    expect report.write(plant, outcome, none).contains(advice) == (count == 1)
    expect write(plant, outcome).count(advice) == count
  }
}

// Works the line out by hand from the report on a numbered plant, whose figures all have targets.
fn copied_from(report: Str) -> Text {
  lines = report.lines()
  var headings = List<(Text, List<(F64, Int)>)>(), line = "No suspects"
  for each in lines[(lines.find_where(each => each.starts_with("Suspect")) else panic("none"))..] {
    match each.words().list() {
      ["None,", "but", "nothing", "checks", count, _] => line.add(", {count} unchecked")
      ["Faulty:"] | ["The", "data", _, _, "which", "1", ..] => headings.push(("", []))
      ["The", "data", _, _, "which", count, ..] => headings.push(("{count} of ", []))
      [scale, _, _, "line", _, "disagrees", "by", shown] => {
        (some(amount), some(number)) = (shown.to_float(), scale[1..].to_int()) else panic("garbled")
        headings[headings.size - 1].1.push((-amount, number))
      }
      else => {}
    }
  }

  for edit heading in headings { heading.1.sort_by(suspect => suspect) }
  headings.sort_by(heading => heading.1[0])
  for index, (count, suspects) in headings {
    names = suspects.map(((_, number)) => "w{number} (line {number})").join(" or ")
    line = if index == 0 { "Faulty: {count}{names}" } else { "{line}, {count}{names}" }
  }

  if report.contains("Not every set") { line.add("; not every set of scales was tried") }
  if report.contains(advice) { line.add("; {advice}") }
  "{line}; targets met: {lines.count(each => each.ends_with("  met"))} of 10\n"
}

test "the line is what I'd have copied from the report" (seed: Int) {
  drop_suspects = each(false, true)
  for sample in small_plants(seed) + [extreme_plant(seed)] {
    plant = with_figures(numbered(sample), seed)
    outcome = Reconciliation(plant, 3.0, drop_suspects)
    expect write(plant, outcome) == copied_from(report.write(plant, outcome, none))
  }
}
