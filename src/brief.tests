import ./samples { line_plant, loop_plant, repeated }

fn line_for(plant: Plant) -> Text { write(plant, Reconciliation(plant, 3.0)) }

test "with no suspects, it counts the weighings that nothing checks" {
  feed = "weigh feed total 100 +- 3"
  expect line_for(loop_plant([])) == "No suspects\n"
  expect line_for(loop_plant([feed])) == "No suspects, 1 unchecked\n"
  expect line_for(loop_plant([feed, feed])) == "No suspects\n"
  expect line_for(loop_plant([feed, feed, "weigh overs total 9 +- 1", "weigh unders total 9 +- 1"]))
    == "No suspects, 2 unchecked\n"
}

test "a weighing with no scale goes by its stream and material" {
  sound = "weigh feed pet 5 +- 1"
  expect line_for(loop_plant(["materials paper pet", sound, sound, "weigh feed pet 50 +- 1"]))
    == "Faulty: feed pet (line 10)\n"
}

// Two fine readings fix the feed at 0, so each fault's disagreement is the size of its reading.
fn line_for_faults(readings: [Str]) -> Text {
  faults = readings.map(reading => "{reading} +- 1 scale belt")
  line_for(repeated(["0 +- 1e-4", "0 +- 1e-4"] + faults.map(fault => fault[..])))
}

test "the largest disagreement is first, by two decimals, and then the earlier line" {
  in_line_order = "Faulty: belt (line 9), belt (line 10)\n"
  swapped = "Faulty: belt (line 10), belt (line 9)\n"
  expect line_for_faults(["9", "-10"]) == swapped
  expect line_for_faults(["10", "-9"]) == in_line_order
  expect line_for_faults(["9.996", "-10.004"]) == in_line_order
  expect line_for_faults(["10.004", "-10.006"]) == swapped
}

expect as_reported(2.675) == 2.67

test "suspects that the data can't tell apart are all named" {
  expect line_for(repeated(["100 +- 3 scale infeed", "150 +- 4"]))
    == "Faulty: infeed (line 7) or feed total (line 8)\n"
  expect line_for(repeated(["100 +- 1 scale a", "120 +- 1 scale b", "150 +- 1 scale c"]))
    == "Faulty: 2 of a (line 7) or c (line 9) or b (line 8)\n"
}

test "a scale that one explanation keeps doesn't stand alone" {
  plant = line_plant([
    30.46, 1.90, 28.12, 4.00, 28.56, 15.48, 15.72, 12.46,
    2.05, 1.47, 14.36, 5.00, 12.49, 3.56, 4.48,
  ])
  expect line_for(plant)
    == "Faulty: 2 of rest total (line 29) or residue total (line 31) or pet total (line 28) "
      + "or return total (line 30)\n"
}

// The rivals a and b disagree by 14.14 and 14.20, and the hopper by 13.88, 14.17 or 14.29.
test "an entry of several suspects goes where its worst would" {
  (rivals, hopper) = ("b (line 8) or a (line 7)", "hopper (line 12)")
  (reading, expected) = each(("27.35", "{rivals}, {hopper}"), ("27.5", "{hopper}, {rivals}"))
  plant = loop_plant([
    "weigh feed total 100 +- 1 scale a",
    "weigh feed total 120 +- 1 scale b",
    "weigh feed total 101 +- 10",
    "weigh return total 10 +- 1",
    "weigh return total 10 +- 1",
    "weigh return total {reading} +- 1 scale hopper",
  ])
  expect line_for(plant) == "Faulty: {expected}\n"
}

test "it says when there are too many faults to try every set" {
  sound = List.filled_by(15, _ => "100 +- 1")
  faults = ["10 +- 1", "20 +- 1", "30 +- 1", "40 +- 1", "50 +- 1", "60 +- 1"]
  five = "Faulty: " + List.filled_by(5, at => "feed total (line {22 + at})").join(", ")
  expect line_for(repeated(sound + faults[..5])) == "{five}\n"
  expect line_for(repeated(sound + faults))
    == "{five}, feed total (line 27); not every set of scales was tried\n"
}

test "a target with no number, or an impossible one, counts and isn't met" {
  plant = loop_plant([
    "materials paper pet",
    "weigh feed total 10 +- 0.1",
    "weigh feed paper 15 +- 0.1",
    "weigh return total 0 +- 0.1",
    "purity paper in feed at least 95%",
    "purity paper in overs at least 0%",
    "recovery total from return to feed at least 0%",
  ])
  expect line_for(plant) == "No suspects, 3 unchecked; targets met: 0 of 3\n"
}

test "the targets end the line, even after the warning" {
  sound = List.filled_by(15, _ => "weigh feed total 100 +- 1")
  faults = List.filled_by(6, at => "weigh feed total {10 + 10 * at} +- 1")
  lines = sound + faults + ["recovery total from feed to unders + product at least 99%"]
  expect line_for(loop_plant(lines.map(line => line[..])))
    .ends_with("(line 27); not every set of scales was tried; targets met: 1 of 1\n")
}
