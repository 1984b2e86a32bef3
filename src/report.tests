import random
import ./plant_file
import ./samples { loop_plant, random_sample }

fn report_of(lines: [Str]) -> Text {
  plant = loop_plant(lines)
  write(plant, Reconciliation(plant, 3.0), 1)
}

test "a plant with no weighings has no number for any flow" {
  (flows, rest) = report_of(["materials paper pet"]).cut_text("\n\n")
  expect rest == "Suspect scales, at a threshold of 3 standard deviations\nNone.\n"
  expect not flows.bytes.any(byte => byte.is_digit())
}

test "a negative flow is shown and marked" {
  feed = "weigh feed total 100 +- 3"
  expect report_of([feed, "weigh unders total 102 +- 4"])
    .contains(" -2.0  5.0  negative, but could be 0\n")
  expect report_of([feed, "weigh unders total 120 +- 4"])
    .contains(" -20.0  5.0  negative: check the layout and the scales\n")
  expect not report_of([feed, "weigh unders total 100.001 +- 4"]).contains("negative")
}

test "a weighing that nothing checks isn't passed as sound" {
  report = report_of(["weigh feed total 100 +- 3"])
  expect report.contains(" 0.0     unchecked\n")
  expect report.ends_with("None, but nothing checks 1 weighing.\n")
}

test "each finding names its scales" {
  report = report_of([
    "weigh feed total 100 +- 3",
    "weigh feed total 150 +- 4 scale belt",
    "weigh return total 10 +- 1",
    "weigh return total 10 +- 1",
    "weigh return total 20 +- 1 scale hopper",
  ])
  expected = """
    The data can't tell which 1 of these 2 is faulty:
      feed total (line 7) disagrees by 10.00
      belt (feed total, line 8) disagrees by 10.00
    Faulty:
      hopper (return total, line 11) disagrees by 8.16
    Each disagreement above is measured with the other faults set aside.

    """
  expect report.contains(expected)
  expect report.count("  suspect\n") == 3
}

const example: [u8] = embed "../examples/line.plant"

test "a damaged plant is either refused or reported" (position: u16, new_byte: u8?) {
  var damaged = copy example
  index = Int(position) % damaged.size
  if new_byte is some(byte) { damaged[index] = byte } else { damaged.truncate(index) }
  plant = plant_file.parse(damaged.utf8_lossy()) catch _ { return }
  expect write(plant, Reconciliation(plant, 3.0), 2).contains("Suspect scales")
}

test "numbers from all over the allowed range give a report" (seed: Int) {
  var plant = random_sample(seed).plant, rng = random.stream(seed, 1)
  for edit weighing in plant.weighings {
    exponent = rng.between(-50, 50)
    weighing.uncertainty = F64.from_decimal(1, exponent)
    weighing.reading = F64.from_decimal(rng.between(-9, 9), min(exponent + rng.below(12), 49))
  }

  outcome = Reconciliation(plant, 3.0, drop_suspects: each(false, true))
  report = write(plant, outcome, figures.decimals_for(plant.weighings))
  expect not report.contains("NaN") and not report.contains("Infinity")
}
