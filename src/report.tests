import ./samples { loop_plant }

fn report_of(lines: [Str]) -> Text {
  plant = loop_plant(lines)
  write(plant, Reconciliation(plant, 3.0), 1)
}

test "a plant with no weighings has no number for any flow" {
  (flows, rest) = report_of(["materials paper pet"]).cut_text("\n\n")
  expect rest == "Suspect scales, at a threshold of 3 standard deviations\nNone.\n"
  expect not flows.bytes.any(byte => byte.is_digit())
}

test "a negative flow is shown and marked" {
  feed = "weigh feed total 100 +- 3"
  expect report_of([feed, "weigh unders total 102 +- 4"])
    .contains(" -2.0  5.0  negative, but could be 0\n")
  expect report_of([feed, "weigh unders total 120 +- 4"])
    .contains(" -20.0  5.0  negative: check the layout and the scales\n")
  expect not report_of([feed, "weigh unders total 100.001 +- 4"]).contains("negative")
}

test "a weighing that nothing checks isn't passed as sound" {
  report = report_of(["weigh feed total 100 +- 3"])
  expect report.contains(" 0.0     unchecked\n")
  expect report.ends_with("None, but nothing checks 1 weighing.\n")
}

test "each finding names its scales" {
  report = report_of([
    "weigh feed total 100 +- 3",
    "weigh feed total 150 +- 4 scale belt",
    "weigh return total 10 +- 1",
    "weigh return total 10 +- 1",
    "weigh return total 20 +- 1 scale hopper",
  ])
  expected = """
    The data can't tell which 1 of these 2 is faulty:
      feed total (line 7) disagrees by 10.00
      belt (feed total, line 8) disagrees by 10.00
    Faulty:
      hopper (return total, line 11) disagrees by 8.16
    Each disagreement above is measured with the other faults set aside.

    """
  expect report.contains(expected)
  expect report.count("  suspect\n") == 3
}
