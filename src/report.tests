import ./samples { loop_plant }

fn report_of(lines: [Str]) -> Text {
  plant = loop_plant(lines)
  write(plant, Reconciliation(plant), 1)
}

test "a plant with no weighings has no numbers" {
  expect not report_of(["materials paper pet"]).bytes.any(byte => byte.is_digit())
}

test "a negative flow is shown and marked" {
  feed = "weigh feed total 100 +- 3"
  expect report_of([feed, "weigh unders total 102 +- 4"])
    .contains(" -2.0  5.0  negative, but could be 0\n")
  expect report_of([feed, "weigh unders total 120 +- 4"])
    .contains(" -20.0  5.0  negative: check the layout and the scales\n")
  expect not report_of([feed, "weigh unders total 100.001 +- 4"]).contains("negative")
}
