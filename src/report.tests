import ./plant_file
import ./samples {
  crowded_feed, extreme_plant, line_plant, line_with_no_sure_fault, loop_plant, with_figures,
}

fn report_of(lines: [Str]) -> Text {
  plant = loop_plant(lines)
  write(plant, Reconciliation(plant, 3.0), 1)
}

test "a plant with no weighings has no number for any flow" {
  (flows, rest) = report_of(["materials paper pet"]).cut_text("\n\n")
  expect rest == "Suspect scales, at a threshold of 3 standard deviations\nNone.\n"
  expect not flows.bytes.any(byte => byte.is_digit())
}

test "a negative flow is shown and marked" {
  feed = "weigh feed total 100 +- 3"
  expect report_of([feed, "weigh unders total 102 +- 4"])
    .contains(" -2.0  5.0  negative, but could be 0\n")
  expect report_of([feed, "weigh unders total 120 +- 4"])
    .contains(" -20.0  5.0  negative: check the layout and the scales\n")
  expect not report_of([feed, "weigh unders total 100.001 +- 4"]).contains("negative")
}

test "a negative flow could be 0 up to three standard deviations, whatever the threshold" {
  threshold = each(1.0, 9.0)
  for (unders, mark) in [("114.9", "negative, but could be 0"), ("115.1", "negative: check")] {
    plant = loop_plant(["weigh feed total 100 +- 3", "weigh unders total {unders} +- 4"])
    expect write(plant, Reconciliation(plant, threshold), 1).count(mark) == 1
  }
}

test "a flow that's exactly three standard deviations below 0 could be 0" {
  total = each(10, 20)
  report = report_of([
    "materials paper pet",
    "weigh feed total {total} +- 0.03",
    "weigh feed paper {total}.15 +- 0.04",
  ])
  expect report.count("negative, but could be 0") == 1 and not report.contains("check the layout")
}

// The paper is 15 units over the total, give or take 5. The rest is one flow, or a sum of two.
test "a flow or a sum is only called a mistake past three standard deviations, in any unit" (
  total: u16,
) {
  (unit, rest) = ("e{each(-7, -2, -1, 3)}", each("pet", "pet hdpe"))
  for (excess, is_past) in [("", false), (".000001", true)] {
    report = report_of([
      "materials paper {rest}",
      "weigh feed total {total}{unit} +- 3{unit}",
      "weigh feed paper {Int(total) + 15}{excess}{unit} +- 4{unit}",
    ])
    expect report.contains("check the layout and the scales") == is_past
  }
}

test "neither table shows an uncertainty as 0" {
  expect report_of(["weigh feed total 100 +- 0.01"]).count(" 100.0  <0.1") == 2
}

test "a weighing that nothing checks isn't passed as sound" {
  report = report_of(["weigh feed total 100 +- 3"])
  expect report.contains(" 0.0     unchecked\n")
  expect report.ends_with("None, but nothing checks 1 weighing.\n")
}

test "each finding names its scales" {
  report = report_of([
    "weigh feed total 100 +- 3",
    "weigh feed total 150 +- 4 scale belt",
    "weigh return total 10 +- 1",
    "weigh return total 10 +- 1 scale spare",
    "weigh return total 20 +- 1 scale hopper",
  ])
  expected = """
    The data can't tell which 1 of these 2 is faulty:
      feed total (line 7) disagrees by 10.00
      belt (feed total, line 8) disagrees by 10.00
    Faulty:
      hopper (return total, line 11) disagrees by 8.16
    Each disagreement above is measured with the other faults set aside.

    """
  expect report.contains(expected)
  expect report.count("  suspect\n") == 3
}

// Returns the report's headings and the suspects under them.
fn listed_suspects(plant: Plant, threshold: F64 = 3.0) -> Text {
  section = suspect_section(plant, Reconciliation(plant, threshold))
  section.lines()[1..].join("\n").cut_text("\nEach disagreement above").0
}

// Returns the last column of the weighings that aren't suspects.
fn other_disagreements(plant: Plant, threshold: F64 = 3.0) -> Text {
  lines = weighing_section(plant, Reconciliation(plant, threshold), 2).lines()
  lines[2..lines.size - 1]
    .filter_map(line => line.words().last())
    .filter(word => word != "suspect")
    .join(" ")
}

fn flats_and_fiber_read_high() -> Plant {
  line_plant([
    29.90, 1.97, 27.75, 4.09, 28.48, 17.73, 16.53, 15.58,
    1.91, 1.51, 14.25, 5.12, 9.57, 5.01, 4.37,
  ])
}

test "every pair that explains the data is named" {
  plant = flats_and_fiber_read_high()
  expected = """
    The data can't tell which 2 of these 7 are faulty:
      fines total (line 20) disagrees by 6.23
      mids total (line 21) disagrees by 5.26
      flats total (line 22) disagrees by 6.86
      rounds total (line 23) disagrees by 6.95
      fiber total (line 24) disagrees by 6.74
      paper-back total (line 25) disagrees by 6.86
      steel total (line 26) disagrees by 7.32
    """
  expect listed_suspects(plant) == expected
  expect other_disagreements(plant) == "0.38 0.38 0.02 0.95 0.95 1.04 0.23 0.35"
}

test "no flow rests on a scale of any explanation once the suspects are dropped" {
  plant = flats_and_fiber_read_high()
  outcome = Reconciliation(plant, 3.0, drop_suspects: true)
  expected = """
    Corrected flows, with one standard deviation
    stream      material          flow     +-
    feed        total           29.804  0.410
    trash       total            1.971  0.050
    sorted      total           27.833  0.410
    fines       total     undetermined
    mids        total     undetermined
    flats       total     undetermined
    rounds      total     undetermined
    fiber       total     undetermined
    paper-back  total     undetermined
    steel       total     undetermined
    nonferrous  total           14.498  0.132
    pet         total            5.090  0.095
    rest        total            9.408  0.103
    return      total            5.025  0.088
    residue     total            4.382  0.081

    """
  expect flow_section(plant, outcome, 3) == expected
  expect weighing_section(plant, outcome, 3)
    .ends_with("Chi-square is 1.64, from 3 independent checks.\n")
}

test "pairs that share no scale are all named" {
  plant = line_plant([
    29.39, 1.94, 28.56, 4.10, 28.51, 15.15, 15.70, 13.11,
    1.92, 1.56, 14.77, 6.18, 9.45, 3.18, 4.46,
  ])
  expected = """
    The data can't tell which 2 of these 7 are faulty:
      feed total (line 17) disagrees by 3.11
      trash total (line 18) disagrees by 3.11
      fines total (line 20) disagrees by 3.27
      steel total (line 26) disagrees by 4.43
      pet total (line 28) disagrees by 4.73
      rest total (line 29) disagrees by 7.47
      return total (line 30) disagrees by 8.40
    """
  expect listed_suspects(plant) == expected
  expect other_disagreements(plant) == "0.89 0.98 0.60 0.97 0.14 0.60 1.71 0.24"
}

test "every pair is named where materials are weighed" {
  plant = plant_file.parse("""
    materials paper pet
    machines screen sorter
    stream feed outside -> screen
    stream unders screen -> outside
    stream overs screen -> sorter
    stream return sorter -> screen
    stream product sorter -> outside
    weigh feed total 69.0 +- 0.11 scale infeed
    weigh overs total 83.8 +- 0.28 scale overs-belt
    weigh overs paper 48.8 +- 0.38
    weigh overs pet 41.3 +- 0.11
    weigh return paper 26.3 +- 0.2
    weigh return pet 23.6 +- 0.44
    weigh product total 35.3 +- 0.19 scale baler
    weigh product paper 18.1 +- 0.91
    """)
  expected = """
    The data can't tell which 2 of these 5 are faulty:
      overs-belt (overs total, line 9) disagrees by 12.99
      overs paper (line 10) disagrees by 12.99
      overs pet (line 11) disagrees by 12.84
      return paper (line 12) disagrees by 7.85
      product paper (line 15) disagrees by 4.54
    """
  expect listed_suspects(plant, 2.5) == expected
  expect other_disagreements(plant, 2.5) == "unchecked 0.48 0.48"
}

test "every three that explain the data are named" {
  plant = line_plant([
    30.65, 1.93, 26.95, 4.05, 29.39, 15.50, 15.56, 11.39,
    1.44, 1.52, 14.25, 5.07, 9.48, 3.11, 4.52,
  ])
  expected = """
    The data can't tell which 3 of these 8 are faulty:
      sorted total (line 19) disagrees by 5.31
      fines total (line 20) disagrees by 5.68
      mids total (line 21) disagrees by 3.61
      flats total (line 22) disagrees by 7.32
      fiber total (line 24) disagrees by 6.96
      paper-back total (line 25) disagrees by 7.32
      return total (line 30) disagrees by 8.56
      residue total (line 31) disagrees by 8.56
    """
  expect listed_suspects(plant) == expected
  expect other_disagreements(plant) == "0.49 0.49 0.98 1.41 0.31 1.52 1.38"
}

test "a scale that one explanation keeps doesn't stand alone" {
  plant = line_with_no_sure_fault()
  expected = """
    The data can't tell which 2 of these 4 are faulty:
      pet total (line 28) disagrees by 11.46
      rest total (line 29) disagrees by 19.06
      return total (line 30) disagrees by 4.65
      residue total (line 31) disagrees by 19.06
    """
  expect listed_suspects(plant) == expected
  expect other_disagreements(plant) == "1.09 1.09 0.33 1.07 0.27 1.96 0.17 2.48 1.96 0.45 0.34"
}

test "faults that have nothing to do with each other get separate headings" {
  plant = plant_file.parse("""
    machines a b
    stream in1 outside -> a
    stream out1 a -> outside
    stream in2 outside -> b
    stream out2 b -> outside
    weigh in1 total 10 +- 0.3
    weigh out1 total 14 +- 0.4
    weigh in2 total 50 +- 1
    weigh out2 total 51 +- 1
    weigh out2 total 80 +- 1
    """)
  expected = """
    The data can't tell which 1 of these 2 is faulty:
      in1 total (line 6) disagrees by 8.00
      out1 total (line 7) disagrees by 8.00
    Faulty:
      out2 total (line 10) disagrees by 24.09
    """
  expect listed_suspects(plant) == expected
  expect other_disagreements(plant) == "0.71 0.71"
}

test "the report says when there are too many faults to try every set" {
  warning = "\nNot every set of scales was tried, so others may explain the data as well."
  expect listed_suspects(crowded_feed(6)).ends_with(warning)
  expect listed_suspects(crowded_feed(6)).count("Faulty:") == 6
  expect not listed_suspects(crowded_feed(5)).contains(warning)
}

const example: [u8] = embed "../examples/line.plant"

test "a damaged plant is either refused or reported" (position: u16, new_byte: u8?) {
  var damaged = copy example
  index = Int(position) % damaged.size
  if new_byte is some(byte) { damaged[index] = byte } else { damaged.truncate(index) }
  plant = plant_file.parse(damaged.utf8_lossy()) catch _ { return }
  expect write(plant, Reconciliation(plant, 3.0), 2).contains("Suspect scales")
}

test "numbers from all over the allowed range give a report" (seed: Int) {
  plant = with_figures(extreme_plant(seed), seed)
  outcome = Reconciliation(plant, 3.0, drop_suspects: each(false, true))
  report = write(plant, outcome, numbers.decimals_for(plant.weighings))
  expect not report.contains("NaN") and not report.contains("Infinity")
}
