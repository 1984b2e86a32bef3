// Plants for the other tests, and the first steps that those take with one.
import random
import ./fit { Fit }
import ./plant { Figure, FlowId, Part, Place, Plant, Stream, Target, Weighing }
import ./plant_file
import ./structure { Structure }
import ./trial { Trial }

pub fn fit_of(plant: Plant) -> Fit { Fit(plant.weighings, Structure(plant).checks) }

// The trial that a search starts from, with nothing set aside.
pub fn start_of(plant: Plant) -> Trial { Trial(plant.weighings, Structure(plant).checks) }

// The screen's unders leave. The sorter picks a product from its overs, and sends the rest back.
const loop_layout = """
  machines screen sorter
  stream feed outside -> screen
  stream unders screen -> outside
  stream overs screen -> sorter
  stream product sorter -> outside
  stream return sorter -> screen

  """

pub const feed = 0
pub const unders = 1
pub const overs = 2
pub const product = 3
pub const returned = 4

// Some flows that balance.
pub const loop_flows: List<F64> = [100.0, 40.0, 80.0, 60.0, 20.0]

pub fn loop_plant(lines: [Str]) -> Plant { plant_file.parse(loop_layout + lines.join("\n")) }

// A plant, and the true amount of each material in each of its streams.
pub data Sample { plant: Plant, truth: List<List<F64>> }

pub fn Sample.true_flow(self, stream: Size, part: Part) -> F64 {
  match part {
    :total => @truth[stream].sum()
    :material(material) => @truth[stream][material]
  }
}

// Makes a plant from a few round trips, which share streams. Its readings have honest noise.
pub fn random_sample(seed: Int) -> Sample {
  var rng = random.new(seed)
  var sample = Sample { plant: Plant {}, truth: [] }
  sample.plant.materials = List.filled_by(rng.below(4), index => "material{index}")
  sample.plant.machines = List.filled_by(rng.between(1, 4), index => "machine{index}")
  for _ in 0..rng.between(1, 4) { sample.add_round_trip(edit rng) }

  parts = sample.plant.parts()
  for _ in 0..rng.below(2 * sample.truth.size * parts.size) {
    stream = rng.below(sample.truth.size)
    part = parts[rng.below(parts.size)]
    uncertainty = F64(rng.between(1, 12)) / 4.0
    reading = sample.true_flow(stream, part) + uncertainty * rng.normal()
    sample.plant.weighings.push(Weighing { stream, part, reading, uncertainty })
  }

  sample
}

fn Sample.add_round_trip(edit self, edit rng: random.Rng) {
  amounts = List.filled_by(@plant.material_count(), _ => 100.0 * rng.float())
  stops = List.filled_by(rng.between(1, 4), _ => {
    machine = rng.below(@plant.machines.size + 1)
    if machine == @plant.machines.size { Place.outside } else { Place.machine(machine) }
  })

  for index, source in stops {
    target = stops[(index + 1) % stops.size]
    shared =
      @plant.streams.find_where(stream => stream.source == source and stream.target == target)
    if shared is some(stream) and rng.chance(0.8) {
      for material, amount in amounts { @truth[stream][material] += amount }
    } else {
      @plant.streams.push(Stream { name: "stream{@truth.size}", source, target })
      @truth.push(amounts)
    }
  }
}

// Weighs the feed several times, and nothing else.
pub fn repeated(readings: [Str]) -> Plant {
  plant_file.parse(loop_layout + readings.map(each => "weigh feed total {each}").join("\n"))
}

// The feed has 15 sound readings and some faulty ones, from line 22 on. Every set is tried for up
// to five of those, and not for six.
pub fn crowded_feed(fault_count: Size, more_lines: [Text] = []) -> Plant {
  sound = List.filled_by(15, _ => "weigh feed total 100 +- 1")
  faults = List.filled_by(fault_count, at => "weigh feed total {10 + 10 * at} +- 1")
  plant_file.parse(loop_layout + (sound + faults + more_lines).join("\n"))
}

pub fn plant_with_faults(seed: Int) -> Plant {
  var plant = random_sample(seed).plant, rng = random.stream(seed, 1)
  for edit weighing in plant.weighings {
    if rng.chance(0.2) { weighing.reading += 20.0 * rng.normal() }
  }

  plant
}

// Adds some recoveries, each with a target.
pub fn with_figures(take plant: Plant, seed: Int) -> Plant {
  var rng = random.stream(seed, 3)
  parts = plant.parts()
  for _ in 0..10 {
    part = parts[rng.below(parts.size)]
    plant.figures.push(Figure {
      kind: :recovery,
      top: [FlowId { stream: rng.below(plant.streams.size), part }],
      bottom: [FlowId { stream: rng.below(plant.streams.size), part }],
      target: Target { side: :at_least, percent: 150.0 * rng.float() },
    })
  }

  plant
}

const line_layout = """
  machines presort screen ballistic paper magnet optical qc
  stream feed outside -> presort
  stream trash presort -> outside
  stream sorted presort -> screen
  stream fines screen -> outside
  stream mids screen -> ballistic
  stream flats ballistic -> paper
  stream rounds ballistic -> magnet
  stream fiber paper -> outside
  stream paper-back paper -> ballistic
  stream steel magnet -> outside
  stream nonferrous magnet -> optical
  stream pet optical -> outside
  stream rest optical -> qc
  stream return qc -> screen
  stream residue qc -> outside

  """

const line_uncertainties: List<F64> = [
  0.6, 0.05, 0.56, 0.08, 0.58, 0.3, 0.32, 0.26, 0.05, 0.05, 0.29, 0.1, 0.19, 0.1, 0.09,
]

// A line of 15 streams with a belt scale on each. The readings are in the order of the streams.
pub fn line_plant(readings: [F64]) -> Plant {
  var text = copy line_layout
  for index, stream in plant_file.parse(line_layout).streams {
    text.add("weigh {stream.name} total {readings[index]} +- {line_uncertainties[index]}\n")
  }

  plant_file.parse(text)
}

// Its two faults are among pet, rest, return and residue, and no one of those is in every pair that
// explains the data.
pub fn line_with_no_sure_fault() -> Plant {
  line_plant([
    30.46, 1.90, 28.12, 4.00, 28.56, 15.48, 15.72, 12.46,
    2.05, 1.47, 14.36, 5.00, 12.49, 3.56, 4.48,
  ])
}

// The line, with honest noise and two or three bad scales.
fn line_with_faults(seed: Int) -> Plant {
  truth = [30.0, 2.0, 28.0, 4.0, 29.0, 15.0, 16.0, 13.0, 2.0, 1.5, 14.5, 5.0, 9.5, 5.0, 4.5]
  var rng = random.new(seed), errors = List.filled_by(truth.size, _ => rng.normal())
  for _ in 0..rng.between(2, 3) { errors[rng.below(truth.size)] += 40.0 * (rng.float() - 0.5) }
  line_plant(List.filled_by(truth.size, at => truth[at] + errors[at] * line_uncertainties[at]))
}

// A few scales are each read up to four times. Some are off throughout, and some readings stray.
pub fn short_log(seed: Int) -> Plant {
  var plant = loop_plant([]), rng = random.stream(seed, 4)
  while plant.weighings.size < 10 {
    stream = rng.below(loop_flows.size)
    scale: Text? = if rng.chance(0.5) { "belt{rng.below(2)}" } else { none }
    bias = if rng.chance(0.3) { 10.0 * rng.normal() } else { 0.0 }
    for _ in 0..rng.between(1, 4) {
      uncertainty = F64(rng.between(2, 6)) / 4.0
      noise = rng.normal() * if rng.chance(0.1) { 8.0 } else { uncertainty }
      reading = loop_flows[stream] + bias + noise
      plant.weighings.push(Weighing { stream, part: :total, reading, uncertainty, scale })
    }
  }

  plant.weighings.truncate(10)
  rng.shuffle(edit plant.weighings)
  plant
}

// The five belts of the loop are read in turn, to 2%, each by a scale of its own. Each reads its
// true flow times its gain, with this many times the noise that it should have.
pub fn long_log(rounds: Size, gains: [F64], noise: F64, seed: Int) -> Plant {
  var plant = loop_plant([]), rng = random.stream(seed, 5)
  for _ in 0..rounds {
    for stream, flow in loop_flows {
      reading = flow * gains[stream] * (1.0 + 0.02 * noise * rng.normal())
      plant.weighings.push(belt_reading(stream, reading))
    }
  }

  plant
}

pub fn belt_reading(stream: Size, reading: F64) -> Weighing {
  Weighing { stream, part: :total, reading, uncertainty: 0.02 * reading, scale: "belt{stream}" }
}

// Faulty plants that are small enough to try every set of their weighings.
pub fn small_plants(seed: Int) -> List<Plant> {
  var any_layout = plant_with_faults(seed)
  any_layout.weighings.truncate(11)
  [line_with_faults(seed), any_layout, short_log(seed)]
}

// Its numbers are from all over the allowed range.
pub fn extreme_plant(seed: Int) -> Plant {
  var plant = random_sample(seed).plant, rng = random.stream(seed, 1)
  for edit weighing in plant.weighings {
    exponent = rng.between(-50, 50)
    weighing.uncertainty = F64.from_decimal(1, exponent)
    weighing.reading = F64.from_decimal(rng.between(-9, 9), min(exponent + rng.below(12), 49))
  }

  plant
}

// The text of a plant in which each stage triples an error in the one before, though every flow is
// from 0 to 4 and the readings are exact. A stage passes one material through three mixers. Each
// tops it up to 4 with the other material, which is then collected for the next stage.
pub fn amplifier(stage_count: Size) -> Text {
  var text = "materials paper pet\nmachines hub0\n" + weighed_stream("outside", "hub0", "paper 3")
  text.add("weigh outside-hub0 pet 0 +- 1\n")
  for stage in 0..stage_count {
    (passed, added) = if stage % 2 == 0 { ("paper", "pet") } else { ("pet", "paper") }
    next_hub = "hub{stage + 1}"
    text.add("machines {next_hub}\n")
    var source = "hub{stage}"
    for index in 3 * stage..3 * stage + 3 {
      (mixer, sorter) = ("mixer{index}", "sorter{index}")
      text.add("machines {mixer} {sorter}\n")
      text.add(weighed_stream(source, mixer, "{added} 0"))
      text.add(weighed_stream("outside", mixer, "{passed} 0"))
      text.add(weighed_stream(mixer, sorter, "total 4"))
      text.add(weighed_stream(sorter, next_hub, "{passed} 0"))
      source = sorter
    }

    text.add(weighed_stream(source, "outside", "{added} 0"))
  }

  text + "stream product hub{stage_count} -> outside\n"
}

fn weighed_stream(source: Str, target: Str, reading: Str) -> Text {
  "stream {source}-{target} {source} -> {target}\nweigh {source}-{target} {reading} +- 1\n"
}
