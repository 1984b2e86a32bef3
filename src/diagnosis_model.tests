// The right diagnosis, worked out the slow way: for every set of weighings, leave it out of the
// plant and start again. It shares nothing with the search.
import ./fit { Fit }
import ./plant { Plant }
import ./structure { Structure }

const threshold = 3.0

fn fit_without(plant: Plant, left_out: [Size]) -> Fit {
  Fit(plant.weighings, Structure(plant, left_out).checks)
}

fn disagrees(fit: Fit, weighing: Size) -> Bool {
  fit.disagreement(weighing) is some(found) and found > threshold
}

// The fit with one member of a set put back.
fn fit_with_member(plant: Plant, set: [Size], member: Size) -> Fit {
  fit_without(plant, set.filter(other => other != member))
}

pub fn is_explanation(plant: Plant, set: [Size]) -> Bool {
  rest = fit_without(plant, set)
  for weighing in 0..plant.weighings.size {
    if disagrees(rest, weighing) { return false }
  }

  set.all(member => disagrees(fit_with_member(plant, set, member), member))
}

// Each explanation is in line order.
pub fn smallest_explanations(plant: Plant) -> List<List<Size>> {
  var sets: List<List<Size>> = [[]]
  while not sets.is_empty() {
    explanations = sets.filter(set => is_explanation(plant, set))
    if not explanations.is_empty() { return explanations }

    var larger = List<List<Size>>()
    for set in sets {
      for added in 0..plant.weighings.size {
        if set.all(member => member < added) { larger.push(set + [added]) }
      }
    }

    sets = larger
  }

  panic("every plant has an explanation")
}

pub data Rival { weighing: Size, fault: Size, disagreement: F64 }

pub fn rivals(plant: Plant, explanations: [List<Size>]) -> List<Rival> {
  lone_rivals(plant, explanations) + explanations.flat_map(set => series_rivals(plant, set))
}

// Weighings that are over the threshold, and would clear a fault if set aside in its place.
pub fn lone_rivals(plant: Plant, explanations: [List<Size>]) -> List<Rival> {
  var found = List<Rival>()
  for set in explanations {
    for fault in set {
      restored = fit_with_member(plant, set, fault)
      for weighing in 0..plant.weighings.size {
        disagreement = restored.disagreement(weighing) else continue
        if weighing == fault or disagreement <= threshold { continue }
        if not disagrees(fit_with_member(plant, set + [weighing], fault), fault) {
          found.push(Rival { weighing, fault, disagreement })
        }
      }
    }
  }

  found
}

fn all_series(plant: Plant) -> List<List<Size>> {
  indexes: List<Size> = List.filled_by(plant.weighings.size, index => index)
  var found = List<List<Size>>()
  for one in plant.weighings {
    found.push_unique(indexes.filter(index => {
      other = plant.weighings[index]
      other.stream == one.stream and other.part == one.part and other.scale == one.scale
    }))
  }

  found
}

// Puts back one series' K faults, and sets aside all of another series. That's a rival if fewer
// than K/2 of the kept readings are then over the threshold.
pub fn series_rivals(plant: Plant, set: [Size]) -> List<Rival> {
  var found = List<Rival>()
  for series in all_series(plant) {
    faults = set.filter(each => series.has(each))
    if faults.is_empty() { continue }
    for other in all_series(plant).filter(other => other != series) {
      left_out = set.filter(each => not series.has(each)) + other
      rest = fit_without(plant, left_out)
      over_count = List.filled_by(plant.weighings.size, at => at).count(at => disagrees(rest, at))
      if F64(over_count) >= F64(faults.size) / 2.0 { continue }
      for weighing in other.filter(each => not set.has(each)) {
        disagreement =
          fit_with_member(plant, left_out, weighing).disagreement(weighing) else continue
        if disagreement <= threshold { continue }
        for fault in faults { found.push(Rival { weighing, fault, disagreement }) }
      }
    }
  }

  found
}

// Lists the headings as in "1 of [0, 2]". Two suspects share one unless some split parts them.
pub fn headings(explanations: [List<Size>], rivals: [Rival]) -> List<Text> {
  members = explanations.flat_map(set => set)
  suspects = Set.of(members + rivals.map(rival => rival.weighing)).keys().sorted()
  var sides: List<List<Size>> = [[]]
  for suspect in suspects { sides += sides.map(side => side + [suspect]) }
  sides.retain(side => can_split_off(side, explanations, rivals))

  var found = List<Text>()
  for suspect in suspects {
    together = suspects.filter(other => sides.all(side => side.has(other) == side.has(suspect)))
    found.push_unique("{explanations[0].count(member => together.has(member))} of {together}")
  }

  found
}

// Does any choice on this side go with any choice on the other, and each rival stay by its fault?
fn can_split_off(side: [Size], explanations: [List<Size>], rivals: [Rival]) -> Bool {
  rivals.all(rival => side.has(rival.weighing) == side.has(rival.fault))
    and explanations.all(one => explanations.all(other => {
      mixed = one.filter(each => side.has(each)) + other.filter(each => not side.has(each))
      explanations.has(mixed.sorted())
    }))
}

// Returns the disagreement that's shown for each weighing, or none if it's unchecked.
pub fn disagreements(plant: Plant, explanations: [List<Size>]) -> List<F64?> {
  all_rivals = rivals(plant, explanations)
  fits = explanations.map(set => fit_without(plant, set))
  best = fits.min_by(fit => fit.chi_square()) else panic("there's an explanation")

  var shown = List<F64?>()
  for weighing in 0..plant.weighings.size {
    as_member = explanations
      .filter(set => set.has(weighing))
      .filter_map(set => fit_with_member(plant, set, weighing).disagreement(weighing))
    as_rival = all_rivals.filter(rival => rival.weighing == weighing).map(each => each.disagreement)
    shown.push(as_member.max() else as_rival.max() else best.disagreement(weighing))
  }

  shown
}
