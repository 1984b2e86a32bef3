// Finds the *rivals* of the faults that a search found. Some faults of an explanation are put back,
// and other weighings are set aside in their place. There are two kinds:
//
// - A *lone rival* is a weighing that's over the threshold, and would clear one fault.
// - A *rival series* takes the place of another series' K faults, and leaves fewer than K/2 of the
//   kept readings over the threshold.
import ./partial_search { budget_for, mildest_in_each_series }
import ./quick_test { QuickTest }
import ./scores { Score, are_over, has_score, largest, weighings_of }
import ./search { Search, all_are_over, is_found }
import ./threshold { Threshold, exceeds }
import ./trial { Trial }

// Each group has some faults, which can stand in for each other or are of one series, and their
// rivals.
pub fn group_rivals(start: Trial, found: Search, threshold: Threshold) -> List<List<Score>> {
  proved require all_are_over(found.explanations, threshold)
  claim if succeeds {
    every group in result { are_over(group, threshold) }
  }

  claim if succeeds {
    every explanation in found.explanations {
      every fault in explanation.faults {
        any group in result { has_score(group, fault.weighing) }
      }
    }
  }

  // Lone rivals are sought for every fault that's due.
  claim if succeeds {
    every index, explanation in found.explanations {
      every fault in explanation.faults {
        if is_due(start, found, index, fault) { had_rivals_sought(fault) }
      }
    }
  }

  // Every rival that's found is passed on.
  claim if succeeds {
    every with_rivals(_, _, _) returned rivals {
      any group in result { identical(group, rivals) }
    }
  }

  claim if succeeds {
    every series_groups(_, _, _) returned of_series {
      every rivals in of_series {
        any group in result { identical(group, rivals) }
      }
    }
  }

  each_alone(found) + lone_groups(start, found, threshold) + series_groups(start, found, threshold)
}

fn each_alone(found: Search) -> List<List<Score>> {
  largest(found.explanations.flat_map(each => each.faults)).values().map(fault => [fault])
}

// Some faults that are put back together, and their explanation's position in the search.
type Pick { explanation: Size, faults: List<Score> }

spec fn are_found(found: Search, faults: [Score]) -> Bool {
  every fault in faults { is_found(found, fault) }
}

// Lists each pick's faults under the other faults of its explanation, which stay set aside while
// its rivals are sought. Explanations that differ in just their picks then share a fit.
fn faults_by_others(found: Search, picks: [Pick]) -> Map<List<Size>, List<List<Score>>> {
  proved require every pick in picks { are_found(found, pick.faults) }
  claim every _, choices in result {
    every faults in choices { are_found(found, faults) }
  }

  claim every pick in picks {
    any _, choices in result {
      any faults in choices { identical(faults, pick.faults) }
    }
  }

  var by_others = Map<List<Size>, List<List<Score>>>()
  for pick in picks {
    picked = Set.of(weighings_of(pick.faults))
    others = weighings_of(found.explanations[pick.explanation].faults)
      .filter(other => not picked.has(other))
    by_others.get_or_insert(others.sorted(), []).push(pick.faults)
  }

  by_others
}

// Lone rivals

// Each group has some faults that can stand in for each other, and their lone rivals.
fn lone_groups(start: Trial, found: Search, threshold: Threshold) -> List<List<Score>> {
  proved require all_are_over(found.explanations, threshold)
  claim if succeeds {
    every group in result { are_over(group, threshold) }
  }

  claim if succeeds {
    every with_rivals(_, _, _) returned rivals {
      any group in result { identical(group, rivals) }
    }
  }

  claim if succeeds {
    every index, explanation in found.explanations {
      every fault in explanation.faults {
        if is_due(start, found, index, fault) { had_rivals_sought(fault) }
      }
    }
  }

  var groups = List<List<Score>>()
  by_others = faults_by_others(found, pick_single_faults(start, found))
  for others, choices in by_others {
    invariant every key, listed in by_others {
      if not _rest.has(key) {
        every faults in listed {
          every fault in faults { had_rivals_sought(fault) }
        }
      }
    }

    groups.push(with_rivals(start.without(others), choices.flat_map(faults => faults), threshold))
  }

  groups
}

// Is this fault of this explanation one whose lone rivals have to be sought? A search that stops
// short can have hundreds of faults, and each costs a large fit. So there, it's only the mildest of
// each series, and a fault of the first explanation only in that one.
spec fn is_due(start: Trial, found: Search, index: Int, fault: Score) -> Bool {
  first = found.explanations.first() else return false
  explanation = found.explanations.get(index) else return false
  found.is_complete
    or ((index == 0 or not has_score(first.faults, fault.weighing))
      and mildest_in_each_series(start.series, explanation.faults).has(fault.weighing))
}

spec fn had_rivals_sought(fault: Score) -> Bool {
  any with_rivals(_, faults, _) returned _ { has_score(faults, fault.weighing) }
}

spec fn is_picked(picks: [Pick], fault: Score) -> Bool {
  any pick in picks { has_score(pick.faults, fault.weighing) }
}

fn pick_single_faults(start: Trial, found: Search) -> List<Pick> {
  claim every pick in result { are_found(found, pick.faults) }
  claim every index, explanation in found.explanations {
    every fault in explanation.faults {
      if is_due(start, found, index, fault) { is_picked(result, fault) }
    }
  }

  first = weighings_of(found.explanations[0].faults)
  var picks = List<Pick>()
  for index, explanation in found.explanations {
    mildest = mildest_in_each_series(start.series, explanation.faults)
    for fault in explanation.faults {
      is_new = index == 0 or not first.has(fault.weighing)
      if found.is_complete or (is_new and mildest.has(fault.weighing)) {
        picks.push(Pick { explanation: index, faults: [fault] })
      }
    }
  }

  picks
}

// Returns some faults that the trial has put back, and the lone rivals of any of them.
pub fn with_rivals(restored: Trial, faults: [Score], threshold: Threshold) -> List<Score> {
  claim if succeeds {
    every fault in faults { has_score(result, fault.weighing) }
  }

  claim if succeeds and are_over(faults, threshold) { are_over(result, threshold) }

  known = weighings_of(faults)
  others = QuickTest(restored, threshold)
    .might_clear_any(known)
    .filter(candidate => not known.has(candidate.weighing))

  // Trying a fault finds its twins, even one that rounding leaves just under the threshold. Only a
  // search gives several faults, and it has tried them all already.
  var suspects = copy faults
  restored.try_each(copy faults.first_items(1) + others, (twins, rest) => {
    if faults.any(fault => is_cleared(rest, fault, threshold)) {
      suspects.extend(twins.filter(twin => not known.has(twin.weighing)))
    }
  })

  suspects
}

fn is_cleared(trial: Trial, fault: Score, threshold: Threshold) -> Bool {
  not (trial.disagreement(fault.weighing) is some(left) and exceeds(left, threshold))
}

// Rival series

// Each group has one series' faults in some explanation, and the readings of their rival series
// that are over the threshold and aren't in that explanation.
fn series_groups(start: Trial, found: Search, threshold: Threshold) -> List<List<Score>> {
  proved require all_are_over(found.explanations, threshold)
  claim if succeeds {
    every group in result { are_over(group, threshold) }
  }

  var groups = List<List<Score>>()
  if not start.series.has_repeats() { return groups }

  for others, choices in faults_by_others(found, pick_series(start, found)) {
    invariant every group in groups { are_over(group, threshold) }

    restored = start.without(others)
    fault_count = choices[0].size  // The explanations are all of one size.

    // A full search has already tried each weighing in place of each fault.
    candidates = restored.kept_by_series()
      .filter(series => not found.is_complete or fault_count > 1 or series.size > 1)
    rivals = rival_readings(restored, candidates, fault_count, threshold)
    for faults in choices {
      invariant every group in groups { are_over(group, threshold) }

      prove are_found(found, faults) and are_over(faults, threshold)
      own = start.series.of(faults[0].weighing)
      named = rivals.filter(rival => start.series.of(rival.weighing) != own)
      if not named.is_empty() { groups.push(faults + named) }
    }
  }

  groups
}

// A search that stops short can find about as many explanations as faults, and a large plant can't
// afford a fit for each pair. So there, a series' only fault is picked just once.
fn pick_series(start: Trial, found: Search) -> List<Pick> {
  claim every pick in result { are_found(found, pick.faults) }

  retries = found.is_complete or budget_for(start.series).retries_single_faults
  var picks = List<Pick>(), picked_singly = Set<Size>()
  for index, explanation in found.explanations {
    for _, faults in start.series.group(explanation.faults) {
      if retries or faults.size > 1 or picked_singly.add(faults[0].weighing) {
        picks.push(Pick { explanation: index, faults })
      }
    }
  }

  picks
}

fn rival_readings(
  restored: Trial,
  candidates: [List<Size>],
  fault_count: Size,
  threshold: Threshold,
) -> List<Score> {
  claim if succeeds { are_over(result, threshold) }

  quick_test = QuickTest(restored, threshold)
  limit = fault_count.ceil_div(2)
  var rivals = List<Score>()
  for series in candidates {
    if not quick_test.might_leave_fewer(restored, series, than: limit) { continue }
    rest = restored.without(series)
    if rest.kept.count(score => exceeds(score.disagreement, threshold)) < limit {
      readings = rest.faults.last_items(series.size)
      rivals.extend(readings.filter(score => exceeds(score.disagreement, threshold)))
    }
  }

  rivals
}
