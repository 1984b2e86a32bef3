// Put back one series' K faults, and set aside all of another series. If fewer than K/2 of the kept
// readings are then over the threshold, the other is a *rival series*.
import ./partial_search
import ./scores { Score, are_over, weighings_of }
import ./quick_test { QuickTest }
import ./search { Search, all_are_over, is_found }
import ./threshold { Threshold, exceeds }
import ./trial { Trial }

// Each group has one series' faults in some explanation, and the readings of their rival series
// that are over the threshold and aren't in that explanation.
pub fn find(start: Trial, found: Search, threshold: Threshold) -> List<List<Score>> {
  proved require all_are_over(found.explanations, threshold)
  claim if succeeds {
    every group in result { are_over(group, threshold) }
  }

  var groups = List<List<Score>>()
  if not start.series.has_repeats() { return groups }

  for others, choices in series_faults_by_others(start, found) {
    restored = start.without(others)
    fault_count = choices[0].size  // The explanations are all of one size.

    // A full search has already tried each weighing in place of each fault.
    candidates = restored.kept_by_series()
      .filter(series => not found.is_complete or fault_count > 1 or series.size > 1)
    rivals = rival_readings(restored, candidates, fault_count, threshold)
    for faults in choices {
      own = start.series.of(faults[0].weighing)
      named = rivals.filter(rival => start.series.of(rival.weighing) != own)
      if not named.is_empty() { groups.push(faults + named) }
    }
  }

  groups
}

// Lists each series' faults under the other faults of their explanation, so that explanations which
// differ in just one series share their fits. An incomplete search can find about as many
// explanations as faults, and a large plant can't afford a fit for each pair. So there, a series'
// only fault is just listed for the first explanation that has it.
fn series_faults_by_others(start: Trial, found: Search) -> Map<List<Size>, List<List<Score>>> {
  claim every _, choices in result {
    every faults in choices {
      every fault in faults { is_found(found, fault) }
    }
  }

  rechecks = found.is_complete or partial_search.budget_for(start.series).retries_lone_faults
  var by_others = Map<List<Size>, List<List<Score>>>(), seen_alone = Set<Size>()
  for explanation in found.explanations {
    for series in Set.of(explanation.faults.map(fault => start.series.of(fault.weighing))) {
      faults = explanation.faults.filter(fault => start.series.of(fault.weighing) == series)
      if not rechecks and faults.size == 1 {
        if seen_alone.has(faults[0].weighing) { continue }
        seen_alone.add(faults[0].weighing)
      }

      others = weighings_of(explanation.faults).filter(other => start.series.of(other) != series)
      by_others.get_or_insert(others.sorted(), []).push(faults)
    }
  }

  by_others
}

fn rival_readings(
  restored: Trial,
  candidates: [List<Size>],
  fault_count: Size,
  threshold: Threshold,
) -> List<Score> {
  claim if succeeds { are_over(result, threshold) }

  quick_test = QuickTest(restored, threshold)
  limit = fault_count.ceil_div(2)
  var rivals = List<Score>()
  for series in candidates {
    if not quick_test.might_leave_fewer(restored, series, than: limit) { continue }
    rest = restored.without(series)
    if rest.kept.count(score => exceeds(score.disagreement, threshold)) < limit {
      readings = rest.faults.last_items(series.size)
      rivals.extend(readings.filter(score => exceeds(score.disagreement, threshold)))
    }
  }

  rivals
}
