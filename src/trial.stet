// A fit with some weighings set aside as faults, and the search for a set of them that explains the
// data.
import ./fit { Fit }
import ./plant { Weighing }
import ./scores { Score, are_over, weighings_of }
import ./series { SeriesList }
import ./structure { Check }
import ./threshold { Threshold, exceeds }

// A series with more faults than this is handled in bulk. No full search has so many.
const many_faults = 16

pub type Trial {
  // Trials are copied often, and all share these.
  pub readonly weighings: Frozen<List<Weighing>>,
  all_checks: Frozen<List<Check>>,
  pub readonly series: Frozen<SeriesList>,

  // The checks among the weighings that are kept, and one that ties each fault to those.
  checks: List<Check>,
  ties: List<Check> = [],

  // The kept weighings that something still checks, and the faults. Each is scored against the
  // weighings that are kept.
  pub readonly kept: List<Score> = [],
  pub readonly faults: List<Score> = [],

  // The fit of the weighings that are kept.
  pub readonly fit: Frozen<Fit>,
}

// There's a score for each weighing that's been set aside.
pub spec fn Trial.is_scored(self) -> Bool { weighings_of(@faults) == @set_aside_weighings() }

spec fn Trial.set_aside_weighings(self) -> [Size] { @ties.map(tie => tie.weighing) }

pub fn Trial.new(weighings: [Weighing], checks: [Check]) -> Trial {
  claim if succeeds { result.faults.is_empty() and result.is_scored() }

  var trial = Trial {
    weighings: Frozen.of(copy weighings),
    all_checks: Frozen.of(copy checks),
    series: Frozen.of(SeriesList(weighings)),
    checks,
    fit: Frozen.of(Fit(weighings, checks)),
  }

  trial.score()
  trial
}

// Sets aside some of the weighings in `kept`.
fn Trial.set_aside(edit self, weighings: [Size]) {
  @set_aside_in_checks(weighings)
  @refit()
}

// Returns the trial with some more weighings set aside.
pub fn Trial.without(self, weighings: [Size]) -> Trial {
  claim if succeeds and @is_scored() {
    result.is_scored() and weighings_of(result.faults) == weighings_of(@faults) + weighings
  }

  var trial = copy self
  trial.set_aside_in_checks(weighings)
  if not weighings.is_empty() { trial.refit() }
  trial
}

// Tries setting aside each candidate, and passes on what's left. *Twins* are weighings that are
// only ever checked together, so no readings could tell them apart. Setting aside any one of them
// leaves the same fit, so they're tried as one. Their disagreements are equal, and they share the
// candidate's so that rounding can't part them.
pub fn Trial.try_each(self, candidates: [Score], visit: fn([Score], Trial)) {
  var tried = Set<Size>()
  for candidate in candidates {
    if tried.has(candidate.weighing) { continue }
    rest = @without([candidate.weighing])
    twins = @twins_of(candidate, rest)
    for twin in twins { tried.add(twin.weighing) }
    visit(twins, rest)
  }
}

fn Trial.twins_of(self, candidate: Score, rest: Trial) -> List<Score> {
  claim every twin in result { identical(twin.disagreement, candidate.disagreement) }

  @kept.filter_map(score => candidate.shared_with(score.weighing, rest.fit))
}

pub fn Trial.put_back(edit self, faults: [Size]) {
  restored = Set.of(faults)
  others = replace(edit @ties, []).map(tie => tie.weighing).filter(other => not restored.has(other))
  @checks = copy @all_checks
  @set_aside_in_checks(others)
  @refit()
}

// Returns a kept weighing's disagreement, or none if nothing checks it any more.
pub fn Trial.disagreement(self, weighing: Size) -> F64? {
  @kept.first_where(score => score.weighing == weighing)?.disagreement
}

// Returns the weighings in `kept`, for each series that has any.
pub fn Trial.kept_by_series(self) -> List<List<Size>> {
  weighings_of(@kept).group_by(weighing => @series.of(weighing)).values()
}

pub fn Trial.outvoted(self, threshold: Threshold) -> List<Size> {
  @series.outvoted(@weighings, threshold)
}

pub fn Trial.agrees(self, threshold: Threshold) -> Bool {
  not @kept.any(score => exceeds(score.disagreement, threshold))
}

// One bad reading also makes its sound neighbors disagree. So this sets aside only the worst, and
// tests the rest again, until they agree. A sound scale among several faulty ones can look worst
// at first, so a fault that has come to agree is put back. A trusted weighing is never set aside,
// and may be left disagreeing.
pub fn Trial.settle(edit self, threshold: Threshold, trusted: [Size] = []) {
  claim if succeeds { are_over(@faults, threshold) }

  var tried = Set<List<Size>>(), spared = copy trusted, in_bulk = true
  loop {
    accused = @kept.filter(score => {
      exceeds(score.disagreement, threshold) and not spared.has(score.weighing)
    })

    if accused.max_by(score => score.disagreement) is some(worst) {
      // Taking only the worse half leaves a reading to check them against.
      batch = @batch_for(worst, accused, in_bulk).sorted_by(score => -score.disagreement)
      @set_aside(weighings_of(batch.first_items(batch.size.ceil_div(2))))
      continue
    }

    cleared = @faults.filter(score => not exceeds(score.disagreement, threshold))
    mildest = cleared.min_by(score => score.disagreement) else return

    // Each single step lowers chi-square plus the threshold squared for each fault. So without
    // batches, the search can only come back to the same faults through rounding at the threshold.
    // The weighing then gets the benefit of the doubt, and is kept for good.
    faults = weighings_of(@faults).sorted()
    if tried.has(faults) and in_bulk {
      in_bulk = false
      tried.clear()
    }

    if tried.has(faults) { spared.push(mildest.weighing) }
    tried.add(faults)
    @put_back(weighings_of(@batch_for(mildest, cleared, in_bulk)))
  }
}

// A fit for each of a bad scale's readings would take minutes in a long log. So once a series has
// many faults, the next weighing brings the others of its series that are in the same position.
fn Trial.batch_for(self, next: Score, alike: [Score], in_bulk: Bool) -> List<Score> {
  series = @series.of(next.weighing)
  fault_count = @faults.count(fault => @series.of(fault.weighing) == series)
  if not in_bulk or fault_count <= many_faults { return [next] }
  alike.filter(score => @series.of(score.weighing) == series)
}

// Returns the faults that are worth trying to clear one at a time. One reading hardly moves a
// series that's long enough to have many, so it could only clear the mildest.
pub fn Trial.mildest_in_each_series(self, faults: [Score]) -> Set<Size> {
  var mildest = Set<Size>()
  for _, of_series in faults.group_by(fault => @series.of(fault.weighing)) {
    in_order = of_series.sorted_by(fault => fault.disagreement)
    mildest.extend(weighings_of(in_order.first_items(many_faults)))
  }

  mildest
}

// This leaves the fit and the scores out of date.
fn Trial.set_aside_in_checks(edit self, weighings: [Size]) {
  claim @set_aside_weighings() == (old self).set_aside_weighings() + weighings

  redundant = structure.set_aside_redundant(edit @checks, weighings)
  var added = Map.of(redundant, check => (check.weighing, check.equation))
  for weighing in weighings {
    if added.has(weighing) { continue }
    equation = structure.set_aside(edit @checks, weighing)
      else panic("only a weighing that's checked is set aside")
    for edit tie in @ties { tie.equation.eliminate(weighing, using: equation) }
    for _, edit tie in added { tie.eliminate(weighing, using: equation) }
    added[weighing] = equation
  }

  @ties.append(weighings.map(weighing => Check { weighing, equation: added[weighing] }))
}

fn Trial.refit(edit self) {
  claim if succeeds { @is_scored() and identical(@ties, old @ties) }

  @fit = Frozen.of(Fit(@weighings, @checks))
  @score()
}

fn Trial.score(edit self) {
  claim if succeeds { @is_scored() and identical(@ties, old @ties) }

  @kept.clear()
  for weighing in 0..@weighings.size {
    if Score.of_kept(@fit, weighing) is some(score) { @kept.push(score) }
  }

  @faults = @ties.map(tie => Score.of_set_aside(@fit, tie))
}
