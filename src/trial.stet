// A fit with some weighings set aside as faults.
import ./fit { Fit }
import ./plant { Weighing }
import ./scores { Score, weighings_of }
import ./series { SeriesList }
import ./structure { Check, any_checks, are_separate }
import ./threshold { Threshold, exceeds }

pub type Trial {
  // Trials are copied often, and all share these.
  pub readonly weighings: Frozen<List<Weighing>>,
  all_checks: Frozen<List<Check>>,
  pub readonly series: Frozen<SeriesList>,

  // The checks among the weighings that are kept, and one that ties each fault to those.
  checks: List<Check>,
  ties: List<Check> = [],

  // The kept weighings that something still checks, and the faults. Each is scored against the
  // weighings that are kept.
  pub readonly kept: List<Score> = [],
  pub readonly faults: List<Score> = [],

  // The fit of the weighings that are kept.
  pub readonly fit: Frozen<Fit>,
}
  // A weighing that's set aside is in none of the checks that are left.
  claim every tie in @ties { not any_checks(@checks, tie.weighing) }
  claim are_separate(@all_checks) and are_separate(@checks)

// There's a score for each weighing that's been set aside.
pub spec fn Trial.is_scored(self) -> Bool { weighings_of(@faults) == @set_aside_weighings() }

spec fn Trial.set_aside_weighings(self) -> [Size] { @ties.map(tie => tie.weighing) }

pub fn Trial.new(weighings: [Weighing], checks: [Check]) -> Trial {
  proved require are_separate(checks)
  claim if succeeds { result.faults.is_empty() and result.is_scored() }

  var trial = Trial {
    weighings: Frozen.of(copy weighings),
    all_checks: Frozen.of(copy checks),
    series: Frozen.of(SeriesList(weighings)),
    checks,
    fit: Frozen.of(Fit(weighings, checks)),
  }

  trial.score()
  trial
}

// Sets aside some of the weighings in `kept`.
pub fn Trial.set_aside(edit self, weighings: [Size]) {
  @set_aside_in_checks(weighings)
  @refit()
}

// Returns the trial with some more weighings set aside.
pub fn Trial.without(self, weighings: [Size]) -> Trial {
  claim if succeeds and @is_scored() {
    result.is_scored() and weighings_of(result.faults) == weighings_of(@faults) + weighings
  }

  var trial = copy self
  trial.set_aside_in_checks(weighings)
  if not weighings.is_empty() { trial.refit() }
  trial
}

// Tries setting aside each candidate, and passes on what's left. *Twins* are weighings that are
// only ever checked together, so no readings could tell them apart. Setting aside any one of them
// leaves the same fit, so they're tried as one. Their disagreements are equal, and they share the
// candidate's so that rounding can't part them.
pub fn Trial.try_each(self, candidates: [Score], visit: fn([Score], Trial)) {
  var tried = Set<Size>()
  for candidate in candidates {
    if tried.has(candidate.weighing) { continue }
    rest = @without([candidate.weighing])
    twins = @twins_of(candidate, rest)
    for twin in twins { tried.add(twin.weighing) }
    visit(twins, rest)
  }
}

fn Trial.twins_of(self, candidate: Score, rest: Trial) -> List<Score> {
  claim every twin in result { identical(twin.disagreement, candidate.disagreement) }

  @kept.filter_map(score => candidate.shared_with(score.weighing, rest.fit))
}

pub fn Trial.put_back(edit self, faults: [Size]) {
  restored = Set.of(faults)
  others = replace(edit @ties, []).map(tie => tie.weighing).filter(other => not restored.has(other))
  @checks = copy @all_checks
  @set_aside_in_checks(others)
  @refit()
}

// Returns a kept weighing's disagreement, or none if nothing checks it any more.
pub fn Trial.disagreement(self, weighing: Size) -> F64? {
  @kept.first_where(score => score.weighing == weighing)?.disagreement
}

// Returns the weighings in `kept`, for each series that has any.
pub fn Trial.kept_by_series(self) -> List<List<Size>> {
  @series.group(@kept).map((_, scores) => weighings_of(scores))
}

pub fn Trial.agrees(self, threshold: Threshold) -> Bool {
  not @kept.any(score => exceeds(score.disagreement, threshold))
}

// This leaves the fit and the scores out of date.
fn Trial.set_aside_in_checks(edit self, weighings: [Size]) {
  claim @set_aside_weighings() == (old self).set_aside_weighings() + weighings

  redundant = structure.set_aside_redundant(edit @checks, weighings)
  var added = Map.of(redundant, check => (check.weighing, check.equation))
  for weighing in weighings {
    if added.has(weighing) { continue }
    equation = structure.set_aside(edit @checks, weighing)
      else panic("only a weighing that's checked is set aside")
    for edit tie in @ties { tie.equation.eliminate(weighing, using: equation) }
    for _, edit tie in added { tie.eliminate(weighing, using: equation) }
    added[weighing] = equation
  }

  @ties.append(weighings.map(weighing => Check { weighing, equation: added[weighing] }))
}

fn Trial.refit(edit self) {
  claim if succeeds { @is_scored() and identical(@ties, old @ties) }

  @fit = Frozen.of(Fit(@weighings, @checks))
  @score()
}

fn Trial.score(edit self) {
  claim if succeeds { @is_scored() and identical(@ties, old @ties) }

  @kept.clear()
  for weighing in 0..@weighings.size {
    if Score.of_kept(@fit, weighing) is some(score) { @kept.push(score) }
  }

  @faults = @ties.map(tie => Score.of_set_aside(@fit, tie))
}
