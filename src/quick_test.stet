// A quick test of whether setting one weighing or series aside could bring another weighing within
// the threshold, which saves a new fit for most of them. It only ever rules one out, and a fit
// decides on the others.
import ./fit { Direction }
import ./scores { Score, are_over }
import ./threshold { Threshold, exceeds }
import ./trial { Trial }

// A fit keeps about six digits at worst, so it's off by less than this fraction of √chi-square.
const rounding = 1e-5

type Accused { score: Score, direction: Direction }

pub type QuickTest {
  // The weighings that are over the threshold. The worst is first, as it's the hardest to clear.
  accused: List<Accused>,
  pub readonly threshold: Threshold,
  slack: F64,
}
  claim every each in @accused { each.score.disagreement > @threshold }

pub fn QuickTest.new(trial: Trial, threshold: Threshold) -> QuickTest {
  claim if succeeds { identical(result.threshold, threshold) }

  QuickTest {
    accused: trial.kept
      .filter(score => exceeds(score.disagreement, threshold))
      .sorted_by(score => -score.disagreement)
      .map(score => Accused { score, direction: trial.fit.direction(score.weighing) }),
    threshold,
    slack: rounding * trial.fit.chi_square().sqrt(),
  }
}

// Returns the weighings that are over the threshold, and might make all the others agree.
pub fn QuickTest.might_clear_all(self) -> List<Score> {
  claim are_over(result, @threshold)

  @accused
    .filter(rival => @accused.all(accused => @might_clear(rival, accused)))
    .map(rival => rival.score)
}

// Returns the weighings that are over the threshold, and might make one of these agree.
pub fn QuickTest.might_clear_any(self, weighings: [Size]) -> List<Score> {
  claim are_over(result, @threshold)

  targets = @accused.filter(accused => weighings.has(accused.score.weighing))
  @accused
    .filter(rival => targets.any(accused => @might_clear(rival, accused)))
    .map(rival => rival.score)
}

// Takes some of one series' weighings, from the trial that the test was made for. If they were set
// aside, might one of them be over the threshold, and fewer than this many of the others?
pub fn QuickTest.might_leave_fewer(self, trial: Trial, weighings: [Size], than: Int) -> Bool {
  if weighings is [alone] and not @accused.any(each => each.score.weighing == alone) {
    return false
  }

  joint = trial.fit.joint(weighings) else return false
  if joint.worst_set_aside + @slack <= @threshold { return false }

  left_out = Set.of(weighings)
  var count = 0
  for accused in @accused {
    if left_out.has(accused.score.weighing) { continue }
    if not @might_be_cleared(accused, joint.direction, joint.disagreement) { count += 1 }
    if count >= than { return false }
  }

  true
}

fn QuickTest.might_clear(self, rival: Accused, accused: Accused) -> Bool {
  @might_be_cleared(accused, rival.direction, rival.score.disagreement)
}

// With the rival set aside, the accused would disagree by |left| / √(1 - correlation²). That root
// can be all rounding, but it's at most 1, so leaving it out errs on the safe side.
fn QuickTest.might_be_cleared(
  self,
  accused: Accused,
  rival: Direction,
  its_disagreement: F64,
) -> Bool {
  left = accused.score.disagreement - rival.correlation(accused.direction) * its_disagreement
  not exceeds(left.abs() - @slack, @threshold)
}
