// A weighing and its disagreement. Only this module can pair them, and only from a fit, so that a
// number can't end up beside the wrong weighing on its way to the report.
import ./fit { Fit }
import ./structure { Check }

pub type Score {
  pub readonly weighing: Size,
  pub readonly disagreement: F64,
  basis: ProofOnly<Basis>,
}
  // A fit gave this number for this weighing, or for a twin of it.
  claim is_measured(@weighing, @disagreement, @basis)

// How a disagreement was found.
spec type Basis =
  | kept(Fit)
  | set_aside(Fit, tie: Check)
  | twin(other: Size, Basis, without_other: Fit)

spec fn is_measured(weighing: Size, disagreement: F64, basis: Basis) -> Bool {
  match basis {
    :kept(fit) => fit.disagreement(weighing) returns some(found) and identical(found, disagreement)
    :set_aside(fit, tie) => tie.weighing == weighing
      and fit.disagreement_of_set_aside(tie) returns found
      and identical(found, disagreement)
    :twin(other, its_basis, without_other) => is_measured(other, disagreement, its_basis)
      and without_other.disagreement(weighing) returns none
  }
}

// Scores a weighing that the fit uses, unless nothing checks it.
pub fn Score.of_kept(fit: Fit, weighing: Size) -> Score? {
  claim if succeeds {
    if result is some(score) { score.weighing == weighing }
  }

  disagreement = try fit.disagreement(weighing)
  Score { weighing, disagreement, basis: proof_only(:kept(fit)) }
}

// Scores a weighing that's been set aside, from the check that ties it to those that the fit uses.
pub fn Score.of_set_aside(fit: Fit, tie: Check) -> Score {
  claim if succeeds { result.weighing == tie.weighing }

  disagreement = fit.disagreement_of_set_aside(tie)
  Score { weighing: tie.weighing, disagreement, basis: proof_only(:set_aside(fit, tie)) }
}

// Gives this disagreement to another weighing, if setting this one aside has left it unchecked.
pub fn Score.shared_with(self, twin: Size, without_this: Fit) -> Score? {
  claim if result is some(shared) {
    shared.weighing == twin and identical(shared.disagreement, @disagreement)
  }

  if without_this.is_checked(twin) { return none }
  spec basis = Basis.twin(@weighing, @basis, without_this)
  Score { weighing: twin, disagreement: @disagreement, basis: proof_only(basis) }
}

pub spec fn are_over(scores: [Score], threshold: F64) -> Bool {
  every score in scores { score.disagreement > threshold }
}

pub spec fn has_score(scores: [Score], weighing: Size) -> Bool {
  any score in scores { score.weighing == weighing }
}

pub fn weighings_of(scores: [Score]) -> List<Size> { scores.map(score => score.weighing) }

// Returns each weighing's largest score.
pub fn largest(scores: [Score]) -> Map<Size, Score> {
  claim every score in scores { result.has(score.weighing) }
  claim every weighing, shown in result {
    shown.weighing == weighing and any score in scores { identical(score, shown) }
  }

  var by_weighing = Map<Size, Score>()
  for score in scores {
    edit so_far = by_weighing.get_or_insert(score.weighing, score)
    if score.disagreement > so_far.disagreement { so_far = score }
  }

  by_weighing
}
