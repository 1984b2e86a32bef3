// Compares a number of standard deviations with a limit, which may be the user's or a fixed one.

// A number of standard deviations.
pub type Threshold = F64 where it > 0.0, "must be above 0"

// Rounding mustn't decide a case that's exactly on the threshold, so this leaves a margin.
pub fn exceeds(deviations: F64, threshold: Threshold) -> Bool {
  deviations > threshold and not deviations.is_near(threshold, 1e-9 * max(threshold, 1.0))
}
