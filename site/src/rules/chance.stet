// Tells a habit from what wobble alone would do by chance.

// A lilt or a change of tempo is only reported if it's this many standard errors from nothing.
pub const standard_errors = 3.0

// A lilt of fewer milliseconds than this is too small to hear.
const faintest_lilt = 8.0

// Whether a lean is real, if wobble alone would give it a standard error of `doubt`.
pub fn stands_out(lean: F64, doubt: F64) -> Bool {
  lean.abs() >= max(faintest_lilt, standard_errors * doubt)
}

// A first estimate of the wobble, before the drift is known. It goes by the steps between
// neighbors, so that a tempo that bends slowly adds next to nothing.
pub fn unevenness(leftovers: [F64], groups: Int) -> F64 {
  var squares = 0.0
  for i in 1..leftovers.size { squares += (leftovers[i] - leftovers[i - 1]).powi(2) }

  // A step has the variance of two taps, and fitting each group has used up about one step.
  (squares / F64(2 * (leftovers.size - 1 - groups))).sqrt()
}
