// Every reason for which the package refuses a call.

pub type Problem =
  | not_finite                 // A number that was given is NaN or infinite.
  | negative_spread(row: Int)  // A variance or a standard deviation is below zero.
  | not_symmetric(row: Int, column: Int)
  | impossible_correlation  // The table isn't positive semidefinite.
  | zero_length             // An axis or a quaternion is all zeros.
  | wrong_frame(expected: Text, found: Text)
  | bad_fraction     // It isn't from 0 to 1.
  | bad_sigmas       // A number of standard deviations is negative, NaN or infinite.
  | bad_probability  // It isn't above 0 and below 1.
  | disagreement(sigmas: F64, max_sigmas: F64)
  | unknown_angle  // It would swing the answer's position further than that position's error.
  | overflow  // The inputs are valid, but the answer is too large for an F64.
  | not_joined(first: Text, second: Text)  // No path of a network's moves joins these frames.
  | no_best_fit  // The search for a network's best fit didn't settle.
  | failed_checks(suspects: List<Suspect>, max_sigmas: F64)  // The worst comes first.
  | no_heading  // A move's x axis points straight up or down, so it has no top view.

// A move whose check is over the threshold. `index` is its place in the list, counting from 0.
pub data Suspect { index: Int, from: Text, to: Text, sigmas: F64 }

pub Problem is Shown {
  fn text(self) -> Text {
    match self {
      :not_finite => "a number is NaN or infinite"
      :negative_spread(row) => "the variance or standard deviation in row {row} is negative"
      :not_symmetric(row, column) =>
        "the covariance differs at [{row}][{column}] and [{column}][{row}]"
      :impossible_correlation => "no errors could vary together as the covariance says"
      :zero_length => "a rotation's axis or quaternion has no length"
      :wrong_frame(expected, found) => "expected the frame \"{expected}\", but found \"{found}\""
      :bad_fraction => "a fraction of the way has to be from 0 to 1"
      :bad_sigmas => "a number of standard deviations has to be finite, and at least 0"
      :bad_probability => "a probability has to be above 0 and below 1"
      :disagreement(sigmas, max_sigmas) =>
        "the estimates are {sigmas} standard deviations apart, and the limit is {max_sigmas}"
      :unknown_angle =>
        "an unknown angle would swing the position further than its error, so find the angle "
          + "first, by fusing with an estimate that knows it"
      :overflow => "the answer is too large for a float"
      :not_joined(first, second) => "no moves join the frames \"{first}\" and \"{second}\""
      :no_best_fit => "no best fit was found, so look for a move that's far wrong"
      :failed_checks(suspects, max_sigmas) => {
        var text = "some checks are over the limit of {max_sigmas} standard deviations"
        for Suspect { index, from, to, sigmas } in suspects {
          text.add("; move {index}, from \"{from}\" to \"{to}\", is at {sigmas}")
        }

        text
      }
      :no_heading => "the x axis points straight up or down, so it has no heading from above"
    }
  }
}
