// This file is only here for its proofs, and users can't import it. A generic function is proved
// just at the sizes that something calls it with, so this calls it with each that users need.

must not panic

import ./poses { Covariance, Problem }

pub fn build_each_size(two: [[F64; 2]; 2], three: [[F64; 3]; 3], six: [[F64; 6]; 6]) fails Problem {
  _ = Covariance.from_deviations(Covariance(two).deviations())
  _ = Covariance.from_deviations(Covariance(three).deviations())
  _ = Covariance.from_deviations(Covariance(six).deviations())
}
