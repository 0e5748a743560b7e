// Positions and headings that carry their covariance through composition, inversion and fusion.

pub module

must not panic

import ./src/covariance
import ./src/ellipses
import ./src/headings
import ./src/move2
import ./src/move3
import ./src/networks
import ./src/points
import ./src/problem
import ./src/rotation
import ./src/sigmas

pub type Covariance<n> = covariance.Covariance<n>
pub type Dimensions = sigmas.Dimensions
pub type Ellipse = ellipses.Ellipse
pub type Ellipsoid = ellipses.Ellipsoid
pub type Heading = headings.Heading
pub type Move2 = move2.Move2
pub type Move3 = move3.Move3
pub type Network2 = networks.Network2
pub type Network3 = networks.Network3
pub type Point2 = points.Point2
pub type Point3 = points.Point3
pub type Problem = problem.Problem
pub type Rotation = rotation.Rotation
pub type Suspect = problem.Suspect

// Turns a probability into a threshold for fusion, or a size for an ellipse. The familiar figures
// are for one dimension: 3 sigmas holds 99.7% of errors on a line, but only 83% of a Move3's.
pub fn sigmas_for(probability: F64, dimensions: Dimensions) -> F64 fails Problem {
  claim if 0.0 < probability < 1.0 {
    succeeds and 0.0 <= result <= F64.max_value()
  } else {
    fails :bad_probability
  }

  sigmas.quantile(probability, dimensions)
}
