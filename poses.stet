// Positions and headings that carry their covariance through composition, inversion and fusion.

pub module

must not panic

import ./src/covariance
import ./src/problem

pub type Covariance<n> = covariance.Covariance<n>
pub type Problem = problem.Problem
