// Positions and headings that carry their covariance through composition, inversion and fusion.

pub module

must not panic

import ./src/covariance
import ./src/move2
import ./src/problem
import ./src/headings

pub type Heading = headings.Heading

pub type Covariance<n> = covariance.Covariance<n>
pub type Move2 = move2.Move2
pub type Problem = problem.Problem
