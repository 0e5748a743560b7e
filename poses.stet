// Positions and headings that carry their covariance through composition, inversion and fusion.

pub module

must not panic

import ./src/covariance
import ./src/headings
import ./src/move2
import ./src/move3
import ./src/points
import ./src/problem
import ./src/rotation

pub type Covariance<n> = covariance.Covariance<n>
pub type Heading = headings.Heading
pub type Move2 = move2.Move2
pub type Move3 = move3.Move3
pub type Point2 = points.Point2
pub type Point3 = points.Point3
pub type Problem = problem.Problem
pub type Rotation = rotation.Rotation
