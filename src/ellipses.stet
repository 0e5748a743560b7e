// The regions in which uncertain points probably lie.

import math { pi }
import vectors { Vec2, Vec3 }
import ./covariance { Covariance }
import ./parts { to_vec3 }
import ./problem { Problem }
import ./rounding { rounding_correlation }
import ./sigmas { check_sigmas }
import ./sources { rotate }

// Most ellipses need only a few sweeps. But each takes no more than about 16 digits of a long axis
// out of a short one, and two deviations can differ by over 300.
const max_sweeps = 40

pub data Ellipse {
  center: Vec2<F64>,
  major_radius: F64,
  minor_radius: F64,
  angle: F64,  // From the x axis to the major axis, counterclockwise, in (-pi / 2, pi / 2].
}

pub data Ellipsoid {
  center: Vec3<F64>,
  radii: [F64; 3],       // The longest comes first.
  axes: [Vec3<F64>; 3],  // A unit vector for each radius. They're a right-handed set.
}

internal fn Ellipse.around(center: Vec2<F64>, covariance: Covariance<2>, sigmas: F64) -> Ellipse
    fails Problem {
  [major, minor] = principal_axes(covariance, sigmas)
  angle = (major.direction[1] / major.direction[0]).atan()
  Ellipse {
    center,
    major_radius: major.radius,
    minor_radius: minor.radius,
    angle: if angle <= -pi / 2.0 { pi / 2.0 } else { angle },
  }
}

internal fn Ellipsoid.around(center: Vec3<F64>, covariance: Covariance<3>, sigmas: F64) -> Ellipsoid
    fails Problem {
  [major, middle, minor] = principal_axes(covariance, sigmas)
  (first, second) = (to_vec3(major.direction), to_vec3(middle.direction))
  Ellipsoid {
    center,
    radii: [major.radius, middle.radius, minor.radius],
    axes: [first, second, first.cross(second)],
  }
}

data Axis<n> { radius: F64, direction: [F64; n] }

// Turns the axes, two at a time, until the errors along them are independent, and returns them with
// the longest first. This is Jacobi's method on the sources, which keeps a thin ellipse's width.
fn principal_axes<n>(covariance: Covariance<n>, sigmas: F64) -> [Axis<n>; n] fails Problem {
  check_sigmas(sigmas)

  // effects[i] is what each source does along axes[i].
  var effects = [[0.0; n]; n], axes = [Axis<n> { radius: 0.0, direction: [0.0; n] }; n]
  for i in 0..n {
    axes[i].direction[i] = 1.0
    for k in 0..n { effects[i][k] = covariance.sources[k][i] }
  }

  for _ in 0..max_sweeps {
    var has_turned = false
    for j in 0..n {
      for i in 0..j {
        angle = decorrelating_angle(effects[i], effects[j])
        if angle == 0.0 { continue }
        has_turned = true
        (cos, sin) = (angle.cos(), angle.sin())
        effects.edit_two(i, j, (edit a, edit b) => rotate(edit a, edit b, cos, sin))
        axes.edit_two(
          i,
          j,
          (edit a, edit b) => rotate(edit a.direction, edit b.direction, cos, sin),
        )
      }
    }

    if not has_turned { break }
  }

  for i in 0..n {
    axes[i].radius = length(effects[i]) * sigmas
    if not axes[i].radius.is_finite() { fail :overflow }
  }

  axes.sort_by(axis => -axis.radius)
  axes
}

// The smallest angle to turn two axes by, so that the errors along them are independent.
fn decorrelating_angle<n>(a: [F64; n], b: [F64; n]) -> F64 {
  // Scaling keeps the products from overflowing or vanishing.
  (a_length, b_length) = (length(a), length(b))
  if a_length == 0.0 or b_length == 0.0 { return 0.0 }
  var correlation = 0.0
  for k in 0..n { correlation += (a[k] / a_length) * (b[k] / b_length) }
  if correlation.abs() < rounding_correlation { return 0.0 }

  scale = max(a_length, b_length)
  (x, y) = (a_length / scale, b_length / scale)
  (2.0 * correlation * x * y / (x * x - y * y)).atan() / 2.0
}

fn length<n>(values: [F64; n]) -> F64 {
  var total = 0.0
  for value in values { total = total.hypot(value) }
  total
}
