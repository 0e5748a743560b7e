import random
import vectors { vec2, vec3 }
import ./helpers { all_near, product, random_table, transposed }
import ./model3 { parts }
import ./points { Point2, Point3 }

fn ellipse_of(rows: [[F64; 2]; 2], sigmas: F64) -> [F64; 3] {
  ellipse = Point2("map", vec2(1.0, 2.0), Covariance(rows)).ellipse(sigmas)
  expect ellipse.center == vec2(1.0, 2.0)
  [ellipse.major_radius, ellipse.minor_radius, ellipse.angle]
}

// Whether these radius vectors, at one standard deviation, make up the table.
fn adds_up_to<n>(spokes: [[F64; n]; n], rows: [[F64; n]; n]) -> Bool {
  found = product(transposed(spokes), spokes)
  every i in 0..n { all_near(found[i], rows[i], 1e-12) }
}

test "an ellipse has its radii and angle" {
  expect ellipse_of([[9.0, 0.0], [0.0, 1.0]], 2.0) == [6.0, 2.0, 0.0]
  expect ellipse_of([[1.0, 0.0], [0.0, 9.0]], 2.0) == [6.0, 2.0, pi / 2.0]
  expect all_near(ellipse_of([[5.0, 4.0], [4.0, 5.0]], 1.0), [3.0, 1.0, pi / 4.0], 1e-14)
  expect all_near(ellipse_of([[5.0, -4.0], [-4.0, 5.0]], 1.0), [3.0, 1.0, -pi / 4.0], 1e-14)
}

test "an ellipse may be a circle, a line or a dot" {
  expect ellipse_of([[4.0, 0.0], [0.0, 4.0]], 1.0) == [2.0, 2.0, 0.0]
  expect all_near(ellipse_of([[2.0, 2.0], [2.0, 2.0]], 1.0), [2.0, 0.0, pi / 4.0], 1e-14)
  expect ellipse_of([[0.0, 0.0], [0.0, 0.0]], 1.0) == [0.0, 0.0, 0.0]
}

test "a very thin ellipse keeps its width, at any scale" {
  scale = each(1e-150, 1.0, 1e154)
  covariance =
    Covariance.from_sources([[0.6 * scale, 0.8 * scale], [-0.8e-10 * scale, 0.6e-10 * scale]])
  ellipse = Point2("map", Vec2.zero(), covariance).ellipse(1.0)
  expect (ellipse.major_radius / scale).is_near(1.0, 1e-14)
  expect (ellipse.minor_radius / scale).is_near(1e-10, 1e-15)
}

test "a size that makes no sense is refused" {
  point = Point3("map", vec3(1.0, 2.0, 3.0), Covariance.from_deviations([10.0; 3]))
  expect point.ellipsoid(each(-1.0, F64.nan(), F64.infinity())) fails :bad_sigmas
  expect point.ellipsoid(1e308) fails :overflow
}

test "an ellipse gives back its covariance" (seed: Int) {
  var rng = random.new(seed)
  rows = random_table<2>(edit rng, 1.0, each(1, 2))
  [major, minor, angle] = ellipse_of(rows, 1.0)
  expect major >= minor and -pi / 2.0 < angle <= pi / 2.0
  (cos, sin) = (angle.cos(), angle.sin())
  expect adds_up_to([[cos * major, sin * major], [-sin * minor, cos * minor]], rows)
}

test "an ellipsoid of any rank gives back its covariance" (seed: Int) {
  var rng = random.new(seed)
  rows = random_table<3>(edit rng, 1.0, each(0..=3))
  Ellipsoid { center, radii, axes } =
    Point3("map", vec3(1.0, 2.0, 3.0), Covariance(rows)).ellipsoid(2.0)
  expect center == vec3(1.0, 2.0, 3.0) and radii[0] >= radii[1] >= radii[2]
  expect axes[0].cross(axes[1]).dot(axes[2]).is_near(1.0, 1e-13)
    and axes[0].dot(axes[1]).abs() < 1e-13
  var spokes = [[0.0; 3]; 3]
  for i in 0..3 { spokes[i] = parts(axes[i] * radii[i] / 2.0) }
  expect adds_up_to(spokes, rows)
}

test "an upright ellipse is at a quarter turn counterclockwise, whichever way it leans" {
  lean = each(1e-20, -1e-20)
  expect ellipse_of([[1.0, lean], [lean, 9.0]], 1.0) == [3.0, 1.0, pi / 2.0]
}

test "a table that's nearly singular keeps its width" {
  correlation = 1.0 - 1e-13
  [_, minor, _] = ellipse_of([[1.0, correlation], [correlation, 1.0]], 1.0)
  expect (minor * minor).is_near(1e-13, 1e-15)
}
