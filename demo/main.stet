// A robot drives around three sides of a warehouse, and grows unsure of where it is. Then it sees
// two markers that look alike, and has to decide which one is the marker on its map.
import math { pi }
import poses { Covariance, Move2, Point2 }
import vectors { vec2 }

fn print_point(label: Str, point: Point2) {
  ellipse = point.ellipse(poses.sigmas_for(0.95, 2))
  center = "({ellipse.center.x.to_fixed(2)}, {ellipse.center.y.to_fixed(2)})"
  radii = "{ellipse.major_radius.to_fixed(2)} by {ellipse.minor_radius.to_fixed(2)} m"
  Console.print("{label} is at {center}, to within {radii}")
}

fn main() {
  // Each leg is good to 5 cm forward, 2 cm sideways and 1 degree.
  odometry = Covariance.from_deviations([0.05, 0.02, (1.0).to_radians()])
  var robot = Move2.identity("dock")
  for (stop, meters) in [("corner 1", 40.0), ("corner 2", 25.0), ("corner 3", 30.0)] {
    robot = robot.then(Move2(robot.to, stop, vec2(meters, 0.0), pi / 2.0, odometry))
    print_point(stop, robot.end_point())
  }

  pallet = Point2("corner 3", vec2(6.0, 1.0), Covariance.from_deviations([0.03, 0.03]))
  print_point("the pallet", robot.transform(pallet))

  // The map gives dock -> marker, and the camera gives robot -> marker. Together they're a second
  // estimate of dock -> robot, which owes nothing to the wheels.
  marker = Move2("dock", "marker", vec2(10.0, 22.0), -pi / 2.0, Covariance.exact())
  camera = Covariance.from_deviations([0.04, 0.04, (0.5).to_radians()])
  threshold = poses.sigmas_for(0.99, 3)
  for (side, seen_at) in [("left", vec2(3.0, 4.0)), ("right", vec2(3.4, -0.3))] {
    sighting = Move2("corner 3", "marker", seen_at, 0.01, camera)
    estimate = marker.then(sighting.inverse())
    apart = "{robot.disagreement(estimate).to_fixed(1)} sigmas"
    robot = robot.fuse(estimate, threshold) catch :disagreement(..) {
      Console.print("the marker on the {side} is off by {apart}, so it's some other marker")
      continue
    }

    Console.print("the marker on the {side} is off by {apart}, so it's used")
  }

  print_point("corner 3", robot.end_point())
  print_point("the pallet", robot.transform(pallet))
}
