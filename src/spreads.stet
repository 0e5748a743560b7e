// How far errors in space spread, and along which axes.

import vectors { Vec3 }
import ./covariance { Covariance }
import ./ellipses { Ellipsoid }
import ./parts { from_vec3, split }
import ./problem { Problem }

// The principal axes of these sources together, and the deviation along each.
internal fn spread_of(take sources: List<[F64; 3]>) -> Ellipsoid fails Problem {
  claim if fails { fails :overflow }

  Ellipsoid.around(Vec3.zero(), Covariance.from_sources(sources), 1.0)
}

// The same for the errors in a move's rotation.
internal fn rotation_spread(covariance: Covariance<6>) -> Ellipsoid fails Problem {
  claim if fails { fails :overflow }

  spread_of(covariance.sources.map(source => from_vec3(split(source).1)))
}

// The variance of a move's rotation, about all three axes together.
internal fn rotation_variance(covariance: Covariance<6>) -> F64 {
  covariance.rows[3][3] + covariance.rows[4][4] + covariance.rows[5][5]
}
