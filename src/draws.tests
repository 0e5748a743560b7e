// Random values that several tests draw. Some tests pin a seed, so keep the order of the draws.
import random { Rng }
import vectors { Vec3, vec3 }
import ./rotation { Rotation }

pub fn random_vector(edit rng: Rng) -> Vec3<F64> { vec3(rng.normal(), rng.normal(), rng.normal()) }

pub fn random_rotation(edit rng: Rng) -> Rotation {
  Rotation.from_quaternion(rng.normal(), rng.normal(), rng.normal(), rng.normal())
}

pub fn one_of(edit rng: Rng, choices: [F64]) -> F64 { choices[rng.below(choices.size)] }

// A number of either sign, that's within one of these sizes, or now and then within 1e308.
pub fn odd_number(edit rng: Rng, sizes: [F64]) -> F64 {
  (if rng.chance(0.02) { 1e308 } else { one_of(edit rng, sizes) }) * (2.0 * rng.float() - 1.0)
}
