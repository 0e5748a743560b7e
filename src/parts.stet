// Converts between vectors and the arrays that covariances work with.

import vectors { Vec2, Vec3, vec2, vec3 }

internal fn to_vec2(parts: [F64; 2]) -> Vec2<F64> { vec2(parts[0], parts[1]) }
internal fn to_vec3(parts: [F64; 3]) -> Vec3<F64> { vec3(parts[0], parts[1], parts[2]) }
internal fn from_vec2(vector: Vec2<F64>) -> [F64; 2] { [vector.x, vector.y] }
internal fn from_vec3(vector: Vec3<F64>) -> [F64; 3] { [vector.x, vector.y, vector.z] }
