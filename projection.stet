// The oblique projection, which maps the Earth onto the six faces of a tilted cube.
//
// A face's part of the Earth fills its square exactly, so the squares have no gaps or overlaps, and
// nothing special happens at a pole or at the 180th meridian.

part proofs/edges, proofs/newton

import math { pi }
import extra/dual { Dual }
import ./cube { Face, face_toward }
import ./position { Direction, Position, direction_of, position_of }

// An easting and a northing. T is a dual number when derivatives are needed too.
pub data Plane<T: Float> { easting: T, northing: T }

pub Plane is vector

pub fn Plane.times(self, other: Plane<T>) -> Plane<T> {
  Plane { easting: @easting * other.easting, northing: @northing * other.northing }
}

fn Plane.swapped(self) -> Plane<T> { Plane { easting: @northing, northing: @easting } }

// Neither coordinate is farther than `limit` from 0, or is NaN.
pub fn is_within(point: Plane<F64>, limit: F64) -> Bool {
  point.easting.abs() <= limit and point.northing.abs() <= limit
}

// A point on a face. Both coordinates run from -1 to 1.
pub data Projected { face: Face, at: Plane<F64> }

pub fn project(position: Position) -> Projected {
  spec sighting = sighting_of(direction_of(position))

  claim result.face == sighting.face and identical(result.at, even_out(sighting.angles))

  // Rounding may take a point this far over an edge, which is a tenth of the smallest cell.
  claim if direction_of(position).is_usable() { is_within(result.at, 1.0 + 2e-8) }

  Sighting { face, angles } = sighting_of(direction_of(position))
  proof if is_within(angles, 1.0 + 1e-8) { evening_out_stays_on_the_face(angles) }
  Projected { face, at: even_out(angles) }
}

// The inverse of `project`.
pub fn unproject(point: Projected) -> Position {
  // As in `placing.centre_of`, this isn't a `proved require`, which each app's release would have
  // to prove again. `gridref.decode`'s claim that it never panics proves that it's met.
  require is_within(point.at, 1.0)

  claim if comes_back(sighting_at(point)) {
    project(result).face == point.face and is_within(project(result).at - point.at, 2e-13)
  }

  sighting = sighting_at(point)
  place = position_at(sighting)
  proof if comes_back(sighting) {
    a_small_turn_is_a_small_move(sighting.angles, sighting_of(direction_of(place)).angles, point.at)
  }

  place
}

// A ray from the Earth's centre, by its angles east and north of a face's middle, in units of 45°.
// All of the trigonometry is between a position and this, and the rest is arithmetic.
pub data Sighting { face: Face, angles: Plane<F64> }

const angle_unit = pi / 4.0

fn sighting_of(direction: Direction) -> Sighting {
  claim if direction.is_usable() { is_within(result.angles, 1.0 + 1e-8) }

  face = face_toward(direction)
  across = Plane { easting: direction.dot(face.east), northing: direction.dot(face.north) }
  out = direction.dot(face.middle)
  proof if direction.is_usable() {
    cube.the_ray_passes_through_the_nearest_face(direction)
    angle_is_at_most_45_degrees(across.easting, out)
    angle_is_at_most_45_degrees(across.northing, out)
  }

  Sighting { face, angles: angles_of(across / out) }
}

// Takes the point where the ray meets the face.
fn angles_of(on_cube: Plane<F64>) -> Plane<F64> {
  Plane { easting: on_cube.easting.atan(), northing: on_cube.northing.atan() } / angle_unit
}

fn position_at(sighting: Sighting) -> Position {
  face = sighting.face
  Plane { easting, northing } = sighting.angles * angle_unit
  position_of(face.middle + face.east * easting.tan() + face.north * northing.tan())
}

// All that decoding needs of the trigonometry: a ray's position is sighted along the same ray
// again, to within about 100 nm on the ground.
pub spec fn comes_back(sighting: Sighting) -> Bool {
  again = sighting_of(direction_of(position_at(sighting)))
  again.face == sighting.face and is_within(again.angles - sighting.angles, 2e-14)
}

pub fn sighting_at(point: Projected) -> Sighting {
  // As in `placing.centre_of`, this isn't a `proved require`, which each app's release would have
  // to prove again. `gridref.decode`'s claim that it never panics proves that it's met.
  require is_within(point.at, 1.0)

  claim never panics

  angles = undo_even_out(point.at, max_steps) else panic("the inversion converges all over a face")
  Sighting { face: point.face, angles }
}

// These were fitted to make cells as near to equal in area as they can be. Changing either moves
// every reference.
const stretch = 0.085
const stretch_falloff = 0.065

// Takes a ray's angles, and moves them so that equal squares cover nearly equal areas of the Earth.
// A point on an edge stays on that edge.
fn even_out<T: Float>(angles: Plane<T>) -> Plane<T> {
  squared = angles * angles
  angles + angles * (1.0 - squared) * (stretch - stretch_falloff * squared.swapped())
}

// About 50 nm on the ground, and well above the rounding in `even_out`.
const tolerance = 1e-14

// Five are proved to be enough, and no point has been found to need more than four.
const max_steps = 10

// `even_out` has no inverse in closed form, so this uses Newton's method. It returns none if
// `steps` weren't enough.
fn undo_even_out(target: Plane<F64>, steps: Size) -> Plane<F64>? {
  claim if result is some(angles) { is_within(even_out(angles) - target, 1e-14) }
  claim if is_within(target, 1.0) and steps >= 5 {
    result is some(angles) and is_within(angles, 1.1)
  }

  var guess = target
  proof if is_within(target, 1.0) { the_target_is_a_good_guess(target) }
  for step in 0..=steps {
    invariant if is_within(target, 1.0) { step <= 5 and is_on_course(guess, target, step) }

    (value, jacobian) = even_out_with_jacobian(guess)
    miss = value - target
    if is_within(miss, tolerance) { return guess }
    proof if is_within(target, 1.0) { a_step_stays_on_course(guess, target, step) }
    guess -= jacobian.solve(miss)
  }

  none
}

// How far a result moves for a unit change in the input's easting, and in its northing.
type Jacobian { per_easting: Plane<F64>, per_northing: Plane<F64> }

fn even_out_with_jacobian(angles: Plane<F64>) -> (Plane<F64>, Jacobian) {
  claim identical(result.0, even_out(angles))
  claim if is_within(angles, 1.1) { is_slope_at(angles, result.1) }

  [x, y] = Dual.variables([angles.easting, angles.northing])
  Plane { easting, northing } = even_out(Plane { easting: x, northing: y })
  jacobian = Jacobian {
    per_easting: Plane { easting: easting.d[0], northing: northing.d[0] },
    per_northing: Plane { easting: easting.d[1], northing: northing.d[1] },
  }

  (Plane { easting: easting.v, northing: northing.v }, jacobian)
}

fn Jacobian.determinant(self) -> F64 { cross(@per_easting, @per_northing) }

// Returns the change of input that moves the result by `change`, by Cramer's rule.
fn Jacobian.solve(self, change: Plane<F64>) -> Plane<F64> {
  Plane { easting: cross(change, @per_northing), northing: cross(@per_easting, change) }
    / @determinant()
}

fn cross(a: Plane<F64>, b: Plane<F64>) -> F64 { a.easting * b.northing - a.northing * b.easting }
