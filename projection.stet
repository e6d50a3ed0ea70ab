// The oblique projection, which maps the Earth onto the six faces of a tilted cube.
//
// A face's part of the Earth fills its square exactly, so the squares have no gaps or overlaps, and
// nothing special happens at a pole or at the 180th meridian.

import math { pi }
import extra/dual { Elementary }
import ./cube { Face, face_toward }
import ./position { Position, direction_of }

// An easting and a northing. T is a dual number when derivatives are needed too.
pub data Plane<T: Float> { easting: T, northing: T }

pub Plane is vector

pub fn Plane.times(self, other: Plane<T>) -> Plane<T> {
  Plane { easting: @easting * other.easting, northing: @northing * other.northing }
}

fn Plane.swapped(self) -> Plane<T> { Plane { easting: @northing, northing: @easting } }

// A point on a face. Both coordinates run from -1 to 1.
pub data Projected { face: Face, at: Plane<F64> }

pub fn project(position: Position) -> Projected {
  direction = direction_of(position)
  face = face_toward(direction)
  across = Plane { easting: direction.dot(face.east), northing: direction.dot(face.north) }
  Projected { face, at: even_out(across / direction.dot(face.middle)) }
}

// These were fitted to make cells as near to equal in area as they can be. Changing either moves
// every reference.
const stretch = 0.085
const stretch_falloff = 0.065

// Takes the point where a ray from the Earth's centre meets a face, and moves it so that equal
// squares cover nearly equal areas of the Earth. A point on an edge stays on that edge.
fn even_out<T: Elementary>(on_cube: Plane<T>) -> Plane<T> {
  angle = Plane { easting: on_cube.easting.atan(), northing: on_cube.northing.atan() } / (pi / 4.0)
  squared = angle * angle
  angle + angle * (1.0 - squared) * (stretch - stretch_falloff * squared.swapped())
}
