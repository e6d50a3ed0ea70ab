// The tilted cube that the Earth is projected onto. Changing its tilt moves every reference.

part proofs/faces

import ./position { Direction, Position, direction_of }

// Where the middle of the front face lies.
const origin = Position { latitude: 30.0, longitude: 20.0 }

// How far clockwise of true north the front face's grid north points there, in degrees.
const bearing = 10.0

const forward = direction_of(origin)
const upward = heading(bearing)
const rightward = heading(bearing + 90.0)

// The direction along the ground at the origin, `degrees` clockwise of true north.
fn heading(degrees: F64) -> Direction {
  north = -direction_of(Position { ..origin, latitude: origin.latitude - 90.0 })
  east = direction_of(Position { latitude: 0.0, longitude: origin.longitude + 90.0 })
  north * degrees.to_radians().cos() + east * degrees.to_radians().sin()
}

// Of the four ways to turn each face's grid, this is the nearest to true north at its middle.
pub table Face | middle: Direction | east: Direction | north: Direction {
  front        | forward           | rightward       | upward
  right        | rightward         | -forward        | upward
  back         | -forward          | -rightward      | upward
  left         | -rightward        | forward         | upward
  top          | upward            | -rightward      | forward
  bottom       | -upward           | rightward       | forward
}

// Returns the face that `direction` passes through. On an edge, that's the first in the table.
pub fn face_toward(direction: Direction) -> Face {
  claim if direction.is_usable() { is_first_nearest(direction, result, Face.all.size) }

  var nearest = Face.front
  for i, face in Face.all {
    invariant if direction.is_usable() {
      Int(nearest) <= i and is_first_nearest(direction, nearest, i)
    }

    proof if direction.is_usable() { dots_are_finite(direction) }
    if direction.dot(face.middle) > direction.dot(nearest.middle) { nearest = face }
  }

  nearest
}

// The ray meets the face's plane within its square, and well in front of the Earth's centre.
pub spec fn passes_through(direction: Direction, face: Face) -> Bool {
  out = direction.dot(face.middle)
  0.2 <= out <= 4.0
    and direction.dot(face.east).abs() <= out + 1e-13
    and direction.dot(face.north).abs() <= out + 1e-13
}

// Of the first `count` faces, none has its middle nearer to the ray, and none before it as near.
spec fn is_first_nearest(direction: Direction, face: Face, count: Int) -> Bool {
  every other: Face {
    if Int(other) < Int(face) {
      direction.dot(other.middle) < direction.dot(face.middle)
    } else if Int(other) < count {
      direction.dot(other.middle) <= direction.dot(face.middle)
    } else {
      true
    }
  }
}
