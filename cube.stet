// The tilted cube that the Earth is projected onto. Changing its tilt moves every reference.

import ./position { Direction, Position, direction_of }

// Where the middle of the front face lies.
const origin = Position { latitude: 30.0, longitude: 20.0 }

// How far clockwise of true north the front face's grid north points there, in degrees.
const bearing = 10.0

const forward = direction_of(origin)
const upward = heading(bearing)
const rightward = heading(bearing + 90.0)

// The direction along the ground at the origin, `degrees` clockwise of true north.
fn heading(degrees: F64) -> Direction {
  north = -direction_of(Position { ..origin, latitude: origin.latitude - 90.0 })
  east = direction_of(Position { latitude: 0.0, longitude: origin.longitude + 90.0 })
  north * degrees.to_radians().cos() + east * degrees.to_radians().sin()
}

// Of the four ways to turn each face's grid, this is the nearest to true north at its middle.
pub table Face | middle: Direction | east: Direction | north: Direction {
  front        | forward           | rightward       | upward
  right        | rightward         | -forward        | upward
  back         | -forward          | -rightward      | upward
  left         | -rightward        | forward         | upward
  top          | upward            | -rightward      | forward
  bottom       | -upward           | rightward       | forward
}

// Returns the face that `direction` passes through. On an edge, that's the first in the table.
pub fn face_toward(direction: Direction) -> Face {
  var nearest = Face.front
  for face in Face.all {
    if direction.dot(face.middle) > direction.dot(nearest.middle) { nearest = face }
  }

  nearest
}
