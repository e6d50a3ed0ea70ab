test "a coordinate that's out of range, or not a number, is refused" {
  sign = each(1.0, -1.0)
  expect Position(sign * each(90.000001, F64.infinity(), F64.nan()), 0.0) fails :bad_latitude
  expect Position(0.0, sign * each(180.000001, F64.infinity(), F64.nan())) fails :bad_longitude
}

test "a refusal says which coordinate is wrong, and what its range is" {
  expect "{PositionError.bad_latitude}" == "a latitude must be from -90 to 90"
  expect "{PositionError.bad_longitude}" == "a longitude must be from -180 to 180"
}

test "a place with several longitudes has one direction" (longitude: Longitude) {
  pole = each(90.0, -90.0)
  expect direction_of(Position(pole, longitude)) == direction_of(Position(pole, 0.0))
  expect direction_of(Position(12.0, 180.0)) == direction_of(Position(12.0, -180.0))
}

test "the axes point to the ends of the ranges" {
  expect position_of(Direction { x: 2.0, y: 0.0, z: 0.0 }) == Position(0.0, 0.0)
  expect position_of(Direction { x: 0.0, y: 2.0, z: 0.0 }) == Position(0.0, 90.0)
  expect position_of(Direction { x: -2.0, y: 0.0, z: 0.0 }) == Position(0.0, 180.0)
  expect position_of(Direction { x: -2.0, y: -0.0, z: 0.0 }) == Position(0.0, -180.0)
  expect position_of(Direction { x: 0.0, y: 0.0, z: 2.0 }) == Position(90.0, 0.0)
  expect position_of(Direction { x: 0.0, y: 0.0, z: -2.0 }) == Position(-90.0, 0.0)
}

test "every direction has a position in range, however near to an axis it is" {
  x = each(0.0, 5e-324, 1e-17, 1e-8, 1.0, 2.0) * each(1.0, -1.0)
  y = each(0.0, 5e-324, 1e-17, 1e-8, 1.0, 2.0) * each(1.0, -1.0)
  for z in [-2.0, -1.0, -1e-17, 1e-17, 1.0, 2.0] {
    Position { latitude, longitude } = position_of(Direction { x, y, z })
    expect latitude.abs() <= 90.0 and longitude.abs() <= 180.0
  }
}

test "a position comes back from its direction" (position: Position) {
  back = position_of(direction_of(position))
  expect (back.latitude - position.latitude).abs() < 1e-12
  if position.latitude.abs() < 90.0 {
    turn = (back.longitude - position.longitude).abs()
    expect min(turn, 360.0 - turn) < 1e-12
  }
}

// The proof that encoding never panics rests on this. `sin` and `cos` are likeliest to go wrong
// at the multiples of 45°, so this tries the nearest floats on both sides too.
test "positions at whole degrees, and next to them, have a usable direction of length 1" {
  north = each(-1.0, 0.0, 1.0)
  east = each(-1.0, 0.0, 1.0)
  for latitude in -90..=90 {
    for longitude in -180..=180 by 5 {
      direction = direction_of(
        Position(
          next_to(latitude, north).clamp(-90.0, 90.0),
          next_to(longitude, east).clamp(-180.0, 180.0),
        )
      )

      expect direction.is_usable() and direction.dot(direction).is_near(1.0, 1e-15)
    }
  }
}

fn next_to(degrees: Int, nudge: F64) -> F64 { F64(degrees).nextafter(F64(degrees) + nudge) }
