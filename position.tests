test "a coordinate that's out of range, or not a number, is refused" {
  sign = each(1.0, -1.0)
  expect Position(sign * each(90.000001, F64.infinity(), F64.nan()), 0.0) fails :bad_latitude
  expect Position(0.0, sign * each(180.000001, F64.infinity(), F64.nan())) fails :bad_longitude
}

test "a place with several longitudes has one direction" (longitude: Longitude) {
  pole = each(90.0, -90.0)
  expect direction_of(Position(pole, longitude)) == direction_of(Position(pole, 0.0))
  expect direction_of(Position(12.0, 180.0)) == direction_of(Position(12.0, -180.0))
}

test "the axes point to the ends of the ranges" {
  expect position_of(Direction { x: 2.0, y: 0.0, z: 0.0 }) == Position(0.0, 0.0)
  expect position_of(Direction { x: 0.0, y: 2.0, z: 0.0 }) == Position(0.0, 90.0)
  expect position_of(Direction { x: -2.0, y: 0.0, z: 0.0 }) == Position(0.0, 180.0)
  expect position_of(Direction { x: -2.0, y: -0.0, z: 0.0 }) == Position(0.0, -180.0)
  expect position_of(Direction { x: 0.0, y: 0.0, z: 2.0 }) == Position(90.0, 0.0)
  expect position_of(Direction { x: 0.0, y: 0.0, z: -2.0 }) == Position(-90.0, 0.0)
}

test "a position comes back from its direction" (position: Position) {
  back = position_of(direction_of(position))
  expect (back.latitude - position.latitude).abs() < 1e-12
  if position.latitude.abs() < 90.0 {
    turn = (back.longitude - position.longitude).abs()
    expect min(turn, 360.0 - turn) < 1e-12
  }
}
