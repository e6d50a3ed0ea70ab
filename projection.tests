import extra/dual { Dual }

test "the middle of the front face is at 30°N 20°E" {
  Projected { face, at } = project(Position(30.0, 20.0))
  expect face == :front and at.easting.hypot(at.northing) < 1e-15
}

test "every position lands on a face's square" (position: Position) {
  at = project(position).at
  expect at.easting.abs() <= 1.0 and at.northing.abs() <= 1.0
}

test "a point on the cube's edge stays on it" {
  edge = each(-1.0, 1.0)
  along = F64(each(-10..=10)) / 10.0
  expect even_out(Plane { easting: edge, northing: along }).easting == edge
  expect even_out(Plane { easting: along, northing: edge }).northing == edge
}

test "the projection never folds, and areas differ by under 4%" {
  var least = F64.infinity(), most = 0.0
  for i in -20..=20 {
    for j in -20..=20 {
      x = F64(i) / 20.0
      y = F64(j) / 20.0
      [easting, northing] = Dual.variables([x, y])
      at = even_out(Plane { easting, northing })
      on_grid = at.easting.d[0] * at.northing.d[1] - at.easting.d[1] * at.northing.d[0]
      on_earth = (1.0 + x * x + y * y).pow(-1.5)
      least = min(least, on_grid / on_earth)
      most = max(most, on_grid / on_earth)
    }
  }

  expect 0.0 < least and most < 1.04 * least
}
