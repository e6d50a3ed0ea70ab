test "the middle of the front face is at 30°N 20°E" {
  Projected { face, at } = project(Position(30.0, 20.0))
  expect face == :front and at.easting.hypot(at.northing) < 1e-15
}

test "every position lands on a face's square" (position: Position) {
  at = project(position).at
  expect at.easting.abs() <= 1.0 and at.northing.abs() <= 1.0
}

test "a point on the cube's edge stays on it" {
  edge = each(-1.0, 1.0)
  along = F64(each(-10..=10)) / 10.0
  expect even_out(angles_of(Plane { easting: edge, northing: along })).easting == edge
  expect even_out(angles_of(Plane { easting: along, northing: edge })).northing == edge
}

test "the projection never folds, and areas differ by under 4%" {
  var least = F64.infinity(), most = 0.0
  for i in -20..=20 {
    for j in -20..=20 {
      x = F64(i) / 20.0
      y = F64(j) / 20.0
      (_, jacobian) = even_out_with_jacobian(angles_of(Plane { easting: x, northing: y }))
      on_grid = jacobian.determinant() / ((1.0 + x * x) * (1.0 + y * y))  // by the slopes of atan
      on_earth = (1.0 + x * x + y * y).pow(-1.5)
      least = min(least, on_grid / on_earth)
      most = max(most, on_grid / on_earth)
    }
  }

  expect 0.0 < least and most < 1.04 * least
}

test "the Jacobian agrees with finite differences" {
  at = Plane { easting: each(-1.0, -0.3, 0.0, 0.8), northing: each(-0.6, 0.0, 0.5, 1.0) }
  step = Plane { easting: each(1e-6, 0.0), northing: each(-1e-6, 0.0) }
  (_, jacobian) = even_out_with_jacobian(at)
  miss = jacobian.solve((even_out(at + step) - even_out(at - step)) / 2.0) - step
  expect miss.easting.hypot(miss.northing) < 1e-14
}

test "four of Newton's steps are enough all over a face, up to its edges and corners" {
  for i in -100..=100 {
    for j in -100..=100 {
      target = Plane { easting: F64(i), northing: F64(j) } / 100.0
      expect undo_even_out(target, 4) is not none
    }
  }
}

test "an inversion that hasn't converged gives no answer" {
  expect undo_even_out(Plane { easting: 0.5, northing: 0.5 }, 1) is none
  expect undo_even_out(Plane { easting: 0.5, northing: F64.nan() }, max_steps) is none
}

test "unprojecting gives back the position, to within a micrometre" (position: Position) {
  miss = direction_of(unproject(project(position))) - direction_of(position)
  expect miss.dot(miss).sqrt() * 6_371_000.0 < 1e-6
}

// The proofs about decoding allow the trigonometry ten times this error. A cell's centre is always
// at least 1e-7 inside its face.
fn expect_to_come_back(sighting: Sighting) {
  again = sighting_of(direction_of(position_at(sighting)))
  expect again.face == sighting.face and is_within(again.angles - sighting.angles, 2e-15)
}

test "a ray comes back from its position, all over a face and up to its edges" {
  face = each(Face.all)
  for i in -60..=60 {
    for j in -60..=60 {
      angles = Plane { easting: F64(i), northing: F64(j) } / 60.0 * (1.0 - 5e-8)
      expect_to_come_back(Sighting { face, angles })
    }
  }
}

test "a ray comes back from its position around the poles and the 180th meridian" {
  place = each(Position(90.0, 0.0), Position(-90.0, 0.0), Position(-16.8, 180.0))
  Sighting { face, angles } = sighting_of(direction_of(place))
  for digits in 1..=17 {
    for i in -2..=2 {
      for j in -2..=2 {
        nudge = Plane { easting: F64(i), northing: F64(j) } * (10.0).powi(-digits) / 2.0
        expect_to_come_back(Sighting { face, angles: angles + nudge })
      }
    }
  }
}
