// Why a ray passes through the face whose middle is nearest to it, rounding included.

part of cube

proof fn dots_are_finite(direction: Direction) {
  require direction.is_usable()

  claim every face: Face { direction.dot(face.middle).abs() <= 4.0 }
}

pub proof fn the_ray_passes_through_the_nearest_face(direction: Direction) {
  require direction.is_usable()

  spec face = face_toward(direction)

  claim passes_through(direction, face)

  dots_are_finite(direction)
  spec out = direction.dot(face.middle)
  both_ways_along(direction, Face.front.middle, out)
  both_ways_along(direction, Face.right.middle, out)
  both_ways_along(direction, Face.top.middle, out)
  some_axis_is_near(direction, out)
}

proof fn both_ways_along(direction: Direction, axis: Direction, out: F64) {
  require direction.is_usable(), axis.x.abs() <= 1.0, axis.y.abs() <= 1.0, axis.z.abs() <= 1.0
  require out.abs() <= 4.0, direction.dot(axis) <= out, direction.dot(-axis) <= out

  claim direction.dot(axis).abs() <= out + 1e-13 and direction.dot(-axis).abs() <= out + 1e-13

  prove (direction.dot(axis) + direction.dot(-axis)).abs() <= 1e-14
}

proof fn some_axis_is_near(direction: Direction, out: F64) {
  require direction.is_usable(), out.abs() <= 4.0

  spec ahead = direction.dot(forward)
  spec aside = direction.dot(rightward)
  spec above = direction.dot(upward)

  require ahead.abs() <= out + 1e-13, aside.abs() <= out + 1e-13, above.abs() <= out + 1e-13

  claim out >= 0.2

  spec rebuilt = forward * ahead + rightward * aside + upward * above
  prove (rebuilt.x - direction.x).abs() <= 1e-13
  prove (rebuilt.y - direction.y).abs() <= 1e-13
  prove (rebuilt.z - direction.z).abs() <= 1e-13
  prove if out < 0.2 {
    ahead.abs() <= 0.21 and aside.abs() <= 0.21 and above.abs() <= 0.21
  }

  prove if out < 0.2 {
    rebuilt.x.abs() <= 0.4 and rebuilt.y.abs() <= 0.4 and rebuilt.z.abs() <= 0.4
  }
}
