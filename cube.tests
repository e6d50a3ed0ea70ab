fn cross(a: Direction, b: Direction) -> Direction {
  Direction { x: a.y * b.z - a.z * b.y, y: a.z * b.x - a.x * b.z, z: a.x * b.y - a.y * b.x }
}

test "each face's axes are square, and aren't mirrored" {
  face = each(Face.all)
  expect face.east.dot(face.east).is_near(1.0, 1e-15)
  expect face.north.dot(face.north).is_near(1.0, 1e-15)
  expect face.east.dot(face.north).abs() < 1e-15
  expect cross(face.east, face.north).dot(face.middle).is_near(1.0, 1e-15)
}

test "in the middle of each face, grid north is within 45 degrees of true north" {
  face = each(Face.all)
  expect face.north.z > face.east.z.abs()
}

test "the middle of a face is on that face" {
  face = each(Face.all)
  expect face_toward(face.middle) == face
}
