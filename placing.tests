test "a face's edges are in its first and last cells" {
  expect offset_of(-1.0) == 0
  expect offset_of(1.0) == face_size - 1
}

test "a point exactly on a zone edge is in the cell to its east or north" {
  expect offset_of(-0.5) == 2_400_000
  expect offset_of(each(0.0, -0.0)) == 4_800_000
  expect offset_of(0.5) == 7_200_000
}

test "a point that's off its face isn't given a cell" {
  expect offset_of(each(-1.000_001, 1.000_001, F64.infinity(), F64.nan())) is none
}
