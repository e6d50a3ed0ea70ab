// Why a point that's next to a cell's middle is inside that cell, rounding included.

part of placing

proof fn near_the_middle_is_inside(cell: Cell, point: Projected) {
  require cell.is_on_its_face()
  require point.face == cell.face, is_within(point.at - middle_of(cell).at, 2e-13)

  claim is_middle(point, cell, 1e-6)
  claim point_at(point) is some(found) and cell.contains(found)

  near_halfway_is_inside(point.at.easting, middle_of(cell).at.easting, cell.west, cell.size)
  near_halfway_is_inside(point.at.northing, middle_of(cell).at.northing, cell.south, cell.size)
}

proof fn near_halfway_is_inside(coordinate: F64, middle: F64, start: Int, size: Int) {
  require 0 <= start < start + size <= face_size
  require middle.abs() <= 1.0,
    is_halfway(middle, start, size, 1e-8),
    (coordinate - middle).abs() <= 2e-13

  claim is_halfway(coordinate, start, size, 1e-6) and coordinate.abs() <= 1.0 + 2e-8
  claim offset_of(coordinate) is some(cells) and start <= cells < start + size

  prove is_halfway(coordinate, start, size, 1e-6)
}
