// Goes between the projection's floats and the grid's whole cells.

part proofs/centres

import ./grid { Cell, GridPoint, Offset, face_size }
import ./position { Position }
import ./projection { Plane, Projected, is_within }

// A face runs from -1 to 1 in the projection. The claims below spell this out as 4,800,000, and the
// last cell as 9,599,999, since a claim that used the code's constants would share any slip in
// them.
const cells_per_unit = F64(face_size) / 2.0

// Rounding can leave a position that's exactly on an edge, as 30°N 20°E is, a few nanometres short
// of it. So a point that's short by this fraction of a cell, about 10 nm, counts as on it.
const edge_margin = 1e-8

// Returns the smallest cell that contains `point`, or none if that's a cell or more off its face.
pub fn point_at(point: Projected) -> GridPoint? {
  claim if is_within(point.at, 1.0 + 2e-8) { result is not none }
  claim if result is some(found) {
    found.face == point.face
      and offset_of(point.at.easting) == found.easting
      and offset_of(point.at.northing) == found.northing
  }

  GridPoint {
    face: point.face,
    easting: try offset_of(point.at.easting),
    northing: try offset_of(point.at.northing),
  }
}

fn offset_of(coordinate: F64) -> Offset? {
  spec cells = (coordinate + 1.0) * 4_800_000.0

  claim if coordinate.abs() <= 1.0 + 2e-8 { result is not none }

  // A point on an edge is in the cell after it, even if rounding left it a few nanometres short. No
  // point is given a cell that it's farther from than that, unless it's off the face there.
  claim if result is some(offset) {
    (offset == 0 or F64(offset) - cells <= 2e-8)
      and (offset == 9_599_999 or F64(offset + 1) - cells >= 7e-9)
  }

  before = try ((coordinate + 1.0) * cells_per_unit + edge_margin).to_int(0, face_size)

  // A face has no cell beyond its far edge, so the last cell includes that edge.
  min(before, face_size - 1)
}

// Returns the position at the centre of a cell, or none if it wouldn't be found in that cell again.
pub fn centre_of(cell: Cell) -> Position? {
  // On a pub function, a `proved require` would have to be proved again by each app's release, so
  // this is a plain one. `cell_is_on_its_face`, in proofs/cells.stet, proves that the cell of every
  // reference meets it.
  require cell.is_on_its_face()

  claim if result is some(place) {
    point_at(projection.project(place)) is some(point) and cell.contains(point)
  }

  claim if has_sound_trigonometry(cell) {
    result is some(place) and is_middle(projection.project(place), cell, 1e-6)
  }

  place = projection.unproject(middle_of(cell))
  again = projection.project(place)
  proof if has_sound_trigonometry(cell) { near_the_middle_is_inside(cell, again) }
  if cell.contains(try point_at(again)) { place } else { none }
}

pub spec fn has_sound_trigonometry(cell: Cell) -> Bool {
  cell.is_on_its_face() and projection.comes_back(projection.sighting_at(middle_of(cell)))
}

fn middle_of(cell: Cell) -> Projected {
  claim if cell.is_on_its_face() { is_middle(result, cell, 1e-8) and is_within(result.at, 1.0) }

  corner = Plane { easting: F64(cell.west), northing: F64(cell.south) }
  diagonal = Plane { easting: F64(cell.size), northing: F64(cell.size) }
  Projected { face: cell.face, at: (corner + diagonal / 2.0) / cells_per_unit - 1.0 }
}

// `slack` counts the smallest cells.
pub spec fn is_middle(point: Projected, cell: Cell, slack: F64) -> Bool {
  point.face == cell.face
    and is_halfway(point.at.easting, cell.west, cell.size, slack)
    and is_halfway(point.at.northing, cell.south, cell.size, slack)
}

spec fn is_halfway(coordinate: F64, start: Int, size: Int, slack: F64) -> Bool {
  ((coordinate + 1.0) * 4_800_000.0 - (F64(start) + F64(size) / 2.0)).abs() <= slack
}
