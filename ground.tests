// Measures cells on the ground, to keep the figures in README.md true.

import ./cube { Face }
import ./encoding_model { metres_between }
import ./grid { Cell, GridPoint, face_size }
import ./gridref { Position, Precision, Reference }
import ./projection { Plane, Projected }

// Cells are at their most distorted at a face's corners and the middles of its edges, and this
// lattice includes those.
fn cells_all_over(face: Face, precision: Precision) -> List<Reference> {
  offsets = List.filled_by(25, i => (face_size - 1) * i / 24)
  offsets.flat_map(easting => offsets.map(northing => {
    grid.reference_at(GridPoint { face, easting, northing }, precision)
  }))
}

// Returns a cell's corners, in order around it. Each is a micrometre or so inside the cell.
fn corners_of(cell: Cell) -> List<Position> {
  near = 1e-6
  far = F64(cell.size) - near
  [(near, near), (far, near), (far, far), (near, far)].map(((east, north)) => {
    offsets = Plane { easting: F64(cell.west) + east, northing: F64(cell.south) + north }
    projection.unproject(Projected { face: cell.face, at: offsets / 4_800_000.0 - 1.0 })
  })
}

fn rough_width(precision: Precision) -> F64 { (10.0).powi(5 - precision) }

// The length of a triangle's sides gives its area, by Heron's formula.
fn area_of(a: Position, b: Position, c: Position) -> F64 {
  sides = [metres_between(a, b), metres_between(b, c), metres_between(c, a)]
  half = (sides[0] + sides[1] + sides[2]) / 2.0
  (half * (half - sides[0]) * (half - sides[1]) * (half - sides[2])).sqrt()
}

test "the corners that are measured here are those of the cell that encoding uses" {
  precision = each(0..=5)
  for named in cells_all_over(each(Face.all), precision) {
    for corner in corners_of(grid.cell_of(named)) {
      expect gridref.encode(corner, precision) == named
    }
  }
}

test "a cell's sides are from 0.72 to 1.26 of its rough width" {
  precision = each(0..=5)
  var shortest = F64.infinity(), longest = 0.0
  for named in cells_all_over(each(Face.all), precision) {
    corners = corners_of(grid.cell_of(named))
    for i in 0..4 {
      side = metres_between(corners[i], corners[(i + 1) % 4]) / rough_width(precision)
      shortest = min(shortest, side)
      longest = max(longest, side)
    }
  }

  // The inner limits show that the worst cells were among those measured.
  expect 0.72 < shortest < 0.75
  expect 1.2 < longest < 1.26
}

// A corner is as far from the centre as a position in the cell can be.
test "no corner of a cell is over 0.89 of its rough width from its centre" {
  precision = each(0..=5)
  var farthest = 0.0
  for named in cells_all_over(each(Face.all), precision) {
    centre = gridref.centre(named)
    for corner in corners_of(grid.cell_of(named)) {
      farthest = max(farthest, metres_between(centre, corner) / rough_width(precision))
    }
  }

  expect 0.85 < farthest < 0.89
}

test "cells of one precision have areas within 4% of each other" {
  precision = each(0..=5)
  var least = F64.infinity(), most = 0.0
  for face in Face.all {
    for named in cells_all_over(face, precision) {
      [a, b, c, d] = corners_of(grid.cell_of(named)) else panic("a cell has four corners")
      area = area_of(a, b, c) + area_of(a, c, d)
      least = min(least, area)
      most = max(most, area)
    }
  }

  expect 0.0 < least and most < 1.04 * least
}
