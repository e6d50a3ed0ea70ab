// Divides each face of the cube into zones, lettered squares and cells.
//
// Everything here counts the smallest cells, in whole numbers, so no rounding can move a point over
// an edge.

part proofs/cells

import ./cube { Face }
import ./reference {
  Letter, Pair, Precision, Reference, Zone, letter_at_index, letter_count, letter_index,
}

const zones_across = 4
const zones_per_face = zones_across * zones_across

const square_size = 100_000
const zone_size = letter_count * square_size
pub const face_size = zones_across * zone_size

pub type Offset = Int where 0 <= it < face_size

// One of the smallest cells, counted from its face's south-west corner.
pub data GridPoint { face: Face, easting: Offset, northing: Offset }

// The square of points that a reference names.
pub data Cell { face: Face, west: Int, south: Int, size: Int }

pub fn Cell.contains(self, point: GridPoint) -> Bool {
  point.face == @face
    and @west <= point.easting < @west + @size
    and @south <= point.northing < @south + @size
}

pub fn Cell.is_on_its_face(self) -> Bool {
  // A Cell can hold any Ints, so `@west + @size` could overflow. Taking a positive size from
  // `face_size` can't.
  0 < @size and 0 <= @west <= face_size - @size and 0 <= @south <= face_size - @size
}

table cell_size(precision: Precision) -> Int {
  0 => square_size
  1 => 10_000
  2 => 1_000
  3 => 100
  4 => 10
  5 => 1
}

// Zones are numbered face by face, and on each in rows from its south-west corner.
pub fn zone_at(point: GridPoint) -> Zone {
  row = point.northing / zone_size
  column = point.easting / zone_size
  1 + Int(point.face) * zones_per_face + row * zones_across + column
}

pub fn reference_at(point: GridPoint, precision: Precision) -> Reference {
  claim result.zone == zone_at(point)
  claim result.pairs.size == precision
  claim cell_of(result).contains(point) by { cases precision }

  Reference {
    zone: zone_at(point),
    easting_letter: letter_at(point.easting),
    northing_letter: letter_at(point.northing),
    pairs: List.filled_by(precision, i => pair_at(point, i + 1)),
  }
}

pub fn cell_of(reference: Reference) -> Cell {
  index = reference.zone - 1
  row = index % zones_per_face / zones_across
  column = index % zones_across
  var west = column * zone_size + letter_index(reference.easting_letter) * square_size
  var south = row * zone_size + letter_index(reference.northing_letter) * square_size
  for i, pair in reference.pairs {
    west += pair.easting * cell_size(i + 1)
    south += pair.northing * cell_size(i + 1)
  }

  Cell {
    face: Face.all[index / zones_per_face],
    west,
    south,
    size: cell_size(reference.precision()),
  }
}

// Returns the pair that a reference of this precision ends with.
fn pair_at(point: GridPoint, precision: Precision) -> Pair {
  size = cell_size(precision)
  Pair { easting: point.easting / size % 10, northing: point.northing / size % 10 }
}

fn letter_at(offset: Offset) -> Letter {
  claim letter_index(result) == offset % zone_size / square_size

  letter_at_index(offset % zone_size / square_size)
}
