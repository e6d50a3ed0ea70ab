// Divides each face of the cube into zones, lettered squares and cells.
//
// Everything here counts the smallest cells, in whole numbers, so no rounding can move a point over
// an edge.

import ./cube { Face }
import ./reference {
  Letter, Pair, Precision, Reference, Zone, letter_at_index, letter_count, letter_index,
}

const zones_across = 4
const zones_per_face = zones_across * zones_across

const square_size = 100_000
const zone_size = letter_count * square_size
pub const face_size = zones_across * zone_size

pub type Offset = Int where 0 <= it < face_size

// One of the smallest cells, counted from its face's south-west corner.
pub data GridPoint { face: Face, easting: Offset, northing: Offset }

// The square of points that a reference names.
pub data Cell { face: Face, west: Int, south: Int, size: Int }

pub fn Cell.contains(self, point: GridPoint) -> Bool {
  point.face == @face
    and @west <= point.easting < @west + @size
    and @south <= point.northing < @south + @size
}

pub fn Cell.is_on_its_face(self) -> Bool {
  0 < @size and 0 <= @west <= face_size - @size and 0 <= @south <= face_size - @size
}

table cell_size(precision: Precision) -> Int {
  0 => square_size
  1 => 10_000
  2 => 1_000
  3 => 100
  4 => 10
  5 => 1
}

// Zones are numbered face by face, and on each in rows from its south-west corner.
pub fn zone_at(point: GridPoint) -> Zone {
  row = point.northing / zone_size
  column = point.easting / zone_size
  1 + Int(point.face) * zones_per_face + row * zones_across + column
}

pub fn reference_at(point: GridPoint, precision: Precision) -> Reference {
  claim result.zone == zone_at(point)
  claim result.pairs.size == precision
  claim cell_of(result).contains(point) by { cases precision }

  Reference {
    zone: zone_at(point),
    easting_letter: letter_at(point.easting),
    northing_letter: letter_at(point.northing),
    pairs: List.filled_by(precision, i => pair_at(point, i + 1)),
  }
}

pub fn cell_of(reference: Reference) -> Cell {
  index = reference.zone - 1
  row = index % zones_per_face / zones_across
  column = index % zones_across
  var west = column * zone_size + letter_index(reference.easting_letter) * square_size
  var south = row * zone_size + letter_index(reference.northing_letter) * square_size
  for i, pair in reference.pairs {
    west += pair.easting * cell_size(i + 1)
    south += pair.northing * cell_size(i + 1)
  }

  Cell {
    face: Face.all[index / zones_per_face],
    west,
    south,
    size: cell_size(reference.precision()),
  }
}

// Returns the pair that a reference of this precision ends with.
fn pair_at(point: GridPoint, precision: Precision) -> Pair {
  size = cell_size(precision)
  Pair { easting: point.easting / size % 10, northing: point.northing / size % 10 }
}

fn letter_at(offset: Offset) -> Letter {
  claim letter_index(result) == offset % zone_size / square_size

  letter_at_index(offset % zone_size / square_size)
}

// A zone is one of a face's 4 by 4 squares, and no two of those share a number.
pub proof fn zones_are_squares_of_a_face(a: GridPoint, b: GridPoint) {
  spec is_same_column = a.easting / 2_400_000 == b.easting / 2_400_000
  spec is_same_row = a.northing / 2_400_000 == b.northing / 2_400_000

  claim (zone_at(a) == zone_at(b)) == (a.face == b.face and is_same_column and is_same_row)
}

pub proof fn each_pair_makes_a_cell_a_tenth_as_wide(reference: Reference) {
  claim cell_of(reference).size * 10.power(reference.pairs.size) == 100_000
}

// No cell reaches across a zone edge, and no two cells of one precision overlap.
pub proof fn cell_holds_only_its_own_points(reference: Reference, point: GridPoint) {
  require cell_of(reference).contains(point)

  claim zone_at(point) == reference.zone
  claim reference_at(point, reference.precision()) == reference

  // The cell fixes each letter and each pair of the points in it.
  spec cell = cell_of(reference)
  prove letter_at(point.easting) == reference.easting_letter
  prove letter_at(point.northing) == reference.northing_letter
  prove every i, pair in reference.pairs { pair == pair_at(point, i + 1) } by {
    corner_has_the_digits(reference, i)
    cell_shares_digits(cell.west, point.easting, reference.precision(), i + 1)
    cell_shares_digits(cell.south, point.northing, reference.precision(), i + 1)
  }
}

proof fn corner_has_the_digits(reference: Reference, i: Int) {
  require 0 <= i < reference.pairs.size

  spec cell = cell_of(reference)

  claim cell.west >= 0 and cell.west % cell.size == 0 by { cases reference.precision() }
  claim cell.south >= 0 and cell.south % cell.size == 0 by { cases reference.precision() }
  claim cell.west / cell_size(i + 1) % 10 == reference.pairs[i].easting by { cases i }
  claim cell.south / cell_size(i + 1) % 10 == reference.pairs[i].northing by { cases i }
}

proof fn cell_shares_digits(start: Int, offset: Int, fine: Precision, coarse: Precision) {
  require coarse <= fine,
    start % cell_size(fine) == 0,
    0 <= start <= offset < start + cell_size(fine)

  claim offset / cell_size(coarse) == start / cell_size(coarse)
}

// Nor does a cell reach off its face, where there'd be no points for the law above to speak of.
pub proof fn cell_is_on_its_face(reference: Reference) { claim cell_of(reference).is_on_its_face() }

// Dropping pairs gives the reference that the point has at the lower precision.
pub proof fn shortening_keeps_the_point(point: GridPoint, fine: Precision, coarse: Precision) {
  require coarse <= fine

  claim reference_at(point, fine).shortened(coarse) == reference_at(point, coarse)
}

// So the cell of a shortened reference holds all of the original's.
pub proof fn a_shortened_cell_is_around_the_original(
  reference: Reference,
  coarse: Precision,
  point: GridPoint,
) {
  require coarse <= reference.precision(), cell_of(reference).contains(point)

  claim cell_of(reference.shortened(coarse)).contains(point)

  cell_holds_only_its_own_points(reference, point)
  shortening_keeps_the_point(point, reference.precision(), coarse)
}
