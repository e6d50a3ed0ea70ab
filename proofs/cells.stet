// Why cells and zones fit together, and why shortening a reference keeps its place.

part of grid

// A zone is one of a face's 4 by 4 squares, and no two of those share a number.
pub proof fn zones_are_squares_of_a_face(a: GridPoint, b: GridPoint) {
  spec is_same_column = a.easting / 2_400_000 == b.easting / 2_400_000
  spec is_same_row = a.northing / 2_400_000 == b.northing / 2_400_000

  claim (zone_at(a) == zone_at(b)) == (a.face == b.face and is_same_column and is_same_row)
}

pub proof fn each_pair_makes_a_cell_a_tenth_as_wide(reference: Reference) {
  claim cell_of(reference).size * 10.power(reference.pairs.size) == 100_000
}

// No cell reaches across a zone edge, and no two cells of one precision overlap.
pub proof fn cell_holds_only_its_own_points(reference: Reference, point: GridPoint) {
  require cell_of(reference).contains(point)

  claim zone_at(point) == reference.zone
  claim reference_at(point, reference.precision()) == reference

  // The cell fixes each letter and each pair of the points in it.
  spec cell = cell_of(reference)
  prove letter_at(point.easting) == reference.easting_letter
  prove letter_at(point.northing) == reference.northing_letter
  prove every i, pair in reference.pairs { pair == pair_at(point, i + 1) } by {
    corner_has_the_digits(reference, i)
    cell_shares_digits(cell.west, point.easting, reference.precision(), i + 1)
    cell_shares_digits(cell.south, point.northing, reference.precision(), i + 1)
  }
}

proof fn corner_has_the_digits(reference: Reference, i: Int) {
  require 0 <= i < reference.pairs.size

  spec cell = cell_of(reference)

  claim cell.west >= 0 and cell.west % cell.size == 0 by { cases reference.precision() }
  claim cell.south >= 0 and cell.south % cell.size == 0 by { cases reference.precision() }
  claim cell.west / cell_size(i + 1) % 10 == reference.pairs[i].easting by { cases i }
  claim cell.south / cell_size(i + 1) % 10 == reference.pairs[i].northing by { cases i }
}

proof fn cell_shares_digits(start: Int, offset: Int, fine: Precision, coarse: Precision) {
  require coarse <= fine,
    start % cell_size(fine) == 0,
    0 <= start <= offset < start + cell_size(fine)

  claim offset / cell_size(coarse) == start / cell_size(coarse)
}

// Nor does a cell reach off its face, where there'd be no points for the law above to speak of.
pub proof fn cell_is_on_its_face(reference: Reference) { claim cell_of(reference).is_on_its_face() }

// Dropping pairs gives the reference that the point has at the lower precision.
pub proof fn shortening_keeps_the_point(point: GridPoint, fine: Precision, coarse: Precision) {
  require coarse <= fine

  claim reference_at(point, fine).shortened(coarse) == reference_at(point, coarse)
}

// So the cell of a shortened reference holds all of the original's.
pub proof fn a_shortened_cell_is_around_the_original(
  reference: Reference,
  coarse: Precision,
  point: GridPoint,
) {
  require coarse <= reference.precision(), cell_of(reference).contains(point)

  claim cell_of(reference.shortened(coarse)).contains(point)

  cell_holds_only_its_own_points(reference, point)
  shortening_keeps_the_point(point, reference.precision(), coarse)
}
