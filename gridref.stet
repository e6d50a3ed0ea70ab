// Turns positions into lettered grid references, such as "37 KD 16 27 38", and back.

pub module

import ./grammar { says }
import ./grid { GridPoint, Offset, face_size }
import ./parsing
import ./position
import ./projection { Plane, Projected }
import ./reference

pub type Position = position.Position
pub type Latitude = position.Latitude
pub type Longitude = position.Longitude
pub type PositionError = position.PositionError

pub type Reference = reference.Reference
pub type Zone = reference.Zone
pub type Letter = reference.Letter
pub type Pair = reference.Pair
pub type Digit = reference.Digit
pub type Precision = reference.Precision

pub type ParseError = parsing.ParseError
pub type ParseProblem = parsing.Problem

// Returns the reference of the cell that contains `place`, with `precision` pairs of digits.
pub fn encode(place: Position, precision: Precision) -> Reference {
  claim result.zone == zone_of(place)
  claim result.precision() == precision

  grid.reference_at(locate(place), precision)
}

pub fn zone_of(place: Position) -> Zone { grid.zone_at(locate(place)) }

// Reads a reference, in either case. Spaces are optional, but can't split the zone or a pair.
pub fn parse(text: Str) -> Reference fails ParseError {
  claim never panics
  claim terminates

  // Every spelling of a reference is read as that reference, and any other text is refused.
  claim every named: Reference { says(text, named) == (succeeds and result == named) }

  parsing.parse(text)
}

// Reads a reference, and returns the centre of the cell that it names. A shortened reference names
// a larger cell. To learn how large, use `parse` and `centre`.
pub fn decode(text: Str) -> Position fails ParseError {
  claim succeeds == parse(text) succeeds
  claim if parse(text) fails error { fails error }
  claim if succeeds { identical(result, centre(parse(text))) }
  claim every named: Reference {
    if says(text, named) { succeeds and identical(result, centre(named)) }
  }

  centre(parse(text))
}

// Returns the position at the centre of the cell that a reference names.
pub fn centre(named: Reference) -> Position {
  claim encode(result, named.precision()) == named
  claim zone_of(result) == named.zone

  cell = grid.cell_of(named)
  corner = Plane { easting: F64(cell.west), northing: F64(cell.south) }
  diagonal = Plane { easting: F64(cell.size), northing: F64(cell.size) }
  at = (corner + diagonal / 2.0) / cells_per_unit - 1.0
  place = projection.unproject(Projected { face: cell.face, at })

  // The inversion's accuracy isn't proved, and a panic is better than a team in the wrong place.
  if not cell.contains(locate(place)) { panic("a cell's centre is inside it") }
  proof grid.cell_holds_only_its_own_points(named, locate(place))
  place
}

// Returns the smallest cell that contains `place`.
fn locate(place: Position) -> GridPoint {
  point = projection.project(place)
  GridPoint {
    face: point.face,
    easting: offset_of(point.at.easting),
    northing: offset_of(point.at.northing),
  }
}

// A face runs from -1 to 1 in the projection.
const cells_per_unit = F64(face_size) / 2.0

fn offset_of(coordinate: F64) -> Offset {
  offset = whole_cells_before(coordinate) else panic("a projected point is on its face")

  // A face has no cell beyond its far edge, so the last cell includes that edge.
  min(offset, face_size - 1)
}

// Returns none if the coordinate is a whole cell or more off its face.
fn whole_cells_before(coordinate: F64) -> Int? {
  claim if result is some(cells) { 0 <= cells <= face_size }
  claim if coordinate.abs() <= 1.0 + 2e-8 { result is not none }

  ((coordinate + 1.0) * cells_per_unit).to_int(0, face_size)
}
