// Turns positions into lettered grid references, such as "37 KD 16 27 38", and back.

pub module

import ./grid { GridPoint, Offset, face_size }
import ./parsing
import ./position
import ./projection
import ./reference

pub type Digit = reference.Digit

pub type Longitude = position.Longitude

pub type Latitude = position.Latitude

pub type Position = position.Position
pub type PositionError = position.PositionError
pub type Reference = reference.Reference
pub type Zone = reference.Zone
pub type Letter = reference.Letter
pub type Pair = reference.Pair
pub type Precision = reference.Precision
pub type ParseError = parsing.ParseError
pub type ParseProblem = parsing.Problem

// Returns the reference of the cell that contains `place`, with `precision` pairs of digits.
pub fn encode(place: Position, precision: Precision) -> Reference {
  claim result.zone == zone_of(place)
  claim result.precision() == precision

  grid.reference_at(locate(place), precision)
}

pub fn zone_of(place: Position) -> Zone { grid.zone_at(locate(place)) }

// Reads a reference, in either case. Spaces are optional, but can't split the zone or a pair.
pub fn parse(text: Str) -> Reference fails ParseError { parsing.parse(text) }

// Returns the smallest cell that contains `place`.
fn locate(place: Position) -> GridPoint {
  point = projection.project(place)
  GridPoint {
    face: point.face,
    easting: offset_of(point.at.easting),
    northing: offset_of(point.at.northing),
  }
}

// A face runs from -1 to 1 in the projection.
const cells_per_unit = F64(face_size) / 2.0

fn offset_of(coordinate: F64) -> Offset {
  offset = ((coordinate + 1.0) * cells_per_unit).to_int(0, face_size)
    else panic("a projected point is on its face")

  // A face has no cell beyond its far edge, so the last cell includes that edge.
  min(offset, face_size - 1)
}
