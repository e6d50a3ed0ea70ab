// A plain model of encoding and of a cell's centre, by spherical trigonometry, with ways to draw
// positions and to measure between them. It shares no code or constants with the package.

import random
import ./position { Position }

// Returns the face, and the easting and northing on it, counted in the smallest cells.
pub fn project(place: Position) -> (Int, F64, F64) {
  // The place as seen from 30°N 20°E: how far away it is, and on what bearing from grid north.
  origin = Position { latitude: 30.0, longitude: 20.0 }
  arc = metres_between(origin, place) / earth_radius
  turn = bearing(origin, place) - (10.0).to_radians()
  x = arc.cos()
  y = arc.sin() * turn.sin()
  z = arc.sin() * turn.cos()

  faces = [(x, y, z), (y, -x, z), (-x, -y, z), (-y, x, z), (z, -y, x), (-z, y, x)]
  face = faces.find_max_by(axes => axes.0) else panic("there are six faces")
  (out, east, north) = faces[face]
  a = east.atan2(out).to_degrees() / 45.0
  b = north.atan2(out).to_degrees() / 45.0
  (face, stretched(a, b), stretched(b, a))
}

fn stretched(a: F64, b: F64) -> F64 {
  4_800_000.0 * (1.0 + a + a * (1.0 - a * a) * (0.085 - 0.065 * b * b))
}

pub fn encode(place: Position, precision: Int) -> Text {
  (face, east, north) = project(place)
  (column, easting_letter, easting) = split(east)
  (row, northing_letter, northing) = split(north)
  var text = "{(16 * face + 4 * row + column + 1).zero_pad(2)} {easting_letter}{northing_letter}"
  for i in 0..precision { text.add(" {Char(easting[i])}{Char(northing[i])}") }
  text
}

// Splits a coordinate into its zone's column or row, its letter and its five digits.
fn split(coordinate: F64) -> (Int, Char, Text) {
  cells = coordinate.to_int() else panic("a coordinate is finite")
  square = cells / 100_000
  (square / 24, letters()[square % 24], (cells % 100_000).zero_pad(5))
}

// Returns the face of the cell that a written reference names, and its middle, as `project` does.
pub fn middle(written: Str) -> (Int, F64, F64) {
  zone = (written[..2].to_int() else panic("a reference starts with its zone")) - 1
  pairs = written[5..].words().list()
  (
    zone / 16,
    join(zone % 4, Char(written[3]), pairs.map(pair => pair[0])),
    join(zone / 4 % 4, Char(written[4]), pairs.map(pair => pair[1])),
  )
}

// Undoes `split`. The middle of a cell is at one more digit, a 5.
fn join(zone_index: Int, letter: Char, digits: [u8]) -> F64 {
  square = 24 * zone_index + (letters().find(letter) else panic("it's a grid letter"))
  squares = "{square}.{digits.utf8_lossy()}5".to_float() else panic("they're digits")
  100_000.0 * squares
}

pub fn letters() -> List<Char> {
  "ABCDEFGHIJKLMNOPQRSTUVWXYZ".char_list().filter(letter => letter is not 'I' | 'O')
}

const earth_radius = 6_371_000.0

pub fn metres_between(from: Position, to: Position) -> F64 {
  (out, east, north) = seen_from(from, to)
  earth_radius * east.hypot(north).atan2(out)
}

fn bearing(from: Position, to: Position) -> F64 {
  (_, east, north) = seen_from(from, to)
  east.atan2(north)
}

// The cosine of the arc between two places, and its sine split into east and north.
fn seen_from(from: Position, to: Position) -> (F64, F64, F64) {
  a = from.latitude.to_radians()
  b = to.latitude.to_radians()
  apart = (to.longitude - from.longitude).to_radians()
  (
    a.sin() * b.sin() + a.cos() * b.cos() * apart.cos(),
    b.cos() * apart.sin(),
    a.cos() * b.sin() - a.sin() * b.cos() * apart.cos(),
  )
}

// Every part of the Earth is as likely as any other of its size.
pub fn random_position(edit rng: random.Rng) -> Position {
  latitude = (2.0 * rng.float() - 1.0).asin().to_degrees()
  Position { latitude, longitude: 360.0 * rng.float() - 180.0 }
}
