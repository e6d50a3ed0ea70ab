import random
import ./cube
import ./encoding_model
import ./projection { Plane, Projected }

fn written(latitude: F64, longitude: F64) -> Text { "{encode(Position(latitude, longitude), 5)}" }

// These were worked out by a separate program. If one changes, references in old logs have moved.
test "known places keep their references" {
  expect written(56.79685, -5.00351) == "14 BF 49 75 80 23 74"  // Ben Nevis
  expect written(27.9881, 86.925) == "29 KE 66 00 30 68 45"     // Everest
  expect written(-43.595, 170.1418) == "37 WJ 45 54 83 29 02"   // Aoraki
  expect written(-32.6532, -70.0109) == "50 CF 26 22 06 42 39"  // Aconcagua
  expect written(63.0695, -151.0074) == "75 SD 19 46 96 89 08"  // Denali
  expect written(-33.9628, 18.4098) == "95 KF 65 55 20 51 88"   // Table Mountain
  expect written(90.0, 0.0) == "79 MK 28 24 89 10 36"           // the north pole
  expect written(-90.0, 0.0) == "83 MQ 21 25 80 19 33"          // the south pole
  expect written(-16.8, 180.0) == "42 ET 34 14 99 58 72"        // the 180th meridian
}

test "latitude 0 and longitude 0 have one reference, whatever their signs" {
  expect written(each(0.0, -0.0), each(0.0, -0.0)) == "02 EM 68 29 48 97 03"
}

fn decoded(text: Str) -> Text {
  place = decode(text)
  "{place.latitude.to_fixed(6)}, {place.longitude.to_fixed(6)}"
}

test "the first and the last references keep their positions" {
  expect decoded("01 AA") == "-6.389577, -22.001535"
  expect decoded("96 ZZ 99 99 99 99 99") == "-16.891060, 49.303652"
}

// These were worked out to 50 digits. No other position in quarter degrees is exactly on an edge.
test "a position exactly on a zone edge is in the zone to its grid east or north" {
  expect written(30.0, 20.0) == "11 AA 00 00 00 00 00"
  expect written(-30.0, -160.0) == "43 AA 00 00 00 00 00"
  expect written(0.0, 110.0) == "27 AM 05 02 08 05 05"
  expect written(0.0, -70.0) == "55 AN 04 07 01 04 04"
  expect written(60.0, -160.0) == "75 MA 50 20 80 50 50"
  expect written(-60.0, 20.0) == "91 MA 50 20 80 50 50"
}

test "encoding agrees with the plain model all over the Earth" {
  var rng = random.new(1)
  for _ in 0..20_000 {
    place = encoding_model.random_position(edit rng)
    precision = rng.below(6)
    expect "{encode(place, precision)}" == encoding_model.encode(place, precision)
  }
}

test "a place with several longitudes has one reference" (place: Position) {
  pole = each(90.0, -90.0)
  expect written(pole, place.longitude) == written(pole, 0.0)
  expect written(place.latitude, 180.0) == written(place.latitude, -180.0)
}

test "a shortened reference gives the centre of its larger cell" {
  (text, easting, northing) = each(
    ("37 KD", 950_000.0, 2_750_000.0),
    ("37 KD 16", 915_000.0, 2_765_000.0),
    ("37 KD 16 27", 912_500.0, 2_767_500.0),
    ("37 KD 16 27 38", 912_350.0, 2_767_850.0),
    ("37 KD 16 27 38 49", 912_345.0, 2_767_895.0),
    ("37 KD 16 27 38 49 50", 912_345.5, 2_767_890.5),
  )

  (face, east, north) = encoding_model.project(decode(text))
  expect face == 2 and east.is_near(easting, 1e-6) and north.is_near(northing, 1e-6)
}

// A millionth of the smallest cell is about a micrometre.
fn expect_very_centre(text: Str) {
  (face, east, north) = encoding_model.project(decode(text))
  (named_face, easting, northing) = encoding_model.middle(text)
  expect face == named_face and (east - easting).hypot(north - northing) < 1e-6
}

test "decoding gives the very centre of the cell" (named: Reference) {
  expect_very_centre("{named}")
}

test "decoding gives the very centre all over the Earth, at every precision" {
  precision = each(0..=5)
  var rng = random.new(4)
  for _ in 0..3_000 {
    expect_very_centre(encoding_model.encode(encoding_model.random_position(edit rng), precision))
  }
}

test "decoding gives the very centre at the poles and the 180th meridian" {
  place = each(Position(90.0, 0.0), Position(-90.0, 0.0), Position(-16.8, 180.0))
  expect_very_centre(encoding_model.encode(place, each(0..=5)))
}

test "decoding refuses what parsing does" {
  expect decode("37 KO 16") fails ParseError { problem: :bad_letter, offset: 4 }
}

test "decoding and encoding again gives the same reference" (named: Reference) {
  expect encode(decode("{named}"), named.precision()) == named
}

test "every lettered square of every zone decodes to its own centre" {
  zone = each(1..=96)
  for east in encoding_model.letters() {
    for north in encoding_model.letters() {
      text = "{zone.zero_pad(2)} {east}{north}"
      expect "{encode(decode(text), 0)}" == text
      expect_very_centre(text)
    }
  }
}

test "the cells in each corner of each zone decode to their centres, in that zone" {
  zone = each(1..=96)
  for (letters, pair) in [("AA", " 00"), ("AZ", " 09"), ("ZA", " 90"), ("ZZ", " 99")] {
    for precision in 0..=5 {
      text = "{zone.zero_pad(2)} {letters}{pair.repeat(precision)}"
      expect encoding_model.encode(decode(text), precision) == text
      expect_very_centre(text)
    }
  }
}

// Checks what a team relies on, in metres on the ground, at every precision.
fn expect_found(place: Position) {
  for precision in 0..=5 {
    named = encode(place, precision)
    found = decode("{named}")
    expect named == encode(place, 5).shortened(precision)
    expect zone_of(found) == zone_of(place)
    expect encoding_model.metres_between(place, found) < (10.0).powi(5 - precision)
  }
}

test "a position is found again to within a cell" (place: Position) { expect_found(place) }

test "positions all over the Earth are found again to within a cell" {
  var rng = random.new(2)
  for _ in 0..3_000 { expect_found(encoding_model.random_position(edit rng)) }
}

test "the poles, the 180th meridian, and what's next to them are found again to within a cell" {
  latitude = each(90.0, 89.999_999_9, 0.0) * each(1.0, -1.0)
  expect_found(Position(latitude, each(180.0, 179.999_999_9, 0.0) * each(1.0, -1.0)))
}

test "every zone's corners, even where three faces meet, are found again to within a cell" {
  face = each(cube.Face.all)
  for column in -2..=2 {
    for row in -2..=2 {
      at = Plane { easting: F64(column), northing: F64(row) } / 2.0
      expect_found(projection.unproject(Projected { face, at }))
    }
  }
}

test "all along the zone edges that cross a face's middle, the edge goes east or north" {
  face = each(cube.Face.all)
  for i in -2_000..=2_000 {
    along = F64(i) / 2_001.0
    on_west_edge = encoded_at(face, Plane { easting: 0.0, northing: along })
    on_south_edge = encoded_at(face, Plane { easting: along, northing: 0.0 })
    expect on_west_edge.west == 4_800_000 and on_south_edge.south == 4_800_000
  }
}

fn encoded_at(face: cube.Face, at: Plane<F64>) -> grid.Cell {
  grid.cell_of(encode(projection.unproject(Projected { face, at }), 5))
}

test "the nearest positions on either side of a zone edge each stay in their own zone" {
  var rng = random.new(3)
  for _ in 0..500 {
    var inside = encoding_model.random_position(edit rng)
    var outside = encoding_model.random_position(edit rng)
    if zone_of(inside) == zone_of(outside) { continue }

    for _ in 0..64 {
      latitude = (inside.latitude + outside.latitude) / 2.0
      between = Position(latitude, (inside.longitude + outside.longitude) / 2.0)
      if zone_of(between) == zone_of(inside) { inside = between } else { outside = between }
    }

    expect encoding_model.metres_between(inside, outside) < 1e-8
    expect_found(inside)
    expect_found(outside)
  }
}
