import random
import ./model

fn written(latitude: F64, longitude: F64) -> Text { "{encode(Position(latitude, longitude), 5)}" }

// These were worked out by a separate program. If one changes, references in old logs have moved.
test "known places keep their references" {
  expect written(56.79685, -5.00351) == "14 BF 49 75 80 23 74"  // Ben Nevis
  expect written(27.9881, 86.925) == "29 KE 66 00 30 68 45"     // Everest
  expect written(-43.595, 170.1418) == "37 WJ 45 54 83 29 02"   // Aoraki
  expect written(-32.6532, -70.0109) == "50 CF 26 22 06 42 39"  // Aconcagua
  expect written(63.0695, -151.0074) == "75 SD 19 46 96 89 08"  // Denali
  expect written(-33.9628, 18.4098) == "95 KF 65 55 20 51 88"   // Table Mountain
  expect written(90.0, 0.0) == "79 MK 28 24 89 10 36"           // the north pole
  expect written(-90.0, 0.0) == "83 MQ 21 25 80 19 33"          // the south pole
  expect written(-16.8, 180.0) == "42 ET 34 14 99 58 72"        // the 180th meridian
}

test "encoding agrees with the plain model all over the Earth" {
  var rng = random.new(1)
  for _ in 0..20_000 {
    place = model.random_position(edit rng)
    precision = rng.below(6)
    expect "{encode(place, precision)}" == model.encode(place, precision)
  }
}

test "a place with several longitudes has one reference" (place: Position) {
  pole = each(90.0, -90.0)
  expect written(pole, place.longitude) == written(pole, 0.0)
  expect written(place.latitude, 180.0) == written(place.latitude, -180.0)
}

test "a face's edges are in its first and last cells" {
  expect offset_of(-1.0) == 0
  expect offset_of(1.0) == face_size - 1
}
