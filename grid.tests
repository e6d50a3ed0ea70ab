import ./plain_reader { read_plain }

test "a point's reference spells out its offsets" {
  point = GridPoint { face: :back, easting: 912_345, northing: 2_767_890 }
  expect "{reference_at(point, 5)}" == "37 KD 16 27 38 49 50"
  expect "{reference_at(point, 2)}" == "37 KD 16 27"
  expect "{reference_at(point, 0)}" == "37 KD"
}

test "the first and the last points have the first and the last references" {
  first = GridPoint { face: :front, easting: 0, northing: 0 }
  last = GridPoint { face: :bottom, easting: 9_599_999, northing: 9_599_999 }
  expect "{reference_at(first, 5)}" == "01 AA 00 00 00 00 00"
  expect "{reference_at(last, 5)}" == "96 ZZ 99 99 99 99 99"
}

test "the last point before a zone edge isn't rounded over it" {
  precision = each(0..=5)
  before = GridPoint { face: :front, easting: 2_399_999, northing: 2_399_999 }
  after = GridPoint { face: :front, easting: 2_400_000, northing: 2_400_000 }
  expect "{reference_at(before, precision)}" == "01 ZZ" + " 99".repeat(precision)
  expect "{reference_at(after, precision)}" == "06 AA" + " 00".repeat(precision)
}

test "each pair makes the cell a tenth as wide" {
  expect cell_of(read_plain("37 KD"))
    == Cell { face: :back, west: 900_000, south: 2_700_000, size: 100_000 }
  expect cell_of(read_plain("37 KD 16 27"))
    == Cell { face: :back, west: 912_000, south: 2_767_000, size: 1_000 }
}
