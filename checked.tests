import ./checked_model
import ./encoding_model
import ./gridref { Position, checked_text, encode, parse }

test "a position is written with check letters, whole or shortened" {
  ben_nevis = encode(Position(56.79685, -5.00351), 5)
  expect checked_text(ben_nevis) == "14 BFY 49J 75T 80L 23U 74C"
  expect checked_text(ben_nevis.shortened(2)) == "14 BFY 49J 75T"
}

// Other apps work these out for themselves, so they can't change.
test "known references keep their check letters" {
  expect checked_text(parse("07 ZA")) == "07 ZAC"
  expect checked_text(parse("07 XJ 09")) == "07 XJA 09B"
  expect checked_text(parse("01 AA 00 00 00 00 00")) == "01 AAB 00B 00P 00B 00P 00B"
  expect checked_text(parse("96 ZZ 99 99 99 99 99")) == "96 ZZN 99J 99Q 99H 99P 99G"
}

test "check letters agree with the plain model" (named: Reference) {
  expect checked_text(named) == checked_model.with_checks("{named}")
}

test "check letters agree with the plain model in every lettered square" {
  zone = each(1..=96)
  for east in encoding_model.letters() {
    for north in encoding_model.letters() {
      written = "{zone.zero_pad(2)} {east}{north} 49 75"
      expect checked_text(parse(written)) == checked_model.with_checks(written)
    }
  }
}

test "the plain reader refuses checked text, where it expects a pair" (named: Reference) {
  expect parse("14 BFY 49J") fails gridref.ParseError { problem: :bad_pair, offset: 5 }
  expect parse(checked_text(named)) fails gridref.ParseError { problem: :bad_pair, offset: 5 }
}
