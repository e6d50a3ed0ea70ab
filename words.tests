import ./gridref { Reference, checked_text, checked_words, parse, plain_words }

test "both forms are said with a comma for each space" {
  expect plain_words(parse("07 XJ 09")) == "zero seven, X-ray Juliett, zero niner"
  expect checked_words(parse("07 XJ 09")) == "zero seven, X-ray Juliett Alfa, zero niner Bravo"
  expect plain_words(parse("07 ZA")) == "zero seven, Zulu Alfa"
  expect checked_words(parse("07 ZA")) == "zero seven, Zulu Alfa Charlie"
}

test say {
  "01234 56789" => "zero one two three four, five six seven eight niner"
  "ABCDEFGH"    => "Alfa Bravo Charlie Delta Echo Foxtrot Golf Hotel"
  "JKLMNPQR"    => "Juliett Kilo Lima Mike November Papa Quebec Romeo"
  "STUVWXYZ"    => "Sierra Tango Uniform Victor Whiskey X-ray Yankee Zulu"
}

// Writes down what's said, as an operator would.
fn taken_down(said: Str) -> Text {
  numbers = "zero one two three four five six seven eight niner".words().list()
  var text = ""
  for word in said.split(' ') {
    text.add(if numbers.find(word.trim_suffix(",")) is some(n) { "{n}" } else { word[..1] })
    if word.ends_with(",") { text.push(' ') }
  }

  text
}

test "taking the words down gives the written form" (named: Reference) {
  expect taken_down(plain_words(named)) == "{named}"
  expect taken_down(checked_words(named)) == checked_text(named)
}

test "each word that's written is looked up as what it stands for, in any case" {
  mark = each(0..34)
  byte = "0123456789ABCDEFGHJKLMNPQRSTUVWXYZ"[mark]
  word = word_for(byte)
  heard = each("{word}", word.lower_ascii(), word.upper_ascii())
  expect digit_for(heard) == if mark < 10 { mark } else { none }
  expect letter_for(heard) == if mark < 10 { none } else { Char(byte) }
}

test "nine, Alpha and Juliet are looked up, though they're never written" {
  expect digit_for(each("nine", "NINE")) == 9
  expect letter_for(each("Alpha", "aLPHA")) == 'A'
  expect letter_for(each("Juliet", "juliet")) == 'J'
}

test "the words for ten to nineteen, and for twenty to ninety, are looked up" {
  teens = "ten Eleven TWELVE thirteen fourteen fifteen sixteen seventeen eighteen nineteen"
  tens = "twenty Thirty FORTY fifty sixty seventy eighty ninety"
  expect teens.words().filter_map(word => teen_for(word))
    == [10, 11, 12, 13, 14, 15, 16, 17, 18, 19]
  expect tens.words().filter_map(word => tens_for(word)) == [20, 30, 40, 50, 60, 70, 80, 90]
}

test "a word that's misspelled or isn't in the lists stands for no number or letter" {
  word = each("", "oh", "4", "B", "India", "Oscar", "Xray", "Whisky", "fourty", "nin", "ninerty")
  expect digit_for(word) is none and teen_for(word) is none and tens_for(word) is none
  expect letter_for(word) is none
}
