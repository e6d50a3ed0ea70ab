import ./gridref { Reference, checked_text, checked_words, parse, plain_words }

test "both forms are said with a comma for each space" {
  expect plain_words(parse("07 XJ 09")) == "zero seven, X-ray Juliett, zero niner"
  expect checked_words(parse("07 XJ 09")) == "zero seven, X-ray Juliett Alfa, zero niner Bravo"
  expect plain_words(parse("07 ZA")) == "zero seven, Zulu Alfa"
  expect checked_words(parse("07 ZA")) == "zero seven, Zulu Alfa Charlie"
}

test say {
  "01234 56789" => "zero one two three four, five six seven eight niner"
  "ABCDEFGH"    => "Alfa Bravo Charlie Delta Echo Foxtrot Golf Hotel"
  "JKLMNPQR"    => "Juliett Kilo Lima Mike November Papa Quebec Romeo"
  "STUVWXYZ"    => "Sierra Tango Uniform Victor Whiskey X-ray Yankee Zulu"
}

// Writes down what's said, as an operator would.
fn taken_down(said: Str) -> Text {
  numbers = "zero one two three four five six seven eight niner".words().list()
  var text = ""
  for word in said.split(' ') {
    text.add(if numbers.find(word.trim_suffix(",")) is some(n) { "{n}" } else { word[..1] })
    if word.ends_with(",") { text.push(' ') }
  }

  text
}

test "taking the words down gives the written form" (named: Reference) {
  expect taken_down(plain_words(named)) == "{named}"
  expect taken_down(checked_words(named)) == checked_text(named)
}
