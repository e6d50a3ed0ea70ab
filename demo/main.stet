// A walker reads out a reference on a bad line, and the rescue team's app logs what it hears.

import gridref { Position }

fn main() {
  walker = Position(56.79685, -5.00351)
  Console.print("The walker reads out {gridref.encode(walker, 5)}.")

  for heard in ["14 BF 49 75 80 23 74", "14bf497580", "14 BF 49", "14 BF 49 7", "14 BO 49"] {
    Console.print("{heard.pad_end(20)}  {log_entry(heard)}")
  }
}

fn log_entry(heard: Str) -> Text {
  reference = gridref.parse(heard) catch error { return "ask again: {error}" }
  place = gridref.centre(reference)
  metres = 10.pow(5 - reference.precision())
  "within {metres} m of {place.latitude.to_fixed(6)}, {place.longitude.to_fixed(6)}"
}
