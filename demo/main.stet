// A walker reads out a reference on a bad line, and the rescue team's app logs what it hears.

import gridref { Position, Reference }

fn main() {
  walker = Position(56.79685, -5.00351)
  Console.print("The walker reads out {gridref.encode(walker, 5)}.")

  for heard in ["14 BF 49 75 80 23 74", "14bf497580", "14 BF 49", "14 BF 49 7", "14 BO 49"] {
    Console.print("{heard.pad_end(20)}  {log_entry(heard)}")
  }

  Console.print("")
  Console.print(
    "On the radio, the walker says: {gridref.checked_words(gridref.encode(walker, 3))}."
  )

  // The walker is asked for the whole call again, or for the rest of one that was cut off.
  var call = ""
  for heard in [
    "14 BSY 49J 75T 80L", "14 BFY 94J 75T 80L", "14 BFY 49J 79T 80L", "14 BFY 49J 75T 8", "80L",
  ] {
    call.add(heard)
    (entry, kept) = checked_log_entry(call)
    Console.print("{call.pad_end(20)}  {entry}")
    call.truncate(kept)
  }
}

fn log_entry(heard: Str) -> Text {
  reference = gridref.parse(heard) catch error { return "ask again: {error}" }
  whereabouts(reference)
}

// Also returns how many bytes of the call needn't be said again.
fn checked_log_entry(call: Str) -> (Text, Int) {
  reading = gridref.parse_checked(call) catch error { return ("ask again: {error}", 0) }
  found = whereabouts(reading.reference)
  next_group = reading.reference.precision() + 1
  match reading.ending {
    :clean => (found, call.size)
    :cut_off(offset) => ("{found}; cut off, ask again from group {next_group}", offset)
    // The mistake may be before the offset, in a part that passed its own check.
    :doubtful(_) => ("{found}; doubtful, ask again from the start", 0)
  }
}

fn whereabouts(reference: Reference) -> Text {
  place = gridref.centre(reference)
  metres = 10.pow(5 - reference.precision())
  "within {metres} m of {place.latitude.to_fixed(6)}, {place.longitude.to_fixed(6)}"
}
