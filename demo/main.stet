// A walker reads out a reference on a bad line, and the rescue team's app logs what it hears.

import gridref { Position, Reference }

fn main() {
  walker = Position(56.79685, -5.00351)
  Console.print("The walker reads out {gridref.encode(walker, 5)}.")

  for heard in ["14 BF 49 75 80 23 74", "14bf497580", "14 BF 49", "14 BF 49 7", "14 BO 49"] {
    Console.print("{heard.pad_end(20)}  {plain_log_entry(heard)}")
  }

  Console.print("")
  Console.print(
    "On the radio, the walker says: {gridref.checked_words(gridref.encode(walker, 3))}."
  )

  // The walker is asked for the whole call again, or for the rest of one that was cut off.
  var call = CheckedCall {}
  for heard in [
    "14 BSY 49J 75T 80L", "14 BFY 94J 75T 80L", "14 BFY 49J 79T 80L", "14 BFY 49J 75T 8", "80L",
  ] {
    so_far = call.kept + heard
    Console.print("{so_far.pad_end(20)}  {call.hear(heard)}")
  }
}

fn plain_log_entry(heard: Str) -> Text {
  reference = gridref.parse(heard) catch error { return "ask again: {error}" }
  whereabouts(reference)
}

// One checked call, which may take the caller several tries. Start a new one for each call.
type CheckedCall {
  // The start of the call that needn't be said again.
  kept: Text = "",
}

// Takes what the caller has just said. Returns the entry for the log, which says what to ask next.
fn CheckedCall.hear(edit self, heard: Str) -> Text {
  @kept.add(heard)
  reading = gridref.parse_checked(@kept) catch error {
    @kept.clear()
    return "ask again: {error}"
  }

  found = whereabouts(reading.reference)
  match reading.ending {
    :clean => found
    :cut_off(offset) => {
      @kept.truncate(offset)
      "{found}; cut off, ask again from group {reading.reference.precision() + 1}"
    }
    // The mistake may be before the offset, in a part that passed its own check.
    :doubtful(_) => {
      @kept.clear()
      "{found}; doubtful, ask again from the start"
    }
  }
}

fn whereabouts(reference: Reference) -> Text {
  place = gridref.centre(reference)
  metres = 10.pow(5 - reference.precision())
  "within {metres} m of {place.latitude.to_fixed(6)}, {place.longitude.to_fixed(6)}"
}
