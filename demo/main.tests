import system { FakeLog, FakeStdout }

test "the app places what it can, and asks again for the rest" {
  var stdout = FakeStdout.new()
  code = with Console = edit stdout, Log = FakeLog.new() { main() }
  expect code == 0
  expect stdout.out.utf8_lossy().lines() == [
    "The walker reads out 14 BF 49 75 80 23 74.",
    "14 BF 49 75 80 23 74  within 1 m of 56.796848, -5.003502",
    "14bf497580            within 100 m of 56.797023, -5.003187",
    "14 BF 49              within 10000 m of 56.792106, -5.045760",
    "14 BF 49 7            ask again: at offset 9, expected a pair of digits",
    "14 BO 49              ask again: at offset 4, expected a grid letter, which is never I or O",
    "",
    "On the radio, the walker says: one four, Bravo Foxtrot Yankee, four niner Juliett, "
      + "seven five Tango, eight zero Lima.",
    "14 BSY 49J 75T 80L    ask again: at offset 0, "
      + "expected a zone and grid letters that match their check letter",
    "14 BFY 94J 75T 80L    within 100000 m of 56.395205, -4.911403; "
      + "doubtful, ask again from the start",
    "14 BFY 49J 79T 80L    within 10000 m of 56.792106, -5.045760; "
      + "doubtful, ask again from the start",
    "14 BFY 49J 75T 8      within 1000 m of 56.800528, -5.009030; cut off, ask again from group 3",
    "14 BFY 49J 75T 80L    within 100 m of 56.797023, -5.003187",
  ]
}

// What the app logs for each thing that it hears in one checked call.
fn log_of(utterances: [Text]) -> List<Text> {
  var call = CheckedCall {}
  utterances.map(heard => call.hear(heard))
}

test "a wrong group that passed its own check isn't kept" {
  expect log_of(["14 BFY 48H 75T 80L", "14 BFY 49J 75T 80L"]) == [
    "within 10000 m of 56.702088, -5.032262; doubtful, ask again from the start",
    "within 100 m of 56.797023, -5.003187",
  ]
}

test "nobody is asked for a sixth group" {
  expect log_of(["14 BFY 49J 75T 80L 23U 74C over"])
    == ["within 1 m of 56.796848, -5.003502; doubtful, ask again from the start"]
}

test "a call that's cut off carries on from its unfinished group" {
  expect log_of(["14 BFY 49J 75T 8", "80L"]) == [
    "within 1000 m of 56.800528, -5.009030; cut off, ask again from group 3",
    "within 100 m of 56.797023, -5.003187",
  ]
}

test "a whole call that follows a cut-off one is doubtful, and is asked for once more" {
  expect log_of(["14 BFY 49J 75T 8", "14 BFY 49J 75T 80L", "14 BFY 49J 75T 80L"]) == [
    "within 1000 m of 56.800528, -5.009030; cut off, ask again from group 3",
    "within 1000 m of 56.800528, -5.009030; doubtful, ask again from the start",
    "within 100 m of 56.797023, -5.003187",
  ]
}

// What a caller says when the app logs this, or none if it asks for nothing.
fn reply_to(entry: Str, said: Str) -> Text? {
  if not entry.contains("ask again") { return none }
  (_, group) = entry.cut_text("from group ")
  number = group?.to_int() else return "{said}"
  "{said[min(3 + 4 * number, said.size)..]}"
}

test "a caller who answers what's asked is never stuck, and a doubt ends at their own place" (
  named: Reference,
  wrong: gridref.Pair,
) {
  said = gridref.checked_text(named)
  for group in 0..named.precision() {
    // One group is heard as another that passes its own check, and the line may drop anywhere.
    var misheard = named.shortened(group + 1)
    misheard.pairs[group] = wrong
    start = gridref.checked_text(misheard)
    whole = "{start}{said[start.size..]}"
    for size in 0..=whole.size {
      var utterances: List<Text> = [whole[..size]]
      for _ in 0..2 {
        latest = log_of(utterances).last() else panic("each utterance is logged")
        utterances.push(reply_to(latest, said) else break)
      }

      entries = log_of(utterances)
      last = entries[entries.size - 1]
      expect reply_to(last, said) is none
      if entries.any(entry => entry.contains("doubtful")) { expect last == whereabouts(named) }
    }
  }
}
