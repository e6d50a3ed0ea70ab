import system { FakeLog, FakeStdout }

test "the app places what it can, and asks again for the rest" {
  var stdout = FakeStdout.new()
  code = with Console = edit stdout, Log = FakeLog.new() { main() }
  expect code == 0
  expect stdout.out.utf8_lossy().lines() == [
    "The walker reads out 14 BF 49 75 80 23 74.",
    "14 BF 49 75 80 23 74  within 1 m of 56.796848, -5.003502",
    "14bf497580            within 100 m of 56.797023, -5.003187",
    "14 BF 49              within 10000 m of 56.792106, -5.045760",
    "14 BF 49 7            ask again: at offset 9, expected a pair of digits",
    "14 BO 49              ask again: at offset 4, expected a grid letter, which is never I or O",
    "",
    "On the radio, the walker says: one four, Bravo Foxtrot Yankee, four niner Juliett, "
      + "seven five Tango, eight zero Lima.",
    "14 BSY 49J 75T 80L    ask again: at offset 0, "
      + "expected a zone and grid letters that match their check letter",
    "14 BFY 94J 75T 80L    within 100000 m of 56.395205, -4.911403; "
      + "doubtful, ask again from the start",
    "14 BFY 49J 79T 80L    within 10000 m of 56.792106, -5.045760; "
      + "doubtful, ask again from group 2",
    "14 BFY 49J 75T 8      within 1000 m of 56.800528, -5.009030; cut off, ask again from group 3",
    "14 BFY 49J 75T 80L    within 100 m of 56.797023, -5.003187",
  ]
}

// What the app logs for each thing that it hears in one checked call.
fn log_of(utterances: [Str]) -> List<Text> {
  var call = "", entries = List<Text>()
  for heard in utterances {
    call.add(heard)
    (entry, kept) = checked_log_entry(call)
    entries.push(entry)
    call.truncate(kept)
  }

  entries
}

test "a wrong group that passed its own check isn't kept" {
  expect log_of(["14 BFY 48H 75T 80L", "14 BFY 49J 75T 80L"]) == [
    "within 10000 m of 56.702088, -5.032262; doubtful, ask again from the start",
    "within 100 m of 56.797023, -5.003187",
  ]
}

test "nobody is asked for a sixth group" {
  expect log_of(["14 BFY 49J 75T 80L 23U 74C over"])
    == ["within 1 m of 56.796848, -5.003502; doubtful, ask again from the start"]
}

test "a call that's cut off carries on from its unfinished group" {
  expect log_of(["14 BFY 49J 75T 8", "80L"]) == [
    "within 1000 m of 56.800528, -5.009030; cut off, ask again from group 3",
    "within 100 m of 56.797023, -5.003187",
  ]
}
