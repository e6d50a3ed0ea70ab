import system { FakeLog, FakeStdout }

test "the app places what it can, and asks again for the rest" {
  var stdout = FakeStdout.new()
  code = with Console = edit stdout, Log = FakeLog.new() { main() }
  expect code == 0
  expect stdout.out.utf8_lossy().lines() == [
    "The walker reads out 14 BF 49 75 80 23 74.",
    "14 BF 49 75 80 23 74  within 1 m of 56.796848, -5.003502",
    "14bf497580            within 100 m of 56.797023, -5.003187",
    "14 BF 49              within 10000 m of 56.792106, -5.045760",
    "14 BF 49 7            ask again: at offset 9, expected a pair of digits",
    "14 BO 49              ask again: at offset 4, expected a grid letter, which is never I or O",
  ]
}
