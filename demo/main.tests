import system { FakeLog, FakeStdout }

test "the demo goes from black to white through gray, except for a sample panel" {
  var stdout = FakeStdout.new()
  code = with Console = edit stdout, Log = FakeLog.new() { main() }
  expect code == 0
  expect stdout.out.utf8_lossy().lines() == [
    "white to black: 800 cents",
    "  partial purge to black, 800 cents",
    "black to white: 5000 cents",
    "  full purge to gray, 4000 cents",
    "  partial purge to white, 1000 cents",
    "white to red: can't be reached",
    "black to white, for a sample panel: 1500 cents",
    "  partial purge to white, 1500 cents",
  ]
}
