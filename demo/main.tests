import system { FakeLog, FakeStdout }

test "only the watched quotes are computed and shown" {
  var stdout = FakeStdout.new()
  code = with Console = edit stdout, Log = FakeLog.new() { main() }
  expect code == 0
  expect stdout.out.utf8_lossy() == """
    Watch tea
      show tea at 3.60
    The rate and the price of tea move together
      erase tea
      show tea at 3.99
    Cocoa moves, but nobody is watching
      cocoa has been computed 0 times
    Watch the basket too
      show basket at 11.59
    Close the screen
      erase basket
      erase tea

    """
}
