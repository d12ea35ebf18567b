import system { FakeStdout }

test "the viewfinder prints what the README shows" {
  var stdout = FakeStdout.new()
  with Console = edit stdout { main() }
  expect stdout.out.utf8_lossy() == """
    frame 0: exposure 1000, gain 16
    frame 1: exposure 1000, gain 16
    frame 2: exposure 8000, gain 32
    frame 3: exposure 8000, gain 32
    frame 4: exposure 500, gain 16
      that's request 0
    frame 5: exposure 2000, gain 64
      that's request 1
    frame 6: exposure 8000, gain 32
    frame 7: exposure 8000, gain 32

    """
}
