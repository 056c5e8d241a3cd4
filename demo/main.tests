import system { FakeLog, FakeStdout }

test "the logger loses nothing that it synced" {
  var stdout = FakeStdout.new()
  code = with Console = edit stdout, Log = FakeLog.new() { main() }
  expect code == 0
  expect stdout.out.utf8_lossy() == """
    boot 1
    boot 2
      the power failed after 9 writes
      the power failed after 2 writes
    boot 3
    /boots has 4 bytes
    /logs/temperature has 161 bytes
    boot 1, minute 0: 20 C
    boot 1, minute 1: 21 C
    boot 1, minute 2: 22 C
    boot 2, minute 0: 20 C
    boot 3, minute 0: 20 C
    boot 3, minute 1: 21 C
    boot 3, minute 2: 22 C

    """
}
