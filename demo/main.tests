import system { FakeLog, FakeStdout }

test "the demo shows each kind of verdict" {
  var stdout = FakeStdout.new()
  code = with Console = edit stdout, Log = FakeLog.new() { main() }
  expect code == 0
  expect stdout.out.utf8_lossy().lines() == [
    "l0n z4 5 oo42  LON-24-S-0042",
    "0SL99S7        OSL-99-S-0007",
    "OSL-23-S-0007  the year is 23, but the record has 2024",
    "LON24P312      could be LON-24-P-0312 or LON-24-P3-0012",
    "LON24P312      LON-24-P3-0012",
    "LON-24-X-0042  can't read the category",
  ]
}
