import system { FakeLog, FakeStdout }

test "the demo shows each kind of verdict" {
  var stdout = FakeStdout.new()
  code = with Console = edit stdout, Log = FakeLog.new() { main() }
  printed = stdout.out.utf8_lossy()
  expect code == 0
  expect printed.contains("  the length is one of 4, 8, 12 and so on\n")
  expect printed.contains("These 12 bytes have 2 readings\n")
  expect printed.contains("A packet's start as a u32: always safe\n")
  expect printed.contains("      readings[].celsius (i16le at +2) is -273..=2000\n")
  expect printed.contains("A packet as bytes: unusable: padding would be read as data\n")
  expect printed.ends_with("Zeros are a packet: true\nWith a tag of 3 they are: false\n")
}
