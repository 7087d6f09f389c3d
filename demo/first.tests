import system { FakeLog, FakeStdout }

test "the first example prints what README.md shows" {
  var stdout = FakeStdout.new()
  code = with Console = edit stdout, Log = FakeLog.new() { main() }
  expect code == 0
  expect stdout.out.utf8_lossy().trim_end() == """
    always safe
    safe after checking, in order, that:
      the address is a multiple of 2
      urgent (u8 at +0) is 0..=1
    counterexample: [02 00 00 00], where urgent at +0 is invalid
    unusable: padding would be read as data
    counterexample: [00 ?? 00 00], where [1] at +1 is invalid
    """
}
