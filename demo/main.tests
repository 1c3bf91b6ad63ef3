import system { FakeLog, FakeStdout }

test "the demo bounds the blanks, and catches the typo" {
  var stdout = FakeStdout.new()
  code = with Console = edit stdout, Log = FakeLog.new() { main() }
  expect code == 0
  expect stdout.out.utf8_lossy() == """
    With no at 41.4%, the poll is consistent: exact values were found that give every figure
      said yes is in [559.86, 571.9)
      unsure is in (11.05, 12.06]
    With no at 41.0%, the poll is contradicted: these figures can't all be honest
    no = 100 * said no / asked can't hold for
      asked: 1,204 (exactly 1204)
      said no: 499 (exactly 499)
      no: 41.0% in [40.95, 41.05)

    """
}
