import system { FakeLog, FakeStdout }

test "the first example prints what README.md shows" {
  var stdout = FakeStdout.new()
  code = with Console = edit stdout, Log = FakeLog.new() { main() }
  expect code == 0
  expect stdout.out.utf8_lossy() == """
    contradicted: these figures can't all be honest
    costs = rent + wages + other can't hold for
      rent: 41.2 in [41.15, 41.25)
      wages: 35.6 in [35.55, 35.65)
      other: 12.9 in [12.85, 12.95)
      costs: 89.9 in [89.85, 89.95)

    """
}
