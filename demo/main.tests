import system { FakeLog, FakeStdout }

test "the demo solves the block, and then shows the loop that an unsafe edge closes" {
  var stdout = FakeStdout.new()
  code = with Console = edit stdout, Log = FakeLog.new() { main() }
  expect code == 0
  expect stdout.out.utf8_lossy() == """
    Live together: price, count, tax
    Live together: tax, total
    Live together: total, receipt
    Register 0: price, total
    Register 1: count, receipt
    Register 2: tax
    With one register, keep: count, total (9 uses)
    Safe to add: price, total
    Safe to add: count, total
    Safe to add: tax, receipt

    If price also conflicts with receipt:
    Not chordal: the loop total, receipt, price, tax has no edge across it

    """
}
