import system { FakeLog, FakeStdout }

test "the demo prints the completed sales" {
  var stdout = FakeStdout.new()
  code = with Console = edit stdout, Log = FakeLog.new() { main() }
  expect code == 0
  expect stdout.out.utf8_lossy() == """
    north York tea 2027-03-02 0 (filler)
    north York tea 2027-03-03 0 (filler)
    north York tea 2027-03-04 4
    south Bath ice 2027-03-01 0 (filler)
    south Bath ice 2027-03-02 9
    south Bath tea 2027-03-01 6
    south Bath tea 2027-03-02 0 (filler)
    south Bath tea 2027-03-03 0 (filler)
    south Bath tea 2027-03-04 3
    unexpected: north York tea 2027-03-01 1
    average: 5.50 without the fillers, 2.44 with them

    """
}
