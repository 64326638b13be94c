import system { FakeLog, FakeStdout }

test "the demo finds a duplicate, a new contact and two edits" {
  var stdout = FakeStdout.new()
  code = with Console = edit stdout, Log = FakeLog.new() { main() }
  expect code == 0
  expect stdout.out.utf8_lossy().lines() == [
    "- Bo Chen, 555-0102, bo@example.com",
    "+ Di Egan, 555-0104, di@example.com",
    "~ Ann Lee, 555-0101, ann@example.com -> Ann Roy, 555-0101, roy@example.com",
    "~ Cy Diaz, 555-0103, cy@example.com -> Cy Diaz, 555-0199, cy@example.com",
    "1 unchanged, total cost 9",
    "June's names: Ann Roy, Bo Chen, Cy Diaz, Di Egan",
  ]
}
