import system { FakeLog, FakeStdout }

test "the robot sees the books that stayed, and the one that arrived ahead of it" {
  var stdout = FakeStdout.new()
  code = with Console = edit stdout, Log = FakeLog.new() { main() }
  expect code == 0
  expect stdout.out.utf8_lossy().lines() == [
    "QA 0076 K53 1968 is in bin 112",
    "QA 0076 K53 1968 c2 is in bin 113",
    "QA 0100 B12 2027 is in bin 87",
    "QA 0241 H37 1938 is in bin 455",
    "The book before QA is PR 4034 P74 1813",
  ]
}
