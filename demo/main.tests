import system { FakeStdout }

test "the visitor is blocked at the fourth article, until February" {
  var stdout = FakeStdout.new()
  with Console = edit stdout { main() }
  expect stdout.out.utf8_lossy().lines() == [
    "2027-01-04  harbor-bridge-reopens  had 3, 2 left",
    "2027-01-04  harbor-bridge-reopens  had 2, 2 left",
    "2027-01-12  school-board-vote      had 2, 1 left",
    "2027-01-20  best-soup-in-town      had 1, 0 left",
    "2027-01-31  snow-on-the-way        had 0, please subscribe",
    "2027-01-31  school-board-vote      had 0, 0 left",
    "2027-02-01  snow-on-the-way        had 3, 2 left",
  ]
}
