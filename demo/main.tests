import system { FakeLog, FakeStdout }

test "the demo finds risk, and marks the premium that it filled in" {
  var stdout = FakeStdout.new()
  code = with Console = edit stdout, Log = FakeLog.new() { main() }
  expect code == 0

  printed = stdout.out.utf8_lossy()
  lines = printed.lines()
  expect lines[0] == "age     smoker   exercise   ->  risk"
  expect lines.filter(line => line.ends_with("(*)")) == ["high    full   city    ->  142      (*)"]
  expect lines.last_items(4) == [
    "Cells: 216, from 1440",
    "",
    "young, basic, never, town, often: 24",
    "senior, full, current, city, rarely: 142 (inferred)",
  ]
}
