import system { FakeStdout }

with recordlocks
with Stdout = FakeStdout.new()

test "1,000 tasks are served in the order in which they asked" {
  writers = List.filled_by(1_000, at => parse("wait {at + 1} 0 1 exclusive"))
  serve([parse("hold 0 0 1 exclusive")] + writers, forever)
  expect Files.contents("db") == List.filled_by(1_000, at => "{at + 1}\n").join("").bytes
  expect Files.open_count() == 1
}
