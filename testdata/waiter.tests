with recordlocks

test "1,000 tasks are served in the order in which they asked" {
  serve_crowd(:writers, 1_000)
  expect Files.contents("inbox") == List.filled_by(1_000, at => "{at + 1}\n").join("").bytes
  expect Files.open_count() == 1
}
