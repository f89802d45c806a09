test Range.checked {
  0, 1               => Range(0, 1)
  0, max_offset      => whole_file
  5, 5               => none
  6, 5               => none
  -1, 5              => none
  0, max_offset + 1  => none
  0, Int.max_value() => none
}

test "a range has its start and not its end" {
  expect [1, 2, 3, 4].map(byte => Range(2, 4).has(byte)) == [false, true, true, false]
}

test "ranges that only touch don't overlap" {
  expect not Range(0, 5).overlaps(Range(5, 9)) and not Range(5, 9).overlaps(Range(0, 5))
  expect Range(0, 6).overlaps(Range(5, 9)) and Range(5, 9).overlaps(Range(0, 6))
}

test "a range that runs to the end of the file is shown without an end" {
  expect "{Range(2, 4)} {Range.onward(7)}" == "2..4 7.."
}
