import ./range { whole_file }

fn Record.summary(self) -> Text {
  @spans.map(span => "{span.range} {span.mode} {span.holders.keys().sorted()}").join("; ")
}

test "ranges that touch or overlap merge into one" {
  var record = Record()
  for range in [Range(0, 4), Range(8, 12), Range(4, 9)] { record.acquire(1, range, :exclusive) }
  expect record.summary() == "0..12 exclusive [1]"
}

test "ranges that touch stay apart if their modes or holders differ" {
  var record = Record()
  record.acquire(1, Range(0, 4), :shared)
  record.acquire(1, Range(4, 8), :exclusive)
  record.acquire(2, Range(8, 12), :exclusive)
  expect record.summary() == "0..4 shared [1]; 4..8 exclusive [1]; 8..12 exclusive [2]"
}

test "releasing the middle of a range splits it" {
  var record = Record()
  record.acquire(1, whole_file, :exclusive)
  record.release(1, Range(3, 5))
  expect record.summary() == "0..3 exclusive [1]; 5.. exclusive [1]"
}

test "shared ranges split where they overlap, and merge again when one is released" {
  var record = Record()
  record.acquire(1, Range(0, 10), :shared)
  record.acquire(2, Range(5, 15), :shared)
  expect record.summary() == "0..5 shared [1]; 5..10 shared [1, 2]; 10..15 shared [2]"
  record.release(2, whole_file)
  expect record.summary() == "0..10 shared [1]"
}

test "a pass splits a range, and passing the rest merges it again" {
  var record = Record()
  record.acquire(1, Range(0, 10), :exclusive)
  record = record.after_pass(1, 2, Range(3, 5))
  expect record.summary() == "0..3 exclusive [1]; 3..5 exclusive [2]; 5..10 exclusive [1]"
  expect record.after_pass(1, 2, whole_file).summary() == "0..10 exclusive [2]"
}

type Byte = Int where 0 <= it < 8
type SmallHolder = Int where 0 <= it < 3
type Call = acquire(Mode) | release | pass_to(SmallHolder)
data Step { holder: SmallHolder, one_end: Byte, other_end: Byte, call: Call }

test "a record agrees with a grid of holders and bytes" (steps: List<Step>) {
  var record = Record(), grid = Map<(Int, Int), Mode>()
  for step in steps {
    (start, end) = (min(step.one_end, step.other_end), max(step.one_end, step.other_end) + 1)
    if step.call is :acquire(mode) {
      is_blocked = grid.any(
        ((holder, byte), held) => holder != step.holder
          and start <= byte < end
          and (held, mode) != (:shared, :shared)
      )
      expect record.spans.any(span => span.blocks(step.holder, Range(start, end), mode))
        == is_blocked
      if is_blocked { continue }
      record.acquire(step.holder, Range(start, end), mode)
      for byte in start..end { grid[(step.holder, byte)] = mode }
    } else if step.call is :pass_to(receiver) {
      record = record.after_pass(step.holder, receiver, Range(start, end))
      for byte in start..end {
        if grid.swap_remove((step.holder, byte)) is some(mode) { grid[(receiver, byte)] = mode }
      }
    } else {
      record.release(step.holder, Range(start, end))
      for byte in start..end { _ = grid.swap_remove((step.holder, byte)) }
    }

    var found = Map<(Int, Int), Mode>()
    for at, span in record.spans {
      expect not span.holders.is_empty()
      if at > 0 {
        previous = record.spans[at - 1]
        expect previous.range.end <= span.range.start
        expect previous.range.end < span.range.start
          or previous.mode != span.mode
          or previous.holders != span.holders
      }

      for holder in span.holders {
        for byte in span.range.start..span.range.end { found[(holder, byte)] = span.mode }
      }
    }

    expect found == grid
  }
}
