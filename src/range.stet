// Ranges of bytes in a file, and the two ways to lock one.

// The system takes at most this many bytes in one lock call, so a range that ends here stands for
// the rest of the file, however far that grows.
pub const max_offset = 1 << 61

pub type Offset = Int where 0 <= it <= max_offset

// Any number of holders can have a shared lock on a byte. An exclusive lock has just one.
pub type Mode = shared | exclusive

// The bytes from `start` up to but not including `end`. They needn't exist in the file yet.
pub data Range { start: Offset, end: Offset } where start < end

Range is Shown {
  fn text(self) -> Text {
    if @end == max_offset { "{@start}.." } else { "{@start}..{@end}" }
  }
}

pub fn Range.new(start: Int, end: Int) -> Range {
  require 0 <= start < end <= max_offset

  Range { start, end }
}

// For numbers that come from input. Returns none unless they make a range of at least one byte.
pub fn Range.checked(start: Int, end: Int) -> Range? {
  if 0 <= start < end <= max_offset { Range { start, end } } else { none }
}

// The bytes from `start` on, including any that are appended later.
pub fn Range.onward(start: Int) -> Range {
  require 0 <= start < max_offset

  Range { start, end: max_offset }
}

pub const whole_file = Range.onward(0)

pub fn Range.has(self, byte: Int) -> Bool { @start <= byte < @end }

pub fn Range.intersection(self, other: Range) -> Range? {
  Range.checked(max(@start, other.start), min(@end, other.end))
}

pub fn Range.overlaps(self, other: Range) -> Bool { @start < other.end and other.start < @end }
