// Byte-range locks on shared files that a stray close can't drop.

pub module

import ./src/range

pub type Mode = range.Mode
pub type Offset = range.Offset
pub type Range = range.Range

pub const max_offset = range.max_offset
pub const whole_file: range.Range = range.whole_file
