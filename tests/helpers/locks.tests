// Short ways to write the descriptors, ranges and records that many tests use.
import recordlocks { Descriptor, HeldRange, Locks, Mode, Range }

pub const first_ten = Range(0, 10)

pub fn byte(at: Int) -> Range { Range(at, at + 1) }

pub fn writer() -> Descriptor { Locks.open("inbox", :create) }

pub fn held_by(holders: List<Descriptor>, range: Range, mode: Mode) -> List<HeldRange> {
  [HeldRange { range, mode, holders }]
}
