// Finds the requests that each of a file's locks is in the way of, without trying every pair. It
// moves along the file from left to right, and each request comes into view and leaves it once.

import bitset { BitSet }
import ./range { Mode, Offset, Range }
import ./request { Position, Request }

pub type Sweep {
  pub readonly requests: [Request],
  // The bytes that are in view.
  pub readonly start: Offset = 0,
  pub readonly end: Offset = 0,
  // Those that have yet to come into view, and to leave it. The next one is last.
  to_come: List<Position>,
  to_leave: List<Position>,
  in_view: BitSet = BitSet(),
  exclusive_in_view: BitSet = BitSet(),
}
  claim @start <= @end
  claim are_to_come(@to_come, @requests, @end) and are_to_leave(@to_leave, @requests, @start)
  claim every at: Int {
    @in_view.has(at)
      == (0 <= at < @requests.size
        and @requests[at].range.start < @end
        and @start < @requests[at].range.end)
  }
  claim are_exclusive(@exclusive_in_view, @in_view, @requests)

spec fn are_to_come(list: [Position], requests: [Request], end: Int) -> Bool {
  (every at in list { at < requests.size and requests[at].range.start >= end })
    and (every at in 0..requests.size { requests[at].range.start < end or list.has(at) })
    and every j in 0..list.size {
      every i in 0..j {
        requests[list[i]].range.start >= requests[list[j]].range.start
      }
    }
}

spec fn are_to_leave(list: [Position], requests: [Request], start: Int) -> Bool {
  (every at in list { at < requests.size })
    and (every at in 0..requests.size { requests[at].range.end <= start or list.has(at) })
    and every j in 0..list.size {
      every i in 0..j { requests[list[i]].range.end >= requests[list[j]].range.end }
    }
}

spec fn are_exclusive(exclusive: BitSet, all: BitSet, requests: [Request]) -> Bool {
  every at: Int {
    exclusive.has(at)
      == (all.has(at) and 0 <= at < requests.size and requests[at].mode is :exclusive)
  }
}

pub fn Sweep.new(requests: [Request]) -> Sweep {
  claim identical(result.requests, requests) and result.start == 0 and result.end == 0

  var to_come = List.filled_by(requests.size, at => Position(at)), to_leave = copy to_come
  to_come.sort_by_int(at => -requests[at].range.start)
  to_leave.sort_by_int(at => -requests[at].range.end)
  Sweep { requests, to_come, to_leave }
}

pub fn Sweep.move_to(edit self, range: Range) {
  proved require @start <= range.start and @end <= range.end
  claim identical(@requests, old @requests) and @start == range.start and @end == range.end

  while @to_come.last() is some(at) and @requests[at].range.start < range.end {
    invariant @to_come.size <= (old @to_come).size and @to_come == (old @to_come)[..@to_come.size]

    // What's in view has begun, and what isn't is either still to come or already past.
    invariant every other: Int {
      if @in_view.has(other) {
        0 <= other < @requests.size
          and @requests[other].range.start < range.end
          and @start < @requests[other].range.end
      } else {
        not (0 <= other < @requests.size)
          or @to_come.has(other)
          or @requests[other].range.end <= @start
      }
    }

    @in_view.add(at)
    if @requests[at].mode is :exclusive { @exclusive_in_view.add(at) }
    _ = @to_come.pop()
  }

  while @to_leave.last() is some(at) and @requests[at].range.end <= range.start {
    invariant @to_leave.size <= (old @to_leave).size
      and @to_leave == (old @to_leave)[..@to_leave.size]
    invariant are_exclusive(@exclusive_in_view, @in_view, @requests)
    invariant every other in 0..@requests.size {
      @to_leave.has(other) or @requests[other].range.end <= range.start
    }

    // All that overlap the range are in view, and any others there are still to leave.
    invariant every other: Int {
      if @in_view.has(other) {
        0 <= other < @requests.size
          and @requests[other].range.start < range.end
          and @to_leave.has(other)
      } else {
        not (0 <= other < @requests.size) or not @requests[other].range.overlaps(range)
      }
    }

    @in_view.remove(at)
    @exclusive_in_view.remove(at)
    _ = @to_leave.pop()
  }

  (@start, @end) = (range.start, range.end)
}

// The requests that a lock in this mode on the bytes in view would be in the way of.
pub fn Sweep.clashing(self, mode: Mode) -> read BitSet {
  claim every at: Int {
    result.has(at)
      == (0 <= at < @requests.size
        and @requests[at].range.start < @end
        and @start < @requests[at].range.end
        and (@requests[at].mode, mode) != (:shared, :shared))
  }

  if mode is :exclusive { @in_view } else { @exclusive_in_view }
}
