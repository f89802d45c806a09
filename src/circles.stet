// Why a file's descriptors never wait for each other's locks in a circle. It's all proof code.

import ./range { Mode }
import ./record { Holder, Span, holds }
import ./request { Request }

pub spec fn waits_for_lock_of(
  waiter: Holder,
  holder: Holder,
  requests: [Request],
  spans: [Span],
) -> Bool {
  any request in requests {
    request.holder == waiter and request.is_held_up_by(holder, spans)
  }
}

// Each wants bytes that the next one's lock is in the way of, and the first comes after the last.
pub spec fn is_circle(holders: [Holder], requests: [Request], spans: [Span]) -> Bool {
  not holders.is_empty() and every at in 0..holders.size {
    waits_for_lock_of(
      holders[at],
      holders[if at + 1 < holders.size { at + 1 } else { 0 }],
      requests,
      spans,
    )
  }
}

// Each member wants bytes that a member's lock is in the way of. A circle is such a group.
pub spec fn is_stuck(group: [Holder], requests: [Request], spans: [Span]) -> Bool {
  not group.is_empty() and every member in group {
    any other in group { waits_for_lock_of(member, other, requests, spans) }
  }
}

pub spec fn has_no_circle(requests: [Request], spans: [Span]) -> Bool {
  opaque

  every group: List<Holder> { not is_stuck(group, requests, spans) }
}

// Any circle that there is goes through this holder.
pub spec fn has_no_circle_without(holder: Holder, requests: [Request], spans: [Span]) -> Bool {
  opaque

  every group: List<Holder> { group.has(holder) or not is_stuck(group, requests, spans) }
}

pub proof fn none_after_leaving(before: [Request], after: [Request], spans: [Span]) {
  require has_no_circle(before, spans), every request in after { before.has(request) }
  claim has_no_circle(after, spans)
}

// Only `holder` has gained locks, if anyone has, and no lock was in the way of a request of its
// own.
pub proof fn none_after_change(requests: [Request], before: [Span], after: [Span], holder: Holder) {
  require has_no_circle(requests, before)
  require every who: Holder, byte: Int, how: Mode {
    if holds(after, who, byte, how) and not holds(before, who, byte, how) {
      who == holder
        and every other: Holder { not waits_for_lock_of(holder, other, requests, before) }
    }
  }

  claim has_no_circle(requests, after)

  prove every waiter: Holder, other: Holder {
    if waits_for_lock_of(waiter, other, requests, after)
        and not waits_for_lock_of(waiter, other, requests, before) {
      any byte: Int, how: Mode {
        holds(after, other, byte, how) and not holds(before, other, byte, how)
      }
    }
  } by {
    new_wait_needs_new_lock(waiter, other, requests, before, after)
  }
}

// Only `receiver` has gained locks, so nobody has begun to wait for any other holder.
pub proof fn none_without_receiver(
  requests: [Request],
  before: [Span],
  after: [Span],
  receiver: Holder,
) {
  require has_no_circle(requests, before)
  require every who: Holder, byte: Int, how: Mode {
    if holds(after, who, byte, how) and not holds(before, who, byte, how) { who == receiver }
  }

  claim has_no_circle_without(receiver, requests, after)

  prove every waiter: Holder, other: Holder {
    if other != receiver and waits_for_lock_of(waiter, other, requests, after) {
      waits_for_lock_of(waiter, other, requests, before)
    }
  } by {
    new_wait_needs_new_lock(waiter, other, requests, before, after)
  }
}

proof fn new_wait_needs_new_lock(
  waiter: Holder,
  holder: Holder,
  requests: [Request],
  before: [Span],
  after: [Span],
) {
  claim if waits_for_lock_of(waiter, holder, requests, after)
      and not waits_for_lock_of(waiter, holder, requests, before) {
    any byte: Int, how: Mode {
      holds(after, holder, byte, how) and not holds(before, holder, byte, how)
    }
  }

  prove every request in requests {
    every span in after {
      if span.holders.has(holder) and request.is_at_odds_with(span.range, span.mode) {
        holds(after, holder, max(request.range.start, span.range.start), span.mode)
      }
    }
  }
}

// `behind` has `start` and all that wait for it, directly or not, and `start` waits for none of
// them. So a stuck group would be stuck without them.
pub proof fn none_through(start: Holder, behind: [Holder], requests: [Request], spans: [Span]) {
  require has_no_circle_without(start, requests, spans), behind.has(start)
  require every waiter: Holder, holder: Holder {
    if behind.has(holder) and waits_for_lock_of(waiter, holder, requests, spans) {
      behind.has(waiter) and waiter != start
    }
  }

  claim has_no_circle(requests, spans)

  prove every group: List<Holder> { not is_stuck(group, requests, spans) } by {
    rest = group.filter(member => not behind.has(member))
    prove not rest.has(start) and not is_stuck(rest, requests, spans)
  }
}
