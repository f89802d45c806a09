// A request for a lock, and the terms in which claims say who waits for whom in a file's line.

import ./range { Mode, Range }
import ./record { Holder, Span }

pub data Request { holder: Holder, range: Range, mode: Mode }

// Where a request is in its line, counting from the oldest. It's a `Size`, since that's what a
// `BitSet` holds. Claims take any `Int` instead, so that they can speak of every number.
pub type Position = Size

pub fn Request.conflicts_with(self, other: Request) -> Bool {
  @range.overlaps(other.range) and (@mode is :exclusive or other.mode is :exclusive)
}

pub spec fn has_one_for_each_holder(requests: [Request]) -> Bool {
  every j in 0..requests.size {
    every i in 0..j { requests[i].holder != requests[j].holder }
  }
}

// They have a byte in common, and aren't both shared.
pub spec fn Request.is_at_odds_with(self, range: Range, mode: Mode) -> Bool {
  max(@range.start, range.start) < min(@range.end, range.end)
    and (@mode, mode) != (:shared, :shared)
}

pub spec fn Request.is_held_up_by(self, holder: Holder, spans: [Span]) -> Bool {
  holder != @holder and any span in spans {
    span.holders.has(holder) and @is_at_odds_with(span.range, span.mode)
  }
}

pub spec fn is_earlier_rival(requests: [Request], earlier: Int, at: Int) -> Bool {
  0 <= earlier < at < requests.size
    and requests[at].is_at_odds_with(requests[earlier].range, requests[earlier].mode)
}

// The second's descriptor has a lock in the first's way, or an earlier request that conflicts.
pub spec fn is_link(requests: [Request], spans: [Span], from: Int, to: Int) -> Bool {
  0 <= from < requests.size
    and 0 <= to < requests.size
    and (requests[from].is_held_up_by(requests[to].holder, spans)
      or is_earlier_rival(requests, to, from))
}

// A chain of one or more links leads from the first request to the second. That is, the first is in
// every set that has all that link to the second, or to one of its own members.
pub spec fn is_chained(requests: [Request], spans: [Span], from: Int, to: Int) -> Bool {
  opaque

  every members: Set<Int> {
    members.has(from) or any a: Int, b: Int {
      is_link(requests, spans, a, b) and (b == to or members.has(b)) and not members.has(a)
    }
  }
}

// Each earlier request that conflicts with the one at `at` is waiting for that one's descriptor.
pub spec fn may_go_ahead(requests: [Request], spans: [Span], at: Int) -> Bool {
  every earlier in 0..at {
    if is_earlier_rival(requests, earlier, at) { is_chained(requests, spans, earlier, at) }
  }
}
