// Who waits for whom in a file's line. A request is known here by its position, oldest first.
//
// It's worked out afresh from the requests and the locks, since any unlock or new request can
// change who goes ahead of whom.

import ./circles { has_no_circle, has_no_circle_without }
import ./range { Mode, Range }
import ./record { Holder, Span }

pub data Request { holder: Holder, range: Range, mode: Mode }

fn Request.clashes_with(self, range: Range, mode: Mode) -> Bool {
  @range.overlaps(range) and (@mode is :exclusive or mode is :exclusive)
}

fn Request.conflicts_with(self, other: Request) -> Bool { @clashes_with(other.range, other.mode) }

pub spec fn has_one_for_each_holder(requests: [Request]) -> Bool {
  every j in 0..requests.size {
    every i in 0..j { requests[i].holder != requests[j].holder }
  }
}

// They have a byte in common, and aren't both shared.
pub spec fn Request.is_at_odds_with(self, range: Range, mode: Mode) -> Bool {
  max(@range.start, range.start) < min(@range.end, range.end)
    and (@mode, mode) != (:shared, :shared)
}

pub spec fn Request.is_held_up_by(self, holder: Holder, spans: [Span]) -> Bool {
  holder != @holder and any span in spans {
    span.holders.has(holder) and @is_at_odds_with(span.range, span.mode)
  }
}

pub spec fn is_earlier_rival(requests: [Request], earlier: Int, at: Int) -> Bool {
  0 <= earlier < at < requests.size
    and requests[at].is_at_odds_with(requests[earlier].range, requests[earlier].mode)
}

// The second's descriptor has a lock in the first's way, or an earlier request that conflicts.
spec fn is_link(requests: [Request], spans: [Span], from: Int, to: Int) -> Bool {
  0 <= from < requests.size
    and 0 <= to < requests.size
    and (requests[from].is_held_up_by(requests[to].holder, spans)
      or is_earlier_rival(requests, to, from))
}

// A chain of one or more links leads from the first request to the second. That is, the first is in
// every set that has all that link to the second, or to one of its own members.
pub spec fn is_chained(requests: [Request], spans: [Span], from: Int, to: Int) -> Bool {
  opaque

  every members: Set<Int> {
    members.has(from) or any a: Int, b: Int {
      is_link(requests, spans, a, b) and (b == to or members.has(b)) and not members.has(a)
    }
  }
}

proof fn extend_chain(requests: [Request], spans: [Span], from: Int, next: Int, to: Int) {
  require is_link(requests, spans, from, next), next == to or is_chained(requests, spans, next, to)
  claim is_chained(requests, spans, from, to)
}

// Each earlier request that conflicts with the one at `at` is waiting for that one's descriptor.
pub spec fn may_go_ahead(requests: [Request], spans: [Span], at: Int) -> Bool {
  every earlier in 0..at {
    if is_earlier_rival(requests, earlier, at) { is_chained(requests, spans, earlier, at) }
  }
}

pub spec fn waits_for_lock_of(
  waiter: Holder,
  holder: Holder,
  requests: [Request],
  spans: [Span],
) -> Bool {
  any request in requests {
    request.holder == waiter and request.is_held_up_by(holder, spans)
  }
}

// Each wants bytes that the next one's lock is in the way of, and the first comes after the last.
pub spec fn is_circle(holders: [Holder], requests: [Request], spans: [Span]) -> Bool {
  not holders.is_empty() and every at in 0..holders.size {
    waits_for_lock_of(
      holders[at],
      holders[if at + 1 < holders.size { at + 1 } else { 0 }],
      requests,
      spans,
    )
  }
}

// The earlier requests that the one at `at` has to wait behind, oldest first.
pub fn requests_ahead(requests: [Request], spans: [Span], at: Int) -> List<Request> {
  proved require has_one_for_each_holder(requests)
  require 0 <= at < requests.size
  claim if result.is_empty() { may_go_ahead(requests, spans, at) }
  claim every request in result {
    any earlier in 0..at {
      is_earlier_rival(requests, earlier, at) and requests[earlier] == request
    }
  }

  if not requests[..at].any(earlier => earlier.conflicts_with(requests[at])) { return [] }
  var waits = Waits.for_locks(requests, spans), ahead = List<Request>()
  passed = waits.passed_by(at)
  for earlier in 0..at {
    invariant if ahead.is_empty() {
      every done in 0..earlier {
        if is_earlier_rival(requests, done, at) { passed.has(done) }
      }
    }

    if waits.is_behind(at, earlier, passed) { ahead.push(requests[earlier]) }
  }

  ahead
}

// Those of the positions whose requests needn't wait behind any other. They have to be in order.
pub fn with_none_ahead(requests: [Request], spans: [Span], positions: [Int]) -> List<Int> {
  proved require has_one_for_each_holder(requests)
  require every at in positions { 0 <= at < requests.size }
  claim every at in result { 0 <= at < requests.size }

  if positions.is_empty() { return [] }
  var waits = Waits.for_locks(requests, spans), found = List<Int>()
  for at in positions {
    // One that's been found waits for nobody, so it can't be passed. That often saves the search.
    if found.any(earlier => requests[earlier].conflicts_with(requests[at])) { continue }
    passed = waits.passed_by(at)
    if not waits.is_behind_any(at, passed) { found.push(at) }
  }

  found
}

// A circle that starts with the holder at `start`, in which each wants bytes that the next one's
// lock is in the way of.
pub fn circle_from(requests: [Request], spans: [Span], start: Int) -> List<Holder>? {
  proved require has_one_for_each_holder(requests)
  require 0 <= start < requests.size
  claim if result is some(circle) {
    is_circle(circle, requests, spans) and circle[0] == requests[start].holder
  }

  claim if result is none and has_no_circle_without(requests[start].holder, requests, spans) {
    has_no_circle(requests, spans)
  }

  waits = Waits.for_locks(requests, spans)
  next = waits.leading_to(start)
  proof if not next.has(start) and has_no_circle_without(requests[start].holder, requests, spans) {
    behind = [requests[start].holder] + next.keys().map(at => requests[at].holder)
    prove every at in 0..requests.size {
      behind.has(requests[at].holder) == (at == start or next.has(at))
    }

    prove every holder in behind {
      any at in 0..requests.size { requests[at].holder == holder }
    }

    circles.none_through(requests[start].holder, behind, requests, spans)
  }

  var circle: List<Holder> = [requests[start].holder], at = try next.get(start)
  while at != start {
    invariant at == start or next.has(at)
    invariant 0 <= at < requests.size and circle.size > 0 and circle[0] == requests[start].holder
    invariant waits_for_lock_of(circle[circle.size - 1], requests[at].holder, requests, spans)
    invariant every i in 1..circle.size {
      waits_for_lock_of(circle[i - 1], circle[i], requests, spans)
    }

    circle.push(requests[at].holder)
    at = next[at]
  }

  circle
}

// For each request, those that wait directly for it. That's all those that its descriptor's locks
// are in the way of, and those among the first `settled` that are behind it in the line.
type Waits { requests: [Request], spans: [Span], waiters: List<List<Int>>, settled: Size = 0 }
  claim @waiters.size == @requests.size
  claim every at in 0..@waiters.size {
    every waiter in @waiters[at] { is_link(@requests, @spans, waiter, at) }
  }

fn Waits.for_locks(requests: [Request], spans: [Span]) -> Waits {
  proved require has_one_for_each_holder(requests)
  claim identical(result.requests, requests) and identical(result.spans, spans)
  claim are_all_held_up(result.waiters, requests, spans)
  claim has_all_held_up(result.waiters, requests, spans)

  var positions = Map<Holder, Int>(), waiters = List.filled(requests.size, List<Int>())
  for at, request in requests {
    invariant every holder, position in positions {
      0 <= position < at and requests[position].holder == holder
    }

    invariant every done in 0..at { positions.get(requests[done].holder) == done }

    positions[request.holder] = at
  }

  for done, span in spans {
    invariant are_all_held_up(waiters, requests, spans)
    invariant has_all_held_up(waiters, requests, spans[..done])

    // A holder that isn't waiting passes no wait on, so it's left out.
    owners = span.holders.filter_map(holder => positions.get(holder))
    prove every owner in 0..requests.size {
      owners.has(owner) == span.holders.has(requests[owner].holder)
    }

    if owners.is_empty() { continue }
    for at, request in requests {
      invariant are_all_held_up(waiters, requests, spans)
      invariant has_all_held_up(waiters, requests, spans[..done])
      invariant every earlier in 0..at {
        every owner in owners {
          if owner != earlier and requests[earlier].is_at_odds_with(span.range, span.mode) {
            waiters[owner].has(earlier)
          }
        }
      }

      if not request.clashes_with(span.range, span.mode) { continue }
      spec before = waiters
      for count, owner in owners {
        invariant are_all_held_up(waiters, requests, spans)
        invariant every other in 0..requests.size {
          every waiter in before[other] { waiters[other].has(waiter) }
        }

        invariant every other in owners[..count] { other == at or waiters[other].has(at) }

        if owner != at { waiters[owner].push(at) }
      }
    }
  }

  Waits { requests, spans, waiters }
}

spec fn are_all_held_up(waiters: [List<Int>], requests: [Request], spans: [Span]) -> Bool {
  waiters.size == requests.size and every at in 0..waiters.size {
    every waiter in waiters[at] {
      0 <= waiter < requests.size and requests[waiter].is_held_up_by(requests[at].holder, spans)
    }
  }
}

spec fn has_all_held_up(waiters: [List<Int>], requests: [Request], spans: [Span]) -> Bool {
  waiters.size == requests.size and every at in 0..requests.size {
    every waiter in 0..requests.size {
      if requests[waiter].is_held_up_by(requests[at].holder, spans) { waiters[at].has(waiter) }
    }
  }
}

// The map has all that wait directly for the request at `at`.
spec fn Waits.is_covered(self, at: Int, next: Map<Int, Int>) -> Bool {
  0 <= at < @waiters.size and every waiter in @waiters[at] { next.has(waiter) }
}

// Each of the map's requests waits directly for the target, or for another of them.
spec fn Waits.all_lead_to(self, next: Map<Int, Int>, target: Int) -> Bool {
  every waiter, onward in next {
    0 <= waiter < @waiters.size
      and 0 <= onward < @waiters.size
      and @waiters[onward].has(waiter)
      and (onward == target or next.has(onward))
      and is_chained(@requests, @spans, waiter, target)
  }
}

// The requests that wait for `target`, directly or not, each with the next one on its way there.
fn Waits.leading_to(self, target: Int) -> Map<Int, Int> {
  require 0 <= target < @requests.size
  claim @all_lead_to(result, target)
  claim every at: Int {
    if at == target or result.has(at) { @is_covered(at, result) }
  }

  var next = Map<Int, Int>(), pending: List<Int> = [target]
  while pending.pop() is some(at) {
    invariant @all_lead_to(next, target)
    invariant every found in pending { found == target or next.has(found) }
    invariant every found: Int {
      if found == target or next.has(found) { pending.has(found) or @is_covered(found, next) }
    }

    for done, waiter in @waiters[at] {
      invariant @all_lead_to(next, target) and (at == target or next.has(at))
      invariant every found in pending { found == target or next.has(found) }
      invariant every found: Int {
        if found == target or next.has(found) {
          found == at or pending.has(found) or @is_covered(found, next)
        }
      }

      invariant every found in @waiters[at][..done] { next.has(found) }

      if next.has(waiter) { continue }
      proof extend_chain(@requests, @spans, waiter, at, target)
      next[waiter] = at
      pending.push(waiter)
    }
  }

  next
}

// The requests that the one at `at` goes ahead of, since they're waiting for its descriptor. Older
// requests take their places first, so where either of two could give way, the newer goes ahead.
fn Waits.passed_by(edit self, at: Int) -> Map<Int, Int> {
  require 0 <= at < @requests.size
  claim identical(@requests, old @requests) and identical(@spans, old @spans)
  claim every waiter, _ in result { is_chained(@requests, @spans, waiter, at) }

  // Usually its descriptor is in nobody's way, and the older ones' places make no difference.
  if @waiters[at].is_empty() { return Map() }
  while @settled < at {
    passed = @leading_to(@settled)
    for earlier in 0..@settled {
      if @is_behind(@settled, earlier, passed) { @waiters[earlier].push(@settled) }
    }

    @settled += 1
  }

  @leading_to(at)
}

fn Waits.is_behind(self, at: Int, earlier: Int, passed: Map<Int, Int>) -> Bool {
  require 0 <= earlier < at < @requests.size

  @requests[earlier].conflicts_with(@requests[at]) and not passed.has(earlier)
}

fn Waits.is_behind_any(self, at: Int, passed: Map<Int, Int>) -> Bool {
  require 0 <= at < @requests.size

  for earlier in 0..at {
    if @is_behind(at, earlier, passed) { return true }
  }

  false
}
