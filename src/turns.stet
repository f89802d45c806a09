// Who waits for whom in a file's line. A request is known here by its position, oldest first.
//
// It's worked out afresh from the requests and the locks, since any unlock or new request can
// change who goes ahead of whom.

import ./range { Mode, Range }
import ./record { Holder, Span }

pub data Request { holder: Holder, range: Range, mode: Mode }

fn Request.clashes_with(self, range: Range, mode: Mode) -> Bool {
  @range.overlaps(range) and (@mode is :exclusive or mode is :exclusive)
}

pub fn Request.conflicts_with(self, other: Request) -> Bool {
  @clashes_with(other.range, other.mode)
}

// The earlier requests that the one at `at` has to wait behind, oldest first.
pub fn requests_ahead(requests: [Request], spans: [Span], at: Int) -> List<Request> {
  require 0 <= at < requests.size

  if not requests[..at].any(earlier => earlier.conflicts_with(requests[at])) { return [] }
  var waits = Waits.for_locks(requests, spans), ahead = List<Request>()
  passed = waits.passed_by(at)
  for earlier in 0..at {
    if waits.is_behind(at, earlier, passed) { ahead.push(requests[earlier]) }
  }

  ahead
}

// Those of the positions whose requests needn't wait behind any other. They have to be in order.
pub fn with_none_ahead(requests: [Request], spans: [Span], positions: [Int]) -> List<Int> {
  require every at in positions { 0 <= at < requests.size }

  if positions.is_empty() { return [] }
  var waits = Waits.for_locks(requests, spans), found = List<Int>()
  for at in positions {
    // One that's been found waits for nobody, so it can't be passed. That often saves the search.
    if found.any(earlier => requests[earlier].conflicts_with(requests[at])) { continue }
    passed = waits.passed_by(at)
    if not waits.is_behind_any(at, passed) { found.push(at) }
  }

  found
}

// A circle that starts with the holder at `start`, in which each wants bytes that the next one's
// lock is in the way of.
pub fn circle_from(requests: [Request], spans: [Span], start: Int) -> List<Holder>? {
  require 0 <= start < requests.size

  next = Waits.for_locks(requests, spans).leading_to(start)
  var circle: List<Holder> = [requests[start].holder], at = try next.get(start)
  while at != start {
    circle.push(requests[at].holder)
    at = next[at]
  }

  circle
}

// For each request, those that wait directly for it. That's all those that its descriptor's locks
// are in the way of, and those among the first `settled` that are behind it in the line.
type Waits { requests: [Request], waiters: List<List<Int>>, settled: Size = 0 }

fn Waits.for_locks(requests: [Request], spans: [Span]) -> Waits {
  var positions = Map<Holder, Int>(), waiters = List.filled(requests.size, List<Int>())
  for at, request in requests { positions[request.holder] = at }
  for span in spans {
    // A holder that isn't waiting passes no wait on, so it's left out.
    owners = span.holders.filter_map(holder => positions.get(holder))
    if owners.is_empty() { continue }
    for at, request in requests {
      if not request.clashes_with(span.range, span.mode) { continue }
      for owner in owners {
        if owner != at { waiters[owner].push(at) }
      }
    }
  }

  Waits { requests, waiters }
}

// The requests that wait for `target`, directly or not, each with the next one on its way there.
fn Waits.leading_to(self, target: Int) -> Map<Int, Int> {
  var next = Map<Int, Int>(), pending: List<Int> = [target]
  while pending.pop() is some(at) {
    for waiter in @waiters[at] {
      if next.has(waiter) { continue }
      next[waiter] = at
      pending.push(waiter)
    }
  }

  next
}

// The requests that the one at `at` goes ahead of, since they're waiting for its descriptor. Older
// requests take their places first, so where either of two could give way, the newer goes ahead.
fn Waits.passed_by(edit self, at: Int) -> Map<Int, Int> {
  // Usually its descriptor is in nobody's way, and the older ones' places make no difference.
  if @waiters[at].is_empty() { return Map() }
  while @settled < at {
    passed = @leading_to(@settled)
    for earlier in 0..@settled {
      if @is_behind(@settled, earlier, passed) { @waiters[earlier].push(@settled) }
    }

    @settled += 1
  }

  @leading_to(at)
}

fn Waits.is_behind(self, at: Int, earlier: Int, passed: Map<Int, Int>) -> Bool {
  @requests[earlier].conflicts_with(@requests[at]) and not passed.has(earlier)
}

fn Waits.is_behind_any(self, at: Int, passed: Map<Int, Int>) -> Bool {
  for earlier in 0..at {
    if @is_behind(at, earlier, passed) { return true }
  }

  false
}
