// Whose turn it is in a file's line. A request is behind each earlier one that it conflicts with,
// unless that one is waiting for its descriptor, and then it goes ahead.
//
// It's worked out afresh from the requests and the locks, since any unlock or new request can
// change who goes ahead of whom.

import bitset { BitSet }
import ./record { Span, is_merged }
import ./request {
  Position, Request, has_one_for_each_holder, is_chained, is_earlier_rival, is_link, may_go_ahead,
}
import ./waits { Waits }

// The earlier requests that the one at `at` has to wait behind, oldest first.
pub fn requests_ahead(requests: [Request], spans: [Span], at: Position) -> List<Request> {
  proved require has_one_for_each_holder(requests) and is_merged(spans)
  require at < requests.size
  claim if result.is_empty() { may_go_ahead(requests, spans, at) }
  claim every request in result {
    any earlier in 0..at {
      is_earlier_rival(requests, earlier, at) and requests[earlier] == request
    }
  }

  if not requests[..at].any(earlier => earlier.conflicts_with(requests[at])) { return [] }
  var turns = Turns { waits: Waits(requests, spans) }, ahead = List<Request>()
  for earlier in 0..at {
    invariant if ahead.is_empty() {
      every done in 0..earlier {
        if is_earlier_rival(requests, done, at) { is_chained(requests, spans, done, at) }
      }
    }

    if requests[earlier].conflicts_with(requests[at]) and not turns.goes_ahead(at, earlier) {
      ahead.push(requests[earlier])
    }
  }

  ahead
}

// Those of the positions whose requests needn't wait behind any other. They have to be in order.
pub fn with_none_ahead(
  requests: [Request],
  spans: [Span],
  positions: [Position],
) -> List<Position> {
  proved require has_one_for_each_holder(requests) and is_merged(spans)
  require every at in positions { at < requests.size }
  claim every at in result { at < requests.size }

  if positions.is_empty() { return [] }
  var turns = Turns { waits: Waits(requests, spans) }, found = List<Position>()
  for at in positions {
    // One that's been found waits for nobody, so no rival goes ahead of it. That saves a search.
    if found.any(earlier => requests[earlier].conflicts_with(requests[at])) { continue }
    if not turns.is_behind_any(at) { found.push(at) }
  }

  found
}

// The search for who goes ahead of whom. It only works out as much as it's asked for. Sets of
// positions are bits, since in a long line most may wait for most.
type Turns {
  waits: Waits,
  // For each request, those that wait for it through locks alone, directly or not.
  through_locks: List<BitSet> = [],
  // The requests take their places oldest first. So where either of two could give way, the newer
  // goes ahead.
  places: List<Place> = [],
}
  claim @places.size <= @through_locks.size
  claim @through_locks.is_empty() or @through_locks.size == @waits.requests.size
  claim every at in 0..@through_locks.size { are_chained(@through_locks[at], @waits, at) }
  claim every at in 0..@places.size {
    are_rivals(@places[at].ahead, @waits.requests, at)
      and are_chained(@places[at].waiting, @waits, at)
  }

data Place {
  // The requests that it's directly behind.
  ahead: BitSet,
  // Those that were waiting for it, directly or not, when it took its place.
  waiting: BitSet,
}

// Whether the earlier request is waiting for the descriptor of the one at `at`.
fn Turns.goes_ahead(edit self, at: Position, earlier: Position) -> Bool {
  require earlier < at < @waits.requests.size
  claim identical(@waits, old @waits)
  claim if result { is_chained(@waits.requests, @waits.spans, earlier, at) }

  // Usually its locks are in the way of nobody, or of the earlier one, and then the search would
  // give these same answers.
  if @waits.waiters[at].is_empty() { return false }
  if @waits.is_held_up(earlier, at) { return true }

  if @through_locks.is_empty() { @through_locks = waiting_through_locks(@waits) }
  while @places.size <= at { @place_next() }
  @places[at].waiting.has(earlier)
}

fn Turns.is_behind_any(edit self, at: Position) -> Bool {
  require at < @waits.requests.size
  claim identical(@waits, old @waits)

  requests = @waits.requests
  for earlier in 0..at {
    if requests[earlier].conflicts_with(requests[at]) and not @goes_ahead(at, earlier) {
      return true
    }
  }

  false
}

// The next request takes its place, behind those that it conflicts with and that aren't waiting for
// it.
fn Turns.place_next(edit self) {
  require @places.size < @through_locks.size
  claim identical(@waits, old @waits) and identical(@through_locks, old @through_locks)

  // An older request that's behind one that waits for this one is waiting for it too, and so are
  // those that wait for the older one. One that's already been found has brought those with it.
  (at, requests) = (@places.size, @waits.requests)
  var waiting = copy @through_locks[at], ahead = BitSet()
  if not waiting.is_empty() {
    for older, place in @places {
      invariant are_chained(waiting, @waits, at)

      if waiting.has(older) or not waiting.has_any(place.ahead) { continue }
      prove is_chained(requests, @waits.spans, older, at)
          and are_chained(place.waiting, @waits, at) by {
        prove every next: Int {
          if waiting.has(next) and place.ahead.has(next) {
            is_chained(requests, @waits.spans, older, at) and are_chained(place.waiting, @waits, at)
          }
        } by {
          extend_chains(place.waiting, @waits, older, next, at)
        }
      }

      waiting.add(older)
      waiting.add_all(place.waiting)
    }
  }

  for earlier in 0..at {
    if requests[earlier].conflicts_with(requests[at]) and not waiting.has(earlier) {
      ahead.add(earlier)
    }
  }

  @places.push(Place { ahead, waiting })
}

// For each request, those that wait for it through locks alone, directly or not.
fn waiting_through_locks(waits: Waits) -> List<BitSet> {
  claim result.size == waits.requests.size
  claim every at in 0..result.size { are_chained(result[at], waits, at) }

  var all = List.filled(waits.requests.size, BitSet())
  for at in reverse awaited_first(waits) {
    var found = BitSet()
    for waiter in waits.waiters[at] {
      invariant are_chained(found, waits, at)

      proof extend_chains(all[waiter], waits, waiter, at, at)
      if found.add(waiter) { found.add_all(all[waiter]) }
    }

    all[at] = found
  }

  all
}

// The positions, each after all those whose locks are in its way. A line has no circle, so none is
// left out.
fn awaited_first(waits: Waits) -> List<Position> {
  claim every at in result { at < waits.requests.size }

  var awaited_counts = List.filled(waits.requests.size, 0), order = List<Position>()
  for waiters in waits.waiters {
    for waiter in waiters { awaited_counts[waiter] += 1 }
  }

  var ready =
    List.filled_by(waits.requests.size, at => Position(at)).filter(at => awaited_counts[at] == 0)
  while ready.pop() is some(at) {
    invariant every other in ready { other < waits.requests.size }

    order.push(at)
    for waiter in waits.waiters[at] {
      awaited_counts[waiter] -= 1
      if awaited_counts[waiter] == 0 { ready.push(waiter) }
    }
  }

  order
}

spec fn are_rivals(members: BitSet, requests: [Request], at: Int) -> Bool {
  every member: Int {
    if members.has(member) { is_earlier_rival(requests, member, at) }
  }
}

spec fn are_chained(members: BitSet, waits: Waits, to: Int) -> Bool {
  every member: Int {
    if members.has(member) { is_chained(waits.requests, waits.spans, member, to) }
  }
}

// What's chained to the first request is chained to wherever that one leads.
proof fn extend_chains(members: BitSet, waits: Waits, from: Int, next: Int, to: Int) {
  require are_chained(members, waits, from), is_link(waits.requests, waits.spans, from, next)
  require next == to or is_chained(waits.requests, waits.spans, next, to)
  claim is_chained(waits.requests, waits.spans, from, to) and are_chained(members, waits, to)
}
