// Which requests in a file's line are waiting for each other's locks, and whether in a circle.

import bitset { BitSet }
import ./circles { has_no_circle, has_no_circle_without, is_circle, waits_for_lock_of }
import ./record { Holder, Span, is_merged }
import ./request { Position, Request, has_one_for_each_holder, is_link }
import ./sweep { Sweep }

pub type Waits {
  pub readonly requests: [Request],
  pub readonly spans: [Span],
  // For each request, those that its descriptor's locks are in the way of.
  pub readonly waiters: List<List<Position>>,
  // The same, as sets for quick lookups, except that a request may be in its own.
  listed: List<BitSet>,
}
  claim @waiters.size == @requests.size and are_listed(@listed, @waiters)
  claim every at in 0..@waiters.size {
    every waiter in @waiters[at] { is_link(@requests, @spans, waiter, at) }
  }

pub fn Waits.new(requests: [Request], spans: [Span]) -> Waits {
  proved require has_one_for_each_holder(requests) and is_merged(spans)
  claim identical(result.requests, requests) and identical(result.spans, spans)
  claim are_all_held_up(result.waiters, requests, spans)
  claim has_all_held_up(result.waiters, requests, spans)

  var positions = Map<Holder, Position>(), waiters = List.filled(requests.size, List<Position>())
  for at, request in requests {
    invariant every holder, position in positions {
      position < at and requests[position].holder == holder
    }

    invariant every done in 0..at { positions.get(requests[done].holder) == done }

    positions[request.holder] = at
  }

  // `listed` keeps a request from being added again for each of a holder's ranges.
  var sweep = Sweep(requests), listed = List.filled(requests.size, BitSet())
  for done, span in spans {
    invariant sweep.end == if done == 0 { 0 } else { spans[done - 1].range.end }
    invariant are_all_held_up(waiters, requests, spans) and are_listed(listed, waiters)
    invariant has_all_held_up(waiters, requests, spans[..done])

    sweep.move_to(span.range)
    clashing = sweep.clashing(span.mode)
    if clashing.is_empty() { continue }
    for holder in span.holders {
      invariant are_all_held_up(waiters, requests, spans) and are_listed(listed, waiters)
      invariant has_all_held_up(waiters, requests, spans[..done])
      invariant every owner in 0..requests.size {
        if span.holders.has(requests[owner].holder) and not _rest.has(requests[owner].holder) {
          every waiter in 0..requests.size {
            if clashing.has(waiter) { listed[owner].has(waiter) }
          }
        }
      }

      // A holder that isn't waiting ends any chain of waits, so it's left out.
      owner = positions.get(holder) else continue
      if listed[owner].has_all(clashing) { continue }
      var added = copy clashing
      added.remove_all(listed[owner])
      added.remove(owner)
      waiters[owner].extend(added.list())
      listed[owner].add_all(clashing)
    }
  }

  Waits { requests, spans, waiters, listed }
}

// Whether a lock of the descriptor at `at` is in the way of the request at `waiter`.
pub fn Waits.is_held_up(self, waiter: Position, at: Position) -> Bool {
  require waiter < @requests.size and at < @requests.size
  claim if result { is_link(@requests, @spans, waiter, at) }

  waiter != at and @listed[at].has(waiter)
}

spec fn are_all_held_up(waiters: [List<Position>], requests: [Request], spans: [Span]) -> Bool {
  waiters.size == requests.size and every at in 0..waiters.size {
    every waiter in waiters[at] {
      waiter < requests.size and requests[waiter].is_held_up_by(requests[at].holder, spans)
    }
  }
}

spec fn has_all_held_up(waiters: [List<Position>], requests: [Request], spans: [Span]) -> Bool {
  waiters.size == requests.size and every at in 0..requests.size {
    every waiter in 0..requests.size {
      if requests[waiter].is_held_up_by(requests[at].holder, spans) { waiters[at].has(waiter) }
    }
  }
}

spec fn are_listed(listed: [BitSet], waiters: [List<Position>]) -> Bool {
  listed.size == waiters.size and every at in 0..waiters.size {
    every waiter in 0..waiters.size {
      if listed[at].has(waiter) { waiter == at or waiters[at].has(waiter) }
    }
  }
}

// A circle that starts with the holder at `start`, in which each wants bytes that the next one's
// lock is in the way of.
pub fn circle_from(requests: [Request], spans: [Span], start: Position) -> List<Holder>? {
  proved require has_one_for_each_holder(requests) and is_merged(spans)
  require start < requests.size
  claim if result is some(circle) {
    is_circle(circle, requests, spans) and circle[0] == requests[start].holder
  }

  claim if result is none and has_no_circle_without(requests[start].holder, requests, spans) {
    has_no_circle(requests, spans)
  }

  waits = Waits(requests, spans)
  next = waits.leading_to(start)
  proof if not next.has(start) and has_no_circle_without(requests[start].holder, requests, spans) {
    behind = [requests[start].holder] + next.keys().map(at => requests[at].holder)
    prove every at in 0..requests.size {
      behind.has(requests[at].holder) == (at == start or next.has(at))
    }

    prove every holder in behind {
      any at in 0..requests.size { requests[at].holder == holder }
    }

    circles.none_through(requests[start].holder, behind, requests, spans)
  }

  var circle: List<Holder> = [requests[start].holder], at = try next.get(start)
  while at != start {
    invariant at == start or next.has(at)
    invariant at < requests.size and circle.size > 0 and circle[0] == requests[start].holder
    invariant waits_for_lock_of(circle[circle.size - 1], requests[at].holder, requests, spans)
    invariant every i in 1..circle.size {
      waits_for_lock_of(circle[i - 1], circle[i], requests, spans)
    }

    circle.push(requests[at].holder)
    at = next[at]
  }

  circle
}

// The map has all that wait directly for the request at `at`.
spec fn Waits.is_covered(self, at: Position, next: Map<Position, Position>) -> Bool {
  at < @waiters.size and every waiter in @waiters[at] { next.has(waiter) }
}

// Each of the map's requests waits directly for the target, or for another of them.
spec fn Waits.all_lead_to(self, next: Map<Position, Position>, target: Position) -> Bool {
  every waiter, onward in next {
    waiter < @waiters.size
      and onward < @waiters.size
      and @waiters[onward].has(waiter)
      and (onward == target or next.has(onward))
  }
}

// The requests that wait for `target` through locks, each with the next one on its way there.
fn Waits.leading_to(self, target: Position) -> Map<Position, Position> {
  require target < @requests.size
  claim @all_lead_to(result, target)
  claim every at: Position {
    if at == target or result.has(at) { @is_covered(at, result) }
  }

  var next = Map<Position, Position>(), pending: List<Position> = [target]
  while pending.pop() is some(at) {
    invariant @all_lead_to(next, target)
    invariant every found in pending { found == target or next.has(found) }
    invariant every found: Position {
      if found == target or next.has(found) { pending.has(found) or @is_covered(found, next) }
    }

    for done, waiter in @waiters[at] {
      invariant @all_lead_to(next, target) and (at == target or next.has(at))
      invariant every found in pending { found == target or next.has(found) }
      invariant every found: Position {
        if found == target or next.has(found) {
          found == at or pending.has(found) or @is_covered(found, next)
        }
      }

      invariant every found in @waiters[at][..done] { next.has(found) }

      if next.has(waiter) { continue }
      next[waiter] = at
      pending.push(waiter)
    }
  }

  next
}
