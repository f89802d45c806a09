// Who waits for whom in a file's line. A request is known here by its position, oldest first.
//
// It's worked out afresh from the requests and the locks, since any unlock or new request can
// change who goes ahead of whom.

import bitset { BitSet }
import ./circles { has_no_circle, has_no_circle_without, is_circle, waits_for_lock_of }
import ./record { Holder, Span, is_merged }
import ./request {
  Request, has_one_for_each_holder, is_chained, is_earlier_rival, is_link, may_go_ahead,
}
import ./sweep { Sweep }

// What's chained to the first request is chained to wherever that one leads.
proof fn extend_chains(
  members: BitSet,
  requests: [Request],
  spans: [Span],
  from: Int,
  next: Int,
  to: Int,
) {
  require are_chained(members, requests, spans, from)
  require is_link(requests, spans, from, next), next == to or is_chained(requests, spans, next, to)
  claim is_chained(requests, spans, from, to) and are_chained(members, requests, spans, to)
}

// The earlier requests that the one at `at` has to wait behind, oldest first.
pub fn requests_ahead(requests: [Request], spans: [Span], at: Int) -> List<Request> {
  proved require has_one_for_each_holder(requests) and is_merged(spans)
  require 0 <= at < requests.size
  claim if result.is_empty() { may_go_ahead(requests, spans, at) }
  claim every request in result {
    any earlier in 0..at {
      is_earlier_rival(requests, earlier, at) and requests[earlier] == request
    }
  }

  if not requests[..at].any(earlier => earlier.conflicts_with(requests[at])) { return [] }
  var waits = Waits.for_locks(requests, spans), ahead = List<Request>()
  passed = waits.passed_by(at)
  for earlier in 0..at {
    invariant if ahead.is_empty() {
      every done in 0..earlier {
        if is_earlier_rival(requests, done, at) { passed.has(done) }
      }
    }

    if waits.is_behind(at, earlier, passed) { ahead.push(requests[earlier]) }
  }

  ahead
}

// Those of the positions whose requests needn't wait behind any other. They have to be in order.
pub fn with_none_ahead(requests: [Request], spans: [Span], positions: [Int]) -> List<Int> {
  proved require has_one_for_each_holder(requests) and is_merged(spans)
  require every at in positions { 0 <= at < requests.size }
  claim every at in result { 0 <= at < requests.size }

  if positions.is_empty() { return [] }
  var waits = Waits.for_locks(requests, spans), found = List<Int>()
  for at in positions {
    // One that's been found waits for nobody, so it can't be passed. That often saves the search.
    if found.any(earlier => requests[earlier].conflicts_with(requests[at])) { continue }
    passed = waits.passed_by(at)
    if not waits.is_behind_any(at, passed) { found.push(at) }
  }

  found
}

// A circle that starts with the holder at `start`, in which each wants bytes that the next one's
// lock is in the way of.
pub fn circle_from(requests: [Request], spans: [Span], start: Int) -> List<Holder>? {
  proved require has_one_for_each_holder(requests) and is_merged(spans)
  require 0 <= start < requests.size
  claim if result is some(circle) {
    is_circle(circle, requests, spans) and circle[0] == requests[start].holder
  }

  claim if result is none and has_no_circle_without(requests[start].holder, requests, spans) {
    has_no_circle(requests, spans)
  }

  waits = Waits.for_locks(requests, spans)
  next = waits.leading_to(start)
  proof if not next.has(start) and has_no_circle_without(requests[start].holder, requests, spans) {
    behind = [requests[start].holder] + next.keys().map(at => requests[at].holder)
    prove every at in 0..requests.size {
      behind.has(requests[at].holder) == (at == start or next.has(at))
    }

    prove every holder in behind {
      any at in 0..requests.size { requests[at].holder == holder }
    }

    circles.none_through(requests[start].holder, behind, requests, spans)
  }

  var circle: List<Holder> = [requests[start].holder], at = try next.get(start)
  while at != start {
    invariant at == start or next.has(at)
    invariant 0 <= at < requests.size and circle.size > 0 and circle[0] == requests[start].holder
    invariant waits_for_lock_of(circle[circle.size - 1], requests[at].holder, requests, spans)
    invariant every i in 1..circle.size {
      waits_for_lock_of(circle[i - 1], circle[i], requests, spans)
    }

    circle.push(requests[at].holder)
    at = next[at]
  }

  circle
}

// Who waits for whom. Sets of positions are bits, since in a long line most may wait for most.
type Waits {
  requests: [Request],
  spans: [Span],
  // For each request, those that its descriptor's locks are in the way of.
  waiters: List<List<Size>>,
  // The rest is only worked out if it's needed. For each request that has taken its place, these
  // are the ones that it's directly behind.
  ahead: List<BitSet> = [],
  // For each request, those that were waiting for it, directly or not, when it took its place.
  // Until then it only has those that wait through locks alone.
  passed: List<BitSet> = [],
}
  claim @waiters.size == @requests.size
  claim every at in 0..@waiters.size {
    every waiter in @waiters[at] { is_link(@requests, @spans, waiter, at) }
  }
  claim @ahead.size <= @passed.size and (@passed.is_empty() or @passed.size == @requests.size)
  claim every at in 0..@ahead.size { are_rivals(@ahead[at], @requests, at) }
  claim every at in 0..@passed.size { are_chained(@passed[at], @requests, @spans, at) }

spec fn are_rivals(members: BitSet, requests: [Request], at: Int) -> Bool {
  every member: Int {
    if members.has(member) { is_earlier_rival(requests, member, at) }
  }
}

spec fn are_chained(members: BitSet, requests: [Request], spans: [Span], to: Int) -> Bool {
  every member: Int {
    if members.has(member) { is_chained(requests, spans, member, to) }
  }
}

fn Waits.for_locks(requests: [Request], spans: [Span]) -> Waits {
  proved require has_one_for_each_holder(requests) and is_merged(spans)
  claim identical(result.requests, requests) and identical(result.spans, spans)
  claim are_all_held_up(result.waiters, requests, spans)
  claim has_all_held_up(result.waiters, requests, spans)

  var positions = Map<Holder, Int>(), waiters = List.filled(requests.size, List<Size>())
  for at, request in requests {
    invariant every holder, position in positions {
      0 <= position < at and requests[position].holder == holder
    }

    invariant every done in 0..at { positions.get(requests[done].holder) == done }

    positions[request.holder] = at
  }

  // `listed` keeps a request from being added again for each of a holder's ranges.
  var sweep = Sweep(requests), listed = List.filled(requests.size, BitSet())
  for done, span in spans {
    invariant sweep.end == if done == 0 { 0 } else { spans[done - 1].range.end }
    invariant are_all_held_up(waiters, requests, spans) and are_listed(listed, waiters)
    invariant has_all_held_up(waiters, requests, spans[..done])

    sweep.move_to(span.range)
    clashing = sweep.clashing(span.mode)
    if clashing.is_empty() { continue }
    for holder in span.holders {
      invariant are_all_held_up(waiters, requests, spans) and are_listed(listed, waiters)
      invariant has_all_held_up(waiters, requests, spans[..done])
      invariant every owner in 0..requests.size {
        if span.holders.has(requests[owner].holder) and not _rest.has(requests[owner].holder) {
          every waiter in 0..requests.size {
            if clashing.has(waiter) { listed[owner].has(waiter) }
          }
        }
      }

      // A holder that isn't waiting passes no wait on, so it's left out.
      owner = positions.get(holder) else continue
      if listed[owner].has_all(clashing) { continue }
      var added = copy clashing
      added.remove_all(listed[owner])
      added.remove(owner)
      waiters[owner].extend(added.list())
      listed[owner].add_all(clashing)
    }
  }

  Waits { requests, spans, waiters }
}

spec fn are_all_held_up(waiters: [List<Size>], requests: [Request], spans: [Span]) -> Bool {
  waiters.size == requests.size and every at in 0..waiters.size {
    every waiter in waiters[at] {
      0 <= waiter < requests.size and requests[waiter].is_held_up_by(requests[at].holder, spans)
    }
  }
}

spec fn has_all_held_up(waiters: [List<Size>], requests: [Request], spans: [Span]) -> Bool {
  waiters.size == requests.size and every at in 0..requests.size {
    every waiter in 0..requests.size {
      if requests[waiter].is_held_up_by(requests[at].holder, spans) { waiters[at].has(waiter) }
    }
  }
}

spec fn are_listed(listed: [BitSet], waiters: [List<Size>]) -> Bool {
  listed.size == waiters.size and every at in 0..waiters.size {
    every waiter in 0..waiters.size {
      if listed[at].has(waiter) { waiter == at or waiters[at].has(waiter) }
    }
  }
}

// The map has all that wait directly for the request at `at`.
spec fn Waits.is_covered(self, at: Int, next: Map<Int, Int>) -> Bool {
  0 <= at < @waiters.size and every waiter in @waiters[at] { next.has(waiter) }
}

// Each of the map's requests waits directly for the target, or for another of them.
spec fn Waits.all_lead_to(self, next: Map<Int, Int>, target: Int) -> Bool {
  every waiter, onward in next {
    0 <= waiter < @waiters.size
      and 0 <= onward < @waiters.size
      and @waiters[onward].has(waiter)
      and (onward == target or next.has(onward))
  }
}

// The requests that wait for `target` through locks, each with the next one on its way there.
fn Waits.leading_to(self, target: Int) -> Map<Int, Int> {
  require 0 <= target < @requests.size
  claim @all_lead_to(result, target)
  claim every at: Int {
    if at == target or result.has(at) { @is_covered(at, result) }
  }

  var next = Map<Int, Int>(), pending: List<Int> = [target]
  while pending.pop() is some(at) {
    invariant @all_lead_to(next, target)
    invariant every found in pending { found == target or next.has(found) }
    invariant every found: Int {
      if found == target or next.has(found) { pending.has(found) or @is_covered(found, next) }
    }

    for done, waiter in @waiters[at] {
      invariant @all_lead_to(next, target) and (at == target or next.has(at))
      invariant every found in pending { found == target or next.has(found) }
      invariant every found: Int {
        if found == target or next.has(found) {
          found == at or pending.has(found) or @is_covered(found, next)
        }
      }

      invariant every found in @waiters[at][..done] { next.has(found) }

      if next.has(waiter) { continue }
      next[waiter] = at
      pending.push(waiter)
    }
  }

  next
}

// For each request, those that wait for it through locks alone, directly or not.
fn Waits.through_locks(self) -> List<BitSet> {
  claim result.size == @requests.size
  claim every at in 0..result.size { are_chained(result[at], @requests, @spans, at) }

  var all = List.filled(@requests.size, BitSet())
  for at in reverse @awaited_first() {
    var found = BitSet()
    for waiter in @waiters[at] {
      invariant are_chained(found, @requests, @spans, at)

      proof extend_chains(all[waiter], @requests, @spans, waiter, at, at)
      if found.add(waiter) { found.add_all(all[waiter]) }
    }

    all[at] = found
  }

  all
}

// The positions, each after all those whose locks are in its way. A line has no circle, so none is
// left out.
fn Waits.awaited_first(self) -> List<Size> {
  claim every at in result { at < @requests.size }

  var awaited_counts = List.filled(@requests.size, 0), order = List<Size>()
  for waiters in @waiters {
    for waiter in waiters { awaited_counts[waiter] += 1 }
  }

  var ready = List.filled_by(@requests.size, at => Size(at)).filter(at => awaited_counts[at] == 0)
  while ready.pop() is some(at) {
    invariant every other in ready { other < @requests.size }

    order.push(at)
    for waiter in @waiters[at] {
      awaited_counts[waiter] -= 1
      if awaited_counts[waiter] == 0 { ready.push(waiter) }
    }
  }

  order
}

// Of the earlier requests that conflict with the one at `at`, this has those that it goes ahead of,
// since they're waiting for its descriptor. Older requests take their places first, so where either
// of two could give way, the newer goes ahead.
fn Waits.passed_by(edit self, at: Int) -> BitSet {
  require 0 <= at < @requests.size
  claim identical(@requests, old @requests) and identical(@spans, old @spans)
  claim are_chained(result, @requests, @spans, at)

  // Usually its locks are in the way of nobody, or of all that it conflicts with, and the older
  // ones' places make no difference.
  held_up = BitSet.of(@waiters[at])
  if held_up.is_empty() or not @is_behind_any(at, held_up) { return held_up }
  if @passed.is_empty() { @passed = @through_locks() }
  while @ahead.size <= at { @place_next() }
  @passed[at]
}

// The next request, oldest first, takes its place behind those that it conflicts with and can't
// pass.
fn Waits.place_next(edit self) {
  require @ahead.size < @passed.size
  claim identical(@requests, old @requests) and identical(@spans, old @spans)
  claim @passed.size == (old @passed).size

  // An older request that's behind one that waits for this one is waiting for it too, and so are
  // those that the older one passed. One that's already been found has brought those with it.
  at = @ahead.size
  var passed = copy @passed[at], ahead = BitSet()
  if not passed.is_empty() {
    for older in 0..at {
      invariant are_chained(passed, @requests, @spans, at)

      if passed.has(older) or not passed.has_any(@ahead[older]) { continue }
      prove is_chained(@requests, @spans, older, at)
          and are_chained(@passed[older], @requests, @spans, at) by {
        prove every next: Int {
          if passed.has(next) and @ahead[older].has(next) {
            is_chained(@requests, @spans, older, at)
              and are_chained(@passed[older], @requests, @spans, at)
          }
        } by {
          extend_chains(@passed[older], @requests, @spans, older, next, at)
        }
      }

      passed.add(older)
      passed.add_all(@passed[older])
    }
  }

  for earlier in 0..at {
    if @is_behind(at, earlier, passed) { ahead.add(earlier) }
  }

  @passed[at] = passed
  @ahead.push(ahead)
}

fn Waits.is_behind(self, at: Int, earlier: Int, passed: BitSet) -> Bool {
  require 0 <= earlier < at < @requests.size

  @requests[earlier].conflicts_with(@requests[at]) and not passed.has(earlier)
}

fn Waits.is_behind_any(self, at: Int, passed: BitSet) -> Bool {
  require 0 <= at < @requests.size

  for earlier in 0..at {
    if @is_behind(at, earlier, passed) { return true }
  }

  false
}
