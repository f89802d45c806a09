// The line of one file: the requests that are waiting for a lock on it, and whose turn has come.
//
// Nothing here grants a lock. A request whose turn has come is woken, and keeps its place until its
// own task takes the lock. So a task that's canceled or stopped meanwhile has nothing to undo.

import tasks { Notify }
import ./circles { has_no_circle, has_no_circle_without, is_circle }
import ./range { Range }
import ./record { Holder, Record }
import ./request { Position, Request, has_one_for_each_holder, is_earlier_rival, may_go_ahead }
import ./turns
import ./waits

// The requests are oldest first.
pub type Line { pub readonly requests: List<Request> = [], alarms: Map<Holder, Alarm> = Map() }
  claim every request in @requests { @alarms.has(request.holder) }
  claim has_one_for_each_holder(@requests)

// How to wake a request's task. Unless it's asleep, the task will try again by itself.
data Alarm { key: Notify, is_asleep: Bool }

pub fn Line.new() -> Line { Line {} }

pub spec fn Line.has(self, holder: Holder) -> Bool {
  any request in @requests { request.holder == holder }
}

pub fn Line.position_of(self, holder: Holder) -> Position? {
  @requests.find_where(request => request.holder == holder)
}

// Whether the holder's request is the one that joined with this key.
pub fn Line.has_key(self, holder: Holder, key: Notify) -> Bool { @alarms.get(holder)?.key == key }

// Whether no lock or request of this program is in the way of the request at `at`.
pub fn Line.is_due(self, at: Position, record: Record) -> Bool {
  require at < @requests.size
  claim if result {
    not is_blocked(@requests[at], record) and may_go_ahead(@requests, record.spans, at)
  } else {
    (any holder: Holder { @requests[at].is_held_up_by(holder, record.spans) })
      or any earlier in 0..at { is_earlier_rival(@requests, earlier, at) }
  }

  not is_blocked(@requests[at], record)
    and turns.requests_ahead(@requests, record.spans, at).is_empty()
}

// The requests that a new one would have to wait behind, oldest first.
pub fn Line.ahead_of(self, request: Request, record: Record) -> List<Request> {
  proved require not @has(request.holder)
  claim if result.is_empty() {
    may_go_ahead(@requests + [request], record.spans, @requests.size)
  }

  claim every earlier in result {
    @requests.has(earlier) and request.is_at_odds_with(earlier.range, earlier.mode)
  }

  if @requests.is_empty() { return [] }
  turns.requests_ahead(@requests + [request], record.spans, @requests.size)
}

// Whether any of these bytes is held by a descriptor that's in the line. If not, a new request for
// them isn't waiting for any lock of the others, so it can't link one of them to another.
pub fn Line.has_holder_in(self, range: Range, record: Record) -> Bool {
  not @requests.is_empty()
    and record.spans.any(
      span => span.range.overlaps(range) and span.holders.any(holder => @alarms.has(holder))
    )
}

// A circle of holders that a new request would complete, starting with its own.
pub fn Line.circle_with(self, request: Request, record: Record) -> List<Holder>? {
  proved require not @has(request.holder)
  claim if result is some(circle) {
    is_circle(circle, @requests + [request], record.spans) and circle[0] == request.holder
  } else if has_no_circle(@requests, record.spans) {
    has_no_circle(@requests + [request], record.spans)
  }

  if not @has_holder_in(request.range, record) { return none }
  waits.circle_from(@requests + [request], record.spans, @requests.size)
}

// A circle that the holder would be in if the file had this record, starting with that holder.
pub fn Line.circle_through(self, holder: Holder, record: Record) -> List<Holder>? {
  claim if result is some(circle) {
    is_circle(circle, @requests, record.spans) and circle[0] == holder
  } else if has_no_circle_without(holder, @requests, record.spans) {
    has_no_circle(@requests, record.spans)
  }

  waits.circle_from(@requests, record.spans, try @position_of(holder))
}

pub fn Line.join(edit self, request: Request, key: Notify) {
  proved require not @has(request.holder)

  @requests.push(request)
  @alarms[request.holder] = Alarm { key, is_asleep: false }
}

// Takes the holder's request out and wakes its task to find that out. Returns whether it had one.
pub fn Line.remove(edit self, holder: Holder) -> Bool {
  claim @requests == (old @requests).filter(request => request.holder != holder)
  claim result or @requests == old @requests

  alarm = @alarms.swap_remove(holder) else return false
  @requests.retain(request => request.holder != holder)
  alarm.key.wake_all()
  true
}

// The task of the request at `at` won't try again until it's woken.
pub fn Line.put_to_sleep(edit self, at: Position) {
  require at < @requests.size
  claim identical(@requests, old @requests)

  @alarms[@requests[at].holder].is_asleep = true
}

// Wakes each request that's asleep and has nothing in its way. `FileLocks` decides when.
pub fn Line.wake_those_due(edit self, record: Record) {
  claim identical(@requests, old @requests)

  if @requests.is_empty() { return }
  var unblocked = List<Position>()
  for at, request in @requests {
    if @alarms[request.holder].is_asleep and not is_blocked(request, record) { unblocked.push(at) }
  }

  for at in turns.with_none_ahead(@requests, record.spans, unblocked) {
    edit alarm = @alarms[@requests[at].holder]
    alarm.is_asleep = false
    alarm.key.wake_all()
  }
}

fn is_blocked(request: Request, record: Record) -> Bool {
  record.blocks(request.holder, request.range, request.mode)
}
