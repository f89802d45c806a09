// A file's lock record and its line. They change only through the methods here, and each of those
// wakes the requests whose turn it has brought. So a caller never has to wake anyone.

import tasks { Notify }
import ./circles { has_no_circle }
import ./line { Line }
import ./range { Mode, Range }
import ./record { Holder, Record, holds }
import ./request { Position, Request }

pub type FileLocks { pub readonly record: Record = Record(), pub readonly line: Line = Line() }
  claim has_no_circle(@line.requests, @record.spans)
  // A method that changes a lock or a request has to wake. `join` says when it needn't.
  claim every pub method except [join] {
    (identical(@record, old @record) and @line.requests == old @line.requests)
      or Line.wake_those_due called
  }

// A change was refused, since these holders would have waited for each other.
pub data Deadlock { circle: List<Holder> }

pub fn FileLocks.new() -> FileLocks { FileLocks {} }

// The request's holder now has its bytes in its mode, and nothing else has changed hands.
spec fn is_granted(request: Request, before: Record, after: Record) -> Bool {
  every who: Holder, byte: Int, how: Mode {
    holds(after.spans, who, byte, how)
      == if who == request.holder and request.range.has(byte) {
        how == request.mode
      } else {
        holds(before.spans, who, byte, how)
      }
  }
}

// Records a plain lock. The bytes may have been exclusive and now be shared, which lets others in.
pub fn FileLocks.acquire(edit self, request: Request) {
  proved require not @line.has(request.holder)
    and not @record.spans.any(span => span.blocks(request.holder, request.range, request.mode))
  claim @line.requests == old @line.requests and is_granted(request, old @record, @record)

  @record.acquire(request.holder, request.range, request.mode)
  proof circles.none_after_change(@line.requests, old @record.spans, @record.spans, request.holder)
  @line.wake_those_due(@record)
}

pub fn FileLocks.release(edit self, holder: Holder, range: Range) {
  claim @line.requests == old @line.requests
  claim every who: Holder, byte: Int, how: Mode {
    holds(@record.spans, who, byte, how)
      == (holds(old @record.spans, who, byte, how) and not (who == holder and range.has(byte)))
  }

  @record.release(holder, range)
  proof circles.none_after_change(@line.requests, old @record.spans, @record.spans, holder)
  @line.wake_those_due(@record)
}

// Those that were waiting for the bytes will be waiting for the receiver, which may be waiting for
// them. Even if it isn't, who goes ahead of whom may change.
pub fn FileLocks.pass(edit self, giver: Holder, receiver: Holder, range: Range) fails Deadlock {
  after = @record.after_pass(giver, receiver, range)
  if @line.circle_through(receiver, after) is some(circle) { fail Deadlock { circle } }
  proof circles.none_without_receiver(@line.requests, @record.spans, after.spans, receiver)
  @record = after
  @line.wake_those_due(@record)
}

// Forgets every lock, and the holder's request if it has one, as closing its descriptor does.
pub fn FileLocks.close(edit self, holder: Holder) {
  claim @record.spans.is_empty() and not @line.has(holder)
  claim @line.requests == (old @line.requests).filter(request => request.holder != holder)

  @record = Record()
  _ = @line.remove(holder)
  @line.wake_those_due(@record)
}

// Puts the request at the back of the line. `key` is woken when it should try again.
pub fn FileLocks.join(edit self, request: Request, key: Notify) fails Deadlock {
  proved require not @line.has(request.holder)

  if @line.circle_with(request, @record) is some(circle) { fail Deadlock { circle } }
  @line.join(request, key)

  // A new request only brings an older one's turn by making it go ahead, and for that it has to be
  // waiting for a descriptor in the line. Looking at every request on each join would be slow.
  if @line.has_holder_in(request.range, @record) { @line.wake_those_due(@record) }
}

// The task of the request at `at` won't try again until it's woken.
pub fn FileLocks.put_to_sleep(edit self, at: Position) {
  require at < @line.requests.size

  @line.put_to_sleep(at)
}

// Records the lock that the request at `at` was waiting for, and takes it out of the line.
pub fn FileLocks.serve(edit self, at: Position) {
  require at < @line.requests.size
  proved require not @record.blocks(
    @line.requests[at].holder,
    @line.requests[at].range,
    @line.requests[at].mode,
  )

  spec served = (old @line.requests)[at]
  claim @line.requests == (old @line.requests).filter(request => request.holder != served.holder)
  claim is_granted(served, old @record, @record)

  request = @line.requests[at]
  _ = @line.remove(request.holder)
  proof circles.none_after_leaving(old @line.requests, @line.requests, @record.spans)
  @acquire(request)
}

// Takes the holder's request out of the line, if it has one.
pub fn FileLocks.withdraw(edit self, holder: Holder) {
  claim identical(@record, old @record) and not @line.has(holder)
  claim @line.requests == (old @line.requests).filter(request => request.holder != holder)

  if not @line.remove(holder) { return }
  proof circles.none_after_leaving(old @line.requests, @line.requests, @record.spans)
  @line.wake_those_due(@record)
}
