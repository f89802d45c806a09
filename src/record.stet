// The lock record of one file: which bytes this process has locked, how, and for which holders.

import ./range { Mode, Offset, Range, max_offset }

// A holder is the number of a descriptor.
pub type Holder = Int

// Bytes that are all locked in the same mode by the same holders.
pub data Span { range: Range, mode: Mode, holders: Set<Holder> }

pub type Record { pub readonly spans: List<Span> = [] }
  claim is_merged(@spans)

pub fn Record.new() -> Record { Record {} }

// The spans are in order and don't overlap, and two that touch differ in their mode or holders.
pub spec fn is_merged(spans: [Span]) -> Bool {
  (every j in 0..spans.size {
    every i in 0..j { spans[i].range.end <= spans[j].range.start }
  })
    and (every i in 1..spans.size {
      if spans[i - 1].range.end == spans[i].range.start {
        spans[i - 1].mode != spans[i].mode or spans[i - 1].holders != spans[i].holders
      }
    })
    and every span in spans { span.is_sound() }
}

// A span has a holder, and an exclusive one has no other.
pub spec fn Span.is_sound(self) -> Bool {
  not @holders.is_empty()
    and if @mode is :exclusive {
      every a in @holders {
        every b in @holders { a == b }
      }
    }
}

pub spec fn holds(spans: [Span], holder: Holder, byte: Int, mode: Mode) -> Bool {
  any span in spans { span.gives(holder, byte, mode) }
}

pub spec fn Span.gives(self, holder: Holder, byte: Int, mode: Mode) -> Bool {
  @range.has(byte) and @mode == mode and @holders.has(holder)
}

fn Span.continues_as(self, next: Span) -> Bool {
  @range.end == next.range.start and @mode == next.mode and @holders == next.holders
}

// Whether this span keeps `holder` from locking `range` in `mode`.
pub fn Span.blocks(self, holder: Holder, range: Range, mode: Mode) -> Bool {
  @range.overlaps(range)
    and (mode is :exclusive or @mode is :exclusive)
    and @is_held_besides(holder)
}

// The part of this span that nobody would hold once `holder` has released `range`.
pub fn Span.freed_by(self, holder: Holder, range: Range) -> Range? {
  claim every byte: Int {
    (result is some(freed) and freed.has(byte))
      == (@range.has(byte) and range.has(byte) and every other in @holders { other == holder })
  }

  if @is_held_besides(holder) { none } else { @range.intersection(range) }
}

fn Span.is_held_besides(self, holder: Holder) -> Bool { @holders.any(other => other != holder) }

// Whether any span keeps `holder` from locking `range` in `mode`. It's asked for each request in a
// line, so it only looks at the spans that overlap.
pub fn Record.blocks(self, holder: Holder, range: Range, mode: Mode) -> Bool {
  claim result == any span in @spans { span.blocks(holder, range, mode) }

  first = @spans.partition_point(span => span.range.end <= range.start)
  for span in @spans[first..] {
    if span.range.start >= range.end { break }
    if span.blocks(holder, range, mode) { return true }
  }

  false
}

// Whether `holder` has any of these bytes exclusively.
pub fn Record.has_exclusive(self, holder: Holder, range: Range) -> Bool {
  claim result == any byte: Int { range.has(byte) and holds(@spans, holder, byte, :exclusive) }

  prove every span in @spans {
    if span.mode is :exclusive and span.range.overlaps(range) and span.holders.has(holder) {
      holds(@spans, holder, max(span.range.start, range.start), :exclusive)
    }
  }

  @spans.any(
    span => span.mode is :exclusive and span.range.overlaps(range) and span.holders.has(holder)
  )
}

// Gives `holder` these bytes in `mode`, in place of whatever it held there.
pub fn Record.acquire(edit self, holder: Holder, range: Range, mode: Mode) {
  proved require not @spans.any(span => span.blocks(holder, range, mode))
  claim every who: Holder, byte: Int, how: Mode {
    holds(@spans, who, byte, how)
      == if who == holder and range.has(byte) {
        how == mode
      } else {
        holds(old @spans, who, byte, how)
      }
  }

  @spans = changed(replace(edit @spans, []), Change { holder, range, action: :lock(mode) })
}

// Takes these bytes from `holder`, which needn't hold them all.
pub fn Record.release(edit self, holder: Holder, range: Range) {
  claim every who: Holder, byte: Int, how: Mode {
    holds(@spans, who, byte, how)
      == (holds(old @spans, who, byte, how) and not (who == holder and range.has(byte)))
  }

  @spans = changed(replace(edit @spans, []), Change { holder, range, action: :release })
}

// The record as it would be if `receiver` had whichever of these bytes `giver` holds.
pub fn Record.after_pass(self, giver: Holder, receiver: Holder, range: Range) -> Record {
  claim every who: Holder, byte: Int, how: Mode {
    holds(result.spans, who, byte, how)
      == if range.has(byte) and holds(@spans, giver, byte, how) {
        who == receiver or (who != giver and holds(@spans, who, byte, how))
      } else {
        holds(@spans, who, byte, how)
      }
  }

  Record { spans: changed(@spans, Change { holder: giver, range, action: :pass_to(receiver) }) }
}

// What one holder does with a range.
data Change { holder: Holder, range: Range, action: Action }

type Action = lock(Mode) | release | pass_to(Holder)

// Whether `who` holds a byte after the change, given the spans from before it.
spec fn Change.leaves(self, spans: [Span], who: Holder, byte: Int, how: Mode) -> Bool {
  if not @range.has(byte) { return holds(spans, who, byte, how) }
  (who != @holder and holds(spans, who, byte, how)) or match @action {
    :lock(mode) => who == @holder and how == mode
    :release => false
    :pass_to(receiver) => who == receiver and holds(spans, @holder, byte, how)
  }
}

spec fn Change.is_allowed_by(self, span: Span) -> Bool {
  if @action is :lock(mode) { not span.blocks(@holder, @range, mode) }
}

spec fn is_built_up_to(out: [Span], end: Int) -> Bool {
  is_merged(out) and every span in out { span.range.end <= end }
}

// Rebuilds the list from left to right. A gap is treated as a span that has no holders.
fn changed(take spans: List<Span>, change: Change) -> List<Span> {
  proved require is_merged(spans) and every span in spans { change.is_allowed_by(span) }
  claim is_merged(result)
  claim every who: Holder, byte: Int, how: Mode {
    holds(result, who, byte, how) == change.leaves(old spans, who, byte, how)
  }

  var out = List<Span>(), done: Offset = 0
  out.reserve(spans.size + 2)
  for at, span in take spans {
    // `out` is the finished record for the bytes before `done`.
    invariant is_built_up_to(out, done)
    invariant done == if at == 0 { 0 } else { (old spans)[at - 1].range.end }
    invariant every who: Holder, byte: Int, how: Mode {
      holds(out, who, byte, how) == (byte < done and change.leaves(old spans, who, byte, how))
    }

    add_gap(edit out, done, span.range.start, change)
    done = span.range.end
    add_changed(edit out, span, change)
  }

  add_gap(edit out, done, max_offset, change)
  out
}

fn add_gap(edit out: List<Span>, start: Offset, end: Offset, change: Change) {
  proved require is_built_up_to(out, start) and start <= end
  claim is_built_up_to(out, end)
  claim every who: Holder, byte: Int, how: Mode {
    holds(out, who, byte, how)
      == (holds(old out, who, byte, how)
        or (start <= byte < end and change.leaves([], who, byte, how)))
  }

  :lock(mode) = change.action else return
  range = Range.checked(max(start, change.range.start), min(end, change.range.end)) else return
  add_merging(edit out, Span { range, mode, holders: Set.of([change.holder]) })
}

// Adds the parts of a span that are before, inside and after the changed range.
fn add_changed(edit out: List<Span>, take span: Span, change: Change) {
  proved require is_built_up_to(out, span.range.start)
    and span.is_sound()
    and change.is_allowed_by(span)
  claim is_built_up_to(out, (old span).range.end)
  claim every who: Holder, byte: Int, how: Mode {
    holds(out, who, byte, how)
      == (holds(old out, who, byte, how)
        or ((old span).range.has(byte) and change.leaves([old span], who, byte, how)))
  }

  Range { start, end } = span.range
  inside = span.range.intersection(change.range) else {
    add_merging(edit out, span)
    return
  }

  if start < inside.start {
    add_merging(edit out, Span { ..span, range: Range(start, inside.start) })
  }

  var middle = Span { ..span, range: inside }
  match change.action {
    :lock(mode) => {
      middle.mode = mode
      middle.holders.add(change.holder)
    }
    :release => _ = middle.holders.swap_remove(change.holder)
    :pass_to(receiver) => if middle.holders.swap_remove(change.holder) {
      middle.holders.add(receiver)
    }
  }

  if not middle.holders.is_empty() { add_merging(edit out, middle) }
  if inside.end < end {
    add_merging(edit out, Span { ..span, range: Range(inside.end, end) })
  }
}

fn add_merging(edit out: List<Span>, take span: Span) {
  proved require is_built_up_to(out, span.range.start) and span.is_sound()
  claim is_built_up_to(out, (old span).range.end)
  claim every who: Holder, byte: Int, how: Mode {
    holds(out, who, byte, how)
      == (holds(old out, who, byte, how) or (old span).gives(who, byte, how))
  }

  if edit out.last() is some(last) and last.continues_as(span) {
    last.range = Range(last.range.start, span.range.end)
  } else {
    out.push(span)
  }
}
