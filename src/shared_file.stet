part of recordlocks

// What all the descriptors of one file share. They're keyed by number.
type SharedFile { descriptors: Map<Int, Descriptor> = Map(), locks: FileLocks = FileLocks() }
  claim every number, descriptor in @descriptors { descriptor.number == number }
  claim every holder: Int, byte: Int, mode: Mode {
    if record.holds(@locks.record.spans, holder, byte, mode) { @descriptors.has(holder) }
  }
  claim every request in @locks.line.requests { @descriptors.has(request.holder) }

fn SharedFile.describe(self, span: Span) -> HeldRange {
  claim result.range == span.range and result.mode == span.mode
  claim every who: Descriptor {
    result.holders.has(who)
      == (span.holders.has(who.number) and @descriptors.get(who.number) == who)
  }

  holders = span.holders.keys()
    .sorted()
    .map(number => @descriptors.get(number) else panic("a holder is an open descriptor"))
  HeldRange { range: span.range, mode: span.mode, holders }
}

fn SharedFile.held(self) -> List<HeldRange> {
  claim every who: Descriptor, byte: Int, how: Mode {
    lists(result, who, byte, how)
      == (@descriptors.get(who.number) == who
        and record.holds(@locks.record.spans, who.number, byte, how))
  }

  claim every i in 1..result.size { result[i - 1].range.end <= result[i].range.start }

  @locks.record.spans.map(span => @describe(span))
}

fn SharedFile.describe_request(self, request: Request) -> LockRequest {
  require @descriptors.has(request.holder)

  LockRequest { descriptor: @descriptors[request.holder], range: request.range, mode: request.mode }
}

fn SharedFile.describe_deadlock(self, deadlock: Deadlock) -> Reason {
  proved require every number in deadlock.circle { @descriptors.has(number) }
  claim result is :would_deadlock(members)
    and members.map(member => member.number) == deadlock.circle
    and every at, member in members { member == @descriptors[deadlock.circle[at]] }

  :would_deadlock(deadlock.circle.map(number => @descriptors[number]))
}
