// Compares who waits for whom with a plain model, in lines far longer than tests/line_model.tests
// can follow.
import random
import ./range { Mode, Range }
import ./record { Holder, Record }
import ./waits { circle_from }

fn are_at_odds(request: Request, range: Range, mode: Mode) -> Bool {
  request.range.intersection(range) is not none and (request.mode, mode) != (:shared, :shared)
}

// For each request, the positions of those whose locks are in its way.
fn lock_links(requests: [Request], spans: [Span]) -> List<List<Int>> {
  requests.map(request => {
    in_the_way = spans.filter(span => are_at_odds(request, span.range, span.mode))
    List.filled_by(requests.size, at => at).filter(at => {
      holder = requests[at].holder
      holder != request.holder and in_the_way.any(span => span.holders.has(holder))
    })
  })
}

// Whether each request waits for the target, directly or not.
fn waiting_for(links: [List<Int>], target: Int) -> List<Bool> {
  var found = List.filled(links.size, false)
  loop {
    more = links.map(awaited => awaited.any(at => at == target or found[at]))
    if more == found { return found }
    found = more
  }
}

// Each in turn goes behind the earlier ones that it conflicts with, unless they're waiting for it.
fn modeled_ahead(requests: [Request], spans: [Span]) -> List<List<Request>> {
  var links = lock_links(requests, spans), all = List<List<Request>>()
  for at, request in requests {
    is_waiting = waiting_for(links, at)
    ahead = List
      .filled_by(at, earlier => earlier)
      .filter(
        earlier => are_at_odds(requests[earlier], request.range, request.mode)
          and not is_waiting[earlier]
      )
    links[at].extend(ahead)
    all.push(ahead.map(earlier => requests[earlier]))
  }

  all
}

// Ranges are mostly short, so that waits form long chains, and a few reach across the file.
fn draw_request(edit rng: random.Rng, holder: Holder, file_size: Int) -> Request {
  start = rng.below(file_size)
  size = 1 + rng.below(if rng.below(12) == 0 { file_size } else { 4 })
  mode: Mode = if rng.below(3) == 0 { :shared } else { :exclusive }
  Request { holder, range: Range(start, start + size), mode }
}

test "a long line agrees with the model" (seed: Int) {
  var rng = random.new(seed), record = Record(), requests = List<Request>()
  count = 1 + rng.below(if rng.below(4) == 0 { 140 } else { 30 })
  file_size = count * (1 + rng.below(8))
  for _ in 0..rng.below(3 * count) {
    Request { holder, range, mode } = draw_request(edit rng, rng.below(count + 2), file_size)
    if not record.blocks(holder, range, mode) { record.acquire(holder, range, mode) }
  }

  for holder in 0..count {
    requests.push(draw_request(edit rng, holder, file_size))
    last = requests.size - 1
    is_refused = waiting_for(lock_links(requests, record.spans), last)[last]
    expect (circle_from(requests, record.spans, last) is not none) == is_refused
    if is_refused { _ = requests.pop() }
  }

  ahead = modeled_ahead(requests, record.spans)
  for at in 0..requests.size {
    expect requests_ahead(requests, record.spans, at) == ahead[at]
  }

  unblocked = List
    .filled_by(requests.size, at => Position(at))
    .filter(at => not record.blocks(requests[at].holder, requests[at].range, requests[at].mode))
  asleep = unblocked.filter(_ => rng.below(4) > 0)
  expect with_none_ahead(requests, record.spans, asleep)
    == asleep.filter(at => ahead[at].is_empty())
}
