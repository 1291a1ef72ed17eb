// Times a meter under a made-up newspaper's traffic, and counts what crowding costs.
// Its one argument is the number of slots.
import meter { Article, Meter, Reader }
import random
import time { YearMonth }

const allowance = 5
const requests_per_reader = 4

data Request { reader: Reader, article: Article }

// Requests come in no order, so a cache gets no help from a reader's last visit. One in five is
// from the keenest fiftieth of the readers, who run out of credits.
fn traffic(readers: Size) -> List<Request> {
  var rng = random.new(1)
  List.filled_by(readers * requests_per_reader, _ => {
    reader = rng.below(if rng.chance(0.2) { readers.ceil_div(50) } else { readers })
    Request { reader: Reader(u64(reader)), article: Article(u64(rng.below(20))) }
  })
}

// Returns how many requests were blocked.
fn serve(
  edit free: Meter<allowance>,
  requests: [Request],
  month: YearMonth,
  looks_ahead: Bool,
) -> Int {
  var blocked = 0
  for at, request in requests {
    if looks_ahead and requests.get(at + 8) is some(later) { free.prefetch(later.reader) }
    blocked += Int(not free.open(request.reader, request.article, month).is_allowed)
  }

  blocked
}

// Runs a year, so that all months but the first find the table full of old slots.
fn nanoseconds_per_request(slots: Size, looks_ahead: Bool) -> F64 {
  var free = Meter<allowance>.new(slots, secret: 1)
  requests = traffic(slots.ceil_div(2))
  start = Clock.monotonic()
  for month in 1..=12 {
    _ = serve(edit free, requests, YearMonth { year: 2027, month }, looks_ahead)
  }

  F64((Clock.monotonic() - start).micros()) * 1000.0 / F64(12 * requests.size)
}

// The percentage of readers who are forgotten, when each opens one article.
fn percent_evicted(slots: Size, readers: Size) -> F64 {
  var free = Meter<allowance>.new(slots, secret: 1), evicted = 0
  month = YearMonth { year: 2027, month: 1 }
  for id in 0..readers { _ = free.open(Reader(u64(id)), Article(1), month) }
  for id in 0..readers {
    evicted += Int(free.remaining(Reader(u64(id)), month) == allowance)
  }

  100.0 * F64(evicted) / F64(readers)
}

fn parse_slots() -> Size? {
  [argument] = Env.args() else return none
  slots = try Size.of(try argument.to_int())
  if slots >= 1 { slots } else { none }
}

fn main() -> u8 {
  slots = parse_slots() else {
    Log.line("usage: bench SLOTS")
    return 2
  }

  plain = nanoseconds_per_request(slots, looks_ahead: false)
  prefetched = nanoseconds_per_request(slots, looks_ahead: true)
  Console.print("{plain.to_fixed(1)} ns a request, or {prefetched.to_fixed(1)} with prefetch")
  for percent_full in [50, 75, 90, 100, 200] {
    evicted = percent_evicted(slots, (slots * percent_full).ceil_div(100))
    Console.print("{percent_full}% full: {evicted.to_fixed(4)}% of readers evicted")
  }

  0
}
