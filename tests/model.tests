// Runs the meter beside slow models that are written from SPEC.md, and that call none of its code.
import meter { Article, Decision, Meter, Reader }
import random
import time { YearMonth }

// There are few values of each, so that requests overlap and eight slots overflow.
type FewReaders = u64 where it < 12
type FewArticles = u64 where it < 7
type FewMonths = Int where 1 <= it <= 5
data Request { reader: FewReaders, article: FewArticles, month: FewMonths }

fn month_of(number: FewMonths) -> YearMonth { YearMonth { year: 2027, month: number } }

fn send<allowance>(edit meter: Meter<allowance>, request: Request) -> Decision {
  meter.open(Reader(request.reader), Article(request.article), month_of(request.month))
}

// The articles that each reader has been given in each month.
type Ledger = Map<(FewReaders, FewMonths), Set<u64>>

// A meter that never forgets, and never confuses two articles.
fn open_exactly(edit ledger: Ledger, request: Request, allowance: Size) -> Decision {
  edit given = ledger.get_or_insert((request.reader, request.month), Set())
  if given.size < allowance { given.add(request.article) }
  Decision { is_allowed: given.has(request.article), remaining: allowance - given.size }
}

// Generated lists are mostly short, so these go on for long enough to fill the table. The months
// are in order, but a tenth of the requests are from any of them.
fn traffic(seed: u64) -> List<Request> {
  var rng = random.new(seed)
  List.filled_by(500, at => Request {
    reader: u64(rng.below(12)),
    article: u64(rng.below(7)),
    month: if rng.chance(0.1) { 1 + rng.below(5) } else { 1 + at / 100 },
  })
}

fn expect_no_harm<allowance>(edit meter: Meter<allowance>, requests: [Request]) {
  var opened = Ledger()
  for request in requests {
    decision = send(edit meter, request)
    edit articles = opened.get_or_insert((request.reader, request.month), Set())
    if decision.is_allowed {
      articles.add(request.article)
      expect send(edit meter, request) == decision
    } else {
      expect articles.size >= allowance and decision.remaining == 0
    }

    expect allowance - articles.size <= decision.remaining < allowance
  }
}

test "nobody is blocked early, however crowded the table" (secret: u64, requests: [Request]) {
  slots = each(8, 16)
  var one = Meter<1>.new(slots, secret), five = Meter<5>.new(slots, secret)
  expect_no_harm(edit one, requests + traffic(secret))
  expect_no_harm(edit five, requests + traffic(secret))
}

// The exact tests fix the secret, at one under which none of these articles collide.
const fixed_secret: u64 = 2027

test "with room to spare, every answer is exact" (seed: u64, requests: [Request]) {
  var meter = Meter<3>.new(4096, fixed_secret), ledger = Ledger()
  for request in requests + traffic(seed) {
    // Months run forward here, since a late request may find that its old slot has been reused.
    latest = ledger.keys().map(key => key.1).max() else 1
    in_order = Request { ..request, month: max(request.month, latest) }
    expect send(edit meter, in_order) == open_exactly(edit ledger, in_order, 3)
  }
}

const no_loss = (0, 0, 0)

// What it costs to wipe a record, where less gives way first. One from an earlier month is empty.
// Those from after next month come next, and the oldest of them first (NOTES.md).
fn loss(month: Int, articles: Set<u64>, now: Int) -> (Int, Int, Int) {
  if month < now { return no_loss }
  if month > now + 1 { (1, month, articles.size) } else { (2, 0, articles.size) }
}

// The spec doesn't say who loses a tie, so the model sees who was forgotten and judges the choice.
test "in eight slots, only a fair eviction changes an answer" (seed: u64, requests: [Request]) {
  var meter = Meter<3>.new(8, fixed_secret), ledger = Ledger()
  for request in requests + traffic(seed) {
    is_newcomer = not ledger.has((request.reader, request.month))
    losses = ledger.map((key, articles) => loss(key.1, articles, request.month))
    least = if ledger.size < 8 { no_loss } else { losses.min() else panic("the ledger is full") }
    expect send(edit meter, request) == open_exactly(edit ledger, request, 3)

    var forgotten = 0
    for (reader, month) in ledger.keys() {
      articles = ledger.get((reader, month)) else panic("it's one of the keys")
      remaining = meter.remaining(Reader(reader), month_of(month))
      if remaining == 3 - articles.size { continue }
      expect remaining == 3 and is_newcomer
      expect loss(month, articles, request.month) == least
      _ = ledger.swap_remove((reader, month))
      forgotten += 1
    }

    expect forgotten <= 1 and ledger.size <= 8
  }
}
