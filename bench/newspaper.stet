// Times a meter on three months of a newspaper's traffic, answered one request at a time.
// Its arguments are the number of slots, and of readers in a month.
//
// What it prints depends only on the meter's answers, so two builds can be compared. The times go
// to the log.
import meter { Article, Meter, Reader }
import random { Rng }
import time { YearMonth }

const allowance = 5
const articles = 3000

data PageView { reader: Reader, article: u32, asks_remaining: Bool }

// `digest` changes if any answer does.
data Tally { allowed: Int = 0, blocked: Int = 0, digest: u64 = 0 }

// Six readers in ten open one article, and one in ten keeps trying after their credits run out.
fn articles_tried(edit rng: Rng) -> Int {
  match rng.below(10) {
    0..=5 => 1
    6..=8 => 2 + min(rng.below(4), rng.below(4))
    else => allowance + 1 + rng.below(29)
  }
}

// That comes to four requests a reader, of which one in seven is a reread.
fn traffic(edit rng: Rng, readers: [Reader]) -> List<PageView> {
  var views = List<PageView>()
  for reader in readers {
    first = rng.below(articles)
    tried = articles_tried(edit rng)
    for n in 0..tried {
      article = u32((first + 7 * n) % articles)
      views.push(PageView { reader, article, asks_remaining: rng.chance(0.1) })
      while tried <= allowance and rng.chance(0.28) {
        views.push(PageView { reader, article, asks_remaining: rng.chance(0.1) })
      }
    }
  }

  rng.shuffle(edit views)
  views
}

fn serve(edit free: Meter<allowance>, views: [PageView], month: YearMonth) -> Tally {
  var tally = Tally {}
  for view in views {
    decision = free.open(view.reader, Article(view.article), month)
    if decision.is_allowed {
      tally.allowed += 1
      tally.digest = tally.digest *% 31 +% u64(decision.remaining)
    } else {
      tally.blocked += 1
    }

    if view.asks_remaining {
      tally.digest = tally.digest *% 31 +% u64(free.remaining(view.reader, month))
    }
  }

  tally
}

fn parse_sizes() -> (Size, Size)? {
  [first, second] = Env.args() else return none
  slots = try Size.of(try first.to_int())
  readers = try Size.of(try second.to_int())
  if slots >= 1 and readers >= 1 { (slots, readers) } else { none }
}

fn main() -> u8 {
  (slots, reader_count) = parse_sizes() else {
    Log.line("usage: newspaper SLOTS READERS")
    return 2
  }

  var rng = random.new(1), requests = 0
  var readers = List.filled_by(reader_count, _ => Reader(rng.next()))
  began = Clock.monotonic()
  var free = Meter<allowance>.new(slots, secret: rng.next())
  var spent = Clock.monotonic() - began
  for number in 1..=3 {
    month = YearMonth { year: 2027, month: number }
    views = traffic(edit rng, readers)
    start = Clock.monotonic()
    tally = serve(edit free, views, month)
    spent += Clock.monotonic() - start
    requests += views.size
    Console.print(
      "{month}: {tally.allowed} allowed, {tally.blocked} blocked, {tally.digest.hex(16)}"
    )

    // A third of the readers come back next month.
    for edit reader in readers {
      if rng.below(3) != 0 { reader = Reader(rng.next()) }
    }
  }

  each_took = F64(spent.micros()) * 1000.0 / F64(requests)
  Log.line("{requests} requests in {spent.ms()} ms, or {each_took.to_fixed(1)} ns each")
  0
}
