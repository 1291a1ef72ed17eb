// Rules about a whole history of requests. Each function makes the real calls and returns whether
// its rule held, and is proved to return true. The package's users can't import this file.
import time { YearMonth }
import ./bucket { Fingerprint }
import ./meter { Article, Meter, Reader, max_allowance }

pub data Request { reader: Reader, article: Article, month: YearMonth }
pub data Record { reader: Reader, month: YearMonth }

// After any history, a reader has at least the credits that an exact count of their articles would
// leave, and is blocked only if they've been given their whole allowance in that month.
pub fn nobody_is_blocked_early<allowance>(
  slots: Size,
  secret: u64,
  history: [Request],
  reader: Reader,
  article: Article,
  month: YearMonth,
) -> Bool {
  require slots >= 1, 1 <= allowance <= max_allowance
  claim result

  var free = Meter<allowance>.new(slots, secret), given = List<Article>()
  spec var marks: [Fingerprint] = []  // There's one for each article in `given`.
  for request in history {
    // Each credit that's gone was spent on a different article that this reader was given.
    invariant free.paid(reader, month).all_distinct(mark => mark)
    invariant every mark in free.paid(reader, month) { marks.has(mark) }
    invariant every each in given { marks.has(free.fingerprint(reader, each)) }
    invariant marks.size == given.size

    decision = free.open(request.reader, request.article, request.month)
    is_theirs = request.reader == reader and request.month == month
    if is_theirs and decision.is_allowed and not given.has(request.article) {
      given.push(request.article)
      spec marks = marks + [free.fingerprint(reader, request.article)]
    }
  }

  proof pigeonhole(free.paid(reader, month), mark => mark, marks)
  has_enough = free.remaining(reader, month) >= allowance - given.size
  decision = free.open(reader, article, month)
  has_enough and (decision.is_allowed or given.size >= allowance)
}

// An article that was allowed can be opened again at no cost, whatever happens in between, unless
// the reader loses their slot.
pub fn rereading_is_free<allowance>(
  edit free: Meter<allowance>,
  first: Request,
  between: [Request],
) -> Bool {
  claim result

  Request { reader, article, month } = first
  if not free.open(reader, article, month).is_allowed { return true }
  for request in between {
    invariant free.paid(reader, month).has(free.fingerprint(reader, article))

    _ = free.open(request.reader, request.article, request.month)
    was_evicted = free.remaining(reader, month) == allowance
    if was_evicted { return true }
  }

  before = free.remaining(reader, month)
  decision = free.open(reader, article, month)
  decision.is_allowed and decision.remaining == before
}

// A request takes one credit at most and gives none back, is refused only if there's none left, and
// reports the count that `remaining` then gives.
pub fn the_count_is_honest<allowance>(edit free: Meter<allowance>, request: Request) -> Bool {
  claim result

  Request { reader, article, month } = request
  had = free.remaining(reader, month)
  decision = free.open(reader, article, month)
  has = free.remaining(reader, month)
  decision.remaining == has and had - 1 <= has <= had and (decision.is_allowed or had == 0)
}

// Until someone else takes a reader's slot, the articles that they're given in a month have no more
// different fingerprints than the allowance.
pub fn nobody_overspends<allowance>(
  edit free: Meter<allowance>,
  history: [Request],
  reader: Reader,
  month: YearMonth,
) -> Bool {
  claim result

  var given = List<Fingerprint>()
  for request in history {
    invariant given.all_distinct(mark => mark)
    invariant every mark in given { free.paid(reader, month).has(mark) }

    decision = free.open(request.reader, request.article, request.month)
    if request.reader == reader and request.month == month {
      mark = free.fingerprint(reader, request.article)
      if decision.is_allowed and not given.has(mark) { given.push(mark) }
    } else if not given.is_empty() and free.remaining(reader, month) == allowance {
      return true  // They were evicted.
    }
  }

  proof pigeonhole(given, mark => mark, free.paid(reader, month))
  given.size <= allowance
}

// Of any two records, in any months, someone else's request leaves at least one as it was.
pub fn one_record_is_lost_at_most<allowance>(
  edit free: Meter<allowance>,
  request: Request,
  a: Record,
  b: Record,
) -> Bool {
  claim result

  own = Record { reader: request.reader, month: request.month }
  if a == b or a == own or b == own { return true }
  a_had = free.remaining(a.reader, a.month)
  b_had = free.remaining(b.reader, b.month)
  _ = free.open(request.reader, request.article, request.month)
  free.remaining(a.reader, a.month) == a_had or free.remaining(b.reader, b.month) == b_had
}

// What the rules above are asked about.
pub data Trial {
  slots: Size,
  secret: u64,
  history: List<Request>,
  last: Request,
  a: Record,
  b: Record,
} where slots >= 1

// Generic code is only proved at the allowances that it's called with, so this calls every rule and
// every method. A new one belongs here too.
pub fn hold_at<allowance>(trial: Trial) -> Bool {
  require 1 <= allowance <= max_allowance
  claim result

  Trial { slots, secret, history, last, a, b } = trial
  var free = Meter<allowance>.new(slots, secret)
  free.prefetch(last.reader)
  nobody_is_blocked_early<allowance>(slots, secret, history, last.reader, last.article, last.month)
    and rereading_is_free(edit free, last, history)
    and the_count_is_honest(edit free, last)
    and nobody_overspends(edit free, history, last.reader, last.month)
    and one_record_is_lost_at_most(edit free, last, a, b)
}

fn hold_up_to<allowance>(trial: Trial) -> Bool {
  claim result

  if allowance == 0 {
    true
  } else {
    hold_at<allowance>(trial) and hold_up_to<allowance - 1>(trial)
  }
}

pub fn hold_at_these_allowances(trial: Trial) -> Bool {
  claim result

  hold_up_to<16>(trial) and hold_at<max_allowance>(trial)
}
