// Rules that take more than one call to state: about a history of requests, a restart, the secret,
// a refusal and a save's bytes. Each rule is a function that makes the real calls and returns
// whether the rule held, and is proved to return true. The package's users can't import this file.
import time { YearMonth }
import ./bucket { Fingerprint }
import ./meter { Article, Meter, Reader, Restore, max_allowance }
import ./position { Place, Position }
import ./save_format { Entry, Header, check_of, parse, put_entry, put_header }

pub data Request { reader: Reader, article: Article, month: YearMonth }

// Says which record is meant: whose it is, and for which month.
pub data RecordKey { reader: Reader, month: YearMonth }

// After any history, a reader has at least the credits that an exact count of their articles would
// leave, and is blocked only if they've been given their whole allowance in that month.
pub fn nobody_is_blocked_early<allowance>(
  slots: Size,
  secret: u64,
  history: [Request],
  reader: Reader,
  article: Article,
  month: YearMonth,
) -> Bool {
  require slots >= 1, 1 <= allowance <= max_allowance
  claim result

  var free = Meter<allowance>.new(slots, secret), given = List<Article>()
  spec var marks: [Fingerprint] = []  // There's one for each article in `given`.
  for request in history {
    // Each credit that's gone was spent on a different article that this reader was given.
    invariant free.paid(reader, month).all_distinct(mark => mark)
    invariant every mark in free.paid(reader, month) { marks.has(mark) }
    invariant every each in given { marks.has(free.fingerprint(reader, each)) }
    invariant marks.size == given.size

    decision = free.open(request.reader, request.article, request.month)
    is_theirs = request.reader == reader and request.month == month
    if is_theirs and decision.is_allowed and not given.has(request.article) {
      given.push(request.article)
      spec marks = marks + [free.fingerprint(reader, request.article)]
    }
  }

  proof pigeonhole(free.paid(reader, month), mark => mark, marks)
  has_enough = free.remaining(reader, month) >= allowance - given.size
  decision = free.open(reader, article, month)
  has_enough and (decision.is_allowed or given.size >= allowance)
}

// An article that was allowed can be opened again at no cost, whatever happens in between, unless
// the reader loses their slot.
pub fn rereading_is_free<allowance>(
  edit free: Meter<allowance>,
  first: Request,
  between: [Request],
) -> Bool {
  claim result

  Request { reader, article, month } = first
  if not free.open(reader, article, month).is_allowed { return true }
  for request in between {
    invariant free.paid(reader, month).has(free.fingerprint(reader, article))

    _ = free.open(request.reader, request.article, request.month)
    was_evicted = free.remaining(reader, month) == allowance
    if was_evicted { return true }
  }

  before = free.remaining(reader, month)
  decision = free.open(reader, article, month)
  decision.is_allowed and decision.remaining == before
}

// A request takes one credit at most and gives none back, is refused only if there's none left, and
// reports the count that `remaining` then gives.
pub fn the_count_is_honest<allowance>(edit free: Meter<allowance>, request: Request) -> Bool {
  claim result

  Request { reader, article, month } = request
  had = free.remaining(reader, month)
  decision = free.open(reader, article, month)
  has = free.remaining(reader, month)
  decision.remaining == has and had - 1 <= has <= had and (decision.is_allowed or had == 0)
}

// Until someone else takes a reader's slot, the articles that they're given in a month have no more
// different fingerprints than the allowance.
pub fn nobody_overspends<allowance>(
  edit free: Meter<allowance>,
  history: [Request],
  reader: Reader,
  month: YearMonth,
) -> Bool {
  claim result

  var given = List<Fingerprint>()
  for request in history {
    invariant given.all_distinct(mark => mark)
    invariant every mark in given { free.paid(reader, month).has(mark) }

    decision = free.open(request.reader, request.article, request.month)
    if request.reader == reader and request.month == month {
      mark = free.fingerprint(reader, request.article)
      if decision.is_allowed and not given.has(mark) { given.push(mark) }
    } else if not given.is_empty() and free.remaining(reader, month) == allowance {
      return true  // They were evicted.
    }
  }

  proof pigeonhole(given, mark => mark, free.paid(reader, month))
  given.size <= allowance
}

// Of any two records, in any months, someone else's request leaves at least one as it was.
pub fn one_record_is_lost_at_most<allowance>(
  edit free: Meter<allowance>,
  request: Request,
  one: RecordKey,
  other: RecordKey,
) -> Bool {
  claim result

  own = RecordKey { reader: request.reader, month: request.month }
  if one == other or one == own or other == own { return true }
  one_had = free.remaining(one.reader, one.month)
  other_had = free.remaining(other.reader, other.month)
  _ = free.open(request.reader, request.article, request.month)
  free.remaining(one.reader, one.month) == one_had
    or free.remaining(other.reader, other.month) == other_had
}

// A slot of the old meter, and the position that the save gives it.
pub data Pick { place: Place, position: Position }

// What can happen around a restart. Each meter serves requests, and records go from old to new.
pub type Step = to_old(Request) | carry(Pick) | to_new(Request)

// The header of either kind of save.
inline fn header_of<allowance>(free: Meter<allowance>, trial: Trial) -> Header {
  if trial.leaves_out_secret {
    free.begin_save_without_secret(trial.saved_for).header
  } else {
    free.begin_save(trial.saved_for).header
  }
}

// What a save and a restore do with one slot, apart from turning its record into bytes and back.
inline fn carry<was, allowance>(
  from: Meter<was>,
  edit to: Meter<allowance>,
  header: Header,
  pick: Pick,
) {
  if pick.place.bucket >= from.bucket_count() { return }
  record = from.record_at(pick.place, header.month) else return
  _ = to.restore(Entry { record, position: pick.position }, header)
}

// The first rule holds across a restart, into any slots. Slots may be carried over in any order,
// any number of times, and with any requests in between.
pub fn a_restart_blocks_nobody_early<was, allowance>(trial: Trial) -> Bool {
  require 1 <= was <= max_allowance, 1 <= allowance <= max_allowance
  claim result

  Request { reader, article, month } = trial.last
  var before = Meter<was>.new(trial.slots, trial.secret), given = List<Article>()
  header = header_of(before, trial)
  var after = Meter<allowance>.new(trial.new_slots, before.secret)
  spec var marks: [Fingerprint] = []  // There's one for each article in `given`.
  for step in trial.steps {
    invariant before.secret == trial.secret and after.secret == trial.secret
    invariant before.paid(reader, month).all_distinct(mark => mark)
    invariant after.paid(reader, month).all_distinct(mark => mark)
    invariant every mark in before.paid(reader, month) { marks.has(mark) }
    invariant every mark in after.paid(reader, month) { marks.has(mark) }
    invariant every each in given { marks.has(after.fingerprint(reader, each)) }
    invariant marks.size == given.size

    (request, decision) = match step {
      :to_old(r) => (r, before.open(r.reader, r.article, r.month))
      :to_new(r) => (r, after.open(r.reader, r.article, r.month))
      :carry(pick) => {
        carry(before, edit after, header, pick)
        continue
      }
    }

    is_theirs = request.reader == reader and request.month == month
    if is_theirs and decision.is_allowed and not given.has(request.article) {
      given.push(request.article)
      spec marks = marks + [after.fingerprint(reader, request.article)]
    }
  }

  proof pigeonhole(after.paid(reader, month), mark => mark, marks)
  has_enough = after.remaining(reader, month) >= allowance - given.size
  decision = after.open(reader, article, month)
  has_enough and (decision.is_allowed or given.size >= allowance)
}

// A reader who's kept has used as many credits as before, and can reread an article at no cost.
pub fn a_kept_record_still_counts<was, allowance>(edit before: Meter<was>, trial: Trial) -> Bool {
  require 1 <= allowance <= max_allowance
  claim result

  Request { reader, article, month } = trial.last
  if not before.open(reader, article, month).is_allowed { return true }
  header = header_of(before, trial)
  var after = Meter<allowance>.new(trial.new_slots, before.secret)
  for pick in trial.picks {
    invariant after.secret == before.secret
    invariant after.paid(reader, month).is_empty()
      or after.paid(reader, month) == before.paid(reader, month)

    carry(before, edit after, header, pick)
  }

  was_left_out = after.remaining(reader, month) == allowance
  used = was - before.remaining(reader, month)
  decision = after.open(reader, article, month)
  was_left_out or (decision.is_allowed and decision.remaining == allowance - used)
}

// A save's own secret is always taken. No other is, unless the save left it out and the two have
// the same check.
pub fn only_its_own_secret_matches<allowance>(trial: Trial, other: u64) -> Bool {
  require 1 <= allowance <= max_allowance
  claim result

  header = header_of(Meter<allowance>.new(trial.slots, trial.secret), trial)
  is_twin = trial.leaves_out_secret and check_of(other) == check_of(trial.secret)
  header.secret.matches(other) == (other == trial.secret or is_twin)
}

// Once some bytes have been refused, no others can bring a meter out of that restore.
pub fn a_refusal_is_final<allowance>(
  take restore: Restore<allowance>,
  first: [u8],
  more: [u8],
) -> Bool {
  claim result

  restore.feed(first) catch _ {
    restore.feed(more) catch _ {}
    _ = restore.finish() catch _ { return true }
    return false
  }

  true
}

// A header's bytes, taken as a Decoder takes them, give that header again.
pub fn a_header_reads_back(header: Header) -> Bool {
  claim result
  claim never panics

  var bytes = List<u8>()
  put_header(edit bytes, header)
  (part, _) = parse(:version, bytes[8..10], 0) catch _ { return false }
  if bytes.size != 10 + part.size() { return false }
  (next, item) = parse(part, bytes[10..], 0) catch _ { return false }
  next is :count and item == :header(header)
}

// An entry's bytes, taken as a Decoder takes them, give that entry again.
pub fn an_entry_reads_back(entry: Entry) -> Bool {
  claim result
  claim never panics

  var bytes = List<u8>()
  put_entry(edit bytes, entry)
  (part, _) = parse(:count, bytes[..2], 0) catch _ { return false }
  if bytes.size != 2 + part.size() { return false }
  (next, item) = parse(part, bytes[2..], 0) catch _ { return false }
  next is :count and item == :entry(entry)
}

// What the rules above are asked about.
pub data Trial {
  slots: Size,
  secret: u64,
  history: List<Request>,
  last: Request,
  // Two records that `last` mustn't both change.
  bystander: RecordKey,
  other_bystander: RecordKey,
  saved_for: YearMonth,
  leaves_out_secret: Bool,
  restore_secret: u64?,  // The secret that a restore is given, if any.
  new_slots: Size,
  steps: List<Step>,
  picks: List<Pick>,
  bytes: List<u8>,
} where slots >= 1 and new_slots >= 1

// Generic code is only proved at the allowances that it's called with, so this calls every generic
// rule and every method. A new one belongs here too.
pub fn hold_at<allowance>(trial: Trial) -> Bool {
  require 1 <= allowance <= max_allowance
  claim result

  Trial { slots, secret, history, last, .. } = trial
  var free = Meter<allowance>.new(slots, secret)
  free.prefetch(last.reader)
  var save = free.begin_save(trial.saved_for)
  _ = free.next_piece(edit save) catch _ { none }
  restore = Restore<allowance>.new(slots, trial.restore_secret)
  nobody_is_blocked_early<allowance>(slots, secret, history, last.reader, last.article, last.month)
    and rereading_is_free(edit free, last, history)
    and the_count_is_honest(edit free, last)
    and nobody_overspends(edit free, history, last.reader, last.month)
    and one_record_is_lost_at_most(edit free, last, trial.bystander, trial.other_bystander)
    and a_restart_blocks_nobody_early<allowance, allowance>(trial)
    and a_kept_record_still_counts<allowance, allowance>(edit free, trial)
    and only_its_own_secret_matches<allowance>(trial, trial.restore_secret else secret)
    and a_refusal_is_final(restore, trial.bytes, trial.bytes)
}

fn hold_up_to<allowance>(trial: Trial) -> Bool {
  claim result

  if allowance == 0 {
    true
  } else {
    hold_at<allowance>(trial) and hold_up_to<allowance - 1>(trial)
  }
}

pub fn hold_at_these_allowances(trial: Trial) -> Bool {
  claim result

  var five = Meter<5>.new(trial.slots, trial.secret)
  hold_up_to<16>(trial)
    and hold_at<max_allowance>(trial)
    and a_restart_blocks_nobody_early<5, 3>(trial)
    and a_restart_blocks_nobody_early<5, 8>(trial)
    and a_kept_record_still_counts<5, 3>(edit five, trial)
    and a_kept_record_still_counts<5, 8>(edit five, trial)
}
