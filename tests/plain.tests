// Compares the meter with a plain version that gives the same answers for the same secret, down to
// which articles collide and who loses a tie. It shares no code with the meter, so leave it as it
// is when you tune.
import meter { Article, Decision, Meter, Reader }
import random
import time { YearMonth }

data Entry { reader: u64, month: YearMonth, paid: List<u16> }

// `entries` has the slots that have been used, by their positions in the table.
type Plain { allowance: Size, half: Size, secret: u64, entries: Map<Int, Entry> = Map() }

fn mix(input: u64) -> u64 {
  var x = input
  x = (x ^ (x >> 30)) *% 0xbf58_476d_1ce4_e5b9
  x = (x ^ (x >> 27)) *% 0x94d0_49bb_1331_11eb
  x ^ (x >> 31)
}

// A reader's eight slots, in the order that breaks ties.
fn Plain.choices(self, reader: u64) -> List<Int> {
  hash = mix(@secret ^ reader)
  left = Int(hash.mul_high(u64(@half)))
  right = @half + Int(hash.rotate_left(32).mul_high(u64(@half)))
  [0, 1, 2, 3].flat_map(slot => [4 * left + slot, 4 * right + slot])
}

// The same for other tests, in a table of this many slots.
pub fn choices_in(slots: Size, secret: u64, reader: u64) -> List<Int> {
  Plain { allowance: 1, half: slots.ceil_div(8), secret }.choices(reader)
}

fn Plain.find(self, reader: u64, month: YearMonth) -> Int? {
  for at in @choices(reader) {
    if @entries.get(at) is some(entry) and entry.reader == reader and entry.month == month {
      return at
    }
  }

  none
}

// Empty slots go first, then those from after next month, and last those that are in use.
fn Plain.rank(self, at: Int, month: YearMonth) -> (Int, Int, Int) {
  entry = @entries.get(at) else return (0, 0, 0)
  ahead = month.months_until(entry.month)
  if ahead < 0 { return (0, 0, 0) }
  if ahead > 1 { (1, ahead, entry.paid.size) } else { (2, 0, entry.paid.size) }
}

fn Plain.open(edit self, reader: u64, article: u64, month: YearMonth) -> Decision {
  if @find(reader, month) is none {
    lightest = @choices(reader).sorted_by(at => @rank(at, month))[0]
    @entries[lightest] = Entry { reader, month, paid: [] }
  }

  place = @find(reader, month) else panic("they have a slot now")
  edit entry = @entries.get(place) else panic("it was just found")
  mark = u16(mix(mix(@secret ^ reader) ^ article) >> 48)
  if entry.paid.size < @allowance { entry.paid.push_unique(mark) }
  Decision { is_allowed: entry.paid.has(mark), remaining: @allowance - entry.paid.size }
}

fn Plain.remaining(self, reader: u64, month: YearMonth) -> Size {
  place = @find(reader, month) else return @allowance
  entry = @entries.get(place) else panic("it was just found")
  @allowance - entry.paid.size
}

data Request { reader: u64, article: u64, month: YearMonth }

fn expect_same_answers<allowance>(slots: Size, secret: u64, requests: [Request]) {
  var fast = Meter<allowance>.new(slots, secret)
  var plain = Plain { allowance, half: slots.ceil_div(8), secret }
  for Request { reader, article, month } in requests {
    expect fast.remaining(Reader(reader), month) == plain.remaining(reader, month)
    expect fast.open(Reader(reader), Article(article), month) == plain.open(reader, article, month)
  }

  for Request { reader, month, .. } in requests {
    expect fast.remaining(Reader(reader), month) == plain.remaining(reader, month)
  }
}

// Three months in order, with a tenth of the requests from any of them or from the calendar's ends.
// Low ids come most often, so that some readers run out of credits.
fn traffic(seed: u64, size: Size, readers: Size, articles: Size) -> List<Request> {
  var rng = random.new(seed)
  months = [(2026, 12), (2027, 1), (2027, 2), (0, 1), (0, 2), (9999, 11), (9999, 12)]
  List.filled_by(size, at => {
    (year, month) = months[if rng.chance(0.1) { rng.below(months.size) } else { 3 * at / size }]
    reader = u64(rng.below(1 + rng.below(readers)))
    Request { reader, article: u64(rng.below(articles)), month: YearMonth { year, month } }
  })
}

test "any requests get the plain version's answers" (secret: u64, requests: [Request]) {
  expect_same_answers<3>(8, secret, requests + requests)
}

test "a crowded table gives the plain version's answers" (secret: u64, extra_slots: u8) {
  slots = 1 + Int(extra_slots) % 24
  requests = traffic(secret, 200, readers: 2 * slots + 8, articles: 8)
  expect_same_answers<1>(slots, secret, requests)
  expect_same_answers<2>(slots, secret, requests)
  expect_same_answers<5>(slots, secret, requests)
}

test "a newspaper's traffic gets the plain version's answers" {
  slots = each(1000, 4000, 20_000)
  expect_same_answers<5>(slots, 2027, traffic(1, 20_000, readers: 3000, articles: 30))
}

test "long rows give the plain version's answers" {
  requests = traffic(2, 6000, readers: 10, articles: 100)
  expect_same_answers<16>(8, 2027, requests)
  expect_same_answers<40>(8, 2027, requests)
  expect_same_answers<32_767>(8, 2027, requests)
}
