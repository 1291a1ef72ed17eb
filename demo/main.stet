// Follows one visitor across the end of a month, at a newspaper that gives away three articles.
import meter { Article, Meter, Reader }
import siphash
import time

// Each is a day, and the article that the visitor opens on it.
const visits: List<(Text, Text)> = [
  ("2027-01-04", "harbor-bridge-reopens"),
  ("2027-01-04", "harbor-bridge-reopens"),
  ("2027-01-12", "school-board-vote"),
  ("2027-01-20", "best-soup-in-town"),
  ("2027-01-31", "snow-on-the-way"),
  ("2027-01-31", "school-board-vote"),
  ("2027-02-01", "snow-on-the-way"),
]

fn random_u64() -> u64 { Random.bytes(8).load_le64(0) }

// Articles that have no number can be given one by any 64-bit hash.
fn article_at(slug: Str) -> Article { Article(siphash.siphash([0; 16], slug)) }

fn main() {
  var free = Meter<3>.new(slots: 100_000, secret: random_u64())
  visitor = Reader(random_u64())  // A site would keep this in a cookie.
  for (day, slug) in visits {
    date = time.Date.parse(day) else panic("each visit has a real date")
    had = free.remaining(visitor, date.year_month())
    decision = free.open(visitor, article_at(slug), date.year_month())
    answer = if decision.is_allowed { "{decision.remaining} left" } else { "please subscribe" }
    Console.print("{day}  {slug.pad_end(21)}  had {had}, {answer}")
  }
}
