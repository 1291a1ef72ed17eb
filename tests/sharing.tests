// A server's requests share one meter through a port, as README.md describes.
import meter { Article, Decision, Meter, Reader }
import tasks
import time { YearMonth }

type Paywall { free: Meter<3> }

fn Paywall.open(edit self, reader: Reader, article: Article, month: YearMonth) -> Decision {
  @free.open(reader, article, month)
}

locked port Articles = Paywall { open }

test "ten tabs that open at once get three articles between them"
    with Articles = Paywall { free: Meter<3>.new(8, 0) } {
  simulate(() => {
    decisions = tasks.map_index(10, tab => {
      _ = tasks.sleep(1ms)
      Articles.open(Reader(1), Article(u64(tab)), YearMonth { year: 2027, month: 1 })
    })

    granted = decisions.filter(decision => decision.is_allowed)
    expect granted.map(decision => decision.remaining).sorted() == [0, 1, 2]
  })
}
