// A server's requests share one meter through a port, as README.md describes.
import meter { Article, Decision, Meter, Reader, Restore, Save }
import tasks
import time { YearMonth }

type Paywall { free: Meter<3> }

fn Paywall.open(edit self, reader: Reader, article: Article, month: YearMonth) -> Decision {
  @free.open(reader, article, month)
}

fn Paywall.begin_save(self, month: YearMonth) -> Save { @free.begin_save(month) }

fn Paywall.begin_save_without_secret(self, month: YearMonth) -> Save {
  @free.begin_save_without_secret(month)
}

fn Paywall.next_piece(self, edit save: Save) -> List<u8>? {
  @free.next_piece(edit save) catch _ { panic("a paywall keeps one meter") }
}

locked port Articles = Paywall { open, begin_save, begin_save_without_secret, next_piece }

test "ten tabs that open at once get three articles between them"
    with Articles = Paywall { free: Meter<3>.new(8, 0) } {
  simulate(() => {
    decisions = tasks.map_index(10, tab => {
      _ = tasks.sleep(1ms)
      Articles.open(Reader(1), Article(u64(tab)), YearMonth { year: 2027, month: 1 })
    })

    granted = decisions.filter(decision => decision.is_allowed)
    expect granted.map(decision => decision.remaining).sorted() == [0, 1, 2]
  })
}

test "saves of both kinds that overlap each other and requests all keep what was there at the start"
    with Articles = Paywall { free: Meter<3>.new(16_000, 0) } {
  january = YearMonth { year: 2027, month: 1 }
  for id in 0..6 { _ = Articles.open(Reader(u64(id)), Article(1), january) }
  simulate(() => {
    _ = tasks.map_index(9, task => {
      if task < 6 {
        _ = tasks.sleep(1ms * task)
        expect Articles.open(Reader(u64(task)), Article(2), january).remaining == 1
        return
      }

      var (save, restore) = if task < 8 {
        (Articles.begin_save(january), Restore<3>.new(1000))
      } else {
        (Articles.begin_save_without_secret(january), Restore<3>.new(1000, secret: 0))
      }

      while Articles.next_piece(edit save) is some(piece) {
        restore.feed(piece)
        _ = tasks.sleep(1ms)
      }

      new = restore.finish()
      expect new.kept == 6
      expect every id in 0..6 { new.meter.remaining(Reader(u64(id)), january) is 1 | 2 }
    })
  })
}
