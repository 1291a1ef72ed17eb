// Times a save to a file, or a restore from one. Its arguments are `save` or `restore`, the file,
// the number of slots, and the number of readers. For a save that leaves out the secret, the first
// is `save-without-secret` or `restore-with-secret`.
//
// Both print a digest of every reader's credits, so two runs can be compared. The times go to the
// log.
import io
import meter { Article, Meter, Reader, Restore }
import time { YearMonth }

const allowance = 5
const secret: u64 = 1
const month = YearMonth { year: 2027, month: 1 }

fn digest(free: Meter<allowance>, readers: Size) -> Text {
  var sum: u64 = 0
  for id in 0..readers {
    sum = sum *% 31 +% u64(free.remaining(Reader(u64(id)), month))
  }

  sum.hex(16)
}

// Each reader opens from one to five articles.
fn save_to(file: Path, slots: Size, readers: Size, has_secret: Bool) {
  var free = Meter<allowance>.new(slots, secret)
  for id in 0..readers {
    for article in 0..=id % allowance {
      _ = free.open(Reader(u64(id)), Article(u64(article)), month)
    }
  }

  began = Clock.monotonic()
  var save = if has_secret { free.begin_save(month) } else { free.begin_save_without_secret(month) }
  var size = 0, times = List<Duration>()
  io.save_with(
    file,
    add => loop {
      start = Clock.monotonic()
      piece = free.next_piece(edit save) else break
      times.push(Clock.monotonic() - start)
      size += piece.size
      add(piece)
    },
  )

  times.sort()
  Log.line("saved in {(Clock.monotonic() - began).ms()} ms, as {times.size} pieces")
  Log.line("a piece took {times[times.size / 2]}, and at most {times[times.size - 1]}")
  Console.print("saved {size} bytes, {digest(free, readers)}")
}

fn restore_from(file: Path, slots: Size, readers: Size, given: u64?) {
  began = Clock.monotonic()
  var restore = Restore<allowance>.new(slots, secret: given)
  io.open(file).read_with(bytes => restore.feed(bytes))
  new = restore.finish()
  Log.line("restored in {(Clock.monotonic() - began).ms()} ms")
  Console.print("kept {new.kept} and left out {new.left_out}, {digest(new.meter, readers)}")
}

fn usage() -> u8 {
  Log.line("usage: restart save|restore|save-without-secret|restore-with-secret FILE SLOTS READERS")
  2
}

fn main() -> u8 {
  [job, file, slots_text, readers_text] = Env.args() else return usage()
  slots = Size.of(slots_text.to_int() else return usage()) else return usage()
  readers = Size.of(readers_text.to_int() else return usage()) else return usage()
  if slots == 0 { return usage() }
  match job.text() {
    "save" => save_to("{file}", slots, readers, has_secret: true)
    "save-without-secret" => save_to("{file}", slots, readers, has_secret: false)
    "restore" => restore_from("{file}", slots, readers, given: none)
    "restore-with-secret" => restore_from("{file}", slots, readers, given: secret)
    else => return usage()
  }

  0
}
