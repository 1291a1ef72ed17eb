import io
import meter { Article, Meter, Reader, Refusal, Restore }
import siphash { siphash }
import time { YearMonth }

const slots = 1_000_000
const save_file: Path = "private/meter.save"

fn restore_from(file: Path) -> Meter<3> {
  var restore = Restore<3>.new(slots)
  io.open(file).read_with(bytes => restore.feed(bytes))
  restored = restore.finish()
  Log.line("kept {restored.kept} records, and left out {restored.left_out}")
  restored.meter
}

// `save_with` replaces the file only once all of the new one is on disk, so a crash midway leaves
// the last good save.
fn save_to(file: Path, free: Meter<3>, month: YearMonth) {
  var save = free.begin_save(month)
  io.save_with(file, add => {
    while free.next_piece(edit save) is some(piece) {
      add(piece)  // A server can answer requests here.
    }
  })
}

fn main() {
  io.make_private_folders("private")  // A save holds the secret and readers' ids.

  // Waits for the run before this one, and keeps the next one out until this one has saved or
  // ended. A lock on the save itself wouldn't do, since saving replaces that file.
  _lock = io.lock("private/meter.lock")

  var free = restore_from(save_file) catch reason {
    // This run will replace the save, so it goes on only if there's none that could be restored.
    has_nothing_to_lose = match reason {
      // A failing disk can say this of a file that's there, so look again.
      io.Error { reason: :missing, .. } => io.stat(save_file) is none
      Refusal(:not_a_save | :cut_short | :runs_on | :damaged) => true
      else => false
    }

    if not has_nothing_to_lose { fail reason }
    Log.line("beginning empty: {reason}")
    Meter<3>.new(slots, secret: Random.bytes(8).load_le64(0))
  }

  // Each run opens the articles that its arguments name.
  month = time.date(Clock.now()).year_month()
  for name in Env.args() {
    decision = free.open(Reader(1), Article(siphash([0; 16], name.text())), month)
    Console.print(if decision.is_allowed { "{decision.remaining} left" } else { "subscribe" })
  }

  save_to(save_file, free, month)
}
