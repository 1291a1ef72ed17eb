# meter
This Stet package is for a newspaper that lets anonymous readers open a few articles each month before it asks them to subscribe. It counts those articles in a table of fixed size. Rereading is free, a new month needs no sweep, and a crowded table gives extra articles away rather than block anyone early.

## Metering a request
Add the package with `stet add PATH/TO/THIS/FOLDER news/meter`. Then make one meter, and call `open` for each request.

```stet
import time
import news/meter { Article, Meter, Reader }

fn main() {
  // Three free articles a month, with room for about 500,000 readers in 18 MB.
  var free = Meter<3>.new(slots: 1_000_000, secret: Random.bytes(8).load_le64(0))

  reader = Reader(Random.bytes(8).load_le64(0))  // Keep this in the visitor's cookie.
  month = time.date(Clock.now()).year_month()  // This is UTC. Use your newspaper's own date.
  for id in [u64(101), 102, 101, 103, 104] {
    decision = free.open(reader, Article(id), month)
    Console.print(if decision.is_allowed { "{decision.remaining} left" } else { "subscribe" })
  }
}
```

That prints `2 left`, `1 left`, `1 left`, `0 left` and `subscribe`. demo/main.stet goes across the end of a month, with articles that have names.

| Call | What it does |
|-|-|
| `Meter<allowance>.new(slots, secret)` | It allocates the whole table. The allowance is a constant from 1 to 32,767, and is meant to be a few. Pick the secret at random, so that readers can't predict which articles collide. |
| `open(reader, article, month)` | It returns `is_allowed` and `remaining`, and charges a credit for a new article. |
| `remaining(reader, month)` | It returns the credits that are left, and changes nothing. |
| `prefetch(reader)` | It starts loading the reader's part of the table, to speed up an `open` that's coming. |

To share a meter between tasks or cores, put it behind a `locked port`, as tests/sharing.tests does.

### Choosing the number of slots
A *record* is one reader's articles for one month. It takes one slot of 12 + 2 × allowance bytes, in either of two buckets of four slots. It has the reader's whole id, so readers never share credits, but only a 16-bit fingerprint of each article. So a new article is mistaken for a reread, and is free, about once in 65,536 tries for each article that its reader has paid for.

When both of a newcomer's buckets are full, the reader with the fewest articles is evicted. They start the month again, with a whole allowance and no free rereads. Give the meter twice as many slots as a month has readers, and that happens to under 0.001% of them. [bench/README.md](bench/README.md) has the rates for fuller tables, and the times for requests and saves.

## Keeping the counts across a restart
A meter lives in memory. To keep its counts, or to change its slots or allowance, save it as bytes and restore a new one from them.

**A save isn't encrypted, so keep it as private as readers' cookies.** Whoever reads it can pose as those readers, and see how many articles each has opened in which month. An ordinary save also holds the secret, which lets them work out which articles those were. A save's checksum only catches accidents, so whoever can write it can set anyone's count.

This restart program, demo/restart.stet, restores from a file at its start and saves to it at its end.

```stet
import io
import news/meter { Article, Meter, Reader, Refusal, Restore }
import siphash { siphash }
import time { YearMonth }

const slots = 1_000_000
const save_file: Path = "private/meter.save"

fn restore_from(file: Path) -> Meter<3> {
  var restore = Restore<3>.new(slots)
  io.open(file).read_with(bytes => restore.feed(bytes))
  restored = restore.finish()
  Log.line("kept {restored.kept} records, and left out {restored.left_out}")
  restored.meter
}

// `save_with` replaces the file only once all of the new one is on disk, so a crash midway leaves
// the last good save.
fn save_to(file: Path, free: Meter<3>, month: YearMonth) {
  var save = free.begin_save(month)
  io.save_with(file, add => {
    while free.next_piece(edit save) is some(piece) {
      add(piece)  // A server can answer requests here.
    }
  })
}

fn main() {
  io.make_private_folders("private")  // A save holds the secret and readers' ids.

  // Waits for the run before this one, and keeps the next one out until this one has saved or
  // ended. A lock on the save itself wouldn't do, since saving replaces that file.
  _lock = io.lock("private/meter.lock")

  var free = restore_from(save_file) catch reason {
    // This run will replace the save, so it goes on only if there's none that could be restored.
    has_nothing_to_lose = match reason {
      // A failing disk can say this of a file that's there, so look again.
      io.Error { reason: :missing, .. } => io.stat(save_file) is none
      Refusal(:not_a_save | :cut_short | :runs_on | :damaged) => true
      else => false
    }

    if not has_nothing_to_lose { fail reason }
    Log.line("beginning empty: {reason}")
    Meter<3>.new(slots, secret: Random.bytes(8).load_le64(0))
  }

  // Each run opens the articles that its arguments name.
  month = time.date(Clock.now()).year_month()
  for name in Env.args() {
    decision = free.open(Reader(1), Article(siphash([0; 16], name.text())), month)
    Console.print(if decision.is_allowed { "{decision.remaining} left" } else { "subscribe" })
  }

  save_to(save_file, free, month)
}
```

The program begins empty only if there's no save, or if the bytes aren't a save, are cut short, run on or are damaged. If the restore fails for any other reason, such as a wrong or missing secret, a read error or an unknown version, the program stops. It says why on standard error, answers no request, exits with 1 and leaves the save exactly as it was. To begin empty on purpose, remove the save while nothing is running.

Two runs that used one save at once would lose each other's counts, so they take turns by the lock. Any other program that uses the save has to take the same lock, and private/meter.lock mustn't be removed while one is running.

| Call | What it does |
|-|-|
| `begin_save(month)` | It begins a save of that month's records and all later ones. |
| `next_piece(edit save)` | It returns the save's next bytes, which may be empty, or none once the save is complete. It fails if the save was begun on a meter with another secret or number of slots. |
| `Restore<allowance>.new(slots)` | It begins a restore, into a meter with the save's own secret. |
| `feed(bytes)` | It takes the save's next bytes, which may be cut anywhere. |
| `finish()` | It returns the new `meter`, and how many records were `kept` and `left_out`. |

A server can answer requests between pieces, so it need only lock its meter for one piece at a time. A record that lasts through the save is in it, with at least the articles that it had at the start. A record that began or was wiped meanwhile may be missing, and an article that was opened after its record was saved is forgotten.

With the same slots and allowance, a restore keeps everyone. With other slots, it leaves out records that it has no room for. With another allowance, readers keep their articles, but a record that has more than the new allowance is left out whole. A reader who's left out starts the month again.

`feed` and `finish` fail with a `Refusal`, which is `not_a_save`, `unknown_version`, `cut_short`, `runs_on`, `damaged`, `secret_needed` or `wrong_secret`. Only `finish` gives the last two, once it knows that the save is whole. A refusal frees the new table. A later release may add reasons, so match them with an `else`, and have that keep the save.

A save takes 36 bytes, and for each record 15 more and 2 an article. save_format.stet gives its format.

### Leaving out the secret
Any meter can also be saved with `begin_save_without_secret`. That writes an 8-byte one-way check in the secret's place, and the same records in the same pieces.

**Leaving the secret out doesn't keep it from whoever reads the save.** The fingerprints and the order of the records come from the secret, by a hash that's fast rather than cryptographic.

- If visitors can choose their ids, as with unsigned cookies, one such save can be enough. At a million slots, a visitor who had opened an article under about 200 ids of their choosing worked out the exact secret in half a second.
- Even if they can't, two months' saves can be enough. At a million slots or more, that took under a minute.
- A guess can also be tested against the check, so draw all 64 bits of the secret at random.

Such a save therefore needs the same care as the secret, and **a backup that mustn't give the secret away has to be encrypted.**

If you only need the secret not to be written in the save, keep it yourself, and give it to the restore, whose meter then has it. With `secret` from your key store, three calls in the restart program become these.

```stet
var save = free.begin_save_without_secret(month)

var restore = Restore<3>.new(slots, secret)

// To begin empty, use that secret too. A random one would be lost, and its saves with it.
Meter<3>.new(slots, secret)
```

| The save | No secret is given | Its own is given | Another is given |
|-|-|-|-|
| Ordinary | Restored | Restored | `wrong_secret` |
| Without the secret | `secret_needed` | Restored | `wrong_secret` |

A save with no records is the exception, and takes any secret that it's given.

A program that's changing over needn't know which kind of save it has, but it has to give the secret that its meter already had. If you never kept that, it's the little-endian number in the eight bytes at offset 10 of an ordinary save. Older releases, which have only ordinary saves, refuse the other kind as an unknown version.

## What's proved
These rules hold for any table size, secret and order of requests, at every allowance from 1 to 16, and at 32,767.

### Requests
- Nobody is blocked until they've been given their whole allowance of different articles in that month, and `remaining` is never below what an exact count would leave.
- An article that was allowed can be reopened at no cost, until its reader loses their slot. A reread or a blocked request changes nothing in the table.
- An article whose fingerprint is new to the reader costs exactly one credit, and is blocked if there's none left. Until a reader loses their slot, the articles that they're given have no more different fingerprints than the allowance.
- A request leaves every other record as it was, except the one in the slot that a newcomer takes.
- A record of the request's month, or of the next, is wiped only if both buckets are full of such records, and none of them has fewer articles.
- A record from two or more months after the request's is wiped only if neither bucket has an empty slot. Of several such records the oldest goes first, and then the one with the fewest articles.
- `open`, `remaining` and `prefetch` read only their reader's two buckets, and `open` changes only those. They never allocate or free memory, and always finish.
- `Meter.new` makes the slots that were asked for, and fewer than 8 more.

### Crashes and refusals
- No call panics unless memory runs out, or `Meter.new` or `Restore.new` is given no slots or an allowance that's out of range. So no bytes can crash a restore.
- Each call of `next_piece`, `feed` or `finish` returns.
- A restore that has refused some bytes never gives a meter.

### Restarts
These are proved for the step that moves one record from the old meter to a new one, of any size and with the same secret. **A whole save and restore is only tested.**

- A restart blocks nobody early. The first rule for requests holds in the new meter, whatever requests came before, during or after the save.
- If no requests came between the save's pieces, a reader who's kept has used as many credits as before, and can reread their articles at no cost.
- A record is kept whole or not at all.
- A record is skipped, and changes nothing, if it has more articles than the allowance, or if the new meter already has one for that reader and month.
- Otherwise, a record is lost only if both of its buckets are full, and nothing in them would be evicted before it.
- The bytes that are written for one record, or for the header, read back as the same values.

### The secret
- The header of a save that leaves out the secret has only its check, the format's name and version, the table's size and the month.
- A record is only restored into a meter that has the save's own secret or, if the save left that out, one with the same check. Once a restore has read even one record, `finish` gives no meter under any other.
- If a restore has stored a secret that it was given, the new meter has that one.

### Where the proofs stop
- Stet proves generic code one allowance at a time. At another allowance, your own program's release proves that the package can't panic, or else refuses to build. To prove the rest at 42, say, run `slow/allowances.sh 42`.
- The first two rules about a restart are proved for a restore at the same allowance, and from 5 to 3 and to 8.
- The proof about which buckets are read is about calls of `touch`. Only table.stet can reach the buckets, but you have to read its few lines to see that each method calls `touch`. Comparing whole tables with `==` would go around it too.
- The compiler checks here that a request doesn't allocate, for native code. It doesn't check that again in your program, or for JavaScript.
- The proofs would hold for a bad hash, even one that made every article free.
- They would also hold for a bad check of the secret, and nothing proves that the secret stays hidden. The check is SipHash, so a wrong secret should pass about once in 2^64 tries.
- The caller's month and ids are taken as given. NOTES.md says what a wrong month can do.
- The limits on the slots and the allowance are checked at run time, unless your program's build proves them.

## What's only tested
- The hashes spread readers evenly and tell articles apart, at the rates given above.
- Every answer matches the plain version in tests/plain.tests, down to collisions and ties.
- A program that imports the package can be released, and counts correctly across a restart, at eight allowances from 1 to 32,767.
- Tasks that share a meter get one allowance between them, and can save it meanwhile.
- A save ends, and holds every record that lasts through it. `feed` passes on its header and every record, and `finish` accepts it, with the slots that you asked for and the right `kept` and `left_out`.
- With the same slots and allowance, a restored meter gives the old one's answers.
- Bad bytes, impossible records and a missing or wrong secret are refused, and accidental damage is never blamed on the secret.
- A restore stores the very secret that you give it. One that's left out of a save isn't written anywhere else in it, its check is SipHash's, and the two kinds otherwise restore alike.
- Sample saves of both kinds are still written and read, byte for byte, and slots and saves have the sizes given above.
- Both example programs do what this page says, and the second does so with or without the changes for leaving out the secret. It keeps its last save through a crash, a power loss, a disk error or a full disk, and a run that was killed keeps nobody waiting.
