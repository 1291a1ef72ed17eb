# meter
A Stet package that counts each anonymous reader's free articles for the month, in a table of fixed size. Rereading is free, a new month needs no sweep, and when the table is crowded it gives extra articles away rather than block anyone early.

Add it with `stet add PATH/TO/THIS/FOLDER news/meter`, and then:

```stet
import time
import news/meter { Article, Meter, Reader }

fn main() {
  // Three free articles a month, with room for about 500,000 readers in 18 MB.
  var free = Meter<3>.new(slots: 1_000_000, secret: Random.bytes(8).load_le64(0))

  reader = Reader(Random.bytes(8).load_le64(0))  // Keep this in the visitor's cookie.
  month = time.date(Clock.now()).year_month()  // This is UTC. Use your newspaper's own date.
  for id in [u64(101), 102, 101, 103, 104] {
    decision = free.open(reader, Article(id), month)
    Console.print(if decision.is_allowed { "{decision.remaining} left" } else { "subscribe" })
  }
}
```

That prints `2 left`, `1 left`, `1 left`, `0 left` and `subscribe`. demo/main.stet goes across the end of a month, with articles that have names.

| Call | What it does |
|-|-|
| `Meter<allowance>.new(slots, secret)` | Allocates the table. The allowance is a constant from 1 to 32,767, and is meant to be a few. |
| `open(reader, article, month)` | Returns `is_allowed` and `remaining`, and charges a credit for a new article. |
| `remaining(reader, month)` | Returns the credits that are left, and changes nothing. |
| `prefetch(reader)` | Starts loading the reader's buckets, ahead of an `open`. |

To share a meter between tasks or cores, put it behind a `locked port`, as tests/sharing.tests does.

## Across a restart
A meter lives in memory. To keep its counts, or to give it more slots or another allowance, save it as bytes and restore a new one from them.

**An ordinary save holds the secret and readers' ids, unencrypted.** Whoever reads it can pose as those readers, and work out which articles they've opened. Keep it as private as their cookies. Its checksum only catches accidents, so whoever can write it can set anyone's count.

This program, which is demo/restart.stet, restores from a file at its start, and saves to it at its end.

- It begins empty only if there's no save, or if the bytes aren't a save, are cut short, run on or are damaged.
- If the restore fails for any other reason, such as a wrong or missing secret, a read error or an unknown version, it stops. It says why on standard error, answers no request, exits with 1 and leaves the save exactly as it was, since the right secret, another try or a later release may restore it.
- To begin empty on purpose, remove the save while nothing is running.
- One program at a time uses a save, since two would lose each other's counts. So a run waits until the one before it has saved or ended, and only then restores. A run that was killed keeps nobody waiting. Any other program that uses the save has to take the same lock, and private/meter.lock mustn't be removed while one is running.

```stet
import io
import news/meter { Article, Meter, Reader, Refusal, Restore }
import siphash { siphash }
import time { YearMonth }

const slots = 1_000_000
const save_file: Path = "private/meter.save"

fn restore_from(file: Path) -> Meter<3> {
  var restore = Restore<3>.new(slots)
  io.open(file).read_with(bytes => restore.feed(bytes))
  restored = restore.finish()
  Log.line("kept {restored.kept} records, and left out {restored.left_out}")
  restored.meter
}

// `save_with` replaces the file only once all of the new one is on disk, so a crash midway leaves
// the last good save.
fn save_to(file: Path, free: Meter<3>, month: YearMonth) {
  var save = free.begin_save(month)
  io.save_with(file, add => {
    while free.next_piece(edit save) is some(piece) {
      add(piece)  // A server can answer requests here.
    }
  })
}

fn main() {
  io.make_private_folders("private")  // A save holds the secret and readers' ids.

  // Waits for the run before this one, and keeps the next one out until this one has saved or
  // ended. A lock on the save itself wouldn't do, since saving replaces that file.
  _lock = io.lock("private/meter.lock")

  var free = restore_from(save_file) catch reason {
    // This run will replace the save, so it goes on only if there's none that could be restored.
    has_nothing_to_lose = match reason {
      // A failing disk can say this of a file that's there, so look again.
      io.Error { reason: :missing, .. } => io.stat(save_file) is none
      Refusal(:not_a_save | :cut_short | :runs_on | :damaged) => true
      else => false
    }

    if not has_nothing_to_lose { fail reason }
    Log.line("beginning empty: {reason}")
    Meter<3>.new(slots, secret: Random.bytes(8).load_le64(0))
  }

  // Each run opens the articles that its arguments name.
  month = time.date(Clock.now()).year_month()
  for name in Env.args() {
    decision = free.open(Reader(1), Article(siphash([0; 16], name.text())), month)
    Console.print(if decision.is_allowed { "{decision.remaining} left" } else { "subscribe" })
  }

  save_to(save_file, free, month)
}
```

| Call | What it does |
|-|-|
| `begin_save(month)` | Returns a `Save` of that month's records and all later ones. |
| `begin_save_without_secret(month)` | Returns the same, but with the secret left out. **The secret can still be worked out:** one such save can be enough if visitors can choose their ids, and two months' saves even if they can't. So it needs the same care as the secret, and a backup that mustn't give the secret away has to be encrypted. |
| `next_piece(edit save)` | Returns the save's next bytes, which may be empty, or none once it's complete. It fails if the save was begun on a meter with another secret or size. |
| `Restore<allowance>.new(slots)` | Begins a restore. The slots and the allowance needn't be those that were saved. |
| `Restore<allowance>.new(slots, secret)` | Begins a restore of either kind of save, into a meter with that secret. |
| `feed(bytes)` | Takes the save's next bytes, which may be cut anywhere. |
| `finish()` | Returns the new `meter`, and how many records were `kept` and `left_out`. |

`feed` and `finish` fail with a `Refusal`, which is `not_a_save`, `unknown_version`, `cut_short`, `runs_on`, `damaged`, `secret_needed` or `wrong_secret`. Only `finish` gives the last two, once it knows that the save is whole. There's then no meter, and its table is freed. A later release may add reasons, so match them with an `else`, and have that keep the save.

Requests may be served between pieces, so a server holds its lock for one piece at a time. A record that lasts through the save is in it, with at least the articles that it had at the start. Whatever was opened after its piece was made is forgotten.

With the same slots and allowance, everyone is kept. With other slots, a record is left out if both of its buckets are full and it's the first to give way. With a smaller allowance, a record that has more articles than that is left out whole. Those readers start the month again. NOTES.md has the details, and save_format.stet has the format.

A save of either kind takes 36 bytes, and for each record 15 more and 2 an article. Here are ten million slots with an allowance of 5, where readers have opened three articles on average, or between four and five in the full table:

| Records | The save | Saving to a file | One piece | Restoring | Peak memory |
|-|-|-|-|-|-|
| 10 | 246 bytes | 0.01 s | 2 µs | 0.1 s | 221 MB |
| 5 million | 105 MB | 0.1 s | 30 µs | 1.1 s | 221 MB |
| 10 million | 238 MB | 0.2 s | 35 µs | 2.2 s | 221 MB |

A slower disk adds to those times. To measure your own, run `stet build bench/restart.stet -o tmp/restart`, then `tmp/restart save tmp/save 10000000 5000000`, and then the same with `restore`.

### Leaving out the secret
**Leaving the secret out doesn't keep it from whoever reads the save.** The fingerprints and the order of the records come from it by a hash that's fast rather than cryptographic.

- If visitors can choose their ids, as with unsigned cookies, one such save can be enough. At a million slots, a visitor who had opened an article under about 200 ids of their choosing worked out the exact secret in half a second.
- Even if they can't, two months' saves can be enough. At a million slots or more, that took under a minute.

Whoever has the secret can tell which articles were opened. So such a save needs the same care as the secret, and **a backup that mustn't give the secret away has to be encrypted.**

If you only need the secret not to be written in the save, keep it yourself, and hand it in at the restart. With `secret` from your key store, three calls in the program above become:

```stet
var save = free.begin_save_without_secret(month)

var restore = Restore<3>.new(slots, secret)

// To begin empty, use that secret too. A random one would be lost, and its saves with it.
Meter<3>.new(slots, secret)
```

Such a save has the same records and pieces as an ordinary one, and exactly the same size, since an 8-byte check takes the secret's place. Two readers with five articles between them take 76 bytes either way. Releases from before this kind refuse it as an unknown version.

| The save | No secret is given | Its own is given | Another is given |
|-|-|-|-|
| Ordinary | Restored | Restored | `wrong_secret` |
| Without the secret | `secret_needed` | Restored | `wrong_secret` |

So a program that's changing over needn't know which kind it has, but it has to give the secret that its meter already had. Under another, rereads would be charged and readers blocked early, so only a save with no records takes one. If your secret was drawn at random and never kept, it's the little-endian number in the eight bytes at offset 10 of an ordinary save.

**Such a save still isn't encrypted, and it holds readers' ids and counts.** Whoever reads it can pose as those readers, and see how many articles each has opened in which month. Keep it as private as their cookies.

A guess at the secret can also be tested against the check, so draw all 64 bits at random.

## Size and speed
A reader hashes to two buckets of four slots. A slot takes 12 + 2 × allowance bytes: the reader's whole id, a stamp with the month and a count, and a 16-bit fingerprint of each article. A new article is mistaken for a reread, and so is free, about once in 65,536 tries for each article that its reader has paid for.

Give it twice as many slots as a month has readers. An evicted reader starts the month again, with a whole allowance and no free rereads.

| A month's readers, as a share of the slots | 50% | 75% | 90% | 100% |
|-|-|-|-|-|
| Readers evicted | under 0.001% | 0.4% | 3.4% | 7.6% |

| Slots, with an allowance of 5 | 20,000 | 1 million | 10 million |
|-|-|-|-|
| A request, on one core of an AMD EPYC | 17 ns | 55 ns | 65 ns |
| With `prefetch`, eight requests ahead | 18 ns | 25 ns | 30 ns |

To measure your own, run `stet build bench/main.stet -o tmp/bench && tmp/bench 1000000`. A large table's time is mostly spent waiting for memory, so it varies with what else the machine is doing. `new` fills the whole table at once, in huge pages where the system has them.

bench/newspaper.stet plays three months of a large newspaper, with 5 million readers and 20 million requests a month, answered one at a time. In 10 million slots, which take 220 MB, a request takes about 60 ns. Run it with `stet build bench/newspaper.stet -o tmp/newspaper && tmp/newspaper 10000000 5000000`.

## What's proved
These hold for any table size, secret and order of requests, at every allowance from 1 to 16, and at 32,767. A *record* is one reader's articles for one month.

### Requests
- Nobody is blocked until they've been given their whole allowance of different articles in that month, and `remaining` is never below what an exact count would leave. So each month starts with every credit.
- An article that was allowed can be reopened at no cost, until its reader loses their slot. A reread or a refusal changes nothing in the table.
- An article whose fingerprint is new to the reader costs exactly one credit, and is refused if there's none left. Until a reader loses their slot, the articles that they're given have no more different fingerprints than the allowance.
- A request leaves every other record as it was, except the one in the slot that a newcomer takes. So it wipes one at most, even if several tie or are from other months.
- A record of the request's month, or of the next, is wiped only if both buckets are full of such records, and none of them has fewer articles.
- A record from two or more months after the request's is wiped only if neither bucket has an empty slot, so a server whose clock is behind doesn't wipe today's readers while it has room. Of several such records the oldest goes first, and then the one with the fewest articles.
- `open`, `remaining` and `prefetch` read only their reader's two buckets, and `open` changes only those. So nothing is swept.
- Those three never allocate or free memory, and always finish. `Meter.new` makes the slots that were asked for, and fewer than 8 more.

### Crashes and refusals
- No call panics unless memory runs out, or `Meter.new` or `Restore.new` is given no slots or an allowance that's out of range. So no bytes can crash a restore.
- Each call of `next_piece`, `feed` or `finish` returns.
- A restore that has refused some bytes never gives a meter.

### Restarts
These are proved for the step that moves one record from the old meter to a new one, of any size and with the same secret. **A whole save and restore is only tested:** that the save ends and has every record, that `feed` passes each one on, and that `finish` accepts a good save and returns a meter with the slots that you asked for.

- A restart blocks nobody early: the first rule for requests holds in the new meter, whatever requests came before, during or after the save.
- A reader who's kept has used as many credits as before, and can reread their articles at no cost. That's proved for a save with no requests between its pieces.
- A record is kept whole or not at all.
- A record is skipped if it has more articles than the allowance, or if the new meter already has one for that reader and month. Skipping it changes nothing.
- Otherwise, a record is lost only if both of its buckets are full, and nothing in them would be evicted before it.
- The bytes that are written for one record, or for the header, read back as the same values.

### The secret
- A save that leaves out the secret has only its check in the header, beside the format's name and version, the table's size and the month. That the secret isn't written elsewhere is only tested. Nothing proves that it can't be worked out, and [it can](#leaving-out-the-secret).
- A record is only restored into a meter that has the save's own secret or, if the save left that out, one with the same check.
- Once a restore has taken in even one record, kept or left out, `finish` gives no meter under any other secret than that. It's only tested that `feed` passes on the save's header and every record.
- If a restore is given a secret, the new meter has that one. It's proved that the meter gets the secret that the restore has stored, but only tested that this is the one that you passed in.

### Where the proofs stop
- **Other allowances.** Stet proves generic code one size at a time. At another allowance, your own program's release proves that the package can't panic, or else refuses to build. To prove the rest at 42, say, run `slow/allowances.sh 42`. With no arguments it proves 17 to 65, and those around each larger power of two, but it isn't part of the gate.
- **A change of allowance.** The first two rules about a restart are proved for a restore at the same allowance, and from 5 to 3 and to 8.
- **Reads.** That proof is about calls of `touch`. The compiler keeps the list of buckets private to table.stet, but that each of its methods calls `touch` is only plain from its few lines. Comparing whole tables with `==` would go around it too.
- **Allocation.** The compiler checks that here, for native code. It doesn't check it again in your program, or for JavaScript.
- **The hashes.** The proofs would hold for a bad hash, even one that made every article free.
- **The check.** The proofs would hold for a bad one, even one that gave the secret away. It's SipHash, so a wrong secret should pass about once in 2^64 tries.
- **The caller's month and ids** are taken as given. NOTES.md says what a wrong month can do.

The limits on the slots and the allowance are checked at run time, unless your program's build proves them.

## What's only tested
- That the hashes spread readers evenly and tell articles apart, at the rate given above, which is what keeps evictions and free articles rare.
- That every answer matches the plain version in tests/plain.tests, down to which articles collide and who loses a tie.
- That a program which imports the package can be released, and then spends each allowance to the last credit, which a restart from either kind of save doesn't give back. test/importer.sh tries eight allowances from 1 to 32,767.
- That a slot takes the bytes given above.
- That tasks which share a meter through a port get one allowance between them, and can save it meanwhile.
- That a save holds every record that lasts through it, however its bytes are cut, and that `kept` and `left_out` are right.
- That with the same slots and allowance everyone is kept, and later requests get the old meter's answers.
- That bytes which are cut short, changed, too long or of another version are refused, as are made-up records that no meter could have saved.
- That a secret which is left out isn't anywhere else in the save, that its check is SipHash's, and that the two kinds otherwise have the same pieces and restore alike.
- That a missing or wrong secret is refused with that reason, even for a save of one record, and that damage is never taken for one.
- That sample saves of both kinds are still written and read, byte for byte, and that a save has the sizes given above. The times and the memory were measured by hand.
- That the program above keeps its last save through a crash, a power loss, a disk error or a full disk.
- That it begins empty only for the reasons given above, and otherwise stops and leaves the save as it was, with or without the changes for leaving out the secret.
- That runs of it which overlap answer and save as they would one after another, and that one which was killed keeps nobody waiting.
