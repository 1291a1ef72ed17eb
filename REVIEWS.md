# Reviews

## 2027-01-09, second review, at 53d4408
**No bug found.** This one looked where the first review, below, didn't. That review's five points still stand, and the first two go further than it said.

### What was tried
All of it ran in separate programs that add the package.

- **Other builds:** crowded traffic with 30 resizing restarts, at every allowance from 1 to 70 and five more up to 1,000. Optimized, development, JavaScript and Wasm builds gave the same answers and ordinary saves, as did the package from before the last ticket (311a520). Nobody had fewer credits than an exact count leaves. JavaScript and Wasm also write the sample save without the secret.
- **Real threads:** two cores made 4 million requests through a locked port while two others saved and restored, one kind each. Every restored count lay between the live ones before and after its save.
- **The rates that are promised:** 14 months in a half-full table, with counters and timestamps as ids, and up to 2 million requests dated 2099. Evictions stayed within README.md's and NOTES.md's figures. Resizing to a half-full table left out 22 of 5 million records at worst.
- **README.md's restart program:** signals during the read, and a kill or a full disk at the write and at the rename, all kept the last save. It warns of a `private` folder that's open to others. Its comment that a server can answer requests between pieces holds once `free` is passed with `edit`.
- **The rest:** a refused restore frees its table, a caller can't put a meter or a save in a string or reach its secret, allowances of 0 and 32,768 don't build, and `slow/allowances.sh 42` passes.

### For the owner to decide, worst first
1. **One save that leaves out the secret is enough to get it, for someone who visited the site beforehand.** README.md warns that the secret can be worked out, but its example needs two months' saves.
   - Input: a `Meter<3>` with a random secret, and half as many random readers as slots. A visitor sets their cookie to about 190 ids of their choosing, and opens one article with each. Then take one `begin_save_without_secret`.
   - The ids are one random id XOR `d ^ (d >> 30) ^ (d >> 60)`, for up to eight values of `d` with their lowest set bit at each of bits 37 to 63. Where those records fall in the save's order gives the secret a few bits at a time.
   - Seen: a short Python script, given only the save and those ids, found the exact secret in 12 tries out of 12. It took 0.1 s at 100,000 and a million slots, and about 1 s at ten million.
   - The secret isn't written, so the ticket's rule holds. But a site that takes ids from unsigned cookies should treat each such backup as holding it. Is that acceptable?
2. **In README.md's program, a passing read error or a rollback also erases a good save.** README.md says that it begins empty "for any reason", but not that it then overwrites the file.
   - Input: open `a b c d`, so that `d` is refused. Start it once with the first read of the save failing (EIO, EINTR or ENOMEM, by `strace -e inject`). Then open `d`.
   - Seen: it logged `beginning empty`, exited with 0, and replaced the save with an empty one. `d` was then allowed, with 2 left. The program built at 311a520 does the same to a save that leaves out the secret.
3. **Two runs of that program at once lose each other's counts,** as an old and a new server would if they overlap in a restart. README.md doesn't say that only one may run.
   - Input: open `a`, then start eight runs together with one new article each, and then open another.
   - Seen: all ten articles were allowed, at an allowance of 3, with no warning.
4. **Lowering the allowance gives the heaviest readers more, and takes their rereads.** README.md says that they start the month again.
   - Input: at 5, Ann opens 101 to 104. Restore at 3. She opens 105, 106, 107 and 101.
   - Seen: she got seven articles in all, more than either allowance, and was refused 101, which she had paid for.
5. **A resize can drop current readers.** `left_out` counts them, and NOTES.md gives the rules.
   - Growing a crowded table a little: of a million readers in a million slots, 924,000 are remembered. Restoring into 1.1 million slots left out 13,000 to 21,500 of those, and into 2 million none.
   - A save that names a month that's over, as it would in a server that reads the month once, like README.md's program. In a million slots, 450,000 readers open three articles in January, and 100,000 others open one in February. Saved for January and restored into 500,000 slots, 9,173 of February's readers gave way to expired records. Saved for February, none did.
6. **Two rare cases in the middle of a save,** both as NOTES.md describes.
   - A save that's continued on another meter with the same secret and size isn't refused, and a secret from a key store makes such meters likelier. With an empty meter swapped in after the first piece, 50,000 readers restored as 2,078 kept and 0 left out.
   - A reader with no credits who's evicted between two pieces, and is then given 104, has both records in the save. The restore keeps the older one, and refuses them 104.

## 2027-01-09, at 37444de
**No bug found.** Everything tried gave the answer that README.md and NOTES.md describe. Some of the gaps that they name can hurt, and those are below.

### What was tried
All of it ran in a separate program that adds the package, as a user's does.

- **Requests, saves and restores against a model in Python:** 2.5 million answers and saves, all the same, byte for byte. They covered allowances from 1 to 32,767 and changes between them, crowded tables from 1 slot up, ids and secrets of 0 and 2^64 - 1, the first and last months, late and early requests, requests between pieces, both kinds of save, and right, wrong and missing secrets. Nobody was blocked before an exact count would block them.
- **Damage, for both kinds:** every cut, every changed or dropped byte, a byte added, the save twice, and one save inside another. All were refused, and none was blamed on the secret. 200,000 altered saves with right checksums caused no panic.
- **Size:** growing and shrinking, up to 50 million readers in 100 million slots (33 s to save and restore), ids that differ only in their high bits, and full records at an allowance of 32,767, also inside tasks.
- **README.md's restart program,** with and without the secret: a file that's cut short, a link, a wrong key, and changing over.

### For the owner to decide, worst first
1. **Two backups that leave out the secret give it away in seconds.** README.md said that someone "may be able to" work it out.
   - Input: a `Meter<3>` with a random secret, and half as many random readers as slots. A third of them come back the next month. Take `begin_save_without_secret` at the end of January and of February.
   - Seen: a short C program that was given only those two files printed the exact secret in six tries out of six. On four cores it took 3 to 5 s at ten million slots, and 2 to 37 s at one million. The records' order gives both buckets of a reader who changed sides, and few secrets fit those.
   - The ticket's rule holds to the letter, since the secret isn't written. But its newspaper forbids secrets in backups, and these backups are as good as the secret, which in turn tells which articles each reader opened. Is that acceptable? Getting it from a single save wasn't tried.
2. **In README.md's program, one start with a wrong key erases the month's counts for good.** NOTES.md's first question refuses a wrong secret so that a slip in the key store doesn't reset everyone, but the example that callers copy does reset them.
   - Input: that program, with the three changes under "Leaving out the secret". With the secret 7, open `a b c d`. Start once with 8. Then open `d` with 7.
   - Seen: `d` was first refused. The second run logged `beginning empty: the save was made with another secret`, exited normally, and replaced the good save with an empty one. `d` was then allowed, with 2 left.
   - Changing over with a new key does the same, and also overwrites the only copy of the old random secret. Should the example keep a save that's whole but refused?
3. **An eviction can cost a reader a reread.** SPEC.md says that rereading never uses another credit, and that evictions can only favor the reader. NOTES.md makes the exception, which a table of fixed size can hardly avoid.
   - Input: 8 slots and an allowance of 3. Ann opens 101, seven others open two articles each, and a newcomer evicts her. She then opens 102, 103, 101 and 104.
   - Seen: 101 took her last credit. With 104 before it, she was given 104 and refused 101, which she had paid for.
4. **A clock that's a month ahead gives credits back, even in an empty table.**
   - Input: in a million slots, a reader spends January's three credits and is refused a fourth article. One request of theirs is dated February, and they ask for the fourth again in January.
   - Seen: it was allowed, with 2 left. Likewise, a save that's dated February drops all of January's records, and restores with 0 kept and 0 left out.
5. **NOTES.md's two open questions still stand.** A program that matches the five old refusals checks at 311a520, and now fails with `match-gap`, though the ticket says that it works without a change. A save with records is refused under another secret, though the ticket says that the meter has the given one.

### What's called proved
Six slips were made in a scratch copy, one at a time, and each left every claim proved. README.md now says that these jobs are only tested.

- `Restore.new` changes the secret that it's given. This one made a sentence under "What's proved" false.
- `Restore` ignores the slots that it's given, or skips some of a save's records.
- `finish` refuses every save, or accepts a small save under a wrong secret, with all of its records left out.
- `next_piece` never reaches the end of a save.
