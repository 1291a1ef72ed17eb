# Reviews

## 2027-01-09, at 37444de
**No bug found.** Everything tried gave the answer that README.md and NOTES.md describe. Some of the gaps that they name can hurt, and those are below.

### What was tried
All of it ran in a separate program that adds the package, as a user's does.

- **Requests, saves and restores against a model in Python:** 2.5 million answers and saves, all the same, byte for byte. They covered allowances from 1 to 32,767 and changes between them, crowded tables from 1 slot up, ids and secrets of 0 and 2^64 - 1, the first and last months, late and early requests, requests between pieces, both kinds of save, and right, wrong and missing secrets. Nobody was blocked before an exact count would block them.
- **Damage, for both kinds:** every cut, every changed or dropped byte, a byte added, the save twice, and one save inside another. All were refused, and none was blamed on the secret. 200,000 altered saves with right checksums caused no panic.
- **Size:** growing and shrinking, up to 50 million readers in 100 million slots (33 s to save and restore), ids that differ only in their high bits, and full records at an allowance of 32,767, also inside tasks.
- **README.md's restart program,** with and without the secret: a file that's cut short, a link, a wrong key, and changing over.

### For the owner to decide, worst first
1. **Two backups that leave out the secret give it away in seconds.** README.md said that someone "may be able to" work it out.
   - Input: a `Meter<3>` with a random secret, and half as many random readers as slots. A third of them come back the next month. Take `begin_save_without_secret` at the end of January and of February.
   - Seen: a short C program that was given only those two files printed the exact secret in six tries out of six. On four cores it took 3 to 5 s at ten million slots, and 2 to 37 s at one million. The records' order gives both buckets of a reader who changed sides, and few secrets fit those.
   - The ticket's rule holds to the letter, since the secret isn't written. But its newspaper forbids secrets in backups, and these backups are as good as the secret, which in turn tells which articles each reader opened. Is that acceptable? Getting it from a single save wasn't tried.
2. **In README.md's program, one start with a wrong key erases the month's counts for good.** NOTES.md's first question refuses a wrong secret so that a slip in the key store doesn't reset everyone, but the example that callers copy does reset them.
   - Input: that program, with the three changes under "Leaving out the secret". With the secret 7, open `a b c d`. Start once with 8. Then open `d` with 7.
   - Seen: `d` was first refused. The second run logged `beginning empty: the save was made with another secret`, exited normally, and replaced the good save with an empty one. `d` was then allowed, with 2 left.
   - Changing over with a new key does the same, and also overwrites the only copy of the old random secret. Should the example keep a save that's whole but refused?
3. **An eviction can cost a reader a reread.** SPEC.md says that rereading never uses another credit, and that evictions can only favor the reader. NOTES.md makes the exception, which a table of fixed size can hardly avoid.
   - Input: 8 slots and an allowance of 3. Ann opens 101, seven others open two articles each, and a newcomer evicts her. She then opens 102, 103, 101 and 104.
   - Seen: 101 took her last credit. With 104 before it, she was given 104 and refused 101, which she had paid for.
4. **A clock that's a month ahead gives credits back, even in an empty table.**
   - Input: in a million slots, a reader spends January's three credits and is refused a fourth article. One request of theirs is dated February, and they ask for the fourth again in January.
   - Seen: it was allowed, with 2 left. Likewise, a save that's dated February drops all of January's records, and restores with 0 kept and 0 left out.
5. **NOTES.md's two open questions still stand.** A program that matches the five old refusals checks at 311a520, and now fails with `match-gap`, though the ticket says that it works without a change. A save with records is refused under another secret, though the ticket says that the meter has the given one.

### What's called proved
Six slips were made in a scratch copy, one at a time, and each left every claim proved. README.md now says that these jobs are only tested.

- `Restore.new` changes the secret that it's given. This one made a sentence under "What's proved" false.
- `Restore` ignores the slots that it's given, or skips some of a save's records.
- `finish` refuses every save, or accepts a small save under a wrong secret, with all of its records left out.
- `next_piece` never reaches the end of a save.
