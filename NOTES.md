# Notes

## Open questions
None.

## Rules that must always hold
1. Nobody is blocked early: I'm refused only after I've opened my whole allowance of different articles this month, whatever other readers do.
2. Rereading an article never uses another credit, and is allowed even when I have none left, for as long as the meter remembers me.
3. Each month I start with my whole allowance, without anything being swept.
4. The count is honest: a new article costs one credit at most, and while the meter remembers me I can't spend more than my allowance.
5. A request makes the meter forget me only when both of a newcomer's buckets are full, and nobody in them has read fewer articles than I have. The rules on wrong months, below, bend this.
6. A request touches only its reader's two buckets, allocates nothing and can't crash the program.
7. A restart never blocks me early. A restored meter charges me only for articles that I was given in that month, and keeps every rule of a new one.
8. If my record is kept in a restore, its articles are still free to reread, and still count against my allowance.
9. No bytes, however damaged or made up, can crash the program that restores them.
10. Saving changes no answer, and neither saving nor restoring needs a second copy of the table, or the whole save in memory.
11. A save reads the same on any machine and in every later release, so the ones that I already have still restore as they did. The hashes that make its fingerprints are part of its format.
12. If I ask for the secret to be left out, it isn't written in the save.
13. A save of either kind that has any record is never restored under another secret. Its fingerprints would mean nothing there, and leaving the records out would quietly reset everyone.
14. README.md's restart program never replaces a save that the right secret, a later release or another try could have restored.
15. However that program's runs overlap, I get no more articles than if they had run one after another.

## Other rules
### Evictions
- A newcomer always gets a slot, even if everyone in both buckets has read more.
- Among equals, the slot's position decides who gives way, and not its age.

### Wrong months
The meter has no clock, so it counts each request in the month that the request names. It also judges the slots by that month, and a newcomer takes the first of these that either bucket has:

1. An empty slot, which is one that was never used, or whose record is from an earlier month.
2. A record from two or more months later. The oldest goes first, and then the one with the fewest articles.
3. The record with the fewest articles, from the request's own month or the next.

This is what follows when a request names the wrong month:

- **One month behind,** as when it arrives just after midnight. It spends the old month's credits, and none of the new month's. If the reader's old record is gone by then, they start the old month again. It can evict one of today's readers only from full buckets, as any newcomer can.
- **Two or more months behind.** Today's records are in the second group. So in full buckets it can wipe one of today's readers, even though a record of its own month or the next has fewer articles.
- **Ahead.** Today's slots look empty, so it may wipe one of today's readers even though other slots were never used. It spends the later month's credits, which are still gone when that month comes if its record has lasted. Many such records spread newcomers less evenly until they're replaced, so up to about 0.1% of readers are evicted from a table that's half full.

### Restoring
- Two numbers of slots are the same if they round up to the same multiple of 8.
- A restored meter gives the old one's answers for the save's month and later ones, if its slots and allowance are the same and no request came between the pieces.
- With other slots, a record that gives way tries its other bucket before it's left out. The order of eviction in the save's month decides who gives way. In a tie, it's the record that's looking for a slot.
- A reader who was evicted and came back during the save may have two records in it for one month. If the first is still in the table when the second is read, the second is skipped, and counts as neither kept nor left out.
- A made-up save with a right checksum is believed, unless it has a number that's out of range, more records than its table had slots, a record from before its month, or one that fits the allowance and lists a fingerprint twice. The last three aren't looked for in a save that's refused because its secret is needed.

### README.md's restart program
- A run waits for the lock with no time limit, and says what it's waiting for after 10 s. Runs that are waiting go in no set order.
- A run that can't take the lock, for any reason but that it's held, stops without reading the save.
- A run answers before it saves. So if it's killed or can't save, the articles that it gave aren't counted.
