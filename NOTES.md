# Notes

## Open questions
None.

## Rules that must always hold
1. Nobody is blocked early: I'm refused only after I've opened my whole allowance of different articles this month, whatever other readers do.
2. Rereading an article never uses another credit, and is allowed even when I have none left, for as long as the meter remembers me.
3. Each month I start with my whole allowance, without anything being swept.
4. The count is honest: a new article costs one credit at most, and while the meter remembers me I can't spend more than my allowance.
5. A request makes the meter forget me only when both of a newcomer's buckets are full, and nobody in them has read fewer articles than I have. The rules on wrong months, below, bend this.
6. A request touches only its reader's two buckets, allocates nothing and can't crash the program.
7. A restart never blocks me early. A restored meter charges me only for articles that I was given in that month, and keeps every rule of a new one.
8. If my record is kept in a restore, its articles are still free to reread, and still count against my allowance.
9. No bytes, however damaged or made up, can crash the program that restores them.
10. Saving changes no answer, and neither saving nor restoring needs a second copy of the table, or the whole save in memory.
11. A save reads the same on any machine, and in every later release. It holds fingerprints, so the hashes that make them are part of its format.
12. If I ask for the secret to be left out, it isn't written in the save.
13. The saves that I already have still restore as they did.
14. README.md's restart program never replaces a save that the right secret, a later release or another try could have restored.
15. However that program's runs overlap, I get no more articles than if they had run one after another.
16. A save that has any record is never restored under another secret.

## Other rules
### Requests
- An evicted reader loses their free rereads. They start the month again with every credit, and an article from before the eviction costs one of those, or is blocked once they're spent.
- Readers never share credits. Only articles are fingerprinted, and a slot keeps its reader's whole 64-bit id.
- A reread or a blocked request changes nothing, and a blocked article isn't remembered.
- A newcomer always gets a slot, even if everyone in both buckets has read more. Among equals, the slot's position decides who gives way, and not its age.

### Wrong months
- A request is counted in the month that it names. One that arrives late across midnight doesn't spend the new month's credits, and resets them only as any newcomer may, by an eviction from full buckets. If its own month's slot has been reused by then, it starts that month again.
- Only an earlier month's slots are empty. In full buckets, records from after next month give way first: the oldest, and among those the one with the fewest articles. Next month's are weighed like this month's. So in full buckets, a request that's two or more months behind can wipe a reader of today, and spare a lighter record of its own month or the next.
- A request that's dated ahead may take this month's slot, though others were never used. It wipes one record at most, and that reader starts the month again.
- Such a request spends its own month's credits, if its record lasts until then. Many such records also spread newcomers less evenly until they're replaced, so that up to about 0.1% of readers are evicted from a table that's half full.

### Saving
- A save holds the records of the month that it names and all later ones. Its size follows those records, and not the slots.
- It holds the secret too, unless the caller asks to leave that out. It then has a one-way check of the secret in its place, and the same records in the same pieces. Any meter can be saved either way.
- Requests may be served between its pieces. A record that lasts through the whole save is in it, with at least the articles that it had at the start. One that began or was wiped meanwhile may be missing.
- A save fails if it's continued on a meter with another secret or number of slots.

### Restoring
- A restore of either kind of save may be given a secret, which the new meter then has. With none, it takes the save's own, and a save that left that out is refused because the secret is needed.
- Given another secret than its own, a save of either kind is refused, unless it has no records. Fingerprints only mean something under their own secret, and leaving the records out would quietly reset everyone. For a save that left the secret out, that goes by its 64-bit check.
- The secret is judged last, by `finish`. So a save that's damaged or cut short is refused for that, and never blamed on the secret.
- With the same slots and allowance, everyone is kept. If no request came between the pieces, every request in the named month or after gets the old meter's answer. Slots are the same if they round up to the same multiple of 8.
- With other slots, a record is left out for room only if both of its own buckets are full, so one that gives way first tries its other bucket. The order of eviction in the named month decides who gives way. In a tie, it's the record that's looking for a slot.
- With another allowance, readers keep their articles. A record with more than the new allowance is left out whole, and displaces nobody.
- A reader who's left out starts the month again, as after an eviction.
- A reader who was evicted and came back during the save may have two records in it for one month. If the first is still in the table when the second is read, the second is skipped, and counts as neither kept nor left out.
- Bytes that aren't a save, are of an unknown version, are cut short, run on past the end or are damaged are refused with that reason. Once refused, a restore stays refused, and gives no meter.
- A later release may add reasons for refusing a save, so a program that matches them with no `else` may need another arm before it builds.
- The checksum only catches accidents. A made-up save with a right checksum is believed, unless it has a number that's out of range, more records than its table had slots, a record from before its month, or one that fits the allowance and lists a fingerprint twice.

### README.md's restart program
- A run waits with no time limit, and says what it's waiting for after 10 s. Runs that are waiting go in no set order.
- A run that can't take the lock, for any reason but that it's held, stops without reading the save.
- A run answers before it saves. So if it's killed or can't save, the articles that it gave aren't counted.
