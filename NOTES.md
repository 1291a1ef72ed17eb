# Notes

## Open questions
- **Is rereading still free after an eviction?** A table of fixed size can't know what it forgot. An evicted reader starts the month again with every credit, and an article from before the eviction then costs one of those. They never have fewer credits than an exact count would leave them. But if they spend the new credits on other articles, the forgotten one is blocked like any other.
- **May two readers' ids collide?** The spec says that collisions can only favor the reader, but two readers who shared a short tag would spend each other's credits. So only articles are fingerprinted, and a slot keeps its reader's whole 64-bit id.
- **Should a request with the wrong month be able to take a reader's slot?** The meter has no clock, so a request judges what's empty by the month that it names. One that's a month or more ahead, or two or more behind, sees this month's slots as empty, and may take one though others were never used. It wipes one record at most, in that reader's favor. So "full" in rule 5 means full of the newcomer's month and the next.

## Rules that must always hold
1. Nobody is blocked early: I'm refused only after I've opened my whole allowance of different articles this month, whatever other readers do.
2. Rereading an article never uses another credit, and is allowed even when I have none left, for as long as the meter remembers me.
3. Each month I start with my whole allowance, without anything being swept.
4. The count is honest: a new article costs one credit at most, and while the meter remembers me I can't spend more than my allowance.
5. I'm forgotten only when both of a newcomer's buckets are full, and nobody in them has read fewer articles than I have.
6. A request touches only its reader's two buckets, allocates nothing and can't crash the program.

## Other rules
- A request is counted in the month that it names. One that arrives late across midnight doesn't spend the new month's credits, and resets them only as any newcomer may, by an eviction from full buckets. If its own month's slot has been reused by then, it starts that month again.
- Next month's slots count as occupied. Slots from any later month count as empty, so a clock that was once far ahead doesn't fill the table.
- A reread or a blocked request changes nothing, and a blocked article isn't remembered.
- A newcomer always gets a slot, even if everyone in both buckets has read more. Among equals, the slot's position decides who gives way, and not its age.
