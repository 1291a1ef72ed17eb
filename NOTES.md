# Notes

## Open questions
- **Is rereading still free after an eviction?** A table of fixed size can't know what it forgot. An evicted reader starts the month again with every credit, and an article from before the eviction then costs one of those. They never have fewer credits than an exact count would leave them. But if they spend the new credits on other articles, the forgotten one is blocked like any other.
- **May two readers' ids collide?** The spec says that collisions can only favor the reader, but two readers who shared a short tag would spend each other's credits. So only articles are fingerprinted, and a slot keeps its reader's whole 64-bit id.
- **In full buckets, should a record from a much later month give way first?** The spec says that the one with the fewest articles does. But a record that's two or more months ahead of a request means that one of two clocks is wrong, and the meter can't tell which. Such records give way first, or a clock that was once years ahead would hold its slots until a restart. The price is that in full buckets, a request that's two or more months behind can wipe a reader of today, and spare a lighter record of its own month or the next.
- **Should a request that's dated ahead be able to take a reader's slot?** The meter has no clock, and the spec says that earlier months' slots are empty. So a request from a later month may take one of this month's, though others were never used. It wipes one record at most, and that reader starts the month again. Taking the oldest slot would spare most of them, but a newcomer would then no longer go to the emptier bucket.

## Rules that must always hold
1. Nobody is blocked early: I'm refused only after I've opened my whole allowance of different articles this month, whatever other readers do.
2. Rereading an article never uses another credit, and is allowed even when I have none left, for as long as the meter remembers me.
3. Each month I start with my whole allowance, without anything being swept.
4. The count is honest: a new article costs one credit at most, and while the meter remembers me I can't spend more than my allowance.
5. I'm forgotten only when both of a newcomer's buckets are full, and nobody in them has read fewer articles than I have. The last two questions above say how a request with the wrong month bends this.
6. A request touches only its reader's two buckets, allocates nothing and can't crash the program.

## Other rules
- A request is counted in the month that it names. One that arrives late across midnight doesn't spend the new month's credits, and resets them only as any newcomer may, by an eviction from full buckets. If its own month's slot has been reused by then, it starts that month again.
- Only an earlier month's slots are empty. In full buckets, records from after next month give way first: the oldest, and among those the one with the fewest articles. Next month's are weighed like this month's.
- A request that's dated ahead spends that month's credits, if its record lasts until then. Many such records also spread newcomers less evenly until they're replaced, so that up to about 0.1% of readers are evicted from a table that's half full.
- A reread or a blocked request changes nothing, and a blocked article isn't remembered.
- A newcomer always gets a slot, even if everyone in both buckets has read more. Among equals, the slot's position decides who gives way, and not its age.
