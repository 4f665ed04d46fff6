# Notes

## Rules that must always hold
1. A value that I read is what its formula gives on the very values that `get` shows for its inputs, even if the formula can tell equal values apart. So it's the one that I'd get by working everything out again from the signals, except that a difference which `==` ignores may be dropped along the way.
2. An effect never misses a change to something that it read, never sees some of a batch's writes without the others, and runs at most once for a batch.
3. Nothing is recomputed unless a read or a live effect needs it, and something that it read has changed. README.md says when a change back counts as one for a derived value. It never does for an effect.
4. Once I dispose of a scope, nothing that it owned runs again, and other scopes keep what they own.
5. Every cleanup is handed back to me exactly once, and when both are due, a child's come before its parent's. A skipped run's cleanups count as the equal ones that its effect already owes, so a run that gives any other isn't skipped.
6. Only a skippable run is skipped, and never one whose commands differ from the effect's previous ones. A program that has no such runs pays next to nothing in time or memory for skipping.
7. A cycle is reported to me, and a reported cycle is a real one. Neither it nor asking about it ever hangs or crashes my program, and everything works again once I break it.
8. After a flush, the live children are just those that a new graph would have, given the same values and the effects that I added. No second flush is needed.
9. A child that a batch removes never runs for that batch, reports a failure or has anything recomputed for it. No child outlives its parent.
10. No effect has a tag that equals that of an effect above it, or is below level 1,000.
11. A handle from another graph can't crash my program, or make a graph break these rules.
12. However deep or wide my graph is, a read calls each formula no more often than README.md says.
13. A large value is compared no more often for having more readers, unless they pass it on. Then it's compared as part of each result, tag or skippable run that holds it.
14. Updating a child takes no longer for its having more siblings, and matching takes time in proportion to the two lists, counting all that each tag holds, even in a shared `Frozen`.
15. A run that repeats the one before takes time in proportion to what it gives, whatever its effect owes.
16. Memory follows what's live. However many readers a value has, and whenever they last looked, the graph holds no more versions of it than README.md says. A live formula or effect may keep one record for each handle that its last run read, disposed or not, and repeating a read adds nothing. Otherwise a child that has stopped, and what I've disposed, leave nothing behind, beyond room for as much as the graph has had at once.

## Other rules
- An effect that's disposed before its first flush never runs, and has no cleanups.
- Disposing of a scope a second time does nothing, and returns no cleanups.
- Disposing of a value counts as a change to whatever read it, even in another scope.
- A NaN isn't equal to itself, so writing one always counts as a change, and a child whose tag holds one starts afresh whenever its parent runs.
- A run at level 1,000 that lists a repeated tag fails with `:too_deep`.
- A `:cycle` that a formula passes on from a graph of its own is in that graph, so the outer one's `find_cycle` lists nothing.
- Effects are never postponed.
- `max_nesting` is from 1 to 200, and 1 counts as 2.
