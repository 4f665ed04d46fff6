# Notes

## Open questions
- SPEC.md speaks of one function that evaluates a tag. A derived value gives a value and an effect gives commands, so the package takes one function for each, and each has its own type of tag. An effect then can't return a value by mistake. Is that acceptable?
- SPEC.md only says that effects belong to scopes. Here signals and derived values do too, since otherwise their memory could never be freed.
- A `max_nesting` of 1 counts as 2, since with no room for a second formula, a total of n stale values has to start again n times. Should 1 be refused instead? That would break callers who pass it.
- A handle from another graph is taken for the one here that has the same number. To tell them apart, `Graph.new` would need the Random port or a name from its caller. Is that worth it? Today `a.dispose(scope_of_b)` can close one of a's scopes, with no error.
- A change is judged by `==`, which takes -0.0 for 0.0 and ignores the order of a Map or a Set. A formula that can tell them apart then keeps an old value. Counting every write as a change would end that, but would recompute more than SPEC.md allows. Is README.md's warning enough?
- So that a value which changes back recomputes nothing, each reader keeps the version that it last saw. A table of 20,000 numbers, with each row read once after a different edit, holds 3 GB. Should a value that changes back count as a change instead? Then no old version would be kept.
- A formula that catches `_` runs its fallback whenever it's postponed, so `100 / (reader.get(x) catch _ { 0 })` panics in a chain of 101 and not in one of 100. The only cure is never to postpone, which limits a chain to what the stack holds. Is README.md's warning enough?
- If the caller disposes of a scope partway through a flush's list, `dispose` may hand back cleanups whose commands are still to come, and the caller has to put them last. Should the graph hand out actions one at a time instead?

## Rules that must always hold
1. A value that I read is the one that I'd get by working everything out again from the signals.
2. An effect never sees some of a batch's writes without the others, and runs at most once for a batch.
3. An effect never misses a change to something that it read.
4. Nothing is recomputed unless a read or a live effect needs it, and something that it read has changed.
5. Once I dispose of a scope, nothing that it owned runs again, and other scopes keep what they own.
6. Every cleanup is handed back to me exactly once.
7. A cycle is reported to me. It never hangs or crashes my program, and everything works again once I break it.
8. However deep or wide my graph is, a read calls each formula no more often than README.md says.
9. A handle from another graph can't crash my program, or make a graph break these rules.
10. A large value is compared no more often for having more readers.

## Other rules
- An effect that's disposed before its first flush never runs, and has no cleanups.
- Disposing of a scope a second time does nothing, and returns no cleanups.
- Disposing of a value counts as a change to whatever read it, even in another scope.
- An effect that fails gives no commands, but its earlier cleanups are still handed back.
- A NaN isn't equal to itself, so writing one always counts as a change. Leaving one alone doesn't.
- A run that's postponed doesn't count in `run_count`. Effects are never postponed.
- `max_nesting` is from 1 to 200, and 1 counts as 2.
