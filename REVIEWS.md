# Reviews

## 2027-01-07, at f3b4984

I found no wrong answer, lost cleanup or panic. I found two bugs, both about time.

### What I tried

All of it was in a separate program that imports the package, made by `stet build` unless I say otherwise.

- 6,000 random spreadsheets of up to about 200 cells, beside a model that I wrote afresh. They had branches, cycles, disposed cells, marked rows with repeated keys, and a `max_nesting` from 1 to 200. All 1.5 million reads agreed with it, and so did each `find_cycle`, and a screen that was kept from the commands and cleanups.
- A ring of 30,000 watched values, made and broken. A list of 100,000 rows, shown and cleared. A `react` with a large stored argument. A NaN that two commands share in a `Frozen`. `stet release` of README.md's list example.
- Changing one argument at a time and comparing the times, which gave the bugs.

### Bugs

1. **Matching rows whose tags share one large `Frozen` takes time in proportion to the square of their number.**
   - Input: a signal holds a `Frozen<List<F64>>` of 100,000 cells, each 1.0. A parent reads it and a second signal, and lists a child `("{i}", :row(table, i))` for each cell. A row gives one command, which shows `table[i]`. Flush, set only the second signal, and flush again.
   - Right answer: no actions, in about the 55 ms that it took to start all of the rows. README.md and rule 16 in NOTES.md say that matching takes time in proportion to the two lists. README.md says to put a large value in a `Frozen`, and warns against one in commands, but not in tags.
   - What it did: no actions, after 19 s. With 10,000 rows it took 0.17 s. Changing the table's last cell instead took 22 s (6 s with Ints), and changing its first cell took 85 ms.
2. **Once a marked effect's cleanups have been thinned or reordered, every later run is slow too, though nothing more changes.**
   - Input: a marked effect reads a count and a tick. It always gives the same one command, and the cleanups "feed 000000", "feed 000001" and so on, as many as the count. Flush with the count at 100,000, and then at 50,000. Then change only the tick, and flush, again and again.
   - Right answer: no actions, in a few milliseconds for each tick, whose commands and cleanups are just those of the run before. Unmarked, a tick takes 3 ms. README.md warns of the cost when thousands are "reordered or left out at once", but not that every run afterward pays it again.
   - What it did: no actions, after 12 s for the change, and then 10 to 13 s for each tick. After 100,000 were reversed, each tick took about 30 s, and after 10,000 were, 0.2 s.

### For the owner to decide

I saw each of these. They follow what's written, but could hurt a user.

- **A marked run isn't skipped if it gives a new cleanup,** though the ticket says that it is. "show online" with "close session 1", and then with "close session 2", gives close session 1, show online. This is the open question in NOTES.md.
- **A command that only differs in a way that `==` ignores is skipped.** A marked effect that gives a Map of tea, rice and then one of rice, tea returns nothing the second time, so a screen keeps the old order. README.md only warned of that for values.
- **With a tolerance in a command's own `equals`, the screen can drift without limit.** With "equal within 0.01", a marked price that rose from 1 to 6 in steps of 0.005 was shown once, as 1. Each run is compared with the one before, as the ticket says, and not with the last that was shown.
- **Explaining every failure of a cycle is slow.** Take a chain of 30,000 watched values whose first comes to read itself. The flush takes 17 ms, but calling `find_cycle` for each failure that it reports takes 20 s in all (1.7 s for 10,000), though each answer is one value long.
- **A development build is slow on long lists, even before any node has been removed.** README.md says that it's slow "once many thousands have gone". But a new graph's first flush of 100,000 rows took 7.5 s, against 0.1 s from `stet build`, and 300,000 took 78 s. Clearing them took as long again.

## 2027-01-07, a second review, at b474bd0

I found no wrong answer or lost cleanup in the package. I found two bugs about memory, both from reading a disposed value and catching the failure, as README.md allows. The code hasn't changed since the review above, so its two bugs are still open.

### What I tried

I looked where that review didn't. Times and peaks are from a separate program that imports the package, made by `stet build`.

- The same program with one value disposed and with it live, comparing memory and time, which gave the bugs.
- Chains, rows at level 999 that share one key, nested scopes, and nodes added and disposed one at a time. Time grew about in proportion up to 400,000 natively, and up to 40,000 in a JavaScript release.
- 2,000 random graphs of up to 600 values, whose formulas pick each read from the last, with cycles and with formulas that catch everything. Each was changed 8 times, at a `max_nesting` of 1, 3, 5, 10 and 200. The answers and run counts were the same at every limit, and no formula was called more often than README.md allows.
- The project's own tests, by `stet test --for 6m`, which passed. As JavaScript, none failed, but the chain of 100,000 ran out of time.
- Optionals as values, tags and commands, natively and as JavaScript and Wasm. A deep chain in a task, and one of 512 KB arrays. Handles as a Map's keys.
- The ticket's second "must hold": bench/main.stet takes about the same time and memory as it did before the ticket, at 5bdc5bf.

### Bugs

1. **A formula that reads a disposed value in a loop keeps memory for every one of those reads.**
   - Input: a signal holds a `Frozen` list of 100,000 prices, and a discount is a signal in a scope of its own. Each of 1,000 watched totals sums the prices, and for each price reads the discount, with `catch :disposed(_) { 0 }`. It then adds a derived value, which is a tick divided by 1,000. Flush, dispose of the discount's scope, and flush. Then set the tick to 1 and flush, and again to 2.
   - Right answer: about the memory and time that it takes if the discount is set and not disposed, which is a peak of 13 MB, and under 1 ms for a tick. Each total still depends on just three values, and no tick changes any of them. README.md gives about 500 bytes for each node, and there are about 2,000.
   - What it did: it peaked at 2,632 MB, and each tick took 1.4 s to return nothing. With 100 totals it was 253 MB and 0.12 s.
2. **Stopped children leave memory behind if they read a disposed value that a live child still reads.**
   - Input: a parent reads a count and lists that many rows. Each row reads the list's discount, a signal in a scope of its own, with `catch :disposed(_) { 0 }`. Flush with the count at 20,000, dispose of the discount's scope, flush, set the count to 1, and flush. Do that for 1,000 lists in one graph, one after another, each with its own discount.
   - Right answer: a peak of about 19 MB, as it is if each discount is set and not disposed. Rule 16 in NOTES.md says that a stopped child leaves nothing behind in memory. README.md only allows room for as many nodes as the graph has had at once, which here is about 23,000.
   - What it did: it peaked at 23 MB for 10 lists, 114 MB for 100, and 950 MB for 1,000, though each list ends with one row.

### For the owner to decide

I saw each of these. None breaks a written rule, but each could hurt a user.

- **An open scope keeps room for the scopes that were disposed inside it.** README.md says to give an effect its own scope to stop it by itself. I opened a panel's scope, gave it 20,000 such effects, and disposed of each one's scope. After 10 panels the peak was 17 MB, and after 1,000, all open but empty, it was 762 MB.
- **README.md's list example loses a row if a name is repeated.** With the list at tea, tea it prints "tea 4, tea 4". With one of them removed it prints an empty line, though the other row is live. The flush is right, but the example's screen keeps prices by name, so one row's cleanup erases both. Callers will copy it, and the text below it says that keys may be repeated.
- **Derived values that each hold one shared `Frozen` compare all of it, each for itself.** With 100,000 watched values that each give `:view(table, i)`, for a table of 100,000 Ints, changing its last cell took 2.6 s, and its first 66 ms. README.md says that a `Frozen` "can have any number of readers", and doesn't warn against their passing it on. This is like the first review's bug 1, for values in place of tags.
- **The default `max_nesting` can overflow the stack in JavaScript and Wasm.** Take a column of 300 cells, each of which is the one above plus 1, plus 1 and so on, worked out by a recursive `evaluate`. With 100 additions in a cell, a release stopped with "The recursion is too deep". 50 worked, and natively so did 3,000. In JavaScript a `max_nesting` of 10 cured it. README.md says to lower it "on a small stack", but not that these have one.
- **A graph can't be kept in `shared_state`,** since it can't be copied, and `stet check` refuses it. That's where Stet's guide tells a server to keep state, so that a panic, such as a formula's dividing by zero, only fails one request. README.md doesn't mention this.
