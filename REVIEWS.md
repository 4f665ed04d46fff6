# Reviews

## 2027-01-07, at f3b4984

I found no wrong answer, lost cleanup or panic. I found two bugs, both about time.

### What I tried

All of it was in a separate program that imports the package, made by `stet build` unless I say otherwise.

- 6,000 random spreadsheets of up to about 200 cells, beside a model that I wrote afresh. They had branches, cycles, disposed cells, marked rows with repeated keys, and a `max_nesting` from 1 to 200. All 1.5 million reads agreed with it, and so did each `find_cycle`, and a screen that was kept from the commands and cleanups.
- A ring of 30,000 watched values, made and broken. A list of 100,000 rows, shown and cleared. A `react` with a large stored argument. A NaN that two commands share in a `Frozen`. `stet release` of README.md's list example.
- Changing one argument at a time and comparing the times, which gave the bugs.

### Bugs

1. **Matching rows whose tags share one large `Frozen` takes time in proportion to the square of their number.**
   - Input: a signal holds a `Frozen<List<F64>>` of 100,000 cells, each 1.0. A parent reads it and a second signal, and lists a child `("{i}", :row(table, i))` for each cell. A row gives one command, which shows `table[i]`. Flush, set only the second signal, and flush again.
   - Right answer: no actions, in about the 55 ms that it took to start all of the rows. README.md and rule 16 in NOTES.md say that matching takes time in proportion to the two lists. README.md says to put a large value in a `Frozen`, and warns against one in commands, but not in tags.
   - What it did: no actions, after 19 s. With 10,000 rows it took 0.17 s. Changing the table's last cell instead took 22 s (6 s with Ints), and changing its first cell took 85 ms.
2. **Once a marked effect's cleanups have been thinned or reordered, every later run is slow too, though nothing more changes.**
   - Input: a marked effect reads a count and a tick. It always gives the same one command, and the cleanups "feed 000000", "feed 000001" and so on, as many as the count. Flush with the count at 100,000, and then at 50,000. Then change only the tick, and flush, again and again.
   - Right answer: no actions, in a few milliseconds for each tick, whose commands and cleanups are just those of the run before. Unmarked, a tick takes 3 ms. README.md warns of the cost when thousands are "reordered or left out at once", but not that every run afterward pays it again.
   - What it did: no actions, after 12 s for the change, and then 10 to 13 s for each tick. After 100,000 were reversed, each tick took about 30 s, and after 10,000 were, 0.2 s.

### For the owner to decide

I saw each of these. They follow what's written, but could hurt a user.

- **A marked run isn't skipped if it gives a new cleanup,** though the ticket says that it is. "show online" with "close session 1", and then with "close session 2", gives close session 1, show online. This is the open question in NOTES.md.
- **A command that only differs in a way that `==` ignores is skipped.** A marked effect that gives a Map of tea, rice and then one of rice, tea returns nothing the second time, so a screen keeps the old order. README.md only warned of that for values.
- **With a tolerance in a command's own `equals`, the screen can drift without limit.** With "equal within 0.01", a marked price that rose from 1 to 6 in steps of 0.005 was shown once, as 1. Each run is compared with the one before, as the ticket says, and not with the last that was shown.
- **Explaining every failure of a cycle is slow.** Take a chain of 30,000 watched values whose first comes to read itself. The flush takes 17 ms, but calling `find_cycle` for each failure that it reports takes 20 s in all (1.7 s for 10,000), though each answer is one value long.
- **A development build is slow on long lists, even before any node has been removed.** README.md says that it's slow "once many thousands have gone". But a new graph's first flush of 100,000 rows took 7.5 s, against 0.1 s from `stet build`, and 300,000 took 78 s. Clearing them took as long again.
