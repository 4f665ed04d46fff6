# signals

Reactive state for Stet programs. *Signals* hold values, *derived values* are computed from them, and *effects* react when either changes. Dependencies are tracked for you, an effect never sees half of an update, and nothing is recomputed unless someone is looking at it.

Add it to a project with `stet add PATH/TO/THIS/FOLDER you/signals`.

```stet
import you/signals { Graph, Reaction, Reader, Signal, Source }

// Tags name your computations, and hold the handles that they read.
type Formula = matches(Signal, Signal)
type Effect = submit_button(Source)
type Value = text(Text) | flag(Bool)

fn evaluate(formula: Formula, edit reader: Reader<Value, Formula>) -> Value {
  match formula {
    :matches(first, second) => :flag(reader.get(first) == reader.get(second))
  }
}

// An effect does nothing itself. It returns commands, of a type that you choose.
fn react(effect: Effect, edit reader: Reader<Value, Formula>) -> Reaction<Text> {
  match effect {
    :submit_button(is_valid) => {
      if reader.get(is_valid) != :flag(true) { return Reaction {} }
      Reaction { commands: ["enable submit"], cleanups: ["disable submit"] }
    }
  }
}

fn end_batch(edit graph: Graph<Value, Formula, Effect, Text>) {
  for action in graph.flush() {
    match action {
      :cleanup(command) | :command(command) => Console.print(command)
      :failed(_, error) => Log.line("an effect failed: {error}")
    }
  }
}

fn main() {
  var graph = Graph<Value, Formula, Effect, Text>.new(evaluate, react)
  form = graph.scope()
  email = graph.signal(form, :text("ann@a.example"))
  again = graph.signal(form, :text("ann@a.example"))
  is_valid = graph.derived(form, :matches(email, again))
  graph.effect(form, :submit_button(is_valid))
  end_batch(edit graph)  // Prints "enable submit".

  graph.set(email, :text("bo@b.example"))
  graph.set(again, :text("bo@b.example"))
  end_batch(edit graph)  // Prints nothing: the effect never sees the two differ.

  for cleanup in graph.dispose(form) { Console.print(cleanup) }  // Prints "disable submit".
}
```

demo/main.stet is a longer example, which prices only the quotes being watched.

## Lists that change

An effect can list *children*, each as a text key and an effect's tag. Have `react` return a `Reaction<Command, Effect>`, and make the graph by `with_children`.

```stet
import you/signals { Graph, Reaction, Reader, Signal }

data Row { name: Text, price: Signal }
type Value = number(Int) | rows(List<Row>)
type Effect = watchlist(Signal) | row(Row)
type Command = arrange(List<Row>) | show(Row, Int) | erase(Row)
type Prices = Graph<Value, (), Effect, Command>

fn evaluate(_formula: (), edit _reader: Reader<Value, ()>) -> Value { panic("nothing is derived") }

fn react(effect: Effect, edit reader: Reader<Value, ()>) -> Reaction<Command, Effect> {
  match effect {
    :watchlist(list) => {
      :rows(rows) = reader.get(list) else panic("a list holds rows")
      Reaction {
        // A row that only moves doesn't run, so it's the parent that tells the screen their order.
        commands: [:arrange(rows)],
        children: rows.map(row => (row.name, Effect.row(row))),
      }
    }
    :row(row) => {
      :number(price) = reader.get(row.price) else panic("a price is a number")
      Reaction { commands: [:show(row, price)], cleanups: [:erase(row)] }
    }
  }
}

// The order is kept apart from the prices. It arrives before a new row is shown, and has to outlast
// a row's being erased and shown again. Names can repeat, so prices are kept by row, and a row
// that's listed twice has its price twice.
data Screen { order: List<Row> = [], prices: Map<Row, List<Int>> = Map() }

fn Screen.update(edit self, edit graph: Prices) {
  for action in graph.flush() {
    match action {
      :cleanup(command) | :command(command) => @carry_out(command)
      :failed(_, error) => Log.line("an effect failed: {error}")
    }
  }

  Console.print(@order.filter_map(row => "{row.name} {(try @prices.get(row))[0]}").join(", "))
}

fn Screen.carry_out(edit self, command: Command) {
  match command {
    :arrange(rows) => @order = rows
    :show(row, price) => @prices.get_or_insert(row, []).push(price)
    :erase(row) => {
      _ = @prices[row].pop()
      if @prices[row].is_empty() { _ = @prices.swap_remove(row) }
    }
  }
}

fn main() {
  var graph = Prices.with_children(evaluate, react), screen = Screen {}
  page = graph.scope()
  tea = Row { name: "tea", price: graph.signal(page, :number(4)) }
  cocoa = Row { name: "cocoa", price: graph.signal(page, :number(7)) }
  rice = Row { name: "rice", price: graph.signal(page, :number(9)) }
  list = graph.signal(page, :rows([tea, cocoa]))
  graph.effect(page, :watchlist(list))
  screen.update(edit graph)  // Prints "tea 4, cocoa 7".

  // Cocoa's row stops without running, rice's starts, and tea's is kept as it is.
  graph.set(cocoa.price, :number(8))
  graph.set(list, :rows([rice, tea]))
  screen.update(edit graph)  // Prints "rice 9, tea 4".

  for cleanup in graph.dispose(page) { screen.carry_out(cleanup) }
}
```

- **A child is an effect like any other,** and can have children itself. It belongs to its parent's scope, and what it reads doesn't make its parent run. You still make and dispose of its signals and derived values.
- **Matching.** When a parent runs again, its new list is matched with its last by key. If a key is repeated, its first is matched with its first, and so on. A matched child with an equal tag is kept as it is, wherever it has moved. Every other old child stops, with all that's below it, and none of those runs in that flush. Every other listed child starts, and runs in that same flush. A parent that doesn't run keeps its children, and a run that fails lists none.
- **Age.** New children become the newest effects when their parent runs, in the list's order, and a kept child keeps its age. So a child's cleanups come before its parent's, and its commands after.
- **Endless nesting.** A run fails with `:inside_itself` if it lists a child whose tag equals its own, or that of an effect above it. It fails with `:too_deep` if it lists any child at level 1,000, where an effect that you add is at level 1. So give a folder the same tag wherever it appears, with no path, depth or NaN in it. Otherwise only the level stops it, and a folder that's inside itself twice will run a flush out of memory first.
- **Cost.** Updating a child takes no longer for its having more siblings, and matching takes time in proportion to the two lists, counting all that their tags hold. Each listed tag is compared with its match's, twice at most, and a new child's also with that of each effect above it. So keep large values out of tags, even in a `Frozen` (see "Sharing a large table"). A stopped child leaves nothing behind, though the graph keeps room for as many nodes as it has had at once.

## Skipping what hasn't changed

A row that shows a rounded price runs at every tick, and mostly gives the same text. Mark its runs with `skip_if_unchanged`, and it stays on the screen until the text changes.

```stet
import you/signals { Graph, Reaction, Reader, Signal }

data Row { name: Text, cents: Signal }
type Prices = Graph<Int, (), Row, Text>

fn evaluate(_formula: (), edit _reader: Reader<Int, ()>) -> Int { panic("nothing is derived") }

fn react(row: Row, edit reader: Reader<Int, ()>) -> Reaction<Text> {
  Reaction {
    commands: ["show {row.name} {reader.get(row.cents) / 100}"],
    cleanups: ["erase {row.name}"],
    skip_if_unchanged: true,
  }
}

fn end_batch(edit graph: Prices) {
  for action in graph.flush() {
    match action {
      :cleanup(command) | :command(command) => Console.print(command)
      :failed(_, error) => Log.line("an effect failed: {error}")
    }
  }
}

fn main() {
  var graph = Prices.new(evaluate, react)
  page = graph.scope()
  cents = graph.signal(page, 420)
  graph.effect(page, Row { name: "tea", cents })
  end_batch(edit graph)  // Prints "show tea 4".

  graph.set(cents, 450)
  end_batch(edit graph)  // Prints nothing: the row runs, but it's skipped.

  for cleanup in graph.dispose(page) { Console.print(cleanup) }  // Prints "erase tea".
}
```

- **A marked run is skipped** if its effect's previous run was marked too, and gave equal commands in the same order. The flush then returns no cleanups and no commands for that effect. A run is unmarked unless you say so, since a bell should ring at every change.
- **These are never skipped:** an effect's first run, even in a child that starts afresh, a failed run, the one after it, and a run whose commands or cleanups hold a NaN.
- **No cleanup is lost.** A skipped effect still owes the cleanups of its last run that wasn't skipped, until another isn't or it stops. So a run also isn't skipped if it gives a cleanup that isn't owed already, or gives it more times than it's owed. If a row still flickers, see whether its cleanup holds something that changes, such as the exact price.
- **It's still a run.** The effect keeps its age and depends on what this run read, and the children that it lists are matched as usual.
- **Cost.** A marked effect keeps a copy of its commands, and each run compares its own with those, so keep large values out of them. If the commands are equal, the cleanups are compared too. When thousands of one effect's cleanups are reordered or left out at once, that one run can take time in proportion to the square of their number. A run that repeats the one before takes time in proportion to what it gives.

## Sharing a large table

A `Frozen` is quick to copy, but `==` may go through all of it, even when both sides are the same one. So if 100,000 rows' tags each hold a table of 100,000 floats, matching them compares billions of floats. Put the table's *handle* in each tag instead, and have the row read it.

```stet
import you/signals { Graph, Reaction, Reader, Signal }

type Table = Frozen<List<F64>>
type Effect = sheet(Signal) | row(Signal, Size)
type Sheet = Graph<Table, (), Effect, Text>

fn evaluate(_formula: (), edit _reader: Reader<Table, ()>) -> Table { panic("nothing is derived") }

fn react(effect: Effect, edit reader: Reader<Table, ()>) -> Reaction<Text, Effect> {
  match effect {
    :sheet(table) => Reaction {
      children: List.filled_by(reader.get(table).size, at => ("{at}", Effect.row(table, at))),
    }
    // Every row runs when the table changes, but the mark skips those whose cell hasn't.
    :row(table, at) => Reaction {
      commands: ["cell {at} is {reader.get(table)[at]}"],
      skip_if_unchanged: true,
    }
  }
}

fn main() {
  var graph = Sheet.with_children(evaluate, react), cells = List.filled(1000, 1.0)
  page = graph.scope()
  table = graph.signal(page, Frozen.of(cells))
  graph.effect(page, :sheet(table))
  Console.print("{graph.flush().size} rows")  // Prints "1000 rows".

  cells[999] = 2.0
  graph.set(table, Frozen.of(cells))
  for action in graph.flush() {
    if action is :command(command) { Console.print(command) }  // Prints "cell 999 is 2".
  }
}
```

The same goes for a derived value. Have it return the part that it needs, or the table's handle and a place, and not the table.

## The calls

| On a `Graph` | What it does |
|-|-|
| `new(evaluate, react)` | Takes two named functions. They can have stored arguments, as in `evaluate(_, _, rates)`, and can't use ports. |
| `with_children(evaluate, react)` | The same, for a `react` that may list children. With either, effects' tags and commands have to support `==`. |
| `scope()`, `child_scope(parent)` | Opens a scope. `is_open(scope)` says whether it still is. |
| `signal(scope, value)` | Returns a `Signal`. Its `.source` is a handle that can only read. |
| `derived(scope, formula)` | Returns a `Source`, and computes nothing yet. |
| `effect(scope, effect)` | Adds an effect, which first runs at the next flush. To stop one by itself, give it its own scope. |
| `get(handle)` | Returns the value as of all the writes so far, even partway through a batch. |
| `set(signal, value)`, `set_all(writes)` | Writes, and runs nothing. `set_all` makes all of its writes or none. |
| `flush()` | Ends a batch, which is all the writes since the last flush, and returns what to carry out. |
| `dispose(scope)` | Removes the scope, those inside it and all that they own, children included, and returns their cleanups. |
| `find_cycle(source)` | Lists the values in the cycle that made a read fail. |
| `run_count(source)` | Says how many times a derived value has been computed. |

- **Order.** A flush returns the old cleanups of the effects that ran or stopped, newest effect first, and then the commands and failures, oldest effect first. It leaves out the runs that are skipped. `dispose` also goes newest first. Each effect's own list keeps its order.
- **Carry out the whole list, in order.** If a command leads you to dispose of a scope, carry out those cleanups after the rest of the list, which may still hold the commands that they undo. Writes that you make along the way belong to the next batch.
- **Dispose of your scopes before you drop a graph,** or their cleanups are dropped with it.
- **A change is judged by `==`.** Whenever a value counts as unchanged, the older of the two equal values stands, and `get`, every formula and every effect see that one. So a difference that `==` ignores may be dropped, such as the sign of -0.0, or the order of a Map or a Set. If the order matters, use a List.
- **Disposed values.** Reading one fails with `:disposed`, which a formula or an effect can catch. Writing to one, or adding to a disposed scope, fails with `Disposed`.
- **Cycles.** Reading a value that's in a cycle, or depends on one, fails with `:cycle` until a write breaks it. An effect can catch that, but a formula that catches it still fails.
- **Failed effects.** A flush reports a run that failed as `:failed`, with an `EffectError`. That's `:disposed` or `:cycle` for a read that it didn't catch, and otherwise `:inside_itself` or `:too_deep`. The run gives no commands, cleanups or children, and the effect runs again when something that it read changes.
- **Depth.** A chain can be any length. When 100 formulas are waiting on each other, a read fails with `Postponed`, and they're run again later. So catch `:disposed(_)`, and not `_`. If a formula catches everything, its fallback also runs when nothing is wrong. That result is thrown away, but a panic there is real. On a small stack, give `new` a lower `max_nesting`.
- **Recursion.** A formula can build and read a graph of its own, and each graph has its own `max_nesting`. In a server or a package, `stet check` warns that your `evaluate` may recurse forever. Answer it with an allow note, as the demo does.
- **Calls.** `run_count` leaves out the runs that were postponed. Counting those too, a read that updates up to 4 million values calls no formula more than 5 times, whatever the graph's shape. A lower `max_nesting` allows more: for a million values, 14 calls at 10, and 1,414 at 1 or 2. In general it's k + 1, for the least k where (`max_nesting` + k choose k) exceeds the number of values.
- **Handles** can be stored in tags and values. Use one only with the graph that it came from. Any other graph takes it for whichever of its own handles has the same number, so you may read, write or dispose of the wrong thing with no error. If it has no such handle, or the call makes no sense for it, as with a write to a derived value, the call fails as if it had been disposed. The graph's rules hold either way.
- **Memory follows what's live.** A formula or an effect has one record for each handle that its last run read, however often it read it, and even if the value had already been disposed. Otherwise what you've stopped or disposed leaves nothing behind, beyond room for as much as the graph has had at once. To keep that so, a `dispose` now and then visits every node, but only after about as many reads have been recorded.
- **Large values.** `get` returns a copy, so put a large value in a `Frozen`. It's compared when it's set or computed, once at most with each of its versions, and reading it compares nothing, so it can have any number of readers. But if they pass it on, it's compared again in every place that holds it: in a derived value's result whenever that's computed, in a child's tag whenever its parent runs, and in a marked run's commands and cleanups. Pass its handle on instead (see "Sharing a large table").

With a million nodes, bench/main.stet takes 0.2 to 0.8 µs for each derived value or effect that it updates, and about 500 bytes for each node. Time your own program with `stet build`. A development build, as `stet run` makes, checks the room left by every removed node whenever one is added or removed, so it's slow once many thousands have gone.

### Changing back

The graph holds at most three versions of each signal or derived value, however many readers it has, whenever they last looked, and whether or not you flush:

1. Its latest.
2. The one that it had when it was last read.
3. The one that it had at the end of the last flush that left it up to date, or its first if no flush has.

If it's set or computed to a value that's equal to one of those, that version stands, and it's unchanged for whatever saw that version. Any other value is a change for every derived value that read it, even one that last saw an equal value.

A value is *read* when a `get`, a `find_cycle` or a live effect at a flush needs it, directly or through derived values, whether or not anything has to run. A new signal counts as read. A value is then *up to date* until a write or a `dispose` changes it or something that it depends on.

So a change back recomputes nothing if nothing read the value in between, even if there were flushes. If an effect was watching the value, and one batch leaves it as it found it, only what read it partway through is recomputed. An effect never runs for a change back that it didn't see.

A flush lets go of the older versions of each value that's up to date. So to free a large value that nothing reads, set its signal to a small one, read it and flush, or dispose of it.

## What's proved

These hold after any sequence of calls, with any handles, and whatever your formulas and effects read. "Equal" always means by `==`, for commands and tags as well as values. So two that differ only in the order of a Map or a Set, or in the sign of a zero, count as the same.

- **Reads.** A value that `get` returns is equal to the one that you'd get by working everything out again from the signals. That rests on a formula giving the same result when it reads equal values. What `reader.get` returns is up to date too, and is recorded as a dependency. A read changes no signal.
- **One value for all.** If a formula or an effect read a value and is up to date, it saw the very one that `get` returns, and not just an equal one.
- **Writes.** `set` leaves its signal with the value that you gave or an equal one, and `set_all` does so with the last value listed for each signal. They write nothing else. They fail exactly when a handle isn't a live signal, and then change nothing.
- **Batches.** A flush changes no signal, and runs each effect at most once. When it ends, every live effect has read just the values that are there now, so none has seen part of a batch or missed a change.
- **No needless work.** Only `get`, `find_cycle` and `flush` run a formula or an effect. A formula runs only if it never has, or something that it read has another version now (see "Changing back"). That an equal value keeps its version, and so recomputes nothing, is only tested. An effect runs only if it never has, or something that it read has been disposed or isn't equal to what it saw. Reading a value that's up to date changes nothing, and no call finishes computing a value twice.
- **Scopes.** Every signal, derived value and effect that you add belongs to exactly one open scope, the one that you gave. `dispose` closes exactly the scope and those inside it, and removes all that they own, every child below that, and nothing else. A flush never runs a disposed effect.
- **Cleanups.** Each cleanup from a run that wasn't skipped is either handed back once or still owed, and only `flush` and `dispose` change what's owed. An effect owes just the cleanups of its last run that wasn't skipped, and one that has stopped owes nothing.
- **Skipping.** A run is skipped just when all of these hold: it and its effect's previous run were both marked, neither failed, they gave equal commands in the same order, and the effect already owes each of this run's cleanups, as many times as the run gives it. So unequal commands are never skipped, nor is an unmarked run, and skipping loses no cleanup.
- **Children.** Every child has a live parent, which is older. A flush never both runs an effect and stops it, and never stops one that you added. When it ends, an effect that ran has one live child with an equal tag for each that it listed, and no others. Any other live effect has the children that it had, and every new child has run.

### Where the proofs stop

- They're about calls that return. They don't rule out a panic, or a call that's slow or never ends.
- They say which effects run and which runs are skipped. That the list from `flush` then has the right commands and failures is only tested, and so is the order of that list and of `dispose`'s.
- They're checked for the types that the demo, the benchmarks and test/memory.stet use, which have floats among their values, tags and commands. None of those types has its own `equals`. If yours allows a tolerance, a marked effect can be skipped at every small step, however far the steps add up.
- The prover can't see into your functions, so the proofs suppose that those do nothing to their `Reader` but call `get`. The compiler allows nothing else, which test/only_get.sh tests.
- The few lines that call your functions are only tested: that they pass the right tag, apply the rules for skipping and nesting to each run, count a failure that your function didn't catch as a failed run, and lose nothing that it read or returned.
- They say little about a read that fails. It gives the failure that the graph has on record for that value, but that a `:cycle` is a real one is only tested. The same goes for a `:cycle` that an effect reads.

## What's only tested

Besides the gaps above:

- That cycles are reported just when there are some, and what `find_cycle` lists.
- That a formula runs only when the read or the effect at hand needs it, even in a branch that's no longer taken, and that a NaN which nobody wrote to isn't a change.
- That children are matched by key as described, that a kept one keeps its age, and that a run fails for its nesting just when the rule says so.
- That the live children are those that a new graph would have. tests/folders.tests compares the two after random batches.
- What children and skipping cost. test/long_lists.sh times lists of 100,000 rows, marked and unmarked, and checks the peak memory as a million rows come and go. tests/comparisons.tests counts what a repeated run compares, and test/costs.sh times one with 20,000 cleanups.
- That chains can be any depth, even in a graph inside another, and the bound on a formula's calls. reader.tests has formulas count their own calls, and test/large.sh runs graphs of a million nodes.
- That a run records each handle once, however often it reads it. reader.tests draws runs that read every kind of handle, and test/costs.sh checks the peak memory of 50 million reads of a disposed value.
- That what has stopped or been disposed leaves no room behind. tests/leftovers.tests has crowds of readers, scopes and values come and go, with memory for about one crowd.
- That a value is compared no more often for having more readers, and how often it's compared if they pass it on. tests/comparisons.tests counts both, and test/costs.sh times 100,000 rows that share a table by its handle.
- That the graph holds three versions at most. A reader's record has no place for a value, tests/memory.tests runs random steps with too little memory for a fourth version of each, and test/memory.stet checks the peak of two large graphs.
- That a value takes back an older version just when the rule for changing back says so.
- That no call panics or hangs, even with another graph's handles.

tests/model.tests runs random programs beside a model that works every answer out from the signals, with and without children, marks and another graph's handles, and compares every value, command, cleanup and count of runs. tests/equal_values.tests runs formulas that can tell equal values apart, and checks each value, cycle and effect against what `get` shows. test/readme.sh runs this page's examples, and test/readme_list.sh tries the first list example on random lists.
