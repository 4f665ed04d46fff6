# signals

This package keeps a Stet program's state consistent as it changes. A form can use it to keep its validation current, and a pricing model to update only the quotes that are being watched.

*Signals* hold values, *derived values* are computed from them, and *effects* react when either changes. All three live in a *graph*, which tracks what depends on what. An effect never sees half of an update, and nothing is recomputed unless someone is looking at it.

## A first program

Make a project, and add this folder to it.

```sh
stet new hello tool empty
cd hello
stet add PATH/TO/THIS/FOLDER you/signals
```

Put this in src/main.stet, and run it with `stet run`. It prints "enable submit" and then "disable submit".

```stet
import you/signals { Graph, Reaction, Reader, Signal, Source }

// Tags name your computations, and hold the handles that they read.
type Formula = matches(Signal, Signal)
type Effect = submit_button(Source)
type Value = text(Text) | flag(Bool)

fn evaluate(formula: Formula, edit reader: Reader<Value, Formula>) -> Value {
  match formula {
    :matches(first, second) => :flag(reader.get(first) == reader.get(second))
  }
}

// An effect does nothing itself. It returns commands, of a type that you choose.
fn react(effect: Effect, edit reader: Reader<Value, Formula>) -> Reaction<Text> {
  match effect {
    :submit_button(is_valid) => {
      if reader.get(is_valid) != :flag(true) { return Reaction {} }
      Reaction { commands: ["enable submit"], cleanups: ["disable submit"] }
    }
  }
}

fn end_batch(edit graph: Graph<Value, Formula, Effect, Text>) {
  for action in graph.flush() {
    match action {
      :cleanup(command) | :command(command) => Console.print(command)
      :failed(_, error) => Log.line("an effect failed: {error}")
    }
  }
}

fn main() {
  var graph = Graph<Value, Formula, Effect, Text>.new(evaluate, react)
  form = graph.scope()
  email = graph.signal(form, :text("ann@a.example"))
  again = graph.signal(form, :text("ann@a.example"))
  is_valid = graph.derived(form, :matches(email, again))
  graph.effect(form, :submit_button(is_valid))
  end_batch(edit graph)  // Prints "enable submit".

  graph.set(email, :text("bo@b.example"))
  graph.set(again, :text("bo@b.example"))
  end_batch(edit graph)  // Prints nothing: the effect never sees the two differ.

  for cleanup in graph.dispose(form) { Console.print(cleanup) }  // Prints "disable submit".
}
```

You give the graph two functions. `evaluate` computes a derived value from its *formula*, and `react` runs an effect. Each is passed a *tag* of your own type, which says what to work out, and a `Reader`, which records what it reads.

A *batch* is all the writes since the last `flush`. The flush runs the effects that are new or whose inputs have changed, and returns their *commands* for you to carry out. An effect's *cleanups* come back before its next commands, or when you dispose of its *scope*.

Every program has to follow these rules.

- Carry out the whole list that a flush returns, in order.
- Dispose of your scopes before you drop a graph, or their cleanups are dropped with it.
- Use a handle only with the graph that it came from.
- In a formula, catch `:disposed(_)` and not `_`.

[The fine print](#the-fine-print) has the details. demo/main.stet is a longer example.

## The calls

| On a `Graph` | What it does |
|-|-|
| `new(evaluate, react)` | Takes two named functions, which can't use ports. They can have stored arguments, as in `evaluate(_, _, rates)`. Your values, commands and effects' tags have to support `==`. |
| `with_children(evaluate, react)` | Does the same, for a `react` that may list children. |
| `scope()`, `child_scope(parent)` | Opens a scope. `is_open(scope)` says whether it still is. |
| `signal(scope, value)` | Returns a `Signal`, whose `.source` can only be read. Both are handles, which you can store in tags and values. |
| `derived(scope, formula)` | Returns a `Source`, and computes nothing yet. |
| `effect(scope, effect)` | Adds an effect, which first runs at the next flush. To stop one by itself, give it its own scope. |
| `get(handle)` | Returns the value as of all the writes so far, even partway through a batch. |
| `set(signal, value)`, `set_all(writes)` | Writes, and runs nothing. `set_all` makes all of its writes or none. |
| `flush()` | Ends a batch, and returns what to carry out. |
| `dispose(scope)` | Removes the scope, those inside it and all that they own, and returns their cleanups. |
| `find_cycle(source)` | Lists the values in the cycle that made a read fail. |
| `run_count(source)` | Says how many times a derived value has been computed. |

## Lists that change

An effect can list *children*, each as a text key and an effect's tag. A child is an effect like any other, which lasts for as long as its parent lists it. Have `react` return a `Reaction<Command, Effect>`, and make the graph by `with_children`.

```stet
import you/signals { Graph, Reaction, Reader, Signal }

data Row { name: Text, price: Signal }
type Value = number(Int) | rows(List<Row>)
type Effect = watchlist(Signal) | row(Row)
type Command = arrange(List<Row>) | show(Row, Int) | erase(Row)
type Prices = Graph<Value, (), Effect, Command>

fn evaluate(_formula: (), edit _reader: Reader<Value, ()>) -> Value { panic("nothing is derived") }

fn react(effect: Effect, edit reader: Reader<Value, ()>) -> Reaction<Command, Effect> {
  match effect {
    :watchlist(list) => {
      :rows(rows) = reader.get(list) else panic("a list holds rows")
      Reaction {
        // A row that only moves doesn't run, so it's the parent that tells the screen their order.
        commands: [:arrange(rows)],
        children: rows.map(row => (row.name, Effect.row(row))),
      }
    }
    :row(row) => {
      :number(price) = reader.get(row.price) else panic("a price is a number")
      Reaction { commands: [:show(row, price)], cleanups: [:erase(row)] }
    }
  }
}

// The order is kept apart from the prices. It arrives before a new row is shown, and has to outlast
// a row's being erased and shown again. Names can repeat, so prices are kept by row, and a row
// that's listed twice has its price twice.
data Screen { order: List<Row> = [], prices: Map<Row, List<Int>> = Map() }

fn Screen.update(edit self, edit graph: Prices) {
  for action in graph.flush() {
    match action {
      :cleanup(command) | :command(command) => @carry_out(command)
      :failed(_, error) => Log.line("an effect failed: {error}")
    }
  }

  Console.print(@order.filter_map(row => "{row.name} {(try @prices.get(row))[0]}").join(", "))
}

fn Screen.carry_out(edit self, command: Command) {
  match command {
    :arrange(rows) => @order = rows
    :show(row, price) => @prices.get_or_insert(row, []).push(price)
    :erase(row) => {
      _ = @prices[row].pop()
      if @prices[row].is_empty() { _ = @prices.swap_remove(row) }
    }
  }
}

fn main() {
  var graph = Prices.with_children(evaluate, react), screen = Screen {}
  page = graph.scope()
  tea = Row { name: "tea", price: graph.signal(page, :number(4)) }
  cocoa = Row { name: "cocoa", price: graph.signal(page, :number(7)) }
  rice = Row { name: "rice", price: graph.signal(page, :number(9)) }
  list = graph.signal(page, :rows([tea, cocoa]))
  graph.effect(page, :watchlist(list))
  screen.update(edit graph)  // Prints "tea 4, cocoa 7".

  // Cocoa's row stops without running, rice's starts, and tea's is kept as it is.
  graph.set(cocoa.price, :number(8))
  graph.set(list, :rows([rice, tea]))
  screen.update(edit graph)  // Prints "rice 9, tea 4".

  for cleanup in graph.dispose(page) { screen.carry_out(cleanup) }
}
```

## Skipping what hasn't changed

A row that shows a rounded price runs at every tick, and mostly gives the same text. Set `skip_if_unchanged` to make its runs *skippable*, and it stays on the screen until the text changes. You have to ask for this, since a bell should ring at every change.

```stet
import you/signals { Graph, Reaction, Reader, Signal }

data Row { name: Text, cents: Signal }
type Prices = Graph<Int, (), Row, Text>

fn evaluate(_formula: (), edit _reader: Reader<Int, ()>) -> Int { panic("nothing is derived") }

fn react(row: Row, edit reader: Reader<Int, ()>) -> Reaction<Text> {
  Reaction {
    commands: ["show {row.name} {reader.get(row.cents) / 100}"],
    cleanups: ["erase {row.name}"],
    skip_if_unchanged: true,
  }
}

fn end_batch(edit graph: Prices) {
  for action in graph.flush() {
    match action {
      :cleanup(command) | :command(command) => Console.print(command)
      :failed(_, error) => Log.line("an effect failed: {error}")
    }
  }
}

fn main() {
  var graph = Prices.new(evaluate, react)
  page = graph.scope()
  cents = graph.signal(page, 420)
  graph.effect(page, Row { name: "tea", cents })
  end_batch(edit graph)  // Prints "show tea 4".

  graph.set(cents, 450)
  end_batch(edit graph)  // Prints nothing: the row runs, but it's skipped.

  for cleanup in graph.dispose(page) { Console.print(cleanup) }  // Prints "erase tea".
}
```

## What's proved

These hold after any sequence of calls, with any handles, and whatever your formulas and effects read. "Equal" means by `==`.

- **Reads are right.** What `get` returns is equal to what you'd get by working everything out again from the signals, provided that a formula gives the same result when it reads equal values. Every formula and effect that read it and is up to date saw that very value. What `reader.get` returns is up to date too, and is recorded as a dependency. No read changes a signal.
- **Writes land.** `set` and `set_all` leave each signal with the last value that you gave it, or an equal one, and write nothing else. They fail exactly when a handle isn't a live signal, and then change nothing.
- **Effects see whole batches.** A flush changes no signal, and runs each effect at most once. When it ends, every live effect has read just the values that are there now.
- **Nothing runs without a reason.** Only `get`, `find_cycle` and `flush` run your functions, and none computes a value twice. After its first run, a formula runs only if something that it read has another [version](#changing-back). An effect runs only if something that it read has been disposed or isn't equal to what it saw. Reading a value that's up to date changes nothing.
- **Scopes own what you add.** Each thing belongs to just the scope that you gave. `dispose` closes exactly that scope and those inside it, and removes what they own, every child below that, and nothing else. A flush never runs a disposed effect.
- **No cleanup is lost or repeated.** Each one from a run that wasn't skipped has either been handed back once or is still owed. An effect owes just those of its last such run, and nothing once it has stopped. Only `flush` and `dispose` change what's owed.
- **A run is skipped just when [the rule](#skipping) says so.** So skipping hides no unequal command, and loses no cleanup.
- **Children follow their parents.** Every child has a live parent, which is older. After a flush, an effect that ran has one live child with an equal tag for each that it listed, and no others. Any other live effect has the children that it had, and every new child has run. A flush never both runs an effect and stops it, and never stops one that you added.

The proofs are about calls that return. They're checked for the types in demo/, bench/ and tests/costs/, which have floats among their values, tags and commands, but no `equals` of their own. They suppose that your functions do nothing to their `Reader` but call `get`, and test/only_get.sh tests that the compiler allows nothing else.

## What's only tested

All else on this page is only tested. In particular, there's no proof of these:

- No call panics or hangs.
- The list from a flush has the right commands and failures, and it and the list from `dispose` are in the right order.
- The few lines that call your functions pass the right tag, apply the rules for skipping and nesting to each run, count an uncaught failure as a failed run, and lose nothing that was read or returned.
- A `:cycle` is reported just when there's a real one, and `find_cycle` lists it. The proofs only say that a failed read gives the failure that's on record for that value.
- A formula runs only when the read or the effect at hand needs it, an equal value keeps its version, and a NaN that nobody wrote to isn't a change.
- Children are matched by key, keep their age, and are those that a new graph would have. A run fails for its nesting just when the rule says so.
- The limits on time, memory, depth, calls and comparisons hold.

tests/model.tests runs random programs beside a model that works every answer out from the signals, and compares every value, command, cleanup and count of runs. The scripts in test/ run this page's examples, graphs of a million nodes, and the large cases in tests/costs/, which check time and peak memory.

## The fine print

### The order of a flush

A flush first returns the old cleanups of the effects that ran or stopped, newest effect first. Then come the commands and failures, oldest effect first. `dispose` also goes newest first, and each effect's own list keeps its order. New children become the newest effects when their parent runs, in the order listed. So a child's cleanups come before its parent's, and its commands after.

If a command leads you to dispose of a scope, carry out those cleanups after the rest of the list, which may still hold the commands that they undo. Writes that you make along the way belong to the next batch.

### Failures

Reading a disposed value fails with `:disposed`, which a formula or an effect can catch. Writing to one, or adding to a disposed scope, fails with `Disposed`.

Reading a value that's in a cycle, or depends on one, fails with `:cycle` until a write breaks it. An effect can catch that, but a formula that catches it still fails. `find_cycle` walks all the way to the cycle at every call, so it's slow to call it for every failure along a long chain.

A flush reports an effect's failed run as `:failed`, with an `EffectError`. That run gives no commands, cleanups or children, but the effect's old cleanups are still handed back. It runs again when something that it read changes.

Another graph takes a handle for whichever of its own has the same number, so you may read, write or dispose of the wrong thing with no error. If it has no such handle, or the call makes no sense for it, the call fails as if the handle had been disposed. The graph's rules hold either way.

### Children

A child belongs to its parent's scope, and can have children itself. What it reads doesn't make its parent run. You still make and dispose of its signals and derived values.

When a parent runs again, its new list is matched with its last by key. If a key is repeated, its first is matched with its first, and so on. A matched child with an equal tag is kept as it is, with its age, wherever it has moved. Every other old child stops without running, along with all that's below it. Every other listed child starts, and runs in that same flush.

A run fails with `:inside_itself` if it lists a child whose tag equals its own, or that of an effect above it. It fails with `:too_deep` if it lists any child at level 1,000, where an effect that you add is at level 1. So in a tree of folders, give a folder the same tag wherever it appears, with no path, depth or NaN in it. Otherwise only the level stops it, and a folder that's inside itself twice will run a flush out of memory first.

Updating a child takes no longer for its having more siblings. Matching takes time in proportion to the two lists, counting all that their tags hold. Each listed tag is compared with its match's twice at most, and a new child's also with that of each effect above it.

### Skipping

A run is skipped just when all of these hold:

- It and its effect's previous run were both skippable, and neither failed. So a first run is never skipped, even in a child that starts afresh.
- The two gave equal commands, in the same order.
- The effect already owes each of this run's cleanups, as many times as the run gives it.

The flush then returns no cleanups and no commands for that effect, which goes on owing what it did. It still keeps its age, depends on what this run read, and has its children matched as usual.

If a row still flickers, see whether its cleanup holds something that changes, such as the exact price. A run whose commands or cleanups hold a NaN is never skipped. If your commands' own `equals` allows a tolerance, an effect can be skipped at every small step, however far the steps add up.

A skippable effect keeps a copy of its commands. When thousands of its cleanups are reordered or left out at once, that one run can take time in proportion to the square of their number. A run that repeats the one before takes time in proportion to what it gives.

### Changing back

A change is judged by `==`. When a value counts as unchanged, the older of the two equal values stands, and `get`, every formula and every effect see that one. So a difference that `==` ignores may be dropped, such as the sign of -0.0, or the order of a Map or a Set. The same goes for tags and commands. If the order matters, use a List.

The graph holds at most three *versions* of each signal or derived value, however many readers it has, and whether or not you flush:

1. Its latest.
2. The one that it had when it was last read.
3. The one that it had at the end of the last flush that left it up to date, or its first if no flush has.

If it's set or computed to a value that's equal to one of those, that version stands, and it's unchanged for whatever saw that version. Any other value is a change for every derived value that read it, even one that last saw an equal value.

A value is *read* when a `get`, a `find_cycle` or a live effect at a flush needs it, directly or through derived values, whether or not anything has to run. A new signal counts as read. A value is then *up to date* until a write or a `dispose` changes it or something that it depends on.

So a change back recomputes nothing if nothing read the value in between, even if there were flushes. If an effect was watching the value, and one batch leaves it as it found it, only what read it partway through is recomputed. An effect never runs for a change back that it didn't see.

### Large values

`get` returns a copy, so put a large value in a `Frozen`. When it's set or computed, it's compared once at most with each of its versions. Reading it compares nothing, so it can have any number of readers.

But it's compared again wherever they pass it on: in a derived value's result, in a child's tag, and in a skippable run's commands and cleanups. `==` may go through all of a `Frozen`, even when both sides are the same one. So if 100,000 rows' tags each hold a table of 100,000 floats, matching them compares billions of floats. Pass on just the part that's needed, or the table's handle, as here.

```stet
import you/signals { Graph, Reaction, Reader, Signal }

type Table = Frozen<List<F64>>
type Effect = sheet(Signal) | row(Signal, Size)
type Sheet = Graph<Table, (), Effect, Text>

fn evaluate(_formula: (), edit _reader: Reader<Table, ()>) -> Table { panic("nothing is derived") }

fn react(effect: Effect, edit reader: Reader<Table, ()>) -> Reaction<Text, Effect> {
  match effect {
    :sheet(table) => Reaction {
      children: List.filled_by(reader.get(table).size, at => ("{at}", Effect.row(table, at))),
    }
    // Every row runs when the table changes, but it's skipped if its cell hasn't.
    :row(table, at) => Reaction {
      commands: ["cell {at} is {reader.get(table)[at]}"],
      skip_if_unchanged: true,
    }
  }
}

fn main() {
  var graph = Sheet.with_children(evaluate, react), cells = List.filled(1000, 1.0)
  page = graph.scope()
  table = graph.signal(page, Frozen.of(cells))
  graph.effect(page, :sheet(table))
  Console.print("{graph.flush().size} rows")  // Prints "1000 rows".

  cells[999] = 2.0
  graph.set(table, Frozen.of(cells))
  for action in graph.flush() {
    if action is :command(command) { Console.print(command) }  // Prints "cell 999 is 2".
  }
}
```

A flush lets go of the older versions of each value that's up to date. So to free a large value that nothing reads, either dispose of it, or set its signal to a small one, read it and flush.

### Deep graphs

A chain of derived values can be any length. When 100 formulas are waiting on each other, a read fails with `Postponed`, and they're run again later. If a formula catches every failure, its fallback thus also runs when nothing is wrong. That result is thrown away, but a panic there is real.

That limit is `max_nesting`, the last argument of `new` and `with_children`. Lower it on a small stack. JavaScript and Wasm have small stacks, which a deeply recursive `evaluate` can overflow at the default.

`run_count` leaves out the runs that were postponed. Counting those too, a read that updates up to 4 million values calls no formula more than 5 times. A lower `max_nesting` allows more calls: for a million values, 14 at 10, and 1,414 at 1 or 2. In general it's k + 1, for the least k where (`max_nesting` + k choose k) exceeds the number of values.

A formula can build and read a graph of its own, which has its own `max_nesting`.

### In a server or a package

A graph can't be copied, so it can't be kept in `shared_state`.

In a server or a package, `stet check` warns that your `evaluate` may recurse forever. Answer it with an allow note, as demo/main.stet does.

### Time and memory

With a million nodes, bench/main.stet takes 0.2 to 0.8 µs for each derived value or effect that it updates, and about 500 bytes for each node. Time your own program with `stet build`. A development build, as `stet run` makes, is slow on long lists even before any node is removed. A first flush of 60,000 rows takes seconds there, and under 0.1 s in a built program.

A formula or an effect keeps one record for each handle that its last run read, however often it read it, and even if that value had already been disposed. Otherwise what you've stopped or disposed leaves nothing behind, beyond room for as much as the graph has had at once. To keep that so, a `dispose` now and then visits every node, but only after about as many reads have been recorded.
