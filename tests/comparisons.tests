// Comparing a large value takes as long as the value is large, so these tests count comparisons.
import signals { Graph, Reaction, Reader, Source }
import sim

// Stands for a large value. An `equals` can't keep a count, so this one asks the heap for far more
// than all else here does, and the tests count that.
type Table { edition: Int }

const bytes_per_comparison = 1 << 20

Table is Equal {
  fn equals(self, other: Table) -> Bool {
    var scratch = List<u8>()
    scratch.reserve(bytes_per_comparison)
    @edition == other.edition
  }
}

fn comparisons<E>(work: fn() fails E) -> Int fails E {
  sim.bytes_allocated(work) / bytes_per_comparison
}

type Value = table(Table) | cell(Int)
type Formula = same_as(Source) | cell_of(Source)
type Sheet = Graph<Value, Formula, Source, Int>

fn edition(number: Int) -> Value { :table(Table { edition: number }) }

fn cell_of(source: Source, edit reader: Reader<Value, Formula>) -> Int {
  match reader.get(source) {
    :table(found) => found.edition
    :cell(number) => number
  }
}

fn evaluate(formula: Formula, edit reader: Reader<Value, Formula>) -> Value {
  match formula {
    :same_as(source) => reader.get(source)
    :cell_of(source) => :cell(cell_of(source, edit reader))
  }
}

fn react(source: Source, edit reader: Reader<Value, Formula>) -> Reaction<Int> {
  Reaction { commands: [cell_of(source, edit reader)] }
}

test "an edit to a table isn't compared again for each row that reads it" {
  var graph = Sheet.new(evaluate, react)
  scope = graph.scope()
  prices = graph.signal(scope, edition(0))
  for _ in 0..100 {
    graph.effect(scope, graph.derived(scope, :cell_of(prices.source)))
  }

  _ = graph.flush()

  expect comparisons(() => graph.set(prices, edition(1))) == 1
  expect comparisons(() => { expect graph.flush() == List.filled(100, :command(1)) }) <= 1
}

// With so few editions, a table often changes back. Groups of rows that are read at different times
// come to have seen different editions.
type Few = Int where 0 <= it <= 2
type Step = write(Few) | read_groups(Few, Few) | watch(Few) | flush

// Takes the steps with `size` rows in each group, and returns how many comparisons each one made.
fn comparisons_by_step(steps: [Step], size: Size) -> List<Int> {
  var graph = Sheet.new(evaluate, react)
  scope = graph.scope()
  prices = graph.signal(scope, edition(0))
  tables = [prices.source, prices.source, graph.derived(scope, :same_as(prices.source))]
  groups = tables.map(each => List.filled_by(size, _ => graph.derived(scope, :cell_of(each))))
  var latest = 0
  steps.map(step => comparisons(() => {
    match step {
      :write(number) => {
        graph.set(prices, edition(number))
        latest = number
      }
      :read_groups(first, second) => for at in 0..size {
        expect graph.get(groups[first][at]) == :cell(latest)
        expect graph.get(groups[second][at]) == :cell(latest)
      }
      :watch(group) => for _ in 0..size { graph.effect(scope, tables[group]) }
      :flush => expect graph.flush().all(action => action == :command(latest))
    }
  }))
}

type Steps = List<Step> where it.size <= 60

test "a value is compared no more often for having more readers" (steps: Steps) {
  expect comparisons_by_step(steps, 4) == comparisons_by_step(steps, 1)
}

// No step both sets the signal's table and computes the derived one.
test "a new value is compared once at most with each of three versions" (steps: Steps) {
  expect comparisons_by_step(steps, 4).all(count => count <= 3)
}

// A table that's passed on is compared as part of whatever holds it.

test "each derived value that passes a table on compares it for itself" {
  var graph = Sheet.new(evaluate, react)
  scope = graph.scope()
  prices = graph.signal(scope, edition(0))
  for _ in 0..100 {
    graph.effect(scope, graph.derived(scope, :same_as(prices.source)))
  }

  _ = graph.flush()

  graph.set(prices, edition(1))
  expect comparisons(() => { expect graph.flush() == List.filled(100, :command(1)) }) == 100
}

// A list reads a tick, and its rows' tags hold either its table or the table's handle.
type Part = list(Source, Source, Bool) | holding(Value) | reading(Source)

fn list_rows(part: Part, edit reader: Reader<Value, Formula>) -> Reaction<Int, Part> {
  match part {
    :list(prices, tick, passes_table) => {
      _ = reader.get(tick)
      row: Part = if passes_table { :holding(reader.get(prices)) } else { :reading(prices) }
      Reaction { children: List.filled_by(100, at => ("{at}", row)) }
    }
    :holding(_) => Reaction {}
    :reading(prices) => Reaction { commands: [cell_of(prices, edit reader)] }
  }
}

test "matching compares a table twice for each tag that holds it, and never for its handle" {
  passes_table = each(true, false)
  var graph = Graph<Value, Formula, Part, Int>.with_children(evaluate, list_rows)
  scope = graph.scope()
  prices = graph.signal(scope, edition(0))
  tick = graph.signal(scope, :cell(0))
  graph.effect(scope, :list(prices.source, tick.source, passes_table))
  _ = graph.flush()

  if each(true, false) { graph.set(tick, :cell(1)) } else { graph.set(prices, edition(1)) }
  expect comparisons(() => { _ = graph.flush() }) == if passes_table { 200 } else { 0 }
}

// A skippable effect whose cleanups are the editions that a signal lists. The signal also holds a
// tick.
type Feeds = (Int, List<Int>)

fn no_formula(_formula: (), edit _reader: Reader<Feeds, ()>) -> Feeds {
  panic("nothing is derived")
}

fn open_feeds(feeds: Source, edit reader: Reader<Feeds, ()>) -> Reaction<Table> {
  cleanups = reader.get(feeds).1.map(number => Table { edition: number })
  Reaction { cleanups, skip_if_unchanged: true }
}

type Change = keep_first(u8) | drop_first | drop_some | reverse | swap_two | add_one | restore
type Changes = List<Change> where it.size <= 8

fn changed(feeds: [Int], change: Change, first: [Int]) -> List<Int> {
  var next = copy feeds
  match change {
    :keep_first(count) => next.truncate(count)
    :drop_first => if not next.is_empty() { _ = next.remove(0) }
    :drop_some => next.retain(_ => Sim.below(3) != 0)
    :reverse => next.reverse()
    :swap_two => if not next.is_empty() { next.swap(Sim.below(next.size), Sim.below(next.size)) }
    :add_one => next.push(Sim.below(40))
    :restore => next = first
  }

  next
}

test "a run that repeats the last compares each of its cleanups twice at most" (changes: Changes) {
  var graph = Graph<Feeds, (), Source, Table>.new(no_formula, open_feeds)
  first = List.filled_by(30, at => at % 25)
  var feeds = copy first
  scope = graph.scope()
  signal = graph.signal(scope, (0, feeds))
  graph.effect(scope, signal.source)
  _ = graph.flush()
  for change in changes {
    feeds = changed(feeds, change, first)
    for tick in 1..=3 {
      graph.set(signal, (tick, feeds))
      count = comparisons(() => { expect graph.flush().is_empty() or tick == 1 })
      if tick > 1 { expect count <= 2 * feeds.size }
    }
  }
}
