// How often a large value is compared as it's set, read and passed on.
import signals { Graph, Reaction, Reader, Source }
import ./comparisons { Table, comparisons }

type Value = table(Table) | cell(Int)
type Formula = same_as(Source) | cell_of(Source)
type Sheet = Graph<Value, Formula, Source, Int>

fn edition(number: Int) -> Value { :table(Table.new(number)) }

fn cell_of(source: Source, edit reader: Reader<Value, Formula>) -> Int {
  match reader.get(source) {
    :table(found) => found.number()
    :cell(number) => number
  }
}

fn evaluate(formula: Formula, edit reader: Reader<Value, Formula>) -> Value {
  match formula {
    :same_as(source) => reader.get(source)
    :cell_of(source) => :cell(cell_of(source, edit reader))
  }
}

fn react(source: Source, edit reader: Reader<Value, Formula>) -> Reaction<Int> {
  Reaction { commands: [cell_of(source, edit reader)] }
}

test "an edit to a table isn't compared again for each row that reads it" {
  var graph = Sheet.new(evaluate, react)
  scope = graph.scope()
  prices = graph.signal(scope, edition(0))
  for _ in 0..100 {
    graph.effect(scope, graph.derived(scope, :cell_of(prices.source)))
  }

  _ = graph.flush()

  expect comparisons(() => graph.set(prices, edition(1))) == 1
  expect comparisons(() => { expect graph.flush() == List.filled(100, :command(1)) }) <= 1
}

// With so few editions, a table often changes back. Groups of rows that are read at different times
// come to have seen different editions.
type Few = Int where 0 <= it <= 2
type Step = write(Few) | read_groups(Few, Few) | watch(Few) | flush

// Takes the steps with `size` rows in each group, and returns how many comparisons each one made.
fn comparisons_by_step(steps: [Step], size: Size) -> List<Int> {
  var graph = Sheet.new(evaluate, react)
  scope = graph.scope()
  prices = graph.signal(scope, edition(0))
  tables = [prices.source, prices.source, graph.derived(scope, :same_as(prices.source))]
  groups = tables.map(each => List.filled_by(size, _ => graph.derived(scope, :cell_of(each))))
  var latest = 0
  steps.map(step => comparisons(() => {
    match step {
      :write(number) => {
        graph.set(prices, edition(number))
        latest = number
      }
      :read_groups(first, second) => for at in 0..size {
        expect graph.get(groups[first][at]) == :cell(latest)
        expect graph.get(groups[second][at]) == :cell(latest)
      }
      :watch(group) => for _ in 0..size { graph.effect(scope, tables[group]) }
      :flush => expect graph.flush().all(action => action == :command(latest))
    }
  }))
}

type Steps = List<Step> where it.size <= 60

test "a value is compared no more often for having more readers" (steps: Steps) {
  expect comparisons_by_step(steps, 4) == comparisons_by_step(steps, 1)
}

// No step both sets the signal's table and computes the derived one.
test "a new value is compared once at most with each of three versions" (steps: Steps) {
  expect comparisons_by_step(steps, 4).all(count => count <= 3)
}

// A table that's passed on is compared as part of whatever holds it.

test "each derived value that passes a table on compares it for itself" {
  var graph = Sheet.new(evaluate, react)
  scope = graph.scope()
  prices = graph.signal(scope, edition(0))
  for _ in 0..100 {
    graph.effect(scope, graph.derived(scope, :same_as(prices.source)))
  }

  _ = graph.flush()

  graph.set(prices, edition(1))
  expect comparisons(() => { expect graph.flush() == List.filled(100, :command(1)) }) == 100
}
