// How often a large value is compared as a parent's children are matched.
import signals { Graph, Reaction, Reader, Signal }
import ./comparisons { Table, comparisons }

type Value = table(Table) | tick(Int)

// A list reads a tick, and its rows' tags hold either its table or the table's handle.
type Part = list(Signal, Signal, Bool) | holding(Value) | reading(Signal)

fn edition(number: Int) -> Value { :table(Table.new(number)) }

fn no_formula(_formula: (), edit _reader: Reader<Value, ()>) -> Value {
  panic("nothing is derived")
}

fn list_rows(part: Part, edit reader: Reader<Value, ()>) -> Reaction<Value, Part> {
  match part {
    :list(prices, tick, passes_table) => {
      _ = reader.get(tick)
      row: Part = if passes_table { :holding(reader.get(prices)) } else { :reading(prices) }
      Reaction { children: List.filled_by(100, at => ("{at}", row)) }
    }
    :holding(_) => Reaction {}
    :reading(prices) => Reaction { commands: [reader.get(prices)] }
  }
}

test "matching compares a table twice for each tag that holds it, and never for its handle" {
  passes_table = each(true, false)
  var graph = Graph<Value, (), Part, Value>.with_children(no_formula, list_rows)
  scope = graph.scope()
  prices = graph.signal(scope, edition(0))
  tick = graph.signal(scope, :tick(0))
  graph.effect(scope, :list(prices, tick, passes_table))
  _ = graph.flush()

  if each(true, false) { graph.set(tick, :tick(1)) } else { graph.set(prices, edition(1)) }
  expect comparisons(() => { _ = graph.flush() }) == if passes_table { 200 } else { 0 }
}
