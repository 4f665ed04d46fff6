import signals { Graph, Reaction, ReadError, Reader, Signal, Source }

// A handle has to exist before a formula can name it, so a cycle takes a value that holds one.
type Cell = number(Int) | link(Source)
type Formula = follow(Signal) | follow_or(Signal, Source)
type Sheet = Graph<Cell, Formula, List<Source>, Cell>

fn evaluate(formula: Formula, edit reader: Reader<Cell, Formula>) -> Cell {
  match formula {
    :follow(input) => follow(input, edit reader)
    :follow_or(input, fallback) => follow(input, edit reader) catch _ {
      reader.get(fallback) catch _ { :number(-1) }
    }
  }
}

fn follow(input: Signal, edit reader: Reader<Cell, Formula>) -> Cell {
  match reader.get(input) {
    :number(n) => :number(n)
    :link(target) => reader.get(target)
  }
}

// Shows each source, with -1 for one that's in a cycle.
fn react(sources: List<Source>, edit reader: Reader<Cell, Formula>) -> Reaction<Cell> {
  Reaction { commands: sources.map(source => reader.get(source) catch :cycle(_) { :number(-1) }) }
}

test "a value that reads itself is a cycle" {
  var graph = Sheet.new(evaluate, react)
  scope = graph.scope()
  input = graph.signal(scope, :number(1))
  a = graph.derived(scope, :follow(input))
  graph.set(input, :link(a))
  expect graph.get(a) fails :cycle(asked) and asked == a
  expect graph.find_cycle(a) == [a]
  _ = graph.dispose(scope)
  expect graph.find_cycle(a).is_empty()
}

test "a cycle is reported, isn't recomputed, and ends when it's broken" {
  var graph = Sheet.new(evaluate, react)
  scope = graph.scope()
  a_input = graph.signal(scope, :number(1))
  a = graph.derived(scope, :follow(a_input))
  b = graph.derived(scope, :follow(graph.signal(scope, :link(a))))
  outside = graph.derived(scope, :follow(graph.signal(scope, :link(b))))
  expect graph.get(outside) == :number(1) and graph.find_cycle(outside).is_empty()

  graph.set(a_input, :link(b))
  expect graph.get(each(a, b, outside)) fails :cycle(_)
  expect graph.find_cycle(outside) == [b, a] and graph.find_cycle(a) == [a, b]
  expect [a, b, outside].all(source => graph.run_count(source) == 2)

  graph.set(a_input, :number(2))
  expect graph.get(each(a, b, outside)) == :number(2)
}

test "a formula can't hide a cycle, whichever value is read first" {
  var graph = Sheet.new(evaluate, react)
  scope = graph.scope()
  fallback = graph.derived(scope, :follow(graph.signal(scope, :number(0))))
  a_input = graph.signal(scope, :number(1))
  a = graph.derived(scope, :follow_or(a_input, fallback))
  b = graph.derived(scope, :follow_or(graph.signal(scope, :link(a)), fallback))
  graph.set(a_input, :link(b))
  for source in each([a, b], [b, a]) { expect graph.get(source) fails :cycle(_) }
  expect graph.run_count(fallback) == 0
}

test "an effect can catch a cycle, and hears when it's broken" {
  var graph = Sheet.new(evaluate, react)
  scope = graph.scope()
  input = graph.signal(scope, :number(1))
  a = graph.derived(scope, :follow(input))
  graph.set(input, :link(a))
  graph.effect(scope, [a, graph.signal(scope, :number(7)).source])
  expect graph.flush() == [:command(:number(-1)), :command(:number(7))]
  graph.set(input, :number(2))
  expect graph.flush() == [:command(:number(2)), :command(:number(7))]
}

// Builds a graph with a value that reads itself, and lets the failure of reading that pass.
fn read_own_cycle(_formula: (), edit _reader: Reader<Cell, ()>) -> Cell fails ReadError {
  var graph = Sheet.new(evaluate, react)
  scope = graph.scope()
  input = graph.signal(scope, :number(1)) catch _ { panic("the scope is open") }
  a = graph.derived(scope, :follow(input)) catch _ { panic("the scope is open") }
  graph.set(input, :link(a)) catch _ { panic("the signal is live") }
  graph.get(a)
}

fn no_reaction(_effect: (), edit _reader: Reader<Cell, ()>) -> Reaction<()> { Reaction {} }

test "a cycle in a formula's own graph fails the formula, but isn't in the outer graph" {
  var graph = Graph<Cell, (), (), ()>.new(read_own_cycle, no_reaction)
  outer = graph.derived(graph.scope(), ())
  for _ in 0..2 {
    expect graph.get(outer) fails :cycle(_)
    expect graph.find_cycle(outer).is_empty() and graph.run_count(outer) == 1
  }
}
