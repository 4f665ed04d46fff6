// Formulas that can tell equal values apart, by the order of a Set or the sign of a zero.
import signals { Graph, Reaction, Reader, Source }

type Cell = number(F64) | link(Source) | group(Set<Source>)
type Formula = follow(Source) | any_of(Source) | sign(Source)
type Sheet = Graph<Cell, Formula, Formula, Cell>

fn compute<E>(formula: Formula, get: fn(Source) -> Cell fails E) -> Cell fails E {
  match formula {
    :follow(pointer) => {
      cell = get(pointer)
      if cell is :link(target) { get(target) } else { cell }
    }
    :any_of(group) => {
      :group(members) = get(group) else return :number(0.0)
      for member in members {
        if get(member) != :number(0.0) { return :number(1.0) }
      }

      :number(0.0)
    }
    :sign(number) => :number(if has_minus(get(number)) { -1.0 } else { 1.0 })
  }
}

fn has_minus(cell: Cell) -> Bool { cell is :number(n) and (n.bits() >> 63) == 1 }

fn evaluate(formula: Formula, edit reader: Reader<Cell, Formula>) -> Cell {
  compute(formula, source => reader.get(source))
}

fn react(formula: Formula, edit reader: Reader<Cell, Formula>) -> Reaction<Cell> {
  Reaction { commands: [evaluate(formula, edit reader)] }
}

test "a Set that changes back keeps its first order, so a cycle in it is real" {
  var graph = Sheet.new(evaluate, react)
  scope = graph.scope()
  one = graph.signal(scope, :number(1.0)).source
  pointer = graph.signal(scope, :number(0.0))
  a = graph.derived(scope, :follow(pointer.source))
  group = graph.signal(scope, :group(Set.of([a, one])))
  f = graph.derived(scope, :any_of(group.source))
  expect graph.get(f) == :number(1.0)

  graph.set(group, :group(Set.of([one])))
  graph.set(group, :group(Set.of([one, a])))
  graph.set(pointer, :link(f))
  for source in each([f, a], [a, f]) { expect graph.get(source) fails :cycle(_) }
  expect graph.get(group) is :group(members) and members.keys() == [a, one]
  expect graph.find_cycle(a) == [a, f]

  graph.set(pointer, :number(0.0))
  expect graph.get(f) == :number(1.0) and graph.get(a) == :number(0.0)
  expect graph.find_cycle(a).is_empty()
}

test "a zero that changes back keeps its sign, for old readers and new ones" {
  var graph = Sheet.new(evaluate, react)
  scope = graph.scope()
  x = graph.signal(scope, :number(0.0))
  p = graph.derived(scope, :sign(x.source))
  expect graph.get(p) == :number(1.0)

  graph.set(x, :number(5.0))
  graph.set(x, :number(-0.0))
  q = graph.derived(scope, :sign(x.source))
  expect graph.get(x) == :number(0.0) and not has_minus(graph.get(x))
  expect graph.get(p) == :number(1.0) and graph.get(q) == :number(1.0)
}
