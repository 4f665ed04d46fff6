// Formulas that can tell equal values apart, by the order of a Set or the sign of a zero.
import signals { Graph, Reaction, ReadError, Reader, Source }
import sim
import ./low_nesting { LowNesting }

type Cell = number(F64) | link(Source) | group(Set<Source>)
type Formula = follow(Source) | any_of(Source) | sign(Source)
type Sheet = Graph<Cell, Formula, Formula, Cell>

fn compute<E>(formula: Formula, get: fn(Source) -> Cell fails E) -> Cell fails E {
  match formula {
    :follow(pointer) => {
      cell = get(pointer)
      if cell is :link(target) { get(target) } else { cell }
    }
    :any_of(group) => {
      :group(members) = get(group) else return :number(0.0)
      for member in members {
        if get(member) != :number(0.0) { return :number(1.0) }
      }

      :number(0.0)
    }
    :sign(number) => :number(if has_minus(get(number)) { -1.0 } else { 1.0 })
  }
}

fn has_minus(cell: Cell) -> Bool { cell is :number(n) and (n.bits() >> 63) == 1 }

fn evaluate(formula: Formula, edit reader: Reader<Cell, Formula>) -> Cell {
  compute(formula, source => reader.get(source))
}

fn react(formula: Formula, edit reader: Reader<Cell, Formula>) -> Reaction<Cell> {
  Reaction { commands: [evaluate(formula, edit reader)] }
}

test "a Set that changes back keeps its first order, so a cycle in it is real" {
  var graph = Sheet.new(evaluate, react)
  scope = graph.scope()
  one = graph.signal(scope, :number(1.0)).source
  pointer = graph.signal(scope, :number(0.0))
  a = graph.derived(scope, :follow(pointer.source))
  group = graph.signal(scope, :group(Set.of([a, one])))
  f = graph.derived(scope, :any_of(group.source))
  expect graph.get(f) == :number(1.0)

  graph.set(group, :group(Set.of([one])))
  graph.set(group, :group(Set.of([one, a])))
  graph.set(pointer, :link(f))
  for source in each([f, a], [a, f]) { expect graph.get(source) fails :cycle(_) }
  expect graph.get(group) is :group(members) and members.keys() == [a, one]
  expect graph.find_cycle(a) == [a, f]

  graph.set(pointer, :number(0.0))
  expect graph.get(f) == :number(1.0) and graph.get(a) == :number(0.0)
  expect graph.find_cycle(a).is_empty()
}

test "a zero that changes back keeps its sign, for old readers and new ones" {
  var graph = Sheet.new(evaluate, react)
  scope = graph.scope()
  x = graph.signal(scope, :number(0.0))
  p = graph.derived(scope, :sign(x.source))
  expect graph.get(p) == :number(1.0)

  graph.set(x, :number(5.0))
  graph.set(x, :number(-0.0))
  q = graph.derived(scope, :sign(x.source))
  expect graph.get(x) == :number(0.0) and not has_minus(graph.get(x))
  expect graph.get(p) == :number(1.0) and graph.get(q) == :number(1.0)
}

// What a formula comes to on the values that `get` shows: a value, or an input that's circular.
type Redone = value(Cell) | stopped_at(Source)

fn redo(edit graph: Sheet, formula: Formula) -> Redone {
  Redone.value(compute(formula, input => graph.get(input))) catch :cycle(input) {
    :stopped_at(input)
  }
}

// Checks a derived value against its formula, and any cycle against its members' formulas.
fn expect_to_agree(edit graph: Sheet, formulas: Map<Source, Formula>, source: Source) {
  shown = some(graph.get(source)) catch :cycle(_) { none }
  cycle = graph.find_cycle(source)
  match redo(edit graph, formulas[source]) {
    :value(cell) => expect shown == cell and cycle.is_empty()
    :stopped_at(_) => expect shown is none and not cycle.is_empty()
  }

  for at, member in cycle {
    expect redo(edit graph, formulas[member]) == :stopped_at(cycle[(at + 1) % cycle.size])
  }
}

fn some_cell(sources: [Source]) -> Cell {
  match Sim.below(3) {
    0 => :number(sim.one_of([0.0, 1.0]))
    1 => :link(sim.one_of(sources))
    else => :group(Set.of(List.filled_by(3, _ => sim.one_of(sources))))
  }
}

fn some_formula(sources: [Source]) -> Formula {
  input = sim.one_of(sources)
  sim.one_of([Formula.follow(input), :any_of(input), :sign(input)])
}

// Returns an equal value, which a formula can tell from this one if any can be.
fn lookalike(cell: Cell) -> Cell {
  match cell {
    :number(n) if n == 0.0 => :number(-n)
    :group(members) => :group(Set.of(members.keys().reversed()))
    else => cell
  }
}

test "every value, cycle and effect agrees with what get shows" (max_nesting: LowNesting) {
  var graph = Sheet.new(evaluate, react, max_nesting)
  scope = graph.scope()
  inputs = List.filled_by(3, _ => graph.signal(scope, :number(0.0)))
  var sources = inputs.map(input => input.source), formulas = Map<Source, Formula>()
  for _ in 0..8 {
    formula = some_formula(sources)
    source = graph.derived(scope, formula)
    formulas[source] = formula
    sources.push(source)
  }

  watched = some_formula(sources)
  graph.effect(scope, watched)
  var last_actions = graph.flush()

  // With so few values, a signal often changes back.
  cells = [Cell.number(0.0), some_cell(sources), some_cell(sources), some_cell(sources)]
  for _ in 0..80 {
    match Sim.below(8) {
      0..=1 => graph.set(sim.one_of(inputs), sim.one_of(cells))
      2..=3 => graph.set(sim.one_of(inputs), lookalike(sim.one_of(cells)))
      4..=6 => expect_to_agree(edit graph, formulas, sim.one_of(formulas.keys()))
      else => {
        actions = graph.flush()
        if not actions.is_empty() { last_actions = actions }
        match redo(edit graph, watched) {
          :value(cell) => expect last_actions == [:command(cell)]
          :stopped_at(input) => expect last_actions == [:failed(watched, :cycle(input))]
        }
      }
    }
  }
}
