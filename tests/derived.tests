import signals { Graph, Reaction, ReadError, Reader, Source }
import ./arithmetic { new_graph }

test "a derived value is computed only when it's read" {
  var graph = new_graph()
  scope = graph.scope()
  a = graph.signal(scope, 1)
  double = graph.derived(scope, :sum([a.source, a.source]))
  graph.set(a, 2)
  expect graph.run_count(double) == 0
  expect graph.get(double) == 4 and graph.get(double) == 4
  for n in 3..=9 { graph.set(a, n) }
  expect graph.run_count(double) == 1
  expect graph.get(double) == 18 and graph.run_count(double) == 2
}

test "each corner of a diamond is computed once for a write" {
  var graph = new_graph()
  scope = graph.scope()
  top = graph.signal(scope, 1)
  left = graph.derived(scope, :sum([top.source]))
  right = graph.derived(scope, :sum([top.source, left]))
  bottom = graph.derived(scope, :sum([right, left]))
  expect graph.get(bottom) == 3
  graph.set(top, 10)
  expect graph.get(bottom) == 30
  expect [left, right, bottom].all(corner => graph.run_count(corner) == 2)
}

test "a change stops at a value that comes out the same" {
  var graph = new_graph()
  scope = graph.scope()
  a = graph.signal(scope, 1)
  parity = graph.derived(scope, :parity(a.source))
  label = graph.derived(scope, :sum([parity]))
  expect graph.get(label) == 1
  graph.set(a, 3)
  expect graph.get(label) == 1 and graph.run_count(label) == 1
  graph.set(a, 4)
  expect graph.get(label) == 0
}

test "a value that changes and changes back isn't a change" {
  var graph = new_graph()
  scope = graph.scope()
  a = graph.signal(scope, 1)
  same = graph.derived(scope, :sum([a.source]))
  expect graph.get(same) == 1
  graph.set(a, 2)
  graph.set(a, 1)
  expect graph.get(same) == 1 and graph.run_count(same) == 1
}

test "a branch that's no longer taken isn't computed or followed" {
  var graph = new_graph()
  scope = graph.scope()
  flag = graph.signal(scope, 1)
  a = graph.signal(scope, 10)
  b = graph.signal(scope, 20)
  branch = graph.derived(scope, :sum([a.source]))
  chosen = graph.derived(scope, :choose(flag.source, branch, b.source))
  expect graph.get(chosen) == 10
  graph.set_all([(a, 11), (flag, 0)])
  expect graph.get(chosen) == 20
  graph.set(a, 12)
  expect graph.get(chosen) == 20
  expect graph.run_count(branch) == 1 and graph.run_count(chosen) == 2
}

test "reading a disposed value fails, and a formula can catch that" {
  var graph = new_graph()
  scope = graph.scope()
  row = graph.scope()
  a = graph.signal(row, 5)
  strict = graph.derived(scope, :sum([a.source]))
  lenient = graph.derived(scope, :or_zero(strict))
  expect graph.get(lenient) == 5
  _ = graph.dispose(row)
  expect graph.get(strict) fails :disposed(gone) and gone == a.source
  expect graph.get(lenient) == 0
}

fn add_floats(terms: List<Source>, edit reader: Reader<F64, List<Source>>) -> F64 {
  terms.sum(term => reader.get(term))
}

fn no_reaction(_effect: (), edit _reader: Reader<F64, List<Source>>) -> Reaction<()> { Reaction {} }

test "a NaN that nobody has written to isn't a change" {
  var graph = Graph<F64, List<Source>, (), ()>.new(add_floats, no_reaction)
  scope = graph.scope()
  nan = graph.signal(scope, 0.0 / 0.0)
  a = graph.signal(scope, 1.0)
  total = graph.derived(scope, [nan.source, a.source])
  expect graph.get(total).is_nan()
  graph.set_all([(a, 2.0), (a, 1.0)])
  expect graph.get(total).is_nan() and graph.run_count(total) == 1
}

fn add_live(terms: List<Source>, edit reader: Reader<F64, List<Source>>) -> F64 {
  terms.sum(term => reader.get(term) catch ReadError.disposed(_) { 0.0 })
}

test "an unwatched total still follows the terms that come after a disposed one" {
  var graph = Graph<F64, List<Source>, (), ()>.new(add_live, no_reaction)
  scope = graph.scope()
  b_scope = graph.scope()
  a = graph.signal(scope, 1.0)
  b = graph.signal(b_scope, 2.0)
  c = graph.signal(scope, 3.0)
  total = graph.derived(scope, [a.source, b.source, c.source])
  expect graph.get(total) == 6.0

  _ = graph.dispose(b_scope)
  graph.set(c, 10.0)
  expect graph.get(total) == 11.0 and graph.run_count(total) == 2
  graph.set(c, 20.0)
  expect graph.get(total) == 21.0 and graph.run_count(total) == 3
}
