import signals { Scope, Source }
import ./arithmetic { Numbers, new_graph }

const links = 100_000

// Each link adds `step` to the one before, and reads it first, so that a change nests them all.
fn chain(edit graph: Numbers, scope: Scope, start: Source, step: Source, length: Size) -> Source {
  var last = start
  for _ in 0..length { last = graph.derived(scope, :sum([step, last])) }
  last
}

test "a chain can be far deeper than the native stack" {
  var graph = new_graph()
  scope = graph.scope()
  start = graph.signal(scope, 0)
  step = graph.signal(scope, 1)
  last = chain(edit graph, scope, start.source, step.source, links)
  expect graph.get(last) == links
  graph.set(start, 5)
  expect graph.get(last) == links + 5
  graph.set(step, 2)
  expect graph.get(last) == 2 * links + 5
  expect graph.run_count(last) == 3
}

test "a formula that catches every failure still gets the right value, at any limit" {
  var graph = new_graph(each(1, 100, 200))
  scope = graph.scope()
  var last = graph.signal(scope, 7).source
  for _ in 0..2500 { last = graph.derived(scope, :or_zero(last)) }
  expect graph.get(last) == 7
}

test "a wide sum of deep values can be at any depth" {
  var graph = new_graph()
  scope = graph.scope()
  one = graph.signal(scope, 1).source
  terms = List.filled_by(20, _ => chain(edit graph, scope, one, one, 150))
  above = each(0, 49, 50, 99, 100, 250)
  total = chain(edit graph, scope, graph.derived(scope, :sum(terms)), one, above)
  expect graph.get(total) == 20 * 151 + above
}
