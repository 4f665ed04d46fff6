import signals { Disposed, EffectError, ReadError }
import ./arithmetic { new_graph }

test "a signal holds the last value that was written" {
  var graph = new_graph()
  count = graph.signal(graph.scope(), 1)
  expect graph.get(count) == 1
  graph.set(count, 2)
  expect graph.get(count.source) == 2
  graph.set_all([(count, 3), (count, 4)])
  expect graph.get(count) == 4
}

test "a disposed signal isn't mistaken for the one that takes its place" {
  var graph = new_graph()
  scope = graph.scope()
  gone = graph.signal(graph.child_scope(scope), 1)
  _ = graph.dispose(scope)
  kept = graph.signal(graph.scope(), 2)

  expect graph.get(gone) fails :disposed(_)
  expect graph.set(gone, 3) fails Disposed {}
  expect graph.set_all([(kept, 4), (gone, 5)]) fails Disposed {}
  expect graph.get(kept) == 2
}

test "nothing can be added to a disposed scope" {
  var graph = new_graph()
  scope = graph.scope()
  _ = graph.dispose(scope)
  expect not graph.is_open(scope)
  expect graph.signal(scope, 1) fails Disposed {}
  expect graph.child_scope(scope) fails Disposed {}
}

test "a signal's run count is 0 until it's disposed" {
  var graph = new_graph()
  scope = graph.scope()
  count = graph.signal(scope, 1)
  expect graph.set_all([]) succeeds
  expect graph.run_count(count.source) == 0
  _ = graph.dispose(scope)
  expect graph.run_count(count.source) is none
  expect graph.derived(scope, :sum([count.source])) fails Disposed {}
}

test "each failure explains itself" {
  var graph = new_graph()
  source = graph.signal(graph.scope(), 1).source
  expect "{ReadError.cycle(source)}" == "a derived value depends on itself"
  expect "{EffectError.cycle(source)}" == "a derived value depends on itself"
  expect "{EffectError.inside_itself}" == "an effect would be nested inside itself"
  expect "{EffectError.too_deep}" == "effects would be nested too deeply"
  expect "{Disposed {}}" == "its scope has been disposed"
}
