import signals { Disposed, Graph }

test "a signal holds the last value that was written" {
  var graph = Graph<Text>.new()
  name = graph.signal(graph.scope(), "Ann")
  expect graph.get(name) == "Ann"
  graph.set(name, "Bo")
  expect graph.get(name.source) == "Bo"
  graph.set_all([(name, "Cy"), (name, "Di")])
  expect graph.get(name) == "Di"
}

test "a disposed signal isn't mistaken for the one that takes its place" {
  var graph = Graph<Int>.new()
  scope = graph.scope()
  gone = graph.signal(graph.child_scope(scope), 1)
  graph.dispose(scope)
  kept = graph.signal(graph.scope(), 2)

  expect graph.get(gone) fails :disposed(_)
  expect graph.set(gone, 3) fails Disposed {}
  expect graph.set_all([(kept, 4), (gone, 5)]) fails Disposed {}
  expect graph.get(kept) == 2
}

test "nothing can be added to a disposed scope" {
  var graph = Graph<Int>.new()
  scope = graph.scope()
  graph.dispose(scope)
  expect not graph.is_open(scope)
  expect graph.signal(scope, 1) fails Disposed {}
  expect graph.child_scope(scope) fails Disposed {}
}
