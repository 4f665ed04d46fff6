// Lists that do nothing but give each name in a signal a row.
import signals { Graph, Reaction, Reader, Signal }

type Effect = list(Signal) | row(Text)
type Lists = Graph<List<Text>, (), Effect, Text>

fn evaluate(_formula: (), edit _reader: Reader<List<Text>, ()>) -> List<Text> {
  panic("nothing is derived")
}

fn react(effect: Effect, edit reader: Reader<List<Text>, ()>) -> Reaction<Text, Effect> {
  match effect {
    :list(names) => Reaction { children: reader.get(names).map(name => (name, Effect.row(name))) }
    :row(name) => Reaction { commands: ["show {name} 4"], cleanups: ["erase {name}"] }
  }
}

test "a row that moves to another list is erased before it's shown, whichever list is older" {
  var graph = Lists.with_children(evaluate, react)
  scope = graph.scope()
  from = graph.signal(scope, ["tea"])
  to = graph.signal(scope, [])
  for list in each([from, to], [to, from]) { graph.effect(scope, :list(list)) }
  expect graph.flush() == [:command("show tea 4")]

  graph.set_all([(from, []), (to, ["tea"])])
  expect graph.flush() == [:cleanup("erase tea"), :command("show tea 4")]
  expect graph.dispose(scope) == ["erase tea"]
}

test "a list that's disposed partway through a batch erases the rows that it had shown" {
  var graph = Lists.with_children(evaluate, react)
  scope = graph.scope()
  names = graph.signal(graph.scope(), ["tea", "cocoa"])
  graph.effect(scope, :list(names))
  expect graph.flush() == [:command("show tea 4"), :command("show cocoa 4")]

  graph.set(names, ["rice", "tea"])
  expect graph.dispose(scope) == ["erase cocoa", "erase tea"]
  expect graph.flush().is_empty()
}
