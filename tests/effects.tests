import signals { Disposed, Graph, Reaction, Reader, Signal }
import ./arithmetic { Show, new_graph }

test "an effect sees a batch whole, and runs once for it" {
  var graph = new_graph()
  scope = graph.scope()
  a = graph.signal(scope, 1)
  b = graph.signal(scope, 9)
  total = graph.derived(scope, :sum([a.source, b.source]))
  graph.effect(scope, Show { name: "all", sources: [a.source, total, b.source] })
  expect graph.flush() == [:command("show all [1, 10, 9]")]

  graph.set(a, 2)
  expect graph.get(total) == 11
  graph.set(b, 8)
  expect graph.flush() == [:cleanup("hide all [1, 10, 9]"), :command("show all [2, 10, 8]")]
  expect graph.flush().is_empty()
}

test "an effect doesn't run for a batch that leaves its inputs as they were" {
  var graph = new_graph()
  scope = graph.scope()
  a = graph.signal(scope, 1)
  graph.effect(scope, Show { name: "odd", sources: [graph.derived(scope, :parity(a.source))] })
  _ = graph.flush()
  graph.set(a, 3)
  expect graph.flush().is_empty()
  graph.set(a, 4)
  expect graph.flush() == [:cleanup("hide odd [1]"), :command("show odd [0]")]
}

test "cleanups come first, newest effect first, and then commands, oldest first" {
  var graph = new_graph()
  scope = graph.scope()
  a = graph.signal(scope, 1)
  b = graph.signal(scope, 2)
  graph.effect(scope, Show { name: "a", sources: [a.source] })
  graph.effect(scope, Show { name: "b", sources: [b.source] })
  _ = graph.flush()
  graph.set_all([(b, 1), (a, 2)])
  expect graph.flush() == [
    :cleanup("hide b [2]"),
    :cleanup("hide a [1]"),
    :command("show a [2]"),
    :command("show b [1]"),
  ]
}

test "disposing stops effects and hands back each cleanup once" {
  var graph = new_graph()
  a = graph.signal(graph.scope(), 1)
  page = graph.scope()
  form = graph.child_scope(page)
  double = graph.derived(graph.scope(), :sum([a.source, a.source]))
  graph.effect(page, Show { name: "title", sources: [double] })
  graph.effect(form, Show { name: "field", sources: [a.source] })
  graph.effect(page, Show { name: "footer", sources: [] })
  _ = graph.flush()
  graph.effect(form, Show { name: "never run", sources: [] })
  graph.set(a, 2)

  expect graph.dispose(page) == ["hide footer []", "hide field [1]", "hide title [2]"]
  expect graph.dispose(each(page, form)).is_empty()
  expect graph.flush().is_empty() and graph.run_count(double) == 1
  expect graph.effect(form, Show { name: "late", sources: [] }) fails Disposed {}
}

test "an effect that fails is reported, is cleaned up after, and can recover" {
  var graph = new_graph()
  scope = graph.scope()
  row = graph.scope()
  flag = graph.signal(scope, 1)
  a = graph.signal(row, 5)
  chosen = graph.derived(scope, :choose(flag.source, a.source, flag.source))
  show = Show { name: "it", sources: [chosen] }
  graph.effect(scope, show)
  _ = graph.flush()

  expect graph.dispose(row).is_empty()
  expect graph.flush() == [:cleanup("hide it [5]"), :failed(show, :disposed(a.source))]
  expect graph.flush().is_empty()
  graph.set(flag, 0)
  expect graph.flush() == [:command("show it [0]")]
}

fn no_formula(_formula: (), edit _reader: Reader<F64, ()>) -> F64 { panic("nothing is derived") }

fn show_x(x: Signal, edit reader: Reader<F64, ()>) -> Reaction<Text> {
  Reaction { commands: ["show x {reader.get(x)}"], cleanups: ["erase x"] }
}

test "an effect that read a NaN runs again only when one is written" {
  var graph = Graph<F64, (), Signal, Text>.new(no_formula, show_x)
  scope = graph.scope()
  x = graph.signal(scope, 0.0 / 0.0)
  graph.effect(scope, x)
  expect graph.flush() == [:command("show x NaN")]
  expect graph.flush().is_empty()
  graph.set(x, 0.0 / 0.0)
  expect graph.flush() == [:cleanup("erase x"), :command("show x NaN")]
}
