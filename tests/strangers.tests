// A handle from another graph means whatever has the same number in this one. Two graphs number
// their nodes alike, so these tests can choose what that is.
import signals { Disposed, Signal }
import ./arithmetic { Show, new_graph }

// Returns the handle of another graph's second node.
fn stranger() -> Signal {
  var other = new_graph()
  scope = other.scope()
  _ = other.signal(scope, 0)
  other.signal(scope, 0)
}

test "another graph's signal can't overwrite a derived value" {
  var graph = new_graph()
  scope = graph.scope()
  input = graph.signal(scope, 10)
  same = graph.derived(scope, :sum([input.source]))
  expect same == stranger().source and graph.get(same) == 10

  expect graph.set(stranger(), 999) fails Disposed {}
  expect graph.set_all([(input, 11), (stranger(), 999)]) fails Disposed {}
  expect graph.get(same) == 10
}

test "another graph's handle can't read or write an effect" {
  var graph = new_graph()
  scope = graph.scope()
  input = graph.signal(scope, 10)
  graph.effect(scope, Show { name: "it", sources: [input.source] })
  lenient = graph.derived(scope, :or_zero(stranger().source))

  for has_run in [false, true] {
    expect graph.get(stranger()) fails :disposed(_)
    expect graph.get(lenient) == 0
    expect graph.set(stranger(), 999) fails Disposed {}
    expect graph.find_cycle(stranger().source).is_empty()
    expect graph.run_count(stranger().source) is none
    expect graph.flush() == if has_run { [] } else { [:command("show it [10]")] }
  }
}

test "what read another graph's handle hears when it comes to mean something" {
  var graph = new_graph()
  scope = graph.scope()
  lenient = graph.derived(scope, :or_zero(stranger().source))
  expect graph.get(lenient) == 0
  expect graph.signal(scope, 7) == stranger()
  expect graph.get(lenient) == 7
}
