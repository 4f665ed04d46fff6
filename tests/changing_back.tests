// When a value that changes and changes back counts as unchanged.
import signals { Scope, Signal, Source }
import ./arithmetic { Numbers, Show, new_graph }

// Signal x holds 1, and d and e both copy it.
type Copies { graph: Numbers, scope: Scope, x: Signal, d: Source, e: Source }

fn Copies.new() -> Copies {
  var graph = new_graph()
  scope = graph.scope()
  x = graph.signal(scope, 1)
  d = graph.derived(scope, :sum([x.source]))
  e = graph.derived(scope, :sum([x.source]))
  Copies { graph, scope, x, d, e }
}

fn Copies.set_x(edit self, value: Int) { @graph.set(@x, value) }

fn Copies.watch(edit self, source: Source) {
  @graph.effect(@scope, Show { name: "it", sources: [source] })
}

fn Copies.read_d_partway(edit self, value: Int) {
  @set_x(value)
  expect @graph.get(@d) == value
  @set_x(1)
}

test "a value that nothing read in between is unchanged, even after flushes" {
  var copies = Copies.new()
  expect copies.graph.get(copies.d) == 1
  for value in 2..=each(2, 9) {
    copies.set_x(value)
    _ = copies.graph.flush()
  }

  copies.set_x(1)
  expect copies.graph.get(copies.d) == 1 and copies.graph.run_count(copies.d) == 1
}

test "a batch that leaves a watched value as it was recomputes only what read it partway" {
  var copies = Copies.new()
  copies.watch(copies.d)
  copies.watch(copies.e)
  _ = copies.graph.flush()
  copies.read_d_partway(2)
  expect copies.graph.flush().is_empty()
  expect copies.graph.run_count(copies.d) == 3 and copies.graph.run_count(copies.e) == 1
}

test "that holds even if the batch ends the watching" {
  var copies = Copies.new()
  is_shown = copies.graph.signal(copies.scope, 1)
  above_d = copies.graph.derived(copies.scope, :sum([copies.d]))
  copies.watch(
    copies.graph.derived(copies.scope, :choose(is_shown.source, above_d, is_shown.source))
  )
  _ = copies.graph.flush()
  expect copies.graph.get(copies.e) == 1

  for value in 2..=5 { copies.read_d_partway(value) }
  copies.graph.set(is_shown, 0)
  for value in [1, 6, 1] {
    copies.set_x(value)
    _ = copies.graph.flush()
  }

  for source in [above_d, copies.e] {
    expect copies.graph.get(source) == 1 and copies.graph.run_count(source) == 1
  }
}

test "a value that an effect saw in between has changed, for a later reader" {
  var copies = Copies.new()
  copies.watch(copies.d)
  _ = copies.graph.flush()
  expect copies.graph.get(copies.e) == 1
  copies.set_x(2)
  expect copies.graph.flush() == [:cleanup("hide it [1]"), :command("show it [2]")]
  copies.set_x(1)
  expect copies.graph.flush() == [:cleanup("hide it [2]"), :command("show it [1]")]
  expect copies.graph.run_count(copies.e) == 1
  expect copies.graph.get(copies.e) == 1 and copies.graph.run_count(copies.e) == 2
}
