// Times graphs of a million nodes, in the shapes that are hardest on the package.
import signals { Graph, Reaction, Reader, Scope, Source }

const size = 1_000_000

// Every formula adds up its sources, and every effect reports one value.
type Sums = Graph<Int, List<Source>, Source, Int>

// allow(may-not-terminate): the graph limits how deeply formulas nest.
fn add_up(terms: List<Source>, edit reader: Reader<Int, List<Source>>) -> Int {
  terms.sum(term => reader.get(term))
}

fn report(source: Source, edit reader: Reader<Int, List<Source>>) -> Reaction<Int> {
  value = reader.get(source)
  Reaction { commands: [value], cleanups: [value] }
}

fn timed<E>(label: Str, work: fn() -> Int fails E) fails E {
  start = Clock.monotonic()
  answer = work()
  Console.print("{label.pad_end(48)}{(Clock.monotonic() - start).ms()} ms (gave {answer})")
}

fn chain(edit graph: Sums, scope: Scope, start: Source, step: Source, length: Size) -> Source {
  var last = start
  for _ in 0..length { last = graph.derived(scope, [step, last]) }
  last
}

fn time_chain() {
  var graph = Sums.new(add_up, report)
  scope = graph.scope()
  start = graph.signal(scope, 0)
  step = graph.signal(scope, 1)
  last = chain(edit graph, scope, start.source, step.source, size)
  timed("chain: first read", () => graph.get(last))
  timed("chain: write to its start, and read", () => {
    graph.set(start, 1)
    graph.get(last)
  })

  timed("chain: write to every link, and read", () => {
    graph.set(step, 2)
    graph.get(last)
  })
}

fn time_effects() {
  var graph = Sums.new(add_up, report)
  scope = graph.scope()
  rate = graph.signal(scope, 1)
  quotes = List.filled_by(size, _ => graph.derived(scope, [rate.source]))
  screen = graph.scope()
  for quote in quotes { graph.effect(screen, quote) }
  timed("effects: first flush", () => graph.flush().size)
  timed("effects: write, and flush", () => {
    graph.set(rate, 2)
    graph.flush().size
  })

  timed("effects: dispose", () => graph.dispose(screen).size)
  graph.effect(scope, quotes[0])
  timed("effects: a million batches, with one watched", () => {
    var actions = 0
    for tick in 0..size {
      graph.set(rate, tick)
      actions += graph.flush().size
    }

    actions
  })
}

fn time_sum_of_chains() {
  var graph = Sums.new(add_up, report)
  scope = graph.scope()
  one = graph.signal(scope, 1).source
  terms = List.filled_by(size / 200, _ => chain(edit graph, scope, one, one, 200))
  total = chain(edit graph, scope, graph.derived(scope, terms), one, 200)
  timed("a deep sum of chains: first read", () => graph.get(total))
}

// Each level above the sum reads a deep chain first, and so has already been postponed.
fn time_sum_under_levels() {
  var graph = Sums.new(add_up, report)
  scope = graph.scope()
  one = graph.signal(scope, 1).source
  terms = List.filled_by(size / 60, _ => chain(edit graph, scope, one, one, 60))
  var top = graph.derived(scope, terms)
  for _ in 0..60 {
    top = graph.derived(scope, [chain(edit graph, scope, one, one, 120), top])
  }

  timed("a sum under postponed levels: first read", () => graph.get(top))
}

fn time_lowest_nesting() {
  var graph = Sums.new(add_up, report, max_nesting: 1)
  scope = graph.scope()
  one = graph.signal(scope, 1).source
  terms = List.filled_by(size / 2, _ => chain(edit graph, scope, one, one, 2))
  total = graph.derived(scope, terms)
  timed("a wide sum at the lowest nesting: first read", () => graph.get(total))
}

fn main() {
  time_chain()
  time_effects()
  time_sum_of_chains()
  time_sum_under_levels()
  time_lowest_nesting()
}
