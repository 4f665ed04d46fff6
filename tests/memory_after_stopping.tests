// What has stopped or been disposed leaves no room behind. Crowds come and go, and each leaves
// something small that's still live. These run under a limit on memory that has room for one crowd,
// and not for a trace of each.
import signals { Graph, Reaction, ReadError, Reader, Scope, Signal, Source }
import tasks

const crowd_size = 400
const round_count = 80

type Effect = list(Signal, Source) | row(Source)
type Shop = Graph<Int, List<Source>, Effect, Int>

fn evaluate(terms: List<Source>, edit reader: Reader<Int, List<Source>>) -> Int {
  terms.sum(term => reader.get(term) catch ReadError.disposed(_) { 0 })
}

fn react(effect: Effect, edit reader: Reader<Int, List<Source>>) -> Reaction<Int, Effect> {
  match effect {
    :list(count, input) => Reaction {
      children: List.filled_by(reader.get(count), at => ("{at}", Effect.row(input))),
    }
    :row(input) => Reaction { cleanups: [evaluate([input], edit reader)] }
  }
}

// What a crowd reads.
type Input = signal | derived | disposed

// Where a crowd lives, apart from children.
type Home = one_scope | a_scope_each
type Crowd = children | effects(Home) | values(Home)

fn add_input(edit graph: Shop, panel: Scope, input: Input) -> Source {
  scope = graph.child_scope(panel)
  signal = graph.signal(scope, 1).source
  if input is :disposed { _ = graph.dispose(scope) }
  if input is :derived { graph.derived(scope, [signal]) } else { signal }
}

// Has a crowd read the input, and then gets rid of all but one of it.
fn come_and_go(edit graph: Shop, panel: Scope, input: Source, crowd: Crowd) {
  match crowd {
    :children => {
      count = graph.signal(panel, crowd_size)
      graph.effect(panel, :list(count, input))
      _ = graph.flush()
      graph.set(count, 1)
      expect graph.flush().size == crowd_size - 1
    }
    :effects(home) | :values(home) => {
      shared = graph.child_scope(panel)
      scopes = List.filled_by(crowd_size - 1, _ => if home is :one_scope {
        shared
      } else {
        graph.child_scope(panel)
      })

      for scope in scopes + [panel] {
        if crowd is :effects(_) {
          graph.effect(scope, :row(input))
        } else {
          _ = graph.get(graph.derived(scope, [input]))
        }
      }

      _ = graph.flush()
      for scope in scopes { _ = graph.dispose(scope) }
    }
  }
}

test "what has stopped or been disposed leaves no room behind" {
  input = each(Input.all)
  crowd = each<Crowd>(
    :children,
    :effects(:one_scope),
    :effects(:a_scope_each),
    :values(:one_scope),
    :values(:a_scope_each),
  )
  tasks.isolated(limits: tasks.Limits { memory: 1_000_000 }, () => {
    var graph = Shop.with_children(evaluate, react)
    for _ in 0..round_count {
      panel = graph.scope()
      come_and_go(edit graph, panel, add_input(edit graph, panel, input), crowd)
    }
  })
}

// A write makes the total stale first, so that its terms no longer know that it read them.
test "nor does it in a total that read it, and that nobody has read since" {
  is_written = each(false, true)
  is_derived = each(false, true)
  tasks.isolated(limits: tasks.Limits { memory: 1_000_000 }, () => {
    var graph = Shop.with_children(evaluate, react), totals = List<Source>()
    page = graph.scope()
    kept = graph.signal(page, 7).source
    for _ in 0..round_count {
      scope = graph.scope()
      prices = List.filled_by(crowd_size, _ => graph.signal(scope, 1))
      terms = prices.map(price => if is_derived {
        graph.derived(scope, [price.source])
      } else {
        price.source
      })

      total = graph.derived(page, [kept] + terms)
      expect graph.get(total) == 7 + crowd_size
      if is_written { graph.set_all(prices.map(price => (price, 2))) }
      _ = graph.dispose(scope)
      totals.push(total)
    }

    expect graph.get(totals[0]) == 7 and graph.run_count(totals[0]) == 2
  })
}
