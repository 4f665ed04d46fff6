// How often a skippable effect's cleanups are compared with those that it owes.
import signals { Graph, Reaction, Reader, Source }
import sim
import ./comparisons { Table, comparisons }

// A signal holds a tick, and the editions that the effect gives as its cleanups.
type Feeds = (Int, List<Int>)

fn no_formula(_formula: (), edit _reader: Reader<Feeds, ()>) -> Feeds {
  panic("nothing is derived")
}

fn open_feeds(feeds: Source, edit reader: Reader<Feeds, ()>) -> Reaction<Table> {
  cleanups = reader.get(feeds).1.map(number => Table.new(number))
  Reaction { cleanups, skip_if_unchanged: true }
}

type Change = keep_first(u8) | drop_first | drop_some | reverse | swap_two | add_one | restore
type Changes = List<Change> where it.size <= 8

fn changed(feeds: [Int], change: Change, first: [Int]) -> List<Int> {
  var next = copy feeds
  match change {
    :keep_first(count) => next.truncate(count)
    :drop_first => if not next.is_empty() { _ = next.remove(0) }
    :drop_some => next.retain(_ => Sim.below(3) != 0)
    :reverse => next.reverse()
    :swap_two => if not next.is_empty() { next.swap(Sim.below(next.size), Sim.below(next.size)) }
    :add_one => next.push(Sim.below(40))
    :restore => next = first
  }

  next
}

test "a run that repeats the last compares each of its cleanups twice at most" (changes: Changes) {
  var graph = Graph<Feeds, (), Source, Table>.new(no_formula, open_feeds)
  first = List.filled_by(30, at => at % 25)
  var feeds = copy first
  scope = graph.scope()
  signal = graph.signal(scope, (0, feeds))
  graph.effect(scope, signal.source)
  _ = graph.flush()
  for change in changes {
    feeds = changed(feeds, change, first)
    for tick in 1..=3 {
      graph.set(signal, (tick, feeds))
      count = comparisons(() => { expect graph.flush().is_empty() or tick == 1 })
      if tick > 1 { expect count <= 2 * feeds.size }
    }
  }
}
