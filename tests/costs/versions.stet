// Cases whose readers each look once, which mustn't keep a version alive for each. The values and
// commands are floats, so that the package is also proved for ones that can be equal without being
// the same.
import signals { Graph, Reaction, Reader, Source }
import ./checks { check_answer, check_peak }

type Formula = item(Source, Size) | doubled(Source)
type Sheet = Graph<List<F64>, Formula, Source, F64>

// allow(may-not-terminate): the graph limits how deeply formulas nest.
fn evaluate(formula: Formula, edit reader: Reader<List<F64>, Formula>) -> List<F64> {
  match formula {
    :item(numbers, at) => [reader.get(numbers)[at]]
    :doubled(numbers) => reader.get(numbers).map(number => 2.0 * number)
  }
}

fn react(source: Source, edit reader: Reader<List<F64>, Formula>) -> Reaction<F64> {
  Reaction { commands: reader.get(source) }
}

// allow(may-not-terminate): the graph limits how deeply formulas nest.
fn new_sheet() -> Sheet { Sheet.new(evaluate, react) }

pub fn edit_each_row() {
  var graph = new_sheet(), numbers = List.filled(20_000, 0.0), total = 0.0
  scope = graph.scope()
  signal = graph.signal(scope, numbers)
  rows = List.filled_by(numbers.size, at => graph.derived(scope, :item(signal.source, at)))
  for at, row in rows {
    numbers[at] = F64(at + 1)
    graph.set(signal, numbers)
    total += graph.get(row)[0]
  }

  check_answer(total, 200_010_000.0)
  check_peak(100_000_000)
}

pub fn look_up_each_quote() {
  var graph = new_sheet(), total = 0.0, actions = 0
  scope = graph.scope()
  points = graph.signal(scope, List.filled(1000, 0.0))
  curve = graph.derived(scope, :doubled(points.source))
  quotes = List.filled_by(100_000, at => graph.derived(scope, :item(curve, at % 1000)))
  for quote in quotes[..50] { graph.effect(scope, quote) }
  for tick, quote in quotes {
    graph.set(points, List.filled(1000, F64(tick + 1)))
    actions += graph.flush().size
    total += graph.get(quote)[0]
  }

  check_answer((total, actions), (10_000_100_000.0, 5_000_000))
  check_peak(150_000_000)
}
