// These run under a limit on memory that has room for a few versions of each table, and not for one
// for each of its readers.
import signals { Graph, Reaction, Reader, Source }
import tasks

type Formula = row(Source, Size) | same_as(Source)
type Sheet = Graph<List<Int>, Formula, Source, Int>

const table_size = 10_000
const row_count = 400

fn evaluate(formula: Formula, edit reader: Reader<List<Int>, Formula>) -> List<Int> {
  match formula {
    :row(numbers, at) => [reader.get(numbers)[at]]
    :same_as(numbers) => reader.get(numbers)
  }
}

fn react(source: Source, edit reader: Reader<List<Int>, Formula>) -> Reaction<Int> {
  Reaction { commands: reader.get(source) }
}

const room_for_40_tables = tasks.Limits { memory: 40 * 8 * table_size }

test "a table isn't kept once for each row that was read after an edit" {
  tasks.isolated(limits: room_for_40_tables, () => {
    var graph = Sheet.new(evaluate, react), numbers = List.filled(table_size, 0)
    scope = graph.scope()
    signal = graph.signal(scope, numbers)
    rows = List.filled_by(row_count, at => graph.derived(scope, :row(signal.source, at)))
    for at, row in rows {
      numbers[at] = at + 1
      graph.set(signal, numbers)
      expect graph.get(row) == [at + 1]
    }
  })
}
