// A graph holds three versions of a value at most. These run under a limit on memory that has room
// for a few versions of each table, and not for one for each of its readers.
import signals { Graph, Reaction, Reader, Source }
import tasks

type Formula = row(Source, Size) | same_as(Source)
type Sheet = Graph<List<Int>, Formula, Source, Int>

const table_size = 10_000
const row_count = 400

fn evaluate(formula: Formula, edit reader: Reader<List<Int>, Formula>) -> List<Int> {
  match formula {
    :row(numbers, at) => [reader.get(numbers)[at]]
    :same_as(numbers) => reader.get(numbers)
  }
}

fn react(source: Source, edit reader: Reader<List<Int>, Formula>) -> Reaction<Int> {
  Reaction { commands: reader.get(source) }
}

fn room_for(tables: Size) -> tasks.Limits { tasks.Limits { memory: tables * 8 * table_size } }

test "a table isn't kept once for each row that was read after an edit" {
  tasks.isolated(limits: room_for(40), () => {
    var graph = Sheet.new(evaluate, react), numbers = List.filled(table_size, 0)
    scope = graph.scope()
    signal = graph.signal(scope, numbers)
    rows = List.filled_by(row_count, at => graph.derived(scope, :row(signal.source, at)))
    for at, row in rows {
      numbers[at] = at + 1
      graph.set(signal, numbers)
      expect graph.get(row) == [at + 1]
    }
  })
}

const table_count = 20

// Each of the last three gives every table a new reader, which is never disposed. A glance is by an
// effect that stops after one flush.
type Step = write | undo | flush | look_up | watch | glance
type Steps = List<Step> where it.size <= 8

// Repeats the steps on a signal and a chain of copies of it.
fn repeat_steps(steps: [Step]) {
  var graph = Sheet.new(evaluate, react), numbers = List.filled(table_size, 0)
  scope = graph.scope()
  signal = graph.signal(scope, numbers)
  var tables: List<Source> = [signal.source]
  for at in 1..table_count { tables.push(graph.derived(scope, :same_as(tables[at - 1]))) }
  for _ in 0..5 {
    for step in steps {
      match step {
        :write | :undo => {
          numbers[0] += if step is :write { 1 } else { -1 }
          graph.set(signal, numbers)
        }
        :flush => _ = graph.flush()
        :look_up => for source in tables {
          expect graph.get(graph.derived(scope, :row(source, 0))) == [numbers[0]]
        }
        :watch | :glance => {
          screen = graph.scope()
          for source in tables { graph.effect(screen, graph.derived(scope, :row(source, 0))) }
          if step is :watch { continue }
          _ = graph.flush()
          _ = graph.dispose(screen)
        }
      }
    }
  }
}

// The spare room is for the nodes and for copies in passing, and is too little for a fourth
// version.
test "no steps make a graph hold more than three versions of each value" (steps: Steps) {
  tasks.isolated(limits: room_for(3 * table_count + 15), () => repeat_steps(steps))
}
