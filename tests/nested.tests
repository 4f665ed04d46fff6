// A graph is a plain value, so a formula can build and read one of its own, as for a what-if.
import signals { Graph, Nesting, Reaction, ReadError, Reader, Source }

// A graph with a chain of `length` values, each one more than the last.
data Level { length: Size, max_nesting: Nesting = 100 }

type Formula = one_more(Source) | what_if(List<Level>)

fn evaluate(formula: Formula, edit reader: Reader<Int, Formula>) -> Int {
  match formula {
    :one_more(before) => reader.get(before) + 1
    :what_if(levels) => end_of_chain(levels)
  }
}

fn react(_effect: (), edit _reader: Reader<Int, Formula>) -> Reaction<()> { Reaction {} }

// Builds the first level's graph, whose chain starts with a formula that builds the rest.
fn end_of_chain(levels: [Level]) -> Int fails ReadError {
  level = levels.first() else return 0
  var graph = Graph<Int, Formula, (), ()>.new(evaluate, react, level.max_nesting)
  scope = graph.scope()
  var last = graph.derived(scope, :what_if(levels[1..])) catch _ { panic("the scope is open") }
  for _ in 0..level.length {
    last = graph.derived(scope, :one_more(last)) catch _ { panic("the scope is open") }
  }

  graph.get(last)
}

test "a formula can read a graph of its own" {
  expect end_of_chain(List.filled(3, Level { length: 70 })) == 210
  expect end_of_chain(List.filled(2, Level { length: 120, max_nesting: 200 })) == 240
}

type Length = Int where 0 <= it <= 450
type Shapes = List<(Length, Nesting)> where it.size <= 6

test "a graph gives the same answer inside any others, whatever their limits" (shapes: Shapes) {
  levels = shapes.map(((length, max_nesting)) => Level { length, max_nesting })
  expect end_of_chain(levels) == levels.sum(level => level.length)
}
