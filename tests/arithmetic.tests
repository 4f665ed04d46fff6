// A small user of the package, for the other tests to share.
import signals { Graph, Reader, Source }

pub type Formula =
  | sum(List<Source>)
  | parity(Source)
  | choose(Source, Source, Source)
  | or_zero(Source)

pub type Numbers = Graph<Int, Formula>

pub fn new_graph() -> Numbers { Numbers.new(evaluate) }

fn evaluate(formula: Formula, edit reader: Reader<Int, Formula>) -> Int {
  match formula {
    :sum(terms) => terms.sum(term => reader.get(term))
    :parity(number) => reader.get(number) % 2
    :choose(flag, yes, no) => reader.get(if reader.get(flag) != 0 { yes } else { no })
    :or_zero(number) => reader.get(number) catch _ { 0 }
  }
}
