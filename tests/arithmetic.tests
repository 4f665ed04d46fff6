// A small user of the package, for the other tests to share.
import signals { Graph, Nesting, Reaction, Reader, Source }

pub type Formula =
  | sum(List<Source>)
  | parity(Source)
  | choose(Source, Source, Source)
  | or_zero(Source)

pub data Show { name: Text, sources: List<Source> }

pub type Numbers = Graph<Int, Formula, Show, Text>

pub fn new_graph(max_nesting: Nesting = 100) -> Numbers {
  Numbers.new(evaluate, react, max_nesting)
}

fn evaluate(formula: Formula, edit reader: Reader<Int, Formula>) -> Int {
  match formula {
    :sum(terms) => terms.sum(term => reader.get(term))
    :parity(number) => reader.get(number) % 2
    :choose(flag, yes, no) => reader.get(if reader.get(flag) != 0 { yes } else { no })
    :or_zero(number) => reader.get(number) catch _ { 0 }
  }
}

fn react(show: Show, edit reader: Reader<Int, Formula>) -> Reaction<Text> {
  shown = "{show.name} {show.sources.map(source => reader.get(source))}"
  Reaction { commands: ["show {shown}"], cleanups: ["hide {shown}"] }
}
