// A watchlist whose rows are the children of one effect.
import signals { Graph, Reaction, Reader, Scope, Signal, Source }

data Row { name: Text, quote: Source, weight: F64 = 0.0 }
type Value = number(Int) | rows(List<(Text, Row)>)
type Effect = list(Signal) | row(Row)
type Product = (Signal, Signal)

fn number(source: Source, edit reader: Reader<Value, Product>) -> Int {
  :number(found) = reader.get(source) else panic("only the list isn't a number")
  found
}

fn evaluate(product: Product, edit reader: Reader<Value, Product>) -> Value {
  :number(number(product.0.source, edit reader) * number(product.1.source, edit reader))
}

fn react(effect: Effect, edit reader: Reader<Value, Product>) -> Reaction<Text, Effect> {
  match effect {
    :list(list) => {
      :rows(rows) = reader.get(list) else panic("the list holds rows")
      Reaction { children: rows.map(((key, row)) => (key, Effect.row(row))) }
    }
    :row(row) => Reaction {
      commands: ["show {row.name} {number(row.quote, edit reader)}"],
      cleanups: ["erase {row.name}"],
    }
  }
}

type Watchlist {
  graph: Graph<Value, Product, Effect, Text>,
  scope: Scope,
  cocoa_scope: Scope,
  rate: Signal,
  list: Signal,
  rows: Map<Text, Row>,
}

fn Watchlist.new() -> Watchlist {
  var graph = Graph<Value, Product, Effect, Text>.with_children(evaluate, react)
  scope = graph.scope()
  cocoa_scope = graph.scope()
  rate = graph.signal(scope, :number(2))
  var rows = Map<Text, Row>()
  for (name, price) in [("tea", 4), ("cocoa", 7), ("rice", 9)] {
    owner = if name == "cocoa" { cocoa_scope } else { scope }
    quote = graph.derived(owner, (graph.signal(owner, :number(price)), rate))
    rows[name] = Row { name, quote }
  }

  list = graph.signal(scope, :rows([]))
  graph.effect(scope, :list(list))
  Watchlist { graph, scope, cocoa_scope, rate, list, rows }
}

// Each row's key is its name, unless they all share one.
fn Watchlist.watch(edit self, names: [Str], shared_key: Str? = none) {
  var rows = List<(Text, Row)>()
  for name in names { rows.push((shared_key else name, @rows[name])) }
  @graph.set(@list, :rows(rows))
}

fn showing_tea_and_cocoa() -> Watchlist {
  var screen = Watchlist.new()
  screen.watch(["tea", "cocoa"])
  expect screen.graph.flush() == [:command("show tea 8"), :command("show cocoa 14")]
  screen
}

fn after_swapping_cocoa_for_rice() -> Watchlist {
  var screen = showing_tea_and_cocoa()
  screen.graph.set(screen.rate, :number(3))
  screen.watch(["rice", "tea"])
  expect screen.graph.flush() == [
    :cleanup("erase cocoa"),
    :cleanup("erase tea"),
    :command("show tea 12"),
    :command("show rice 27"),
  ]
  screen
}

test "one flush swaps a row, and doesn't reprice the one that left" {
  var screen = after_swapping_cocoa_for_rice()
  expect screen.graph.run_count(screen.rows["cocoa"].quote) == 1
  expect screen.graph.flush().is_empty()
}

test "a row is kept, with its age, wherever it moves" {
  var screen = after_swapping_cocoa_for_rice()
  screen.watch(["tea", "rice"])
  expect screen.graph.flush().is_empty()
  screen.watch([])
  screen.watch(["tea", "rice"])
  expect screen.graph.flush().is_empty()
  screen.watch(["cocoa", "tea", "rice"])
  expect screen.graph.flush() == [:command("show cocoa 21")]
  expect screen.graph.dispose(screen.scope) == ["erase cocoa", "erase rice", "erase tea"]
  expect screen.graph.flush().is_empty()
}

test "a row that leaves along with its values doesn't fail" {
  var screen = showing_tea_and_cocoa()
  expect screen.graph.dispose(screen.cocoa_scope).is_empty()
  screen.watch(["tea"])
  expect screen.graph.flush() == [:cleanup("erase cocoa")]
}

test "a row that stays fails once its values are gone" {
  var screen = showing_tea_and_cocoa()
  cocoa = screen.rows["cocoa"]
  expect screen.graph.dispose(screen.cocoa_scope).is_empty()
  expect screen.graph.flush()
    == [:cleanup("erase cocoa"), :failed(:row(cocoa), :disposed(cocoa.quote))]
}

test "rows with the same key are matched in order" {
  var screen = Watchlist.new()
  screen.watch(["tea", "cocoa"], "x")
  expect screen.graph.flush() == [:command("show tea 8"), :command("show cocoa 14")]
  screen.watch(["tea", "rice"], "x")
  expect screen.graph.flush() == [:cleanup("erase cocoa"), :command("show rice 18")]
  screen.watch(["rice"], "x")
  expect screen.graph.flush()
    == [:cleanup("erase rice"), :cleanup("erase tea"), :command("show rice 18")]
}

test "a float in a tag is matched by ==" {
  var screen = Watchlist.new()
  var counts = List<Int>()
  for weight in [0.0, -0.0, 0.0 / 0.0, 0.0 / 0.0] {
    screen.graph.set(screen.list, :rows([("tea", Row { ..screen.rows["tea"], weight })]))
    counts.push(screen.graph.flush().size)
    expect screen.graph.flush().is_empty()
  }

  expect counts == [1, 0, 2, 2]
}
