// Cases with long lists of children. The tags hold floats, so that the package is also proved for
// tags that may not equal themselves.
import signals { Graph, Reaction, Reader, Scope, Signal, Source }
import ./checks { check_answer, check_peak, check_that, check_time, peak_bytes }

const row_count = 100_000

type Value = number(Int) | rows(List<(Text, Effect)>)
type Effect = list(Signal) | row(Source, F64) | in_dollars(Signal) | above(Signal, Size)
type Product = (Signal, Signal)

fn number(value: Value) -> Int {
  :number(found) = value else panic("only the list isn't a number")
  found
}

// allow(may-not-terminate): the graph limits how deeply formulas nest.
fn evaluate(product: Product, edit reader: Reader<Value, Product>) -> Value {
  :number(number(reader.get(product.0)) * number(reader.get(product.1)))
}

fn react(effect: Effect, edit reader: Reader<Value, Product>) -> Reaction<Int, Effect> {
  match effect {
    :above(list, 0) => Reaction { children: [("", :list(list))] }
    :above(list, levels) => Reaction { children: [("", :above(list, levels - 1))] }
    :list(list) => {
      :rows(children) = reader.get(list) else panic("the list holds rows")
      Reaction { children }
    }
    :row(quote, _) => {
      shown = number(reader.get(quote))
      Reaction { commands: [shown], cleanups: [shown] }
    }
    :in_dollars(price) => {
      shown = number(reader.get(price)) / 100
      Reaction { commands: [shown], cleanups: [shown], skip_if_unchanged: true }
    }
  }
}

type Watchlist { graph: Graph<Value, Product, Effect, Int>, scope: Scope, list: Signal }

// allow(may-not-terminate): the graph limits how deeply formulas nest.
fn Watchlist.new(level: Size) -> Watchlist {
  var graph = Graph<Value, Product, Effect, Int>.with_children(evaluate, react)
  scope = graph.scope()
  list = graph.signal(scope, :rows([]))
  graph.effect(scope, if level == 1 { :list(list) } else { :above(list, level - 2) })
  Watchlist { graph, scope, list }
}

// Returns the number of actions.
fn Watchlist.show(edit self, take rows: List<(Text, Effect)>) -> Size {
  @graph.set(@list, :rows(rows))
  @graph.flush().size
}

// The spare room is less than a byte for each row.
pub fn replaced_rows_leave_nothing() {
  var screen = Watchlist.new(1), actions = 0, early_peak = 0
  price = screen.graph.signal(screen.scope, :number(4))
  for batch in 1..=1_000_000 {
    actions += screen.show([("row {batch}", :row(price.source, 0.5))])
    if batch == 1000 { early_peak = peak_bytes() }
  }

  check_peak(500_000, since: early_peak)
  check_answer(actions, 1_999_999)
}

// Each list has a price of its own, and is long for one flush before it's cut to one row.
pub fn shortened_lists_leave_nothing() {
  var screen = Watchlist.new(1), actions = 0, early_peak = 0
  for lists in 1..=200 {
    price = screen.graph.signal(screen.scope, :number(4))
    screen.list = screen.graph.signal(screen.scope, :rows([]))
    screen.graph.effect(screen.scope, :list(screen.list))
    rows = List.filled_by(5000, at => ("row {at}", Effect.row(price.source, 0.5)))
    actions += screen.show(rows) + screen.show(rows[..1])
    if lists == 20 { early_peak = peak_bytes() }
  }

  check_peak(2_000_000, since: early_peak)
  check_answer(actions, 200 * 9999)
}

// This takes under a second, but would take minutes if each row cost as much as its siblings.
pub fn long_list_is_quick(level: Size, key_of: fn(Int) -> Text) {
  check_time(5s, () => {
    var screen = Watchlist.new(level)
    rate = screen.graph.signal(screen.scope, :number(2))
    prices = List.filled_by(row_count, at => screen.graph.signal(screen.scope, :number(at)))
    quotes = prices.map(price => screen.graph.derived(screen.scope, (price, rate)))
    rows = List.filled_by(row_count, at => (key_of(at), Effect.row(quotes[at], 0.5)))
    check_answer(screen.show(rows), row_count)
    for at, price in prices {
      screen.graph.set(price, :number(at + 1))
      actions = screen.graph.flush()
      check_that(actions == [:cleanup(2 * at), :command(2 * at + 2)], "just one row is repriced")
    }

    // Rows that share a key are matched by position, so reversing those replaces them all.
    check_answer(
      screen.show(rows.reversed()),
      if key_of(0) == key_of(1) { 2 * row_count } else { 0 },
    )
    check_answer(screen.graph.dispose(screen.scope).size, row_count)
  })
}

// All of the rows are skipped at once, then each by itself, and then none is.
pub fn skipping_is_quick() {
  check_time(5s, () => {
    var screen = Watchlist.new(1)
    prices = List.filled_by(row_count, _ => screen.graph.signal(screen.scope, :number(420)))
    rows = List.filled_by(row_count, at => ("row {at}", Effect.in_dollars(prices[at])))
    check_answer(screen.show(rows), row_count)
    for price in prices { screen.graph.set(price, :number(450)) }
    check_answer(screen.graph.flush().size, 0)
    for price in prices {
      screen.graph.set(price, :number(499))
      check_answer(screen.graph.flush().size, 0)
    }

    for price in prices { screen.graph.set(price, :number(500)) }
    check_answer(screen.graph.flush().size, 2 * row_count)
    cleanups = screen.graph.dispose(screen.scope)
    check_that(cleanups == List.filled(row_count, 5), "each row owes its last cleanup")
  })
}
