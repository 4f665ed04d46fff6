// Runs long lists of children, and checks their answers, their time and the peak memory.
// Its tags hold floats, so that the package is also proved for tags that may not equal themselves.
import signals { Graph, Reaction, Reader, Scope, Signal, Source }
import unix { Process }

const row_count = 100_000

type Value = number(Int) | rows(List<(Text, Effect)>)
type Effect = list(Signal) | row(Source, F64) | in_dollars(Signal) | above(Signal, Size)
type Product = (Signal, Signal)

fn number(value: Value) -> Int {
  :number(found) = value else panic("only the list isn't a number")
  found
}

// allow(may-not-terminate): the graph limits how deeply formulas nest.
fn evaluate(product: Product, edit reader: Reader<Value, Product>) -> Value {
  :number(number(reader.get(product.0)) * number(reader.get(product.1)))
}

fn react(effect: Effect, edit reader: Reader<Value, Product>) -> Reaction<Int, Effect> {
  match effect {
    :above(list, 0) => Reaction { children: [("", :list(list))] }
    :above(list, levels) => Reaction { children: [("", :above(list, levels - 1))] }
    :list(list) => {
      :rows(children) = reader.get(list) else panic("the list holds rows")
      Reaction { children }
    }
    :row(quote, _) => {
      shown = number(reader.get(quote))
      Reaction { commands: [shown], cleanups: [shown] }
    }
    :in_dollars(price) => {
      shown = number(reader.get(price)) / 100
      Reaction { commands: [shown], cleanups: [shown], skip_if_unchanged: true }
    }
  }
}

type Watchlist { graph: Graph<Value, Product, Effect, Int>, scope: Scope, list: Signal }

fn Watchlist.new(level: Size) -> Watchlist {
  var graph = Graph<Value, Product, Effect, Int>.with_children(evaluate, react)
  scope = graph.scope()
  list = graph.signal(scope, :rows([]))
  graph.effect(scope, if level == 1 { :list(list) } else { :above(list, level - 2) })
  Watchlist { graph, scope, list }
}

// Returns the number of actions.
fn Watchlist.show(edit self, take rows: List<(Text, Effect)>) -> Size {
  @graph.set(@list, :rows(rows))
  @graph.flush().size
}

fn peak_bytes() -> Int {
  :ok(_, _, peak) = Process.resource_usage() else panic("a process can read its own usage")
  peak
}

// The spare room is less than a byte for each row.
fn replaced_rows_leave_nothing() -> Bool {
  var screen = Watchlist.new(1), actions = 0, early_peak = 0
  price = screen.graph.signal(screen.scope, :number(4))
  for batch in 1..=1_000_000 {
    actions += screen.show([("row {batch}", :row(price.source, 0.5))])
    if batch == 1000 { early_peak = peak_bytes() }
  }

  growth = peak_bytes() - early_peak
  Console.print("a million rows, one at a time: {growth} bytes more than a thousand")
  actions == 1_999_999 and growth < 500_000
}

// Each list has a price of its own, and is long for one flush before it's cut to one row.
fn shortened_lists_leave_nothing() -> Bool {
  var screen = Watchlist.new(1), actions = 0, early_peak = 0
  for lists in 1..=200 {
    price = screen.graph.signal(screen.scope, :number(4))
    screen.list = screen.graph.signal(screen.scope, :rows([]))
    screen.graph.effect(screen.scope, :list(screen.list))
    rows = List.filled_by(5000, at => ("row {at}", Effect.row(price.source, 0.5)))
    actions += screen.show(rows) + screen.show(rows[..1])
    if lists == 20 { early_peak = peak_bytes() }
  }

  growth = peak_bytes() - early_peak
  Console.print("200 lists, long one at a time: {growth} bytes more than 20")
  actions == 200 * 9999 and growth < 2_000_000
}

// This takes under a second, but would take minutes if each row cost as much as its siblings.
fn long_list_is_quick(label: Str, level: Size, key_of: fn(Int) -> Text) -> Bool {
  start = Clock.monotonic()
  var screen = Watchlist.new(level)
  rate = screen.graph.signal(screen.scope, :number(2))
  prices = List.filled_by(row_count, at => screen.graph.signal(screen.scope, :number(at)))
  quotes = prices.map(price => screen.graph.derived(screen.scope, (price, rate)))
  rows = List.filled_by(row_count, at => (key_of(at), Effect.row(quotes[at], 0.5)))
  if screen.show(rows) != row_count { return false }
  for at, price in prices {
    screen.graph.set(price, :number(at + 1))
    if screen.graph.flush() != [:cleanup(2 * at), :command(2 * at + 2)] { return false }
  }

  // Rows that share a key are matched by position, so reversing those replaces them all.
  expected = if key_of(0) == key_of(1) { 2 * row_count } else { 0 }
  if screen.show(rows.reversed()) != expected { return false }
  if screen.graph.dispose(screen.scope).size != row_count { return false }
  taken = Clock.monotonic() - start
  Console.print("{label}: {taken.ms()} ms")
  taken < 5s
}

// All of the rows are skipped at once, then each by itself, and then none is.
fn skipping_is_quick() -> Bool {
  start = Clock.monotonic()
  var screen = Watchlist.new(1)
  prices = List.filled_by(row_count, _ => screen.graph.signal(screen.scope, :number(420)))
  rows = List.filled_by(row_count, at => ("row {at}", Effect.in_dollars(prices[at])))
  if screen.show(rows) != row_count { return false }
  for price in prices { screen.graph.set(price, :number(450)) }
  if not screen.graph.flush().is_empty() { return false }
  for price in prices {
    screen.graph.set(price, :number(499))
    if not screen.graph.flush().is_empty() { return false }
  }

  for price in prices { screen.graph.set(price, :number(500)) }
  if screen.graph.flush().size != 2 * row_count { return false }
  if screen.graph.dispose(screen.scope) != List.filled(row_count, 5) { return false }
  taken = Clock.monotonic() - start
  Console.print("skippable rows: {taken.ms()} ms")
  taken < 5s
}

// A peak never falls, so memory comes first.
fn main() -> u8 {
  if not replaced_rows_leave_nothing() { return 1 }
  if not shortened_lists_leave_nothing() { return 2 }
  if not long_list_is_quick("a key for each row", 1, at => "row {at}") { return 3 }
  if not long_list_is_quick("one key for all", 1, _ => "row") { return 4 }
  if not long_list_is_quick("rows at level 1,000", 999, at => "row {at}") { return 5 }
  if not skipping_is_quick() { return 6 }
  0
}
