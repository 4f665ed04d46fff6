// Cases in which something is repeated: a read of a disposed value, a table in many rows, or a
// skippable run.
import signals { Reaction, ReadError, Reader, Signal, Source }
import ../shop { Shop }
import ./checks { check_gives, check_peak, check_time }

type Value = number(Int) | prices(Frozen<List<Int>>) | cells(Frozen<List<F64>>)
type Formula = thousands(Signal) | total(Signal, Signal, Source)

type Effect =
  | show(Source)
  | by_turns(Signal, Signal)
  | list(Signal, Signal)
  | row(Signal)
  | sheet(Signal, Signal)
  | cell(Signal, Size)
  | feeds(Signal, Signal)
  | turning_feeds(Signal)

fn number(value: Value) -> Int {
  :number(found) = value else panic("the value is a number")
  found
}

fn cells(value: Value) -> Frozen<List<F64>> {
  :cells(found) = value else panic("the value is a table")
  found
}

fn feeds(count: Size) -> List<Text> { List.filled_by(count, at => "feed {at}") }

fn online(take cleanups: List<Text>) -> Reaction<Text, Effect> {
  Reaction { commands: ["online"], cleanups, skip_if_unchanged: true }
}

fn or_zero(signal: Signal, edit reader: Reader<Value, Formula>) -> Int {
  number(reader.get(signal)) catch ReadError.disposed(_) { 0 }
}

// allow(may-not-terminate): the graph limits how deeply formulas nest.
fn evaluate(formula: Formula, edit reader: Reader<Value, Formula>) -> Value {
  match formula {
    :thousands(tick) => :number(number(reader.get(tick)) / 1000)
    :total(list, discount, extra) => {
      :prices(prices) = reader.get(list) else panic("the list holds prices")
      total = prices.sum(price => price - or_zero(discount, edit reader))
      :number(total + number(reader.get(extra)))
    }
  }
}

fn react(effect: Effect, edit reader: Reader<Value, Formula>) -> Reaction<Text, Effect> {
  match effect {
    :show(source) => Reaction { commands: ["{number(reader.get(source))}"] }
    :by_turns(first, second) => {
      var sum = 0
      for _ in 0..100_000 {
        sum += or_zero(first, edit reader) + or_zero(second, edit reader)
      }

      Reaction { commands: ["{sum}"] }
    }
    :list(count, discount) => Reaction {
      children: List.filled_by(number(reader.get(count)), at => ("{at}", Effect.row(discount))),
    }
    :row(discount) => Reaction { commands: ["{or_zero(discount, edit reader)}"] }
    :sheet(table, tick) => {
      _ = reader.get(tick)
      size = cells(reader.get(table)).size
      Reaction { children: List.filled_by(size, at => ("{at}", Effect.cell(table, at))) }
    }
    :cell(table, at) => Reaction {
      commands: ["cell {at} is {cells(reader.get(table))[at]}"],
      skip_if_unchanged: true,
    }
    :feeds(count, tick) => {
      _ = reader.get(tick)
      online(feeds(number(reader.get(count))))
    }
    :turning_feeds(tick) => {
      online(if number(reader.get(tick)) == 0 { feeds(20_000) } else { feeds(20_000).reversed() })
    }
  }
}

type Store = Shop<Value, Formula, Effect>

// allow(may-not-terminate): the graph limits how deeply formulas nest.
fn new_store() -> Store { Store.new(evaluate, react) }

pub fn totals_read_a_disposed_discount() {
  var shop = new_store()
  offer = shop.graph.scope()
  prices = shop.graph.signal(shop.scope, :prices(Frozen.of(List.filled(100_000, 10))))
  discount = shop.graph.signal(offer, :number(1))
  tick = shop.graph.signal(shop.scope, :number(0))
  extra = shop.graph.derived(shop.scope, :thousands(tick))
  for _ in 0..500 {
    total = shop.graph.derived(shop.scope, :total(prices, discount, extra))
    shop.graph.effect(shop.scope, :show(total))
  }

  check_gives(shop.flush(), List.filled(500, "900000"))
  check_gives(shop.dispose(offer), List.filled(500, "1000000"))
  for time in [1, 2] {
    check_time(50ms, () => check_gives(shop.change(tick, :number(time)), []))
  }

  check_gives(shop.change(tick, :number(1000)), List.filled(500, "1000001"))
  check_peak(50_000_000)
}

pub fn effects_read_disposed_signals_by_turns() {
  var shop = new_store()
  inputs = shop.graph.scope()
  first = shop.graph.signal(inputs, :number(1))
  second = shop.graph.signal(inputs, :number(2))
  for _ in 0..200 { shop.graph.effect(shop.scope, :by_turns(first, second)) }
  check_gives(shop.flush(), List.filled(200, "300000"))
  check_gives(shop.dispose(inputs), List.filled(200, "0"))
  check_peak(50_000_000)
}

pub fn rows_stop_after_reading_a_disposed_discount() {
  var shop = new_store()
  for _ in 0..100 {
    offer = shop.graph.scope()
    count = shop.graph.signal(shop.scope, :number(20_000))
    shop.graph.effect(shop.scope, :list(count, shop.graph.signal(offer, :number(1))))
    check_gives(shop.flush(), List.filled(20_000, "1"))
    check_gives(shop.dispose(offer), List.filled(20_000, "0"))
    check_gives(shop.change(count, :number(1)), [])
  }

  check_peak(35_000_000)
}

pub fn rows_share_a_table_by_its_signal() {
  var shop = new_store(), ones = List.filled(100_000, 1.0)
  table = shop.graph.signal(shop.scope, :cells(Frozen.of(ones)))
  tick = shop.graph.signal(shop.scope, :number(0))
  shop.graph.effect(shop.scope, :sheet(table, tick))
  expected = List.filled_by(ones.size, at => "cell {at} is 1")
  check_time(1s, () => check_gives(shop.flush(), expected))
  check_time(1s, () => check_gives(shop.change(tick, :number(1)), []))

  ones[99_999] = 2.0
  shop.graph.set(table, :cells(Frozen.of(ones)))
  check_time(1s, () => check_gives(shop.flush(), ["cell 99999 is 2"]))
}

fn check_quiet_ticks(edit shop: Store, tick: Signal) {
  check_time(1s, () => {
    for time in 2..102 { check_gives(shop.change(tick, :number(time)), []) }
  })
}

pub fn skippable_effect_gives_fewer_cleanups() {
  var shop = new_store()
  count = shop.graph.signal(shop.scope, :number(40_000))
  tick = shop.graph.signal(shop.scope, :number(0))
  shop.graph.effect(shop.scope, :feeds(count, tick))
  check_gives(shop.flush(), ["online"])
  check_gives(shop.change(count, :number(20_000)), [])
  check_quiet_ticks(edit shop, tick)
  check_gives(shop.change(count, :number(40_000)), [])
  check_gives(shop.change(count, :number(40_001)), feeds(40_000) + ["online"])
}

pub fn skippable_effect_reverses_its_cleanups() {
  var shop = new_store()
  tick = shop.graph.signal(shop.scope, :number(0))
  shop.graph.effect(shop.scope, :turning_feeds(tick))
  check_gives(shop.flush(), ["online"])
  check_gives(shop.change(tick, :number(1)), [])
  check_quiet_ticks(edit shop, tick)
  check_gives(shop.dispose(shop.scope), feeds(20_000))
}
