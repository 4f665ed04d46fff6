// Effects whose runs are skippable, since they set `skip_if_unchanged`.
import signals { Graph, Reaction, Reader, Signal }
import ./shop { Shop, commands_of }

// Each effect's price is the signal that `choice` picks. It shows that in whole dollars.
data Row { name: Text, choice: Signal, prices: List<Signal>, skips_odd_prices: Bool = true }
type Effect = row(Row) | keyed(Signal, Row)

fn evaluate<Value: Owned + Copy + Equal>(_formula: (), edit _reader: Reader<Value, ()>) -> Value {
  panic("nothing is derived")
}

fn react(effect: Effect, edit reader: Reader<Int, ()>) -> Reaction<Text, Effect> {
  match effect {
    :row(row) => {
      cents = reader.get(row.prices[reader.get(row.choice)])
      Reaction {
        commands: ["show {row.name} {cents / 100}"],
        cleanups: ["erase {row.name}"],
        skip_if_unchanged: row.skips_odd_prices or cents % 2 == 0,
      }
    }
    :keyed(key, row) => Reaction {
      children: [(if reader.get(key) == 0 { "x" } else { "y" }, :row(row))],
      skip_if_unchanged: true,
    }
  }
}

type Rows = Shop<Int, (), Effect>

// Makes a row's signals, but doesn't add its effect.
fn new_row(edit shop: Rows, name: Str, prices: [Int]) -> Row {
  Row {
    name,
    choice: shop.graph.signal(shop.scope, 0),
    prices: prices.map(cents => shop.graph.signal(shop.scope, cents)),
  }
}

test "a skippable row is only shown again when its text changes" {
  var shop = Rows.new(evaluate, react)
  tea = new_row(edit shop, "tea", [420])
  shop.graph.effect(shop.scope, :row(tea))
  expect shop.flush() == ["show tea 4"]
  expect shop.change(tea.prices[0], 450).is_empty()
  expect shop.change(tea.prices[0], 499).is_empty()
  expect shop.change(tea.prices[0], 500) == ["erase tea", "show tea 5"]
  expect shop.change(tea.prices[0], 420) == ["erase tea", "show tea 4"]
  expect shop.change(tea.prices[0], 430).is_empty()
  expect shop.graph.dispose(shop.scope) == ["erase tea"]
}

test "a run is only skipped if the one before it was skippable too" {
  var shop = Rows.new(evaluate, react)
  tea = Row { ..new_row(edit shop, "tea", [420]), skips_odd_prices: false }
  shop.graph.effect(shop.scope, :row(tea))
  expect shop.flush() == ["show tea 4"]
  for cents in [421, 423, 422] {
    expect shop.change(tea.prices[0], cents) == ["erase tea", "show tea 4"]
  }

  expect shop.change(tea.prices[0], 424).is_empty()
}

test "a skipped effect keeps its age" {
  var shop = Rows.new(evaluate, react)
  tea = new_row(edit shop, "tea", [420])
  cocoa = new_row(edit shop, "cocoa", [700])
  shop.graph.effect(shop.scope, :row(tea))
  shop.graph.effect(shop.scope, :row(cocoa))
  expect shop.flush() == ["show tea 4", "show cocoa 7"]
  shop.graph.set_all([(tea.prices[0], 450), (cocoa.prices[0], 800)])
  expect shop.flush() == ["erase cocoa", "show cocoa 8"]
  shop.graph.set_all([(tea.prices[0], 500), (cocoa.prices[0], 900)])
  expect shop.flush() == ["erase cocoa", "erase tea", "show tea 5", "show cocoa 9"]
}

test "a skipped effect depends on what its latest run read" {
  var shop = Rows.new(evaluate, react)
  tea = new_row(edit shop, "tea", [420, 450])
  shop.graph.effect(shop.scope, :row(tea))
  expect shop.flush() == ["show tea 4"]
  expect shop.change(tea.choice, 1).is_empty()
  expect shop.change(tea.prices[0], 900).is_empty()
  expect shop.change(tea.prices[1], 600) == ["erase tea", "show tea 6"]
}

test "neither a failed run nor the one after it is skipped" {
  var shop = Rows.new(evaluate, react)
  own_scope = shop.graph.scope()
  var tea = new_row(edit shop, "tea", [450])
  tea.prices.insert(0, shop.graph.signal(own_scope, 420))
  shop.graph.effect(shop.scope, :row(tea))
  expect shop.flush() == ["show tea 4"]
  expect shop.graph.dispose(own_scope).is_empty()
  expect shop.graph.flush()
    == [:cleanup("erase tea"), :failed(:row(tea), :disposed(tea.prices[0].source))]
  expect shop.change(tea.choice, 1) == ["show tea 4"]
}

test "a child that starts afresh isn't skipped" {
  var shop = Rows.new(evaluate, react)
  key = shop.graph.signal(shop.scope, 0)
  tea = new_row(edit shop, "tea", [420])
  shop.graph.effect(shop.scope, :keyed(key, tea))
  expect shop.flush() == ["show tea 4"]
  expect shop.change(key, 1) == ["erase tea", "show tea 4"]
}

// The rest use an effect whose run gives whatever a signal holds.

fn relay<Command: Owned + Copy + Equal>(
  signal: Signal,
  edit reader: Reader<(Int, Reaction<Command>), ()>,
) -> Reaction<Command> {
  reader.get(signal).1
}

// Makes a skippable run for each pair of commands and cleanups, and then disposes of the effect.
// Returns what each of those calls hands back.
fn play<Command: Owned + Copy + Equal>(
  runs: [(List<Command>, List<Command>)],
) -> List<List<Command>> {
  var graph = Graph<(Int, Reaction<Command>), (), Signal, Command>.new(evaluate, relay)
  var given = List<List<Command>>()
  scope = graph.scope()
  signal = graph.signal(scope, (0, Reaction {}))
  graph.effect(scope, signal)
  for count, (commands, cleanups) in runs {
    graph.set(signal, (count, Reaction { commands, cleanups, skip_if_unchanged: true }))
    given.push(commands_of(graph.flush(), (_, error) => panic("the run failed: {error}")))
  }

  given + [graph.dispose(scope)]
}

const nan = 0.0 / 0.0

test "commands are compared in order, and a NaN is never unchanged" {
  given =
    play<F64>([([1.5, 2.5], []), ([1.5, 2.5], []), ([2.5, 1.5], []), ([nan], []), ([nan], [])])
  expect "{given}" == "[[1.5, 2.5], [], [2.5, 1.5], [{nan}], [{nan}], []]"
}

test "nor is a NaN that two commands share, or one in a cleanup" {
  shared = Frozen.of(List.filled(1, nan))
  expect play<Frozen<List<F64>>>([([shared], []), ([shared], [])])[1].size == 1
  expect play<F64>([([1.5], [nan]), ([1.5], [nan])])[1].size == 2
}

test "a run isn't skipped if that would lose a cleanup" {
  expect play<Text>([(["show"], ["close 1"]), (["show"], ["close 2"])])
    == [["show"], ["close 1", "show"], ["close 2"]]
  expect play<Text>([([], []), ([], ["close"])]) == [[], [], ["close"]]
  expect play<Text>([(["show"], ["a", "b"]), (["show"], ["a", "a"])])
    == [["show"], ["a", "b", "show"], ["a", "a"]]
}

test "a run whose cleanups are all owed is skipped, and the owed ones stand" {
  cleanups = each<List<Text>>(["b", "a"], ["a"], ["b"], [])
  expect play<Text>([(["show"], ["a", "b"]), (["show"], cleanups), (["show"], ["a", "b"])])
    == [["show"], [], [], ["a", "b"]]
}

fn as_one_set(names: Signal, edit reader: Reader<List<Text>, ()>) -> Reaction<Set<Text>> {
  Reaction { commands: [Set.of(reader.get(names))], skip_if_unchanged: true }
}

test "a command that differs only in the order of a Set is unchanged" {
  var graph = Graph<List<Text>, (), Signal, Set<Text>>.new(evaluate, as_one_set)
  scope = graph.scope()
  names = graph.signal(scope, ["tea", "rice"])
  graph.effect(scope, names)
  expect graph.flush() == [:command(Set.of(["tea", "rice"]))]
  graph.set(names, ["rice", "tea"])
  expect graph.flush().is_empty()
  graph.set(names, ["rice"])
  expect graph.flush() == [:command(Set.of(["rice"]))]
}
