// Tests of README.md's list example. They only compile beside it in a user's project, so this
// file's name keeps the package's own `stet test` from reading it.
import you/signals { Scope }

type Page { graph: Prices, screen: Screen, scope: Scope, list: Signal }

fn Page.new() -> Page {
  var graph = Prices.with_children(evaluate, react)
  scope = graph.scope()
  list = graph.signal(scope, :rows([]))
  graph.effect(scope, :watchlist(list))
  Page { graph, screen: Screen {}, scope, list }
}

fn Page.row(edit self, name: Str, price: Int) -> Row {
  Row { name, price: @graph.signal(@scope, :number(price)) }
}

// Returns the line that's printed.
fn Page.update(edit self) -> Text {
  @screen.update(edit @graph)
  Console.print.calls[Console.print.calls.size - 1].args.t
}

fn Page.change(edit self, signal: Signal, value: Value) -> Text {
  @graph.set(signal, value)
  @update()
}

test "two rows with one name have their own prices" {
  var page = Page.new()
  first = page.row("tea", 4)
  second = page.row("tea", 6)
  expect page.change(page.list, :rows([first, second])) == "tea 4, tea 6"
  expect page.change(first.price, :number(5)) == "tea 5, tea 6"
  expect page.change(page.list, :rows([second])) == "tea 6"
  expect page.change(page.list, :rows([])) == ""
}

test "a row that was listed twice stays when it's listed once" {
  var page = Page.new()
  tea = page.row("tea", 4)
  expect page.change(page.list, :rows([tea, tea])) == "tea 4, tea 4"
  expect page.change(tea.price, :number(5)) == "tea 5, tea 5"
  expect page.change(page.list, :rows([tea])) == "tea 5"
}

// With so few rows, a list often repeats one, or has two with the same name.
type Few = Int where 0 <= it <= 3
type Step = list(List<Few>) | price(Few, Few) | update

test "the screen has just the listed rows, in order, each with its own price" (steps: List<Step>) {
  var page = Page.new(), prices = [0; 4], listed = List<Few>()
  rows = ["tea", "tea", "tea", "rice"].map(name => page.row(name, 0))
  for step in steps + [Step.update] {
    match step {
      :list(places) => {
        page.graph.set(page.list, :rows(places.map(at => rows[at])))
        listed = places
      }
      :price(at, price) => {
        page.graph.set(rows[at].price, :number(price))
        prices[at] = price
      }
      :update => {
        expect page.update() == listed.map(at => "{rows[at].name} {prices[at]}").join(", ")
        expect page.screen.prices.size <= listed.size
      }
    }
  }
}
