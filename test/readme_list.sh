#!/bin/sh
# People copy README.md's list example, so this tests its screen on other lists than its own.
set -eu

package=$(pwd)
user=$(mktemp -d)
trap 'rm -rf "$user"' EXIT
cd "$user"
stet new . tool empty > /dev/null
stet add "$package" you/signals > /dev/null 2>&1

awk '
  /^## Lists that change$/ { is_next = 1 }
  inside && /^```$/ { exit }
  inside { print }
  is_next && /^```stet$/ { inside = 1 }
' "$package/README.md" > src/main.stet

cat > src/main.tests <<'STET'
import you/signals { Scope }

type Page { graph: Prices, screen: Screen, scope: Scope, list: Signal }

fn Page.new() -> Page {
  var graph = Prices.with_children(evaluate, react)
  scope = graph.scope()
  list = graph.signal(scope, :rows([]))
  graph.effect(scope, :watchlist(list))
  Page { graph, screen: Screen {}, scope, list }
}

fn Page.row(edit self, name: Str, price: Int) -> Row {
  Row { name, price: @graph.signal(@scope, :number(price)) }
}

// Returns the line that's printed.
fn Page.update(edit self) -> Text {
  @screen.update(edit @graph)
  Console.print.calls[Console.print.calls.size - 1].args.t
}

fn Page.change(edit self, signal: Signal, value: Value) -> Text {
  @graph.set(signal, value)
  @update()
}

test "two rows with one name have their own prices" {
  var page = Page.new()
  first = page.row("tea", 4)
  second = page.row("tea", 6)
  expect page.change(page.list, :rows([first, second])) == "tea 4, tea 6"
  expect page.change(first.price, :number(5)) == "tea 5, tea 6"
  expect page.change(page.list, :rows([second])) == "tea 6"
  expect page.change(page.list, :rows([])) == ""
}

test "a row that was listed twice stays when it's listed once" {
  var page = Page.new()
  tea = page.row("tea", 4)
  expect page.change(page.list, :rows([tea, tea])) == "tea 4, tea 4"
  expect page.change(tea.price, :number(5)) == "tea 5, tea 5"
  expect page.change(page.list, :rows([tea])) == "tea 5"
}
STET
stet test src/main.tests
