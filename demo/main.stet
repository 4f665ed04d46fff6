// A pricing model that keeps only the quotes on the screen up to date.
import signals { Graph, Reaction, Reader, Signal, Source }

// Prices are in cents, and the rate is in euro cents to the dollar.
type Formula = in_euros(Signal, Signal) | total(List<Source>)
data Watch { name: Text, quote: Source }
type Command = show(Text, Int) | erase(Text)

type Prices = Graph<Int, Formula, Watch, Command>

// allow(may-not-terminate): the graph limits how deeply formulas nest.
fn evaluate(formula: Formula, edit reader: Reader<Int, Formula>) -> Int {
  match formula {
    :in_euros(price, rate) => reader.get(price) * reader.get(rate) / 100
    :total(quotes) => quotes.sum(quote => reader.get(quote))
  }
}

fn react(watch: Watch, edit reader: Reader<Int, Formula>) -> Reaction<Command> {
  Reaction {
    commands: [:show(watch.name, reader.get(watch.quote))],
    cleanups: [:erase(watch.name)],
  }
}

fn carry_out(command: Command) {
  match command {
    :show(name, cents) =>
      Console.print("  show {name} at {cents / 100}.{(cents % 100).zero_pad(2)}")
    :erase(name) => Console.print("  erase {name}")
  }
}

fn end_batch(edit prices: Prices) {
  for action in prices.flush() {
    match action {
      :cleanup(command) | :command(command) => carry_out(command)
      :failed(watch, error) => Console.print("  can't show {watch.name}: {error}")
    }
  }
}

fn main() {
  var prices = Prices.new(evaluate, react)
  market = prices.scope()
  rate = prices.signal(market, 90)
  tea_price = prices.signal(market, 400)
  cocoa_price = prices.signal(market, 700)
  tea = prices.derived(market, :in_euros(tea_price, rate))
  cocoa = prices.derived(market, :in_euros(cocoa_price, rate))
  basket = prices.derived(market, :total([tea, cocoa]))

  Console.print("Watch tea")
  screen = prices.child_scope(market)
  prices.effect(screen, Watch { name: "tea", quote: tea })
  end_batch(edit prices)

  Console.print("The rate and the price of tea move together")
  prices.set(rate, 95)
  prices.set(tea_price, 420)
  end_batch(edit prices)

  Console.print("Cocoa moves, but nobody is watching")
  prices.set(cocoa_price, 800)
  end_batch(edit prices)
  Console.print("  cocoa has been computed {prices.run_count(cocoa) else 0} times")

  Console.print("Watch the basket too")
  prices.effect(screen, Watch { name: "basket", quote: basket })
  end_batch(edit prices)

  Console.print("Close the screen")
  for cleanup in prices.dispose(screen) { carry_out(cleanup) }
}
