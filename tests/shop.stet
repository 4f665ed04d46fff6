// Helpers for the tests that only care about a flush's commands. This isn't a .tests file, so that
// the program in costs/ can use them too.
import signals { Action, EffectError, Graph, Postponed, Reaction, ReadError, Reader, Scope, Signal }

// Returns a flush's cleanups and commands in order, with what `describe` makes of each failure.
pub fn commands_of<Effect: Owned, Command: Owned + Copy>(
  actions: [Action<Effect, Command>],
  describe: fn(Effect, EffectError) -> Command,
) -> List<Command> {
  actions.map(action => match action {
    :cleanup(command) | :command(command) => command
    :failed(effect, error) => describe(effect, error)
  })
}

// A graph whose commands are text, with a scope to put things in.
pub data Shop<Value: Owned + Copy + Equal, Formula: Owned, Effect: Owned + Copy + Equal> {
  graph: Graph<Value, Formula, Effect, Text>,
  scope: Scope,
}

pub fn Shop.new(
  take evaluate: fn(Formula, edit Reader<Value, Formula>) -> Value fails ReadError | Postponed,
  take react: fn(
    Effect,
    edit Reader<Value, Formula>,
  ) -> Reaction<Text, Effect> fails ReadError | Postponed,
) -> Shop<Value, Formula, Effect> {
  var graph = Graph<Value, Formula, Effect, Text>.with_children(evaluate, react)
  scope = graph.scope()
  Shop { graph, scope }
}

pub fn Shop.flush(edit self) -> List<Text> {
  commands_of(@graph.flush(), (_, error) => "failed: {error}")
}

pub fn Shop.change(edit self, signal: Signal, take value: Value) -> List<Text> {
  @graph.set(signal, value)
  @flush()
}

// Returns the scope's cleanups, and then what the flush gives.
pub fn Shop.dispose(edit self, scope: Scope) -> List<Text> { @graph.dispose(scope) + @flush() }
