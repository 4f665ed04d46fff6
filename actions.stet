// What a flush or a `dispose` hands to the caller, and in what order.
import ./handles { Source }
import ./outcomes { ReadError }

// Something for the caller to carry out, or to know.
pub type Action<Effect: Owned, Command: Owned> =
  | cleanup(Command)
  | command(Command)
  // The effect's run gave nothing. It runs again when something that it read changes.
  | failed(Effect, EffectError)

// The first two are a ReadError that the effect didn't catch, and the others stop endless nesting.
pub type EffectError =
  | disposed(Source)
  | cycle(Source)
  | inside_itself  // It listed a child whose tag equals its own, or that of an effect above it.
  | too_deep       // It listed a child, but is at the last level.

EffectError is Shown {
  fn text(self) -> Text {
    match self {
      :disposed(source) => "{ReadError.disposed(source)}"
      :cycle(source) => "{ReadError.cycle(source)}"
      :inside_itself => "an effect would be nested inside itself"
      :too_deep => "effects would be nested too deeply"
    }
  }
}

pub fn uncaught(error: ReadError) -> EffectError {
  match error {
    :disposed(source) => :disposed(source)
    :cycle(source) => :cycle(source)
  }
}

// The cleanups of an effect that has run again or stopped. A newer effect has a higher `birth`.
pub data Expired<Command: Owned> { birth: Size, cleanups: List<Command> }

// What a flush has gathered so far. `requested` has the commands and failures.
pub data Report<Effect: Owned, Command: Owned> {
  expired: List<Expired<Command>> = [],
  requested: List<Action<Effect, Command>> = [],
}

// All of the old cleanups come before any command, so that one effect can take over what another
// has just let go of.
pub fn Report.into_actions(take self) -> List<Action<Effect, Command>> {
  claim every cleanup: Command {
    times_handed_back(result, cleanup) == (old self).times_listed(cleanup)
  }

  Report { expired, requested } = take self
  var actions = List<Action<Effect, Command>>()
  for next in take newest_first(expired) { actions.push(:cleanup(next)) }
  actions.append(requested)
  actions
}

pub fn newest_first<Command: Owned>(take expired: List<Expired<Command>>) -> List<Command> {
  claim every cleanup: Command {
    copies(result, cleanup) == times_expired(old expired, cleanup)
  }

  expired.sort_by(each => each.birth)
  var cleanups = List<Command>()
  while expired.pop() is some(newest) {
    invariant every cleanup: Command {
      copies(cleanups, cleanup) + times_expired(expired, cleanup)
        == times_expired(old expired, cleanup)
    }

    cleanups.append(newest.cleanups)
  }

  cleanups
}

pub spec fn Report.times_listed(self, cleanup: Command) -> Int {
  times_expired(@expired, cleanup) + times_handed_back(@requested, cleanup)
}

pub spec fn times_expired<Command: Owned>(expired: [Expired<Command>], cleanup: Command) -> Int {
  expired.sum(each => copies(each.cleanups, cleanup))
}

pub spec fn copies<Command: Exact>(commands: [Command], command: Command) -> Int {
  commands.count(each => identical(each, command))
}

pub spec fn times_handed_back<Effect: Owned, Command: Owned>(
  actions: [Action<Effect, Command>],
  cleanup: Command,
) -> Int {
  actions.count(action => action is :cleanup(each) and identical(each, cleanup))
}
