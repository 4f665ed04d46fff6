// What came of an effect's run, once the rules for nesting and skipping have been applied.
import ./actions { EffectError, copies }
import ./children { Listing }
import ./pairing { Pairing }

// A run's children are matched even if it's skipped.
pub data Ending<Effect: Owned, Command: Owned> {
  output: Output<Command>,
  children: Listing<Effect> = Map(),
} where output is not :failed(_) or children.is_empty()

pub type Output<Command: Owned> =
  | given(Given<Command>)
  | skipped(SkippableRun<Command>)  // Its cleanups are dropped, since equal ones are already owed.
  | failed(EffectError)

pub data Given<Command: Owned> {
  commands: List<Command>,
  cleanups: List<Command> = [],
  is_skippable: Bool = false,
}

// What an effect's next run is compared with. The pairing is the last that had to be searched for,
// if any has since the effect came to owe what it does.
pub data SkippableRun<Command: Owned> { commands: List<Command>, pairing: Pairing? = none }

// The commands of a run that was skippable, whether or not it was skipped.
pub spec fn Output.skippable_commands(self) -> List<Command>? {
  match self {
    :given(given) => if given.is_skippable { given.commands } else { none }
    :skipped(run) => run.commands
    :failed(_) => none
  }
}

// How many times a run adds the cleanup to those that are owed.
pub spec fn Output.times_promised(self, cleanup: Command) -> Int {
  if self is :given(given) { copies(given.cleanups, cleanup) } else { 0 }
}

// The same, for an effect that may not have run.
pub spec fn times_promised<Effect: Owned, Command: Owned>(
  ending: Ending<Effect, Command>?,
  cleanup: Command,
) -> Int {
  if ending is some(ended) { ended.output.times_promised(cleanup) } else { 0 }
}
