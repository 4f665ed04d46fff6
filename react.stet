// The user's function for effects, which comes in two forms.
import ./effects { Reaction }
import ./outcomes { ReadError }
import ./reader { Postponed, Reader }

pub type React<Value: Owned + Copy + Equal, Formula: Owned, Effect: Owned, Command: Owned> =
  | childless(
    fn(Effect, edit Reader<Value, Formula>) -> Reaction<Command> fails ReadError | Postponed,
  )
  | with_children(
    fn(
      Effect,
      edit Reader<Value, Formula>,
    ) -> Reaction<Command, Effect> fails ReadError | Postponed,
  )

pub fn React.call(
  self,
  effect: Effect,
  edit reads: Reader<Value, Formula>,
) -> Reaction<Command, Effect> fails ReadError | Postponed {
  match self {
    :with_children(react) => react(effect, edit reads)
    :childless(react) => {
      Reaction { commands, cleanups, skip_if_unchanged, .. } = take react(effect, edit reads)
      Reaction { commands, cleanups, skip_if_unchanged }
    }
  }
}
