// The live effects, and the cleanups that are still owed to the caller.
import ./handles { Source }
import ./outcomes { ReadError }

// What a run of an effect asks for. The cleanups are handed back before its next run's commands, or
// when it's disposed.
pub data Reaction<Command: Owned> { commands: List<Command> = [], cleanups: List<Command> = [] }

// Something for the caller to carry out, or to know.
pub type Action<Effect: Owned, Command: Owned> =
  | cleanup(Command)
  | command(Command)
  // The effect didn't catch a failed read. It runs again when something that it read changes.
  | failed(Effect, ReadError)

pub type Ending<Command: Owned> = reacted(Reaction<Command>) | failed(ReadError)

pub data Finished<Command: Owned> { node: Source, ending: Ending<Command> }

// `birth` counts the effects that were added before this one.
type Entry<Effect: Owned, Command: Owned> { birth: Size, tag: Effect, cleanups: List<Command> }

pub type Effects<Effect: Owned + Copy, Command: Owned + Copy> {
  live: Map<Source, Entry<Effect, Command>>,
  added: Size,
}

pub fn Effects.new() -> Effects<Effect, Command> { Effects { live: Map(), added: 0 } }

pub fn Effects.add(edit self, node: Source, take tag: Effect) {
  @live[node] = Entry { birth: @added, tag, cleanups: [] }
  @added += 1
}

pub fn Effects.tag(self, node: Source) -> read Effect { @entry(node).tag }

// Returns those of the nodes that are live effects.
pub fn Effects.oldest_first(self, nodes: [Source]) -> List<Source> {
  nodes.filter(node => @live.has(node)).sorted_by(node => @entry(node).birth)
}

// Swaps each effect's old cleanups for its new ones. All of the old ones come before any command,
// so that one effect can take over what another has just let go of.
pub fn Effects.finish(
  edit self,
  take runs: List<Finished<Command>>,
) -> List<Action<Effect, Command>> {
  var actions = List<Action<Effect, Command>>()
  for run in reverse runs {
    for cleanup in replace(edit @entry(run.node).cleanups, []) { actions.push(:cleanup(cleanup)) }
  }

  for run in take runs {
    match take run.ending {
      :reacted(reaction) => {
        for command in take reaction.commands { actions.push(:command(command)) }
        @entry(run.node).cleanups = reaction.cleanups
      }
      :failed(error) => actions.push(:failed(@tag(run.node), error))
    }
  }

  actions
}

// Removes the effects among the nodes, and returns their cleanups, the newest effect's first.
pub fn Effects.stop(edit self, nodes: [Source]) -> List<Command> {
  var cleanups = List<Command>()
  for node in reverse @oldest_first(nodes) {
    if @live.swap_remove(node) is some(entry) { cleanups.append(entry.cleanups) }
  }

  cleanups
}

fn Effects.entry(self, node: Source) -> edit Entry<Effect, Command> {
  @live.get(node) else panic("the effect is live")
}
