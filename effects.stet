// The live effects, and the cleanups that are still owed to the caller.
import ./handles { Source }
import ./outcomes { ReadError }

// What a run of an effect asks for. The cleanups are handed back before its next run's commands, or
// when it's disposed.
pub data Reaction<Command: Owned> { commands: List<Command> = [], cleanups: List<Command> = [] }

// Something for the caller to carry out, or to know.
pub type Action<Effect: Owned, Command: Owned> =
  | cleanup(Command)
  | command(Command)
  // The effect didn't catch a failed read. It runs again when something that it read changes.
  | failed(Effect, ReadError)

pub type Ending<Command: Owned> = reacted(Reaction<Command>) | failed(ReadError)

pub data Finished<Command: Owned> { node: Source, ending: Ending<Command> }

// `birth` counts the effects that were added before this one.
type Entry<Effect: Owned, Command: Owned> { birth: Size, tag: Effect, cleanups: List<Command> }

pub type Effects<Effect: Owned + Copy, Command: Owned + Copy> {
  live: Map<Source, Entry<Effect, Command>>,
  added: Size,
}

pub fn Effects.new() -> Effects<Effect, Command> { Effects { live: Map(), added: 0 } }

pub fn Effects.add(edit self, node: Source, take tag: Effect) {
  claim @has_added(old self, node, tag)

  @live[node] = Entry { birth: @added, tag, cleanups: [] }
  @added += 1
}

pub fn Effects.tag(self, node: Source) -> read Effect { @entry(node).tag }

// Returns those of the nodes that are live effects.
pub fn Effects.oldest_first(self, nodes: [Source]) -> List<Source> {
  claim every node: Source { result.has(node) == (nodes.has(node) and @is_live(node)) }
  claim is_permutation(result, nodes.filter(node => @is_live(node)))
  claim if nodes.all_distinct(node => node) { result.all_distinct(node => node) }
  claim every i in 1..result.size { @entry(result[i - 1]).birth <= @entry(result[i]).birth }

  nodes.filter(node => @live.has(node)).sorted_by(node => @entry(node).birth)
}

// Swaps each effect's old cleanups for its new ones. All of the old ones come before any command,
// so that one effect can take over what another has just let go of.
pub fn Effects.finish(edit self, runs: [Finished<Command>]) -> List<Action<Effect, Command>> {
  claim every cleanup: Command {
    times_handed_back(result, cleanup) + @times_owed(cleanup)
      == (old self).times_owed(cleanup) + runs.sum(run => times_promised(run.ending, cleanup))
  }

  claim every node: Source {
    @is_live(node) == (old self).is_live(node)
      and (runs.any(run => run.node == node) or identical(@owed(node), (old self).owed(node)))
  }

  // It's the old cleanups that are handed back, and the new ones that are kept.
  claim if runs.all_distinct(run => run.node) {
    every run in runs { identical(@owed(run.node), promised(run.ending)) }
  }

  var expired = List<List<Command>>(), requested = List<Action<Effect, Command>>()
  for at, run in runs {
    invariant every cleanup: Command {
      expired.sum(each => copies(each, cleanup)) + @times_owed(cleanup)
        == (old self).times_owed(cleanup)
          + runs[..at].sum(earlier => times_promised(earlier.ending, cleanup))
    }

    invariant every action in requested { action is not :cleanup(_) }
    invariant every node: Source {
      @is_live(node) == (old self).is_live(node)
        and (runs[..at].any(earlier => earlier.node == node)
          or identical(@owed(node), (old self).owed(node)))
    }

    invariant if runs.all_distinct(each => each.node) {
      every earlier in runs[..at] { identical(@owed(earlier.node), promised(earlier.ending)) }
    }

    expired.push(replace(edit @entry(run.node).cleanups, []))
    match run.ending {
      :reacted(reaction) => {
        for command in reaction.commands { requested.push(:command(command)) }
        @entry(run.node).cleanups = reaction.cleanups
      }
      :failed(error) => requested.push(:failed(@tag(run.node), error))
    }
  }

  var actions = List<Action<Effect, Command>>()
  for at, cleanups in reverse expired {
    invariant every cleanup: Command {
      times_handed_back(actions, cleanup) == expired[at..].sum(each => copies(each, cleanup))
    }

    for index, next in cleanups {
      invariant every cleanup: Command {
        times_handed_back(actions, cleanup)
          == expired[at + 1..].sum(each => copies(each, cleanup))
            + copies(cleanups[..index], cleanup)
      }

      actions.push(:cleanup(next))
    }
  }

  actions.append(requested)
  actions
}

// Removes the effects among the nodes, and returns their cleanups, the newest effect's first.
pub fn Effects.stop(edit self, nodes: [Source]) -> List<Command> {
  // Each cleanup is either returned or still owed, and never both.
  claim every cleanup: Command {
    copies(result, cleanup) + @times_owed(cleanup) == (old self).times_owed(cleanup)
  }

  claim every node: Source {
    if nodes.has(node) {
      not @is_live(node)
    } else {
      identical(@live.get(node), (old @live).get(node))
    }
  }

  var cleanups = List<Command>()
  stopping = @oldest_first(nodes)
  for at, node in reverse stopping {
    invariant every other: Source {
      if stopping[at..].has(other) {
        not @is_live(other)
      } else {
        identical(@live.get(other), (old @live).get(other))
      }
    }

    if @live.swap_remove(node) is some(entry) { cleanups.append(entry.cleanups) }
  }

  cleanups
}

fn Effects.entry(self, node: Source) -> edit Entry<Effect, Command> {
  @live.get(node) else panic("the effect is live")
}

pub spec fn Effects.is_live(self, node: Source) -> Bool { @live.has(node) }

// The node is a live effect that owes nothing yet, and the others are as they were.
pub spec fn Effects.has_added(
  self,
  before: Effects<Effect, Command>,
  node: Source,
  tag: Effect,
) -> Bool {
  @live.get(node) is some(entry)
    and identical(entry.tag, tag)
    and entry.cleanups.size == 0
    and every other: Source {
      other == node or identical(@live.get(other), before.live.get(other))
    }
}

pub spec fn Effects.owed(self, node: Source) -> [Command] {
  if @live.get(node) is some(entry) { entry.cleanups } else { [] }
}

pub spec fn Effects.times_owed(self, cleanup: Command) -> Int {
  @live.values().sum(entry => copies(entry.cleanups, cleanup))
}

pub spec fn copies<Command: Exact>(commands: [Command], command: Command) -> Int {
  commands.count(each => identical(each, command))
}

pub spec fn times_handed_back<Effect: Owned, Command: Owned>(
  actions: [Action<Effect, Command>],
  cleanup: Command,
) -> Int {
  actions.count(action => action is :cleanup(each) and identical(each, cleanup))
}

pub spec fn times_promised<Command: Owned>(ending: Ending<Command>?, cleanup: Command) -> Int {
  if ending is some(ended) { copies(promised(ended), cleanup) } else { 0 }
}

pub spec fn promised<Command: Owned>(ending: Ending<Command>) -> [Command] {
  if ending is :reacted(reaction) { reaction.cleanups } else { [] }
}
