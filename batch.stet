// A flush that's under way: which effects it has to visit, and what has come of those that ran.

part progress

import ./actions { Report }
import ./children { Listing, Slot }
import ./effects { Effects }
import ./endings { Ending, times_promised }
import ./handles { Source }
import ./nodes { Nodes }
import ./react { React }
import ./reader { Reader }

pub data Batch<Effect: Owned + Copy + Equal, Command: Owned + Copy + Equal> {
  // The stale effects, oldest first. A parent is older than its children, so it has stopped the
  // ones that it no longer lists before their turn comes.
  queue: List<Source>,
  visited: Size = 0,

  // The children that have stopped. Their nodes are removed when the flush ends.
  stopped: List<Source> = [],
  report: Report<Effect, Command> = Report {},
}

// Queues the effects that are due.
pub fn Batch.begin<Effect, Command, Value: Owned + Copy + Equal, Formula: Owned>(
  edit nodes: Nodes<Value, Formula>,
  effects: Effects<Effect, Command>,
) -> Batch<Effect, Command> {
  claim if (old nodes).is_sound()
      and (old nodes).has_true_baselines()
      and effects.is_forest()
      and every node: Source { effects.is_live(node) == (old nodes).is_effect(node) } {
    result.can_run(nodes, effects)
  }

  Batch { queue: effects.oldest_first(nodes.take_due()) }
}

// Gives each effect in the queue its turn, along with the children that start on the way. Its
// claims are `Graph.flush`'s promises, which signals.stet explains.
pub fn Batch.run<Effect, Command, Value: Owned + Copy + Equal, Formula: Owned>(
  edit self,
  edit reader: Reader<Value, Formula>,
  edit effects: Effects<Effect, Command>,
  react: React<Value, Formula, Effect, Command>,
) {
  spec old_nodes = old reader.nodes
  spec was_ready = (old reader).is_at_rest() and (old self).can_run(old_nodes, old effects)
  claim before Reader<Value, Formula>.run_effect<Effect, Command>(pulling, node, _) {
    if pulling.is_intact {
      old reader.is_intact
        and (not was_ready or may_run(old_nodes, old effects, pulling.nodes, node))
    }
  }

  claim if reader.is_intact { old reader.is_intact }
  claim if reader.is_intact and was_ready {
    reader.is_at_rest()
      and @can_end(old_nodes, reader.nodes, effects)
      and has_updated_effects(old_nodes, old effects, reader.nodes, effects)
  }

  claim @loses_no_cleanup<Value, Formula>(old self, old effects, effects)

  while @next(effects) is some(node) {
    // progress.stet explains these. As elsewhere, they only hold while the reader `is_intact`.
    invariant if reader.is_intact { old reader.is_intact }
    invariant if reader.is_intact and was_ready {
      reader.is_at_rest()
        and @is_between_runs(old_nodes, old effects, reader.nodes, effects)
        and @agrees_with_runs(old_nodes, old effects, reader.nodes, effects)
    }

    invariant @loses_no_cleanup<Value, Formula>(old self, old effects, effects)

    spec before_run = reader.nodes
    ending = reader.run_effect(
      node,
      (edit reads) => effects.judge(node, react.call(effects.tag(node), edit reads)),
    )

    // The run has made its effect fresh and touched no other, so the queue is right again.
    proof if reader.is_intact and was_ready {
      prove leaves_other_effects(before_run, reader.nodes, node)
      prove @is_sound(reader.nodes, effects)
    }

    @finish(edit reader.nodes, edit effects, node, ending else continue)

    // The children that have just started are stale, so the reader is still at rest.
    prove if reader.is_intact and was_ready {
      every other: Source { not reader.nodes.is_busy(other) }
    }
  }
}

// Returns the oldest effect that's still waiting, and hasn't been stopped.
fn Batch.next(edit self, effects: Effects<Effect, Command>) -> Source? {
  claim identical(self, Batch { ..old self, visited: @visited })
  claim if result is some(node) {
    effects.is_live(node)
  } else {
    every other: Source { not @is_waiting(other) }
  }

  claim every node: Source { not @is_waiting(node) or (old self).is_waiting(node) }
  claim every node: Source {
    if effects.is_live(node) {
      (old self).is_waiting(node) == (@is_waiting(node) or result == node)
    }
  }

  claim if (old self).is_ordered(effects) and result is some(node) {
    @is_ordered(effects) and @has_passed(effects, node)
  }

  claim every other: Source {
    if (old self).has_passed(effects, other) and result is some(node) {
      @has_passed(effects, other) and other != node and effects.birth(other) <= effects.birth(node)
    }
  }

  while @visited < @queue.size {
    node = @queue[@visited]
    @visited += 1
    if effects.is_live(node) { return node }
  }

  none
}

// Takes in a run that has just ended, and gives its effect just the children that it listed.
fn Batch.finish<Effect, Command, Value: Owned + Copy + Equal, Formula: Owned>(
  edit self,
  edit nodes: Nodes<Value, Formula>,
  edit effects: Effects<Effect, Command>,
  node: Source,
  take ending: Ending<Effect, Command>,
) {
  spec was_ready = (old self).is_sound(old nodes, old effects)
  claim every cleanup: Command {
    @report.times_listed(cleanup) + effects.times_owed(cleanup)
      == (old @report).times_listed(cleanup)
        + (old effects).times_owed(cleanup)
        + times_promised(old ending, cleanup)
  }

  claim nodes.only_adds_effects(old nodes)
  claim if (old effects).is_forest() { effects.is_forest() and effects.keeps_roots(old effects) }
  claim if was_ready { @is_sound(nodes, effects) }
  claim if was_ready { @follows(old self, old nodes, old effects, effects, node) }
  claim if was_ready { effects.has_ended(old effects, node, old ending) }

  // It can't stop an effect that has had its turn, or queue one again.
  claim if was_ready {
    every other: Source {
      if (old self).has_passed(old effects, other)
          and (old effects).birth(other) <= (old effects).birth(node) {
        @has_passed(effects, other) and (other == node or effects.keeps_entry(old effects, other))
      }
    }
  }

  claim if was_ready {
    every other: Source {
      if (old effects).is_live(other) and effects.is_live(other) {
        effects.keeps_place(old effects, other)
      }
    }
  }

  // A child whose slot is listed with an equal tag is kept.
  claim if was_ready {
    every slot: Slot {
      if (old effects).kept_child(node, slot, old ending.children) is some(kept) {
        effects.child(node, slot) == kept
      }
    }
  }

  Ending { output, children } = take ending
  effects.finish(node, output, edit @report)
  prove every slot: Slot {
    effects.kept_child(node, slot, children) == (old effects).kept_child(node, slot, children)
  }

  @stopped.append(effects.stop_unlisted(node, children, edit @report))
  prove if was_ready { @is_sound(nodes, effects) }
  prove if was_ready { @follows(old self, old nodes, old effects, effects, node) }
  @fill_slots(edit nodes, edit effects, node, children)
}

// Removes the nodes of the children that have stopped, and lets go of the old baselines.
pub fn Batch.end<Effect, Command, Value: Owned + Copy + Equal, Formula: Owned>(
  self,
  edit nodes: Nodes<Value, Formula>,
) {
  spec was_ready = (old nodes).is_consistent()
    and every child in @stopped { (old nodes).is_effect(child) }
  claim nodes.only_removes_unnoticed(old nodes, @stopped)
  claim if was_ready {
    nodes.is_consistent()
      and every node: Source { not nodes.is_fresh(node) or nodes.saw_baselines(node) }
  }

  for at, child in @stopped {
    invariant nodes.only_removes_unnoticed(old nodes, @stopped[..at])
    invariant if was_ready { nodes.is_consistent() }

    nodes.remove_effect(child)
  }

  nodes.end_batch()
}

// Starts a child in each listed slot that has none.
fn Batch.fill_slots<Effect, Command, Value: Owned + Copy + Equal, Formula: Owned>(
  edit self,
  edit nodes: Nodes<Value, Formula>,
  edit effects: Effects<Effect, Command>,
  parent: Source,
  listing: Listing<Effect>,
) {
  spec was_ready = (old self).is_sound(old nodes, old effects) and (old effects).is_live(parent)
  claim identical(@report, old @report)
  claim every cleanup: Command {
    effects.times_owed(cleanup) == (old effects).times_owed(cleanup)
  }

  claim effects.keeps_output(old effects, parent)
  claim nodes.only_adds_effects(old nodes)
  claim if (old effects).is_forest() { effects.is_forest() and effects.keeps_roots(old effects) }
  claim if was_ready { @is_sound(nodes, effects) }
  claim if was_ready { @follows(old self, old nodes, old effects, effects, parent) }
  claim every slot: Slot {
    effects.has_filled(old effects, parent, slot, listing.get(slot))
  }

  for slot, tag in listing {
    invariant every cleanup: Command {
      effects.times_owed(cleanup) == (old effects).times_owed(cleanup)
    }

    invariant effects.keeps_output(old effects, parent)
    invariant nodes.only_adds_effects(old nodes)
    invariant if (old effects).is_forest() {
      effects.is_forest() and effects.keeps_roots(old effects)
    }

    invariant if was_ready { @is_sound(nodes, effects) }
    invariant if was_ready { @follows(old self, old nodes, old effects, effects, parent) }
    invariant every other: Slot {
      effects.has_filled(
        old effects,
        parent,
        other,
        if _rest.has(other) { none } else { listing.get(other) },
      )
    }

    if effects.child(parent, slot) is not none { continue }
    child = nodes.add_effect()
    effects.add_child(parent, slot, child, tag)
    @enqueue(child)
  }
}

fn Batch.enqueue(edit self, child: Source) {
  claim identical(self, Batch { ..old self, queue: @queue }) and @queue == old @queue + [child]
  claim if @visited <= old @queue.size {
    every node: Source {
      @is_waiting(node) == (node == child or (old self).is_waiting(node))
    }
  }

  @queue.push(child)
}
