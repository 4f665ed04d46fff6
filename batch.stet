// A flush that's under way: which effects it has to visit, and what has come of those that ran.
import ./actions { Report }
import ./children { Listing, Slot }
import ./effects { Effects }
import ./endings { Ending, times_promised }
import ./handles { Source }
import ./nodes { Nodes }

pub data Batch<Effect: Owned + Copy + Equal, Command: Owned + Copy + Equal> {
  // The stale effects, oldest first. A parent is older than its children, so it has stopped the
  // ones that it no longer lists before their turn comes.
  queue: List<Source>,
  visited: Size = 0,

  // The children that have stopped. Their nodes are removed when the flush ends.
  stopped: List<Source> = [],
  report: Report<Effect, Command> = Report {},
}

// Returns the oldest effect that's still waiting, and hasn't been stopped.
pub fn Batch.next(edit self, effects: Effects<Effect, Command>) -> Source? {
  claim identical(self, Batch { ..old self, visited: @visited })
  claim if result is some(node) {
    effects.is_live(node)
  } else {
    every other: Source { not @is_waiting(other) }
  }

  claim every node: Source { not @is_waiting(node) or (old self).is_waiting(node) }
  claim every node: Source {
    if effects.is_live(node) {
      (old self).is_waiting(node) == (@is_waiting(node) or result == node)
    }
  }

  claim if (old self).is_ordered(effects) and result is some(node) {
    @is_ordered(effects) and @has_passed(effects, node)
  }

  claim every other: Source {
    if (old self).has_passed(effects, other) and result is some(node) {
      @has_passed(effects, other) and other != node and effects.birth(other) <= effects.birth(node)
    }
  }

  while @visited < @queue.size {
    node = @queue[@visited]
    @visited += 1
    if effects.is_live(node) { return node }
  }

  none
}

// Takes in a run that has just ended, and gives its effect just the children that it listed.
pub fn Batch.finish<Effect, Command, Value: Owned + Copy + Equal, Formula: Owned>(
  edit self,
  edit nodes: Nodes<Value, Formula>,
  edit effects: Effects<Effect, Command>,
  node: Source,
  ending: Ending<Effect, Command>,
) {
  spec was_ready = (old self).is_sound(old nodes, old effects)
  claim every cleanup: Command {
    @report.times_listed(cleanup) + effects.times_owed(cleanup)
      == (old @report).times_listed(cleanup)
        + (old effects).times_owed(cleanup)
        + times_promised(ending, cleanup)
  }

  claim nodes.only_adds_effects(old nodes)
  claim if (old effects).is_forest() { effects.is_forest() and effects.keeps_roots(old effects) }
  claim if was_ready { @is_sound(nodes, effects) }
  claim if was_ready { @follows(old self, old nodes, old effects, effects, node) }
  claim if was_ready { effects.has_ended(old effects, node, ending) }

  // It can't stop an effect that has had its turn, or queue one again.
  claim if was_ready {
    every other: Source {
      if (old self).has_passed(old effects, other)
          and (old effects).birth(other) <= (old effects).birth(node) {
        @has_passed(effects, other) and (other == node or effects.keeps_entry(old effects, other))
      }
    }
  }

  claim if was_ready {
    every other: Source {
      if (old effects).is_live(other) and effects.is_live(other) {
        effects.keeps_place(old effects, other)
      }
    }
  }

  // A child whose slot is listed with an equal tag is kept.
  claim if was_ready {
    every slot: Slot {
      if (old effects).kept_child(node, slot, ending.children) is some(kept) {
        effects.child(node, slot) == kept
      }
    }
  }

  effects.finish(node, ending, edit @report)
  prove every slot: Slot {
    effects.kept_child(node, slot, ending.children)
      == (old effects).kept_child(node, slot, ending.children)
  }

  @stopped.append(effects.stop_unlisted(node, ending.children, edit @report))
  prove if was_ready { @is_sound(nodes, effects) }
  prove if was_ready { @follows(old self, old nodes, old effects, effects, node) }
  @fill_slots(edit nodes, edit effects, node, ending.children)
}

pub fn Batch.end<Effect, Command, Value: Owned + Copy + Equal, Formula: Owned>(
  self,
  edit nodes: Nodes<Value, Formula>,
) {
  spec was_ready = (old nodes).is_consistent()
    and every child in @stopped { (old nodes).is_effect(child) }
  claim nodes.has_removed(old nodes, @stopped)
  claim if was_ready {
    nodes.is_consistent()
      and every node: Source { not nodes.is_fresh(node) or nodes.saw_baselines(node) }
  }

  for at, child in @stopped {
    invariant nodes.has_removed(old nodes, @stopped[..at])
    invariant if was_ready { nodes.is_consistent() }

    nodes.remove_effect(child)
  }

  nodes.end_batch()
}

// Starts a child in each listed slot that has none.
fn Batch.fill_slots<Effect, Command, Value: Owned + Copy + Equal, Formula: Owned>(
  edit self,
  edit nodes: Nodes<Value, Formula>,
  edit effects: Effects<Effect, Command>,
  parent: Source,
  listing: Listing<Effect>,
) {
  spec was_ready = (old self).is_sound(old nodes, old effects) and (old effects).is_live(parent)
  claim identical(@report, old @report)
  claim every cleanup: Command {
    effects.times_owed(cleanup) == (old effects).times_owed(cleanup)
  }

  claim effects.keeps_output(old effects, parent)
  claim nodes.only_adds_effects(old nodes)
  claim if (old effects).is_forest() { effects.is_forest() and effects.keeps_roots(old effects) }
  claim if was_ready { @is_sound(nodes, effects) }
  claim if was_ready { @follows(old self, old nodes, old effects, effects, parent) }
  claim every slot: Slot {
    effects.has_filled(old effects, parent, slot, listing.get(slot))
  }

  for slot, tag in listing {
    invariant every cleanup: Command {
      effects.times_owed(cleanup) == (old effects).times_owed(cleanup)
    }

    invariant effects.keeps_output(old effects, parent)
    invariant nodes.only_adds_effects(old nodes)
    invariant if (old effects).is_forest() {
      effects.is_forest() and effects.keeps_roots(old effects)
    }

    invariant if was_ready { @is_sound(nodes, effects) }
    invariant if was_ready { @follows(old self, old nodes, old effects, effects, parent) }
    invariant every other: Slot {
      effects.has_filled(
        old effects,
        parent,
        other,
        if _rest.has(other) { none } else { listing.get(other) },
      )
    }

    if effects.child(parent, slot) is not none { continue }
    child = nodes.add_effect()
    effects.add_child(parent, slot, child, tag)
    @enqueue(child)
  }
}

fn Batch.enqueue(edit self, child: Source) {
  claim identical(self, Batch { ..old self, queue: @queue }) and @queue == old @queue + [child]
  claim if @visited <= old @queue.size {
    every node: Source {
      @is_waiting(node) == (node == child or (old self).is_waiting(node))
    }
  }

  @queue.push(child)
}

// The claims above are written in these terms.

pub spec fn Batch.is_waiting(self, node: Source) -> Bool {
  any at in @visited..@queue.size { @queue[at] == node }
}

// The effect has had its turn, and nothing that's still to run is old enough to stop it.
pub spec fn Batch.has_passed(self, effects: Effects<Effect, Command>, node: Source) -> Bool {
  effects.is_live(node) and not @is_waiting(node) and every other: Source {
    if @is_waiting(other) and effects.is_live(other) { effects.birth(node) <= effects.birth(other) }
  }
}

pub spec fn Batch.is_ordered(self, effects: Effects<Effect, Command>) -> Bool {
  @visited <= @queue.size and @queue.all_distinct(node => node) and effects.are_oldest_first(@queue)
}

// How things stand between two runs. Each live effect is either up to date or waiting.
pub spec fn Batch.is_sound<Effect, Command, Value: Owned + Copy + Equal, Formula: Owned>(
  self,
  nodes: Nodes<Value, Formula>,
  effects: Effects<Effect, Command>,
) -> Bool {
  nodes.is_consistent()
    and effects.is_forest()
    and @is_ordered(effects)
    and (every node in @queue { nodes.is_effect(node) })
    and every node: Source {
      not nodes.is_due(node)
        and nodes.is_effect(node) == (effects.is_live(node) or @stopped.has(node))
        and not (effects.is_live(node) and @stopped.has(node))
        and (not effects.is_live(node) or nodes.is_fresh(node) != @is_waiting(node))
    }
}

// All that a parent's run does to the other effects. Newer ones may stop, and new ones are queued.
pub spec fn Batch.follows<Effect, Command, Value: Owned + Copy + Equal, Formula: Owned>(
  self,
  before: Batch<Effect, Command>,
  old_nodes: Nodes<Value, Formula>,
  old_effects: Effects<Effect, Command>,
  effects: Effects<Effect, Command>,
  parent: Source,
) -> Bool {
  effects.keeps_place(old_effects, parent) and every node: Source {
    if old_nodes.has(node) {
      @is_waiting(node) == before.is_waiting(node)
        and (node == parent
          or effects.keeps_entry(old_effects, node)
          or (not effects.is_live(node) and old_effects.birth(parent) < old_effects.birth(node)))
    } else {
      not effects.is_live(node)
        or (@is_waiting(node)
          and effects.birth(parent) < effects.birth(node)
          and effects.has_no_output(node))
    }
  }
}
