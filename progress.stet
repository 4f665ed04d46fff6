// The terms that the claims about a flush are written in. Some ask about the calls of `run_effect`
// that have been made so far. Only such a call runs an effect, and it returns none if it needn't.

part of batch

// What a flush promises.

pub spec fn has_had_turn(node: Source) -> Bool { Reader.run_effect(node: node) called }

// The effect was due or is a new child, and hasn't had its turn. It saw the baselines, so by
// `run_effect`'s claim it won't run for a value that has changed back.
spec fn may_run<Value: Owned + Copy + Equal, Formula: Owned, Effect: Owned + Copy + Equal, Command: Owned + Copy + Equal>(
  old_nodes: Nodes<Value, Formula>,
  old_effects: Effects<Effect, Command>,
  nodes: Nodes<Value, Formula>,
  node: Source,
) -> Bool {
  (not old_nodes.has(node) or (old_effects.is_live(node) and not old_nodes.is_fresh(node)))
    and not has_had_turn(node)
    and nodes.saw_baselines(node)
}

// Only children have started or stopped, and every live effect is fresh. One that was already is as
// it was, and any other has had its turn. None that had a turn has stopped, and each has just the
// output and the children that its turn left it.
pub spec fn has_updated_effects<Value: Owned + Copy + Equal, Formula: Owned, Effect: Owned + Copy + Equal, Command: Owned + Copy + Equal>(
  old_nodes: Nodes<Value, Formula>,
  old_effects: Effects<Effect, Command>,
  nodes: Nodes<Value, Formula>,
  effects: Effects<Effect, Command>,
) -> Bool {
  effects.keeps_roots(old_effects)
    and (every node: Source { not effects.is_live(node) or nodes.is_fresh(node) })
    and (every node: Source {
      if effects.is_live(node) {
        if old_nodes.is_fresh(node) {
          effects.keeps_entry(old_effects, node)
        } else {
          has_had_turn(node)
        }
      }
    })
    and every Reader<Value, Formula>.run_effect<Effect, Command>(_, node, _) returned ending {
      effects.is_live(node) and effects.reflects(old_effects, node, ending)
    }
}

pub spec fn times_promised_by_runs<Value: Owned + Copy + Equal, Formula: Owned, Effect: Owned + Copy + Equal, Command: Owned + Copy + Equal>(
  cleanup: Command,
) -> Int {
  Reader<Value, Formula>.run_effect<Effect, Command>.calls.sum(
    call => times_promised(call.result else none, cleanup)
  )
}

// How far it has got.

spec fn Batch.is_waiting(self, node: Source) -> Bool {
  any at in @visited..@queue.size { @queue[at] == node }
}

// The effect has had its turn, and nothing that's still to run is old enough to stop it.
spec fn Batch.has_passed(self, effects: Effects<Effect, Command>, node: Source) -> Bool {
  effects.is_live(node) and not @is_waiting(node) and every other: Source {
    if @is_waiting(other) and effects.is_live(other) { effects.birth(node) <= effects.birth(other) }
  }
}

spec fn Batch.is_ordered(self, effects: Effects<Effect, Command>) -> Bool {
  @visited <= @queue.size and @queue.all_distinct(node => node) and effects.are_oldest_first(@queue)
}

// Each live effect is either up to date or waiting.
spec fn Batch.is_sound<Effect, Command, Value: Owned + Copy + Equal, Formula: Owned>(
  self,
  nodes: Nodes<Value, Formula>,
  effects: Effects<Effect, Command>,
) -> Bool {
  nodes.is_consistent()
    and effects.is_forest()
    and @is_ordered(effects)
    and (every node in @queue { nodes.is_effect(node) })
    and every node: Source {
      not nodes.is_due(node)
        and nodes.is_effect(node) == (effects.is_live(node) or @stopped.has(node))
        and not (effects.is_live(node) and @stopped.has(node))
        and (not effects.is_live(node) or nodes.is_fresh(node) != @is_waiting(node))
    }
}

// No effect has had its turn or been stopped yet.
pub spec fn Batch.can_run<Effect, Command, Value: Owned + Copy + Equal, Formula: Owned>(
  self,
  nodes: Nodes<Value, Formula>,
  effects: Effects<Effect, Command>,
) -> Bool {
  @is_sound(nodes, effects)
    and nodes.has_true_baselines()
    and @stopped.size == 0
    and every node in @queue { effects.is_live(node) }
}

// Only children have started or stopped, and no node has gone yet. Each effect that's waiting was
// due or is new.
spec fn Batch.is_between_runs<Effect, Command, Value: Owned + Copy + Equal, Formula: Owned>(
  self,
  old_nodes: Nodes<Value, Formula>,
  old_effects: Effects<Effect, Command>,
  nodes: Nodes<Value, Formula>,
  effects: Effects<Effect, Command>,
) -> Bool {
  @is_sound(nodes, effects)
    and effects.keeps_roots(old_effects)
    and nodes.is_flushed_from(old_nodes)
    and (every node: Source { not old_nodes.has(node) or nodes.has(node) })
    and every node: Source {
      if @is_waiting(node) { nodes.saw_baselines(node) and not old_nodes.is_fresh(node) }
    }
}

// An effect is untouched until its turn. After that it's as its turn left it, and nothing can stop
// it or queue it again.
spec fn Batch.agrees_with_runs<Effect, Command, Value: Owned + Copy + Equal, Formula: Owned>(
  self,
  old_nodes: Nodes<Value, Formula>,
  old_effects: Effects<Effect, Command>,
  nodes: Nodes<Value, Formula>,
  effects: Effects<Effect, Command>,
) -> Bool {
  (every node: Source {
    if effects.is_live(node) {
      if @is_waiting(node) and not old_nodes.has(node) {
        nodes.is_new(node) and effects.has_no_output(node)
      } else if @is_waiting(node) or old_nodes.is_fresh(node) {
        effects.keeps_entry(old_effects, node)
      } else {
        has_had_turn(node)
      }
    }
  })
    and (every node: Source { @has_passed(effects, node) or not has_had_turn(node) })
    and every Reader<Value, Formula>.run_effect<Effect, Command>(_, node, _) returned ending {
      @has_passed(effects, node) and effects.reflects(old_effects, node, ending)
    }
}

// All that's left is to remove the nodes of the children that have stopped.
pub spec fn Batch.can_end<Effect, Command, Value: Owned + Copy + Equal, Formula: Owned>(
  self,
  old_nodes: Nodes<Value, Formula>,
  nodes: Nodes<Value, Formula>,
  effects: Effects<Effect, Command>,
) -> Bool {
  effects.is_forest() and nodes.is_flushed_from(old_nodes) and every node: Source {
    (not old_nodes.has(node) or nodes.has(node))
      and not nodes.is_due(node)
      and nodes.is_effect(node) == (effects.is_live(node) or @stopped.has(node))
      and not (effects.is_live(node) and @stopped.has(node))
  }
}

// What each step may change.

// Each cleanup that was reported, owed or promised by a run is now either reported or owed.
pub spec fn Batch.loses_no_cleanup<Effect, Command, Value: Owned + Copy + Equal, Formula: Owned>(
  self,
  before: Batch<Effect, Command>,
  old_effects: Effects<Effect, Command>,
  effects: Effects<Effect, Command>,
) -> Bool {
  every cleanup: Command {
    @report.times_listed(cleanup) + effects.times_owed(cleanup)
      == before.report.times_listed(cleanup)
        + old_effects.times_owed(cleanup)
        + times_promised_by_runs<Value, Formula, Effect, Command>(cleanup)
  }
}

// A run has left nothing busy or due, and has touched no effect but its own.
spec fn leaves_other_effects<Value: Owned + Copy + Equal, Formula: Owned>(
  before: Nodes<Value, Formula>,
  nodes: Nodes<Value, Formula>,
  ran: Source,
) -> Bool {
  every node: Source {
    nodes.keeps_kind(before, node)
      and not nodes.is_busy(node)
      and not nodes.is_due(node)
      and (node == ran
        or not before.is_effect(node)
        or nodes.keeps_last_run_and_colour(before, node))
  }
}

// All that a parent's run does to the other effects. Newer ones may stop, and new ones are queued.
spec fn Batch.follows<Effect, Command, Value: Owned + Copy + Equal, Formula: Owned>(
  self,
  before: Batch<Effect, Command>,
  old_nodes: Nodes<Value, Formula>,
  old_effects: Effects<Effect, Command>,
  effects: Effects<Effect, Command>,
  parent: Source,
) -> Bool {
  effects.keeps_place(old_effects, parent) and every node: Source {
    if old_nodes.has(node) {
      @is_waiting(node) == before.is_waiting(node)
        and (node == parent
          or effects.keeps_entry(old_effects, node)
          or (not effects.is_live(node) and old_effects.birth(parent) < old_effects.birth(node)))
    } else {
      not effects.is_live(node)
        or (@is_waiting(node)
          and effects.birth(parent) < effects.birth(node)
          and effects.has_no_output(node))
    }
  }
}
