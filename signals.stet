// Fine-grained reactive state. Signals hold values, derived values are computed from them on
// demand, and effects react to both by returning commands and listing child effects. All three
// belong to scopes that can be disposed.

pub module

import ./actions { copies, newest_first, times_handed_back }
import ./batch { Batch, has_had_turn, has_updated_effects, times_promised_by_runs }
import ./effects { Effects }
import ./handles
import ./nodes { given_is_from_scratch }
import ./outcomes
import ./react { React }
import ./reader
import ./scopes { Scopes }

pub type Scope = scopes.Scope
pub type Signal = handles.Signal
pub type Source = handles.Source
pub trait Readable = handles.Readable
pub type Disposed = scopes.Disposed
pub type Nesting = reader.Nesting
pub type Postponed = reader.Postponed
pub type ReadError = outcomes.ReadError
pub type EffectError = actions.EffectError
pub type Reader<Value: Owned + Copy + Equal, Formula: Owned> = reader.Reader<Value, Formula>
pub type NoChild = effects.NoChild
pub type Reaction<Command: Owned, Effect: Owned = NoChild> = effects.Reaction<Command, Effect>
pub type Action<Effect: Owned, Command: Owned> = actions.Action<Effect, Command>

// A Formula is a tag that names the computation of a derived value, and an Effect is one that names
// an effect's. A graph can't be copied, since both copies would hand back the same cleanups.
pub unique type Graph<Value: Owned + Copy + Equal, Formula: Owned, Effect: Owned + Copy + Equal, Command: Owned + Copy + Equal> {
  reader: Reader<Value, Formula>,
  react: React<Value, Formula, Effect, Command>,
  effects: Effects<Effect, Command>,
  scopes: Scopes<Source>,
}
  // Every call keeps it sound. reader.stet explains `is_intact`, which is true of any real graph.
  claim if @reader.is_intact { @is_sound() }
  claim if @reader.is_intact { @reader.nodes.has_true_baselines() }

  // Only these three run any of the user's code.
  claim every pub method except [get, find_cycle, flush] {
    @reader.is_intact == old @reader.is_intact
      and Reader.call_formula never called
      and Reader.call_effect never called
  }

  // Nor does any other call change what a run is remembered to have read. `get` is only as right as
  // that record is. `dispose` has a claim of its own, since it drops what no check can reach.
  claim every pub method except [get, find_cycle, flush, dispose] {
    every node: Source { @reader.nodes.keeps_reads(old @reader.nodes, node) }
  }

  // No cleanup is lost, and nothing changes hands, in a call that isn't about that.
  claim every pub method except [effect, flush, dispose] { identical(@effects, old @effects) }
  claim every pub method except [scope, child_scope, signal, derived, effect, dispose] {
    identical(@scopes, old @scopes)
  }

  // No effect can outlive the scopes, and no child its parent, so disposing of all the scopes hands
  // back every cleanup.
  claim if @reader.is_intact {
    @effects.is_forest() and every effect: Source {
      if @effects.is_root(effect) { @scopes.has_owner(effect) }
    }
  }

// Makes a graph whose effects list no children.
//
// `max_nesting` only limits the use of the native stack, and not how deep a graph can be. A formula
// that would be nested further is postponed, and run again later. A limit of 1 counts as 2.
pub fn Graph.new(
  take evaluate: fn(Formula, edit Reader<Value, Formula>) -> Value fails ReadError | Postponed,
  take react: fn(
    Effect,
    edit Reader<Value, Formula>,
  ) -> Reaction<Command> fails ReadError | Postponed,
  max_nesting: Nesting = 100,
) -> Graph<Value, Formula, Effect, Command> {
  claim result.reader.is_intact

  Graph {
    reader: Reader.new(evaluate, max_nesting),
    react: :childless(react),
    effects: Effects.new(),
    scopes: Scopes.new(),
  }
}

// Like `new`, but an effect's run may list children.
pub fn Graph.with_children(
  take evaluate: fn(Formula, edit Reader<Value, Formula>) -> Value fails ReadError | Postponed,
  take react: fn(
    Effect,
    edit Reader<Value, Formula>,
  ) -> Reaction<Command, Effect> fails ReadError | Postponed,
  max_nesting: Nesting = 100,
) -> Graph<Value, Formula, Effect, Command> {
  claim result.reader.is_intact

  Graph {
    reader: Reader.new(evaluate, max_nesting),
    react: :with_children(react),
    effects: Effects.new(),
    scopes: Scopes.new(),
  }
}

// Opens a scope that lasts until it's disposed.
pub fn Graph.scope(edit self) -> Scope {
  claim @scopes.has_opened(old @scopes, result, none)
  claim identical(@reader, old @reader)

  @scopes.open(none)
}

// Opens a scope that's also disposed when its parent is.
pub fn Graph.child_scope(edit self, parent: Scope) -> Scope fails Disposed {
  claim fails == not (old self).is_open(parent)
  claim if fails { identical(self, old self) }
  claim if succeeds { @scopes.has_opened(old @scopes, result, parent) }
  claim identical(@reader, old @reader)

  if not @scopes.is_open(parent) { fail Disposed {} }
  @scopes.open(parent)
}

pub fn Graph.is_open(self, scope: Scope) -> Bool { @scopes.is_open(scope) }

pub fn Graph.signal(edit self, scope: Scope, take value: Value) -> Signal fails Disposed {
  claim fails == not (old self).is_open(scope)
  claim if fails { identical(self, old self) }
  claim if succeeds {
    @has_added(old self, scope, result.source) and @reader.nodes.holds(result.source, value)
  }

  if not @scopes.is_open(scope) { fail Disposed {} }
  source = @reader.nodes.add_signal(value)
  @scopes.adopt(scope, source)
  Signal.of_node(source)
}

// Adds a derived value, which isn't computed until something reads it.
pub fn Graph.derived(edit self, scope: Scope, take formula: Formula) -> Source fails Disposed {
  claim fails == not (old self).is_open(scope)
  claim if fails { identical(self, old self) }
  claim if succeeds { @has_added(old self, scope, result) }

  if not @scopes.is_open(scope) { fail Disposed {} }
  source = @reader.nodes.add_derived(formula)
  @scopes.adopt(scope, source)
  source
}

// Adds an effect, which first runs at the next flush. To stop it, dispose of its scope.
pub fn Graph.effect(edit self, scope: Scope, take effect: Effect) fails Disposed {
  claim fails == not (old self).is_open(scope)
  claim if fails { identical(self, old self) }
  claim if succeeds {
    any node: Source {
      @has_added(old self, scope, node)
        and @effects.has_added(old @effects, node, effect)
        and @reader.nodes.is_due(node)
    }
  }

  if not @scopes.is_open(scope) { fail Disposed {} }
  node = @reader.nodes.add_due_effect()
  @effects.add(node, effect)
  @scopes.adopt(scope, node)
}

// Returns the value as of all the writes so far, and recomputes only what that takes.
pub fn Graph.get(edit self, handle: any Readable) -> Value fails ReadError {
  claim if @reader.is_intact { @reader.nodes.is_pulled_from(old @reader.nodes, none) }
  claim if not (old @reader.nodes).is_stale(handle.as_source()) { identical(self, old self) }

  claim if @reader.is_intact {
    if succeeds {
      @reader.nodes.gives(handle.as_source(), result)
    } else {
      fails error and @reader.nodes.fails_with(handle.as_source(), error)
    }
  }

  // The value is the one that you'd get by working everything out again from the signals.
  claim if succeeds and @reader.is_intact {
    @reader.nodes.gives_from_scratch(handle.as_source(), result)
  } by {
    given_is_from_scratch(@reader.nodes, handle.as_source(), result)
  }

  // It's the very one that every formula and effect that's up to date has seen.
  claim if succeeds and @reader.is_intact {
    @reader.nodes.gave_every_reader(handle.as_source(), result)
  }

  @reader.get_untracked(handle.as_source())
}

// Explains a read that failed with `:cycle`. Each of the values reads the next, and the last reads
// the first. The list is empty if the source doesn't depend on a cycle.
pub fn Graph.find_cycle(edit self, source: Source) -> List<Source> {
  claim if @reader.is_intact { @reader.nodes.is_pulled_from(old @reader.nodes, none) }

  @reader.find_cycle(source)
}

// Returns how many times a derived value has been computed, or none once it's been disposed.
pub fn Graph.run_count(self, source: Source) -> Size? {
  if @reader.nodes.is_value(source) { @reader.nodes.run_count(source) } else { none }
}

pub fn Graph.set(edit self, signal: Signal, take value: Value) fails Disposed {
  claim fails == not (old @reader.nodes).is_signal(signal.source)
  claim if fails { identical(self, old self) }
  claim @keeps_true_cycles(old self)

  // The value is written, and no other is touched.
  claim if succeeds and @reader.is_intact { @reader.nodes.holds(signal.source, value) }
  claim every other: Source {
    other == signal.source or @reader.nodes.keeps_value(old @reader.nodes, other)
  }

  if not @reader.nodes.is_signal(signal.source) { fail Disposed {} }
  @reader.nodes.write(signal.source, value)
}

// Makes all of the writes in order, or none of them if any signal has been disposed.
pub fn Graph.set_all(edit self, writes: [(Signal, Value)]) fails Disposed {
  claim fails == writes.any(((signal, _)) => not (old @reader.nodes).is_signal(signal.source))
  claim if fails { identical(self, old self) }
  claim @keeps_true_cycles(old self)

  // Each signal gets the last value that's listed for it, and no other is touched.
  claim if succeeds and @reader.is_intact { @has_written(writes) }
  claim every other: Source {
    writes.any(((signal, _)) => signal.source == other)
      or @reader.nodes.keeps_value(old @reader.nodes, other)
  }

  if writes.any(((signal, _)) => not @reader.nodes.is_signal(signal.source)) { fail Disposed {} }
  for at, (signal, value) in writes {
    invariant if @reader.is_intact { @reader.nodes.is_sound() and @has_written(writes[..at]) }

    @reader.nodes.write(signal.source, value)
  }
}

// Ends a batch, which is all the writes since the last flush. Runs each effect that's new or whose
// inputs have changed, and returns what the caller should do, in order: the old cleanups of the
// effects that ran or stopped, newest effect first, and then the commands, oldest effect first.
// A run that's skipped adds nothing to either.
pub fn Graph.flush(edit self) -> List<Action<Effect, Command>> {
  // An effect only runs if it was due or is a new child, and then only once. It saw the baselines,
  // so it doesn't run for a value that has changed back.
  claim before Reader<Value, Formula>.run_effect<Effect, Command>(pulling, node, _) {
    if pulling.is_intact {
      (old self).is_due_or_new(node)
        and not has_had_turn(node)
        and pulling.nodes.saw_baselines(node)
    }
  }

  // Every effect ends up having seen just what's there now, with the cleanups and the children of
  // its last run. Only children start or stop.
  claim if @reader.is_intact {
    has_updated_effects(old @reader.nodes, old @effects, @reader.nodes, @effects)
  }

  // No value comes or goes, no signal changes, and no value is computed twice.
  claim if @reader.is_intact { @reader.nodes.is_flushed_from(old @reader.nodes) }

  // Each cleanup that was owed, or that a run has just promised, is either returned or still owed.
  claim every cleanup: Command {
    times_handed_back(result, cleanup) + @effects.times_owed(cleanup)
      == (old @effects).times_owed(cleanup)
        + times_promised_by_runs<Value, Formula, Effect, Command>(cleanup)
  }

  var batch = Batch<Effect, Command>.begin(edit @reader.nodes, @effects)
  batch.run(edit @reader, edit @effects, @react)
  batch.end(edit @reader.nodes)
  batch.report.into_actions()
}

// Removes a scope, the scopes inside it and all that they own. Returns their effects' outstanding
// cleanups, newest effect first, and children count among those. A second call does nothing.
pub fn Graph.dispose(edit self, scope: Scope) -> List<Command> {
  // It closes just the scope and those inside it, and the others keep what they own.
  claim @scopes.has_closed(old @scopes, scope)

  // It removes just what those scopes owned, and every child below that.
  claim if @reader.is_intact { @has_removed_all_within(old self, scope) }

  // Each cleanup that was owed is either returned or still owed.
  claim every cleanup: Command {
    copies(result, cleanup) + @effects.times_owed(cleanup) == (old @effects).times_owed(cleanup)
  }

  // What's left is still right about its cycles, and forgets no read that a check could reach.
  claim @keeps_true_cycles(old self)
  claim every node: Source {
    @reader.nodes.keeps_reads_until_lost(old @reader.nodes, node)
  }

  owned = @scopes.close(scope)

  // No scope owns a child, so each child that goes is going with its parent.
  prove if @reader.is_intact {
    every node in owned {
      (old @scopes).has_owner(node) and @effects.parent_of(node) is none
    }
  }

  members = @effects.with_descendants(owned)
  @reader.nodes.remove_all(members)
  @reader.nodes.trim_records()
  newest_first(@effects.stop(members))
}

// The claims above are written in these terms.

// The node is new, and is the only one that is. It belongs to the scope.
spec fn Graph.has_added(
  self,
  before: Graph<Value, Formula, Effect, Command>,
  scope: Scope,
  node: Source,
) -> Bool {
  @reader.nodes.has_added(before.reader.nodes, node)
    and @scopes.has_adopted(before.scopes, scope, node)
}

// A node is gone if one of the scopes owned it or its parent is gone, and is otherwise kept.
spec fn Graph.has_removed_all_within(
  self,
  before: Graph<Value, Formula, Effect, Command>,
  scope: Scope,
) -> Bool {
  every node: Source {
    if before.scopes.owns_within(scope, node)
        or (before.effects.parent_of(node) is some(parent) and not @effects.is_live(parent)) {
      not @reader.nodes.has(node) and not @effects.is_live(node)
    } else {
      @reader.nodes.keeps_kind(before.reader.nodes, node)
        and @reader.nodes.keeps_value(before.reader.nodes, node)
        and @effects.is_live(node) == before.effects.is_live(node)
        and @effects.keeps_output(before.effects, node)
    }
  }
}

spec fn Graph.has_written(self, writes: [(Signal, Value)]) -> Bool {
  every i in 0..writes.size {
    @reader.nodes.holds(writes[i].0.source, writes[i].1)
      or any later in i + 1..writes.size { writes[later].0 == writes[i].0 }
  }
}

spec fn Graph.keeps_true_cycles(self, before: Graph<Value, Formula, Effect, Command>) -> Bool {
  not before.reader.nodes.is_sound()
    or not before.reader.nodes.has_true_cycles()
    or @reader.nodes.has_true_cycles()
}

// Nothing is under way, the colours are right, and each node belongs to exactly one open scope or
// else to a parent.
spec fn Graph.is_sound(self) -> Bool {
  @reader.is_at_rest() and @reader.nodes.is_sound() and every node: Source {
    @effects.is_live(node) == @reader.nodes.is_effect(node)
      and @scopes.has_owner(node) == (@reader.nodes.has(node) and @effects.parent_of(node) is none)
      and @scopes.has_one_owner_at_most(node)
  }
}

spec fn Graph.is_due_or_new(self, node: Source) -> Bool {
  not @reader.nodes.has(node) or (@effects.is_live(node) and @reader.nodes.is_due(node))
}
