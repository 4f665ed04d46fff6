// The dependency graph: its nodes, how they come and go, and whether each is up to date. A write
// marks all that depends on it as stale, and computes nothing. That's the push half of the
// algorithm, and reader.stet has the pull half.
//
// observers.stet does the marking, versions.stet keeps each value's three versions, and
// records.stet keeps what each node read. The other parts are for the proofs.

part observers, versions, records, soundness, changes, from_scratch

import idmap { Id, IdMap }
import ./handles { Source }
import ./lean_set { LeanSet }
import ./outcomes { Outcome, ReadError, Stamp, Versioned, is_equal_or_identical, stamp_of }
import ./read_log { Offset, Read, ReadLog }

type Role<Formula: Owned> = signal | derived(Frozen<Formula>) | effect

// A stale node may be out of date. Comparing what it read with what's there now tells whether it
// is. A signal is stale from a write until it's next read. A busy node is being brought up to date.
type Colour = fresh | stale | busy

type Node<Value: Owned, Formula: Owned> {
  role: Role<Formula>,
  colour: Colour,
  versions: Versions<Value> = Versions {},
  is_in_superseded: Bool = false,  // In `versions`, this would make every node 8 bytes larger.

  // What the last run read, in order. A stale value's may stop at one that has since been disposed.
  reads: List<Read> = [],

  // Has every fresh node that read this one. A write empties it, so that later writes don't pay for
  // the nodes that nobody has looked at since.
  observers: LeanSet<Source> = LeanSet(),
  run_count: Size = 0,
  read_offset: Offset = 0,
}

pub type Nodes<Value: Owned + Copy + Equal, Formula: Owned> {
  all: IdMap<Node<Value, Formula>>,
  last_version: Size,
  reads_logged: Size,
  next_trim: Size,                         // In terms of `reads_logged`.
  issued: ProofOnly<List<Frozen<Value>>>,  // The value of each version, from 1.
  due: Set<Source>,                        // The effects that are stale.

  // Has every fresh node with a `baseline`, which the next flush will let go of. It may have
  // others too, even disposed ones.
  superseded: List<Source>,

  // The observers of handles that lead nowhere. A disposed value never comes back, but a later node
  // may get the number of a handle from another graph.
  awaited: Map<Source, LeanSet<Source>>,
  order: ProofOnly<Order>,

  // The proofs can't see that an IdMap never gives out the same id twice.
  removed: ProofOnly<SpecSet<Source>>,
}

// When each node last became fresh, by a clock that counts those times.
spec data Order { clock: Int = 0, times: SpecMap<Source, Time> = SpecMap() }
spec data Time { ticks: Int }

pub fn Nodes.new() -> Nodes<Value, Formula> {
  claim result.is_sound() and every node: Source { not result.has(node) }

  Nodes {
    all: IdMap.new(),
    last_version: 0,
    reads_logged: 1,  // So no read has the offset that a new node does.
    next_trim: 0,
    issued: proof_only([]),
    due: Set(),
    superseded: [],
    awaited: Map(),
    order: proof_only(Order {}),
    removed: proof_only(SpecSet()),
  }
}

pub fn Nodes.has(self, node: Source) -> Bool { @all.has(Id.from_number(node.number)) }

// A handle from another graph may lead to any kind of node, so its own kind proves nothing.
pub fn Nodes.is_signal(self, node: Source) -> Bool { @has(node) and @at(node).role is :signal }

pub fn Nodes.is_value(self, node: Source) -> Bool { @has(node) and @at(node).role is not :effect }

// Whether a read has to bring this value up to date first.
pub fn Nodes.is_stale(self, node: Source) -> Bool { @is_value(node) and @at(node).colour == :stale }

pub fn Nodes.formula(self, node: Source) -> Frozen<Formula> {
  claim @is_value(node) and not @is_signal(node)

  :derived(formula) = @at(node).role else panic("only a derived value has a formula")
  formula
}

pub fn Nodes.reads(self, node: Source) -> [Read] { @at(node).reads }

pub fn Nodes.run_count(self, node: Source) -> Size { @at(node).run_count }

// Returns what a read finds, once the node is no longer stale. A busy node is waiting for whatever
// reads it, so that read closes a cycle.
pub fn Nodes.observe(self, source: Source) -> Outcome<Value> {
  claim @shows(source, result)

  if not @is_value(source) { return :failed(:disposed(source)) }
  if @at(source).colour == :busy { return :circular }
  @at(source).versions.latest else panic("a node is brought up to date before it's read")
}

// Whether a read of a source that's no longer stale would find the very outcome that an earlier one
// did. An equal value wouldn't do, since a formula may be able to tell them apart.
pub fn Nodes.is_unchanged(self, earlier: Read) -> Bool {
  stamp_of(@observe(earlier.source)) == earlier.seen
}

// Returns the cycle that a fresh node is in or depends on, or nothing if there isn't one.
pub fn Nodes.cycle_from(self, start: Source) -> List<Source> {
  if @observe(start) is not :circular { return [] }
  var path = Set<Source>(), node = start
  loop {
    if path.position(node) is some(first) { return path.keys()[first..] }
    path.add(node)
    node = @reads(node).last()?.source else panic("a run ends at the read that found a cycle")
  }
}

pub fn Nodes.add_signal(edit self, take value: Value) -> Source {
  claim @has_added(old self, result) and @is_signal(result) and @holds(result, value)
  claim if (old self).is_sound() { @is_sound() }

  versions = Versions { latest: @versioned(value) }
  @add_value(Node { role: :signal, colour: :fresh, versions })
}

pub fn Nodes.add_derived(edit self, take formula: Formula) -> Source {
  claim @has_added(old self, result) and @is_value(result) and not @is_signal(result)
  claim every node: Source { @keeps_reads(old self, node) }
  claim if (old self).is_sound() { @is_sound() }

  @add_value(Node { role: :derived(Frozen.of(formula)), colour: :stale })
}

// Adds an effect that the next flush will run.
pub fn Nodes.add_due_effect(edit self) -> Source {
  claim @has_added(old self, result) and @is_effect(result) and @is_due(result)
  claim if (old self).is_sound() { @is_sound() }

  node = @add_effect()
  @due.add(node)
  node
}

// Adds an effect without making it due, for a flush that will run it itself. This makes nothing
// stale, since an effect can't be read, and so its handle gives what it did when it led nowhere.
pub fn Nodes.add_effect(edit self) -> Source {
  claim not (old self).has(result) and @is_effect(result) and @is_new(result)
  claim @only_adds_or_removes(old self, result) and identical(@due, old @due)
  claim if (old self).is_consistent() { @is_consistent() }

  @allocate(Node { role: :effect, colour: :stale })
}

pub fn Nodes.write(edit self, signal: Source, take value: Value) {
  claim if (old self).is_sound() and (old self).is_signal(signal) {
    @is_sound()
      and @holds(signal, value)
      and (@has_true_cycles() or not (old self).has_true_cycles())
  }

  claim every other: Source {
    @keeps_kind(old self, other) and (other == signal or @keeps_value(old self, other))
  }

  claim @keeps_baselines(old self)

  if not @store(signal, @versioned(value)) { return }
  @at(signal).colour = :stale
  spec written = self
  prove every source: Source, other: Source {
    written.notifies(source, other) == (old self).notifies(source, other)
  }

  prove every other: Source {
    written.keeps_kind(old self, other)
      and (other == signal or written.keeps_last_run_and_colour(old self, other))
  }

  @mark_dependants(signal)
  prove if (old self).is_sound() {
    every other: Source {
      if @is_fresh(other) {
        every earlier in @at(other).reads { earlier.source != signal }
      }
    }
  }
}

pub fn Nodes.remove_all(edit self, nodes: [Source]) {
  claim @only_removes(old self, nodes)
  claim if (old self).is_sound() { @is_sound() }
  claim if (old self).is_sound() and (old self).has_true_cycles() { @has_true_cycles() }

  for at, node in nodes {
    invariant @only_removes(old self, nodes[..at])

    @remove(node)
  }
}

// Removes any kind of node. If it's a value, that's a change to whatever read it.
pub fn Nodes.remove(edit self, node: Source) {
  require @has(node)
  claim not @has(node) and @keeps_baselines(old self)
  claim every other: Source {
    other == node or (@keeps_kind(old self, other) and @keeps_value(old self, other))
  }

  claim if (old self).is_sound() { @is_sound() }
  claim if (old self).is_sound() and (old self).has_true_cycles() { @has_true_cycles() }

  if not @is_value(node) { return @remove_effect(node) }
  @mark_dependants(node)
  prove if (old self).is_sound() { @is_sound() }

  // Whatever read this node is now stale, so nothing that's fresh can tell that it's gone.
  prove if (old self).is_sound() {
    every other: Source {
      if @is_fresh(other) {
        every earlier in @at(other).reads { earlier.source != node }
      }
    }
  }

  spec marked = self
  @record_reads(node, [])
  @free(node)
  prove every other: Source {
    other == node
      or (@has(other) == marked.has(other)
        and @is_fresh(other) == marked.is_fresh(other)
        and @is_busy(other) == marked.is_busy(other)
        and @is_effect(other) == marked.is_effect(other)
        and @due.has(other) == marked.due.has(other))
  }

  prove every other: Source {
    if @has(other) {
      other != node
        and identical(@at(other).reads, marked.at(other).reads)
        and identical(@at(other).versions.latest, marked.at(other).versions.latest)
    }
  }

  prove every source: Source, other: Source {
    source == node or other == node or @notifies(source, other) == marked.notifies(source, other)
  }
}

// No read can tell that an effect is gone, so this makes nothing stale.
pub fn Nodes.remove_effect(edit self, node: Source) {
  claim not @has(node) and @only_adds_or_removes(old self, node)
  claim every other: Source {
    @is_due(other) == (other != node and (old self).is_due(other))
  }

  claim if (old self).is_consistent() and not (old self).is_value(node) { @is_consistent() }

  @record_reads(node, [])
  @free(node)
  prove every other: Source {
    if @has(other) {
      other != node
        and (old self).has(other)
        and identical(@at(other).reads, (old self).at(other).reads)
        and @keeps_versions(old self, other)
    }
  }

  prove every source: Source, other: Source {
    if other != node and (old self).notifies(source, other) { @notifies(source, other) }
  }
}

// Returns the effects that have been added or marked since the last call, each of them once.
pub fn Nodes.take_due(edit self) -> List<Source> {
  claim result.all_distinct(node => node)
  claim every node: Source { result.has(node) == (old self).is_due(node) }
  claim identical(self, Nodes { ..old self, due: @due }) and @due.is_empty()

  due = @due.keys()
  @due = Set()
  due
}

pub fn Nodes.make_busy(edit self, node: Source) {
  claim @only_runs_or_recolours(old self, node)
    and @is_busy(node)
    and @keeps_last_run(old self, node)
  claim if (old self).is_consistent() and (old self).is_stale(node) { @is_consistent() }

  @at(node).colour = :busy
}

// Makes a node fresh, and has each of its sources tell it of their next change.
pub fn Nodes.settle(edit self, node: Source) {
  claim @only_runs_or_recolours(old self, node)
    and @is_fresh(node)
    and @keeps_last_run(old self, node)
  claim if (old self).is_consistent()
      and (old self).has_checked_all(node)
      and not (old self).is_fresh(node) {
    @is_consistent()
  }

  @at(node).colour = :fresh
  @count_as_read(node)
  @order = proof_only(
    Order {
      clock: @order.clock + 1,
      times: @order.times.with_entry(node, Time { ticks: @order.clock + 1 }),
    }
  )
  for at in 0..@reads(node).size {
    invariant @only_runs_or_recolours(old self, node)
      and @is_fresh(node)
      and @keeps_last_run(old self, node)
    invariant @last_version == old @last_version and identical(@issued, old @issued)
    invariant every earlier in @reads(node)[..at] { @notifies(earlier.source, node) }
    invariant every input: Source, other: Source {
      if (old self).notifies(input, other) { @notifies(input, other) }
    }

    @start_observing(@reads(node)[at].source, node)
  }
}

// Whatever has read the new value's handle, as another graph's, is now out of date.
fn Nodes.add_value(edit self, take node: Node<Value, Formula>) -> Source {
  claim @has_added(old self, result) and (node.colour == :fresh or not @is_fresh(result))
  claim identical(@at(result).role, node.role) and identical(@outcome(result), node.versions.latest)
  claim @keeps_baselines(old self)
  claim if node.run_count == 0 {
    every other: Source { @keeps_reads(old self, other) }
  }

  claim if (old self).is_sound()
      and node.reads.size == 0
      and node.versions.baseline is none
      and node.versions.last_read is none
      and not node.is_in_superseded
      and node.colour != :busy
      and (node.versions.latest is not some(first) or (old self).has_issued(first)) {
    @is_consistent() and every other: Source {
      not @is_busy(other)
        and (other == result or not @is_effect(other) or @is_fresh(other) != @due.has(other))
    }
  }

  added = @allocate(node)
  if @is_observed(added) { @mark_dependants(added) }
  added
}

// Stores a node and gives it a handle, and marks nothing.
fn Nodes.allocate(edit self, take node: Node<Value, Formula>) -> Source {
  added = Source { number: @all.add(node).number() }
  @move_observers_in(added)
  added
}

// Undoes `allocate`, and marks nothing.
fn Nodes.free(edit self, node: Source) {
  claim every other: Source { @has(other) == (other != node and (old self).has(other)) }
  claim every other: Source {
    if @has(other) { identical(@at(other), (old self).at(other)) }
  }

  claim every other: Source { @due.has(other) == (other != node and (old @due).has(other)) }
  claim every other: Source {
    (not @has(other) or @superseded.has(other) == (old @superseded).has(other))
      and @removed.has(other) == (other == node or (old @removed).has(other))
  }

  @move_observers_out(node)
  @due.swap_remove(node)
  @removed = proof_only(@removed.with_key(node))
  _ = @all.remove(Id.from_number(node.number))
  @prune_superseded()
}

fn Nodes.at(self, node: Source) -> edit Node<Value, Formula> {
  @all.at(Id.from_number(node.number))
}
