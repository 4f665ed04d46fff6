// The terms that say how the nodes stand at one moment. changes.stet has those that compare two.

part of nodes

// What has to hold.

// How things stand between calls. Nothing that's fresh is out of date, and every
// effect that may be is due to run.
pub spec fn Nodes.is_sound(self) -> Bool {
  @is_consistent() and every node: Source {
    not @is_busy(node) and (not @is_effect(node) or @is_fresh(node) != @due.has(node))
  }
}

// The part of `is_sound` that also holds partway through a read or a flush.
pub spec fn Nodes.is_consistent(self) -> Bool {
  @has_true_versions()
    and @has_true_colours()
    and @spreads_cycles()
    and @is_ordered()
    and @has_true_changes()
    and @lists_superseded()
}

// Every effect saw the versions that the graph keeps from the last flush.
pub spec fn Nodes.has_true_baselines(self) -> Bool {
  every node: Source { not @is_effect(node) or @saw_baselines(node) }
}

pub spec fn Nodes.saw_baselines(self, node: Source) -> Bool {
  @has(node) and every earlier in @at(node).reads {
    earlier.seen is not :version(_)
      or @removed.has(earlier.source)
      or @baseline_stamp(earlier.source) == earlier.seen
  }
}

// A value only has another version than at the flush if it's unequal to that one.
spec fn Nodes.has_true_changes(self) -> Bool {
  every node: Source {
    if @has(node) and @at(node).versions.baseline is some(oldest) {
      @at(node).versions.latest is some(now)
        and (stamp_of(oldest) == stamp_of(now) or not oldest.is_equal(now))
        and (not @is_fresh(node) or @at(node).is_in_superseded)
    }
  }
}

spec fn Nodes.lists_superseded(self) -> Bool {
  every node: Source {
    if @has(node) and @at(node).is_in_superseded { @superseded.has(node) }
  }
}

pub spec fn Nodes.has_true_colours(self) -> Bool {
  every node: Source {
    if @is_fresh(node) {
      every earlier in @at(node).reads { @is_current(node, earlier) }
    }
  }
}

// A read would find what it found before, and the node will be told if that changes.
spec fn Nodes.is_current(self, node: Source, earlier: Read) -> Bool {
  @still_finds(earlier) and @notifies(earlier.source, node)
}

// A read that closed a cycle found its source busy, so all that's known is that it isn't stale.
pub spec fn Nodes.still_finds(self, earlier: Read) -> Bool {
  if not @is_value(earlier.source) {
    return earlier.seen is :failed(:disposed(gone)) and gone == earlier.source
  }

  if earlier.seen is :circular { return not @is_stale(earlier.source) }
  @is_fresh(earlier.source)
    and @outcome(earlier.source) is some(now)
    and earlier.seen == stamp_of(now)
}

// Each version stands for one value, wherever it's kept.
pub spec fn Nodes.has_true_versions(self) -> Bool {
  @issued.size == @last_version and every node: Source {
    if @has(node) {
      (@at(node).versions.latest is not some(outcome) or @has_issued(outcome))
        and (@at(node).versions.last_read is not some(older) or @has_issued(older))
        and (@at(node).versions.baseline is not some(oldest) or @has_issued(oldest))
    }
  }
}

// The value that a read was given.
spec fn Nodes.value_seen(self, earlier: Read) -> Frozen<Value>? {
  :version(number) = earlier.seen else return none
  if 1 <= number <= @issued.size { @issued[number - 1] } else { none }
}

pub spec fn Nodes.has_issued(self, outcome: Outcome<Value>) -> Bool {
  :value(found) = outcome else return true
  1 <= found.version <= @issued.size and identical(@issued[found.version - 1], found.shared)
}

// Whatever read a cycle is a cycle too, unless it's an effect.
spec fn Nodes.spreads_cycles(self) -> Bool {
  every node: Source {
    if @is_value(node) and not @is_signal(node) {
      @outcome(node) is some(:circular) or not has_cycle(@at(node).reads)
    }
  }
}

pub spec fn has_cycle(reads: [Read]) -> Bool {
  any earlier in reads { earlier.seen is :circular }
}

// A fresh node came after the values that it read, so none of them can rest on itself.
spec fn Nodes.is_ordered(self) -> Bool {
  every node: Source {
    0 <= @time_of(node) <= @order.clock
      and (not @is_fresh(node) or every earlier in @at(node).reads {
        earlier.seen is :circular
          or not @is_value(earlier.source)
          or @time_of(earlier.source) < @time_of(node)
      })
  }
}

spec fn Nodes.time_of(self, node: Source) -> Int {
  if @order.times.get(node) is some(time) { time.ticks } else { 0 }
}

// Each cycle that a fresh node read is still one. Reads keep this too, but only because a formula
// that's run again reads the same things, which no proof can see. So it isn't part of `is_sound`.
pub spec fn Nodes.has_true_cycles(self) -> Bool {
  every node: Source {
    if @is_fresh(node) {
      every earlier in @at(node).reads {
        earlier.seen is not :circular or @outcome(earlier.source) is some(:circular)
      }
    }
  }
}

// Single nodes.

pub spec fn Nodes.is_fresh(self, node: Source) -> Bool { @has(node) and @at(node).colour == :fresh }

pub spec fn Nodes.is_busy(self, node: Source) -> Bool { @has(node) and @at(node).colour == :busy }

pub spec fn Nodes.is_effect(self, node: Source) -> Bool { @has(node) and @at(node).role is :effect }

pub spec fn Nodes.is_new(self, node: Source) -> Bool {
  @has(node)
    and @at(node).colour == :stale
    and @at(node).run_count == 0
    and @at(node).reads.size == 0
}

pub spec fn Nodes.is_due(self, node: Source) -> Bool { @due.has(node) }

pub spec fn Nodes.outcome(self, node: Source) -> Outcome<Value>? {
  if @has(node) { @at(node).versions.latest } else { none }
}

spec fn Nodes.baseline_stamp(self, node: Source) -> Stamp? {
  if not @is_value(node) { return none }
  stamp_of(try (@at(node).versions.baseline else @at(node).versions.latest))
}

pub spec fn Nodes.holds(self, node: Source, value: Value) -> Bool {
  @outcome(node) is some(:value(found)) and is_equal_or_identical<Value>(found.shared.value, value)
}

spec fn Nodes.shows(self, source: Source, seen: Outcome<Value>) -> Bool {
  if not @is_value(source) { return seen is :failed(:disposed(gone)) and gone == source }
  if @is_busy(source) { seen is :circular } else { identical(@outcome(source), some(seen)) }
}

spec fn Nodes.would_find(self, earlier: Read) -> Bool {
  if not @is_value(earlier.source) { return earlier.seen == :failed(:disposed(earlier.source)) }
  if @is_busy(earlier.source) { return earlier.seen is :circular }
  @outcome(earlier.source) is some(now) and earlier.seen == stamp_of(now)
}

// The source is up to date, and this is its value.
pub spec fn Nodes.gives(self, source: Source, value: Value) -> Bool {
  @is_value(source)
    and @is_fresh(source)
    and @outcome(source) is some(:value(found))
    and identical(found.shared.value, value)
}

// Whatever is up to date and has read the source was given this very value, unless it met a cycle.
pub spec fn Nodes.gave_every_reader(self, source: Source, value: Value) -> Bool {
  every node: Source {
    if @is_fresh(node) {
      every earlier in @at(node).reads {
        if earlier.source == source and earlier.seen is not :circular {
          @value_seen(earlier) is some(seen) and identical(seen.value, value)
        }
      }
    }
  }
}

// The source is gone, or is up to date and has no value, or is waiting for this very read.
pub spec fn Nodes.fails_with(self, source: Source, error: ReadError) -> Bool {
  if not @is_value(source) { return error == :disposed(source) }
  if @is_stale(source) { return false }
  if @is_busy(source) or @outcome(source) is some(:circular) { return error == :cycle(source) }
  @outcome(source) is some(:failed(kept)) and kept == error
}

pub spec fn Nodes.has_found(self, reads: [Read]) -> Bool {
  every earlier in reads { @still_finds(earlier) }
}

// The node's first reads would find what they found before.
pub spec fn Nodes.has_checked(self, node: Source, count: Int) -> Bool {
  @has(node) and every at, earlier in @at(node).reads { at >= count or @still_finds(earlier) }
}

pub spec fn Nodes.has_checked_all(self, node: Source) -> Bool {
  @has(node) and every earlier in @at(node).reads { @still_finds(earlier) }
}

// The node had never run, or something that it had read has another version now.
pub spec fn Nodes.has_reason_to_run(self, before: Nodes<Value, Formula>, node: Source) -> Bool {
  before.has(node)
    and (before.at(node).run_count == 0 or any earlier in before.at(node).reads {
      not @is_stale(earlier.source) and not @would_find(earlier)
    })
}

// The same, but another version only counts if `==` tells it from the one that was read.
pub spec fn Nodes.has_reason_to_react(self, before: Nodes<Value, Formula>, node: Source) -> Bool {
  before.has(node)
    and (before.at(node).run_count == 0
      or any earlier in before.at(node).reads { @has_changed(earlier) })
}

spec fn Nodes.has_changed(self, earlier: Read) -> Bool {
  if @is_stale(earlier.source) or @would_find(earlier) { return false }
  if earlier.seen is :version(_)
      and not @removed.has(earlier.source)
      and @outcome(earlier.source) is some(:value(now)) {
    return @value_seen(earlier) is some(was) and was != now.shared
  }

  true
}

// So an effect, which only compares versions, runs just when comparing values would have it run.
pub proof fn other_version_is_unequal<Value: Owned + Copy + Equal, Formula: Owned>(
  before: Nodes<Value, Formula>,
  nodes: Nodes<Value, Formula>,
  node: Source,
) {
  require before.saw_baselines(node), nodes.keeps_baselines(before)
  require nodes.has_true_versions(), nodes.has_true_changes()
  require every other: Source { not nodes.is_busy(other) }
  claim if nodes.has_reason_to_run(before, node) { nodes.has_reason_to_react(before, node) }
}
