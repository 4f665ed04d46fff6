// The terms that the claims about nodes are written in.

part of nodes

// What has to hold.

// How things stand between calls. Nothing that's fresh is out of date, and every
// effect that may be is due to run.
pub spec fn Nodes.is_sound(self) -> Bool {
  @is_consistent() and every node: Source {
    not @is_busy(node) and (not @is_effect(node) or @is_fresh(node) != @due.has(node))
  }
}

// The part of `is_sound` that also holds partway through a read or a flush.
pub spec fn Nodes.is_consistent(self) -> Bool {
  @has_true_versions()
    and @has_true_colours()
    and @spreads_cycles()
    and @is_ordered()
    and @has_true_changes()
    and @lists_superseded()
}

// Every effect saw the versions that the graph keeps from the last flush.
pub spec fn Nodes.has_true_baselines(self) -> Bool {
  every node: Source { not @is_effect(node) or @saw_baselines(node) }
}

pub spec fn Nodes.saw_baselines(self, node: Source) -> Bool {
  @has(node) and every earlier in @at(node).reads {
    earlier.seen is not :version(_)
      or @removed.has(earlier.source)
      or @baseline_stamp(earlier.source) == earlier.seen
  }
}

// A value only has another version than at the flush if it's unequal to that one.
spec fn Nodes.has_true_changes(self) -> Bool {
  every node: Source {
    if @has(node) and @at(node).baseline is some(oldest) {
      @at(node).outcome is some(now)
        and (stamp_of(oldest) == stamp_of(now) or not oldest.is_equal(now))
        and (not @is_fresh(node) or @at(node).is_in_superseded)
    }
  }
}

spec fn Nodes.lists_superseded(self) -> Bool {
  every node: Source {
    if @has(node) and @at(node).is_in_superseded { @superseded.has(node) }
  }
}

pub spec fn Nodes.has_true_colours(self) -> Bool {
  every node: Source {
    if @is_fresh(node) {
      every earlier in @at(node).reads { @is_current(node, earlier) }
    }
  }
}

// A read would find what it found before, and the node will be told if that changes.
spec fn Nodes.is_current(self, node: Source, earlier: Read) -> Bool {
  @still_finds(earlier) and @notifies(earlier.source, node)
}

// A read that closed a cycle found its source busy, so all that's known is that it isn't stale.
pub spec fn Nodes.still_finds(self, earlier: Read) -> Bool {
  if not @is_value(earlier.source) {
    return earlier.seen is :failed(:disposed(gone)) and gone == earlier.source
  }

  if earlier.seen is :circular { return not @is_stale(earlier.source) }
  @is_fresh(earlier.source)
    and @outcome(earlier.source) is some(now)
    and earlier.seen == stamp_of(now)
}

// Each version stands for one value, wherever it's kept.
pub spec fn Nodes.has_true_versions(self) -> Bool {
  @versions.size == @last_version and every node: Source {
    if @has(node) {
      (@at(node).outcome is not some(outcome) or @has_issued(outcome))
        and (@at(node).last_read is not some(older) or @has_issued(older))
        and (@at(node).baseline is not some(oldest) or @has_issued(oldest))
    }
  }
}

// The value that a read was given.
spec fn Nodes.value_seen(self, earlier: Read) -> Frozen<Value>? {
  :version(number) = earlier.seen else return none
  if 1 <= number <= @versions.size { @versions[number - 1] } else { none }
}

pub spec fn Nodes.has_issued(self, outcome: Outcome<Value>) -> Bool {
  :value(found) = outcome else return true
  1 <= found.version <= @versions.size and identical(@versions[found.version - 1], found.shared)
}

// Whatever read a cycle is a cycle too, unless it's an effect.
spec fn Nodes.spreads_cycles(self) -> Bool {
  every node: Source {
    if @is_value(node) and not @is_signal(node) {
      @outcome(node) is some(:circular) or not has_cycle(@at(node).reads)
    }
  }
}

pub spec fn has_cycle(reads: [Read]) -> Bool {
  any earlier in reads { earlier.seen is :circular }
}

// A fresh node came after the values that it read, so none of them can rest on itself.
spec fn Nodes.is_ordered(self) -> Bool {
  every node: Source {
    0 <= @time_of(node) <= @order.clock
      and (not @is_fresh(node) or every earlier in @at(node).reads {
        earlier.seen is :circular
          or not @is_value(earlier.source)
          or @time_of(earlier.source) < @time_of(node)
      })
  }
}

spec fn Nodes.time_of(self, node: Source) -> Int {
  if @order.times.get(node) is some(time) { time.ticks } else { 0 }
}

// Each cycle that a fresh node read is still one. Reads keep this too, but only because a formula
// that's run again reads the same things, which no proof can see. So it isn't part of `is_sound`.
pub spec fn Nodes.has_true_cycles(self) -> Bool {
  every node: Source {
    if @is_fresh(node) {
      every earlier in @at(node).reads {
        earlier.seen is not :circular or @outcome(earlier.source) is some(:circular)
      }
    }
  }
}

// Single nodes.

pub spec fn Nodes.is_fresh(self, node: Source) -> Bool { @has(node) and @at(node).colour == :fresh }

pub spec fn Nodes.is_busy(self, node: Source) -> Bool { @has(node) and @at(node).colour == :busy }

pub spec fn Nodes.is_effect(self, node: Source) -> Bool { @has(node) and @at(node).role is :effect }

pub spec fn Nodes.is_new(self, node: Source) -> Bool {
  @has(node)
    and @at(node).colour == :stale
    and @at(node).run_count == 0
    and @at(node).reads.size == 0
}

pub spec fn Nodes.is_due(self, node: Source) -> Bool { @due.has(node) }

spec fn Nodes.notifies(self, source: Source, node: Source) -> Bool {
  if @has(source) { return @at(source).observers.has(node) }
  @awaited.get(source) is some(observers) and observers.has(node)
}

pub spec fn Nodes.outcome(self, node: Source) -> Outcome<Value>? {
  if @has(node) { @at(node).outcome } else { none }
}

spec fn Nodes.baseline_stamp(self, node: Source) -> Stamp? {
  if not @is_value(node) { return none }
  stamp_of(try (@at(node).baseline else @at(node).outcome))
}

pub spec fn Nodes.holds(self, node: Source, value: Value) -> Bool {
  @outcome(node) is some(:value(found)) and is_equal_or_identical<Value>(found.shared.value, value)
}

spec fn Nodes.shows(self, source: Source, seen: Outcome<Value>) -> Bool {
  if not @is_value(source) { return seen is :failed(:disposed(gone)) and gone == source }
  if @is_busy(source) { seen is :circular } else { identical(@outcome(source), some(seen)) }
}

spec fn Nodes.would_find(self, earlier: Read) -> Bool {
  if not @is_value(earlier.source) { return earlier.seen == :failed(:disposed(earlier.source)) }
  if @is_busy(earlier.source) { return earlier.seen is :circular }
  @outcome(earlier.source) is some(now) and earlier.seen == stamp_of(now)
}

// The source is up to date, and this is its value.
pub spec fn Nodes.gives(self, source: Source, value: Value) -> Bool {
  @is_value(source)
    and @is_fresh(source)
    and @outcome(source) is some(:value(found))
    and identical(found.shared.value, value)
}

// Whatever is up to date and has read the source was given this very value, unless it met a cycle.
pub spec fn Nodes.gave_every_reader(self, source: Source, value: Value) -> Bool {
  every node: Source {
    if @is_fresh(node) {
      every earlier in @at(node).reads {
        if earlier.source == source and earlier.seen is not :circular {
          @value_seen(earlier) is some(seen) and identical(seen.value, value)
        }
      }
    }
  }
}

// The source is gone, or is up to date and has no value, or is waiting for this very read.
pub spec fn Nodes.fails_with(self, source: Source, error: ReadError) -> Bool {
  if not @is_value(source) { return error == :disposed(source) }
  if @is_stale(source) { return false }
  if @is_busy(source) or @outcome(source) is some(:circular) { return error == :cycle(source) }
  @outcome(source) is some(:failed(kept)) and kept == error
}

pub spec fn Nodes.has_found(self, reads: [Read]) -> Bool {
  every earlier in reads { @still_finds(earlier) }
}

// The node's first reads would find what they found before.
pub spec fn Nodes.has_checked(self, node: Source, count: Int) -> Bool {
  @has(node) and every at, earlier in @at(node).reads { at >= count or @still_finds(earlier) }
}

pub spec fn Nodes.has_checked_all(self, node: Source) -> Bool {
  @has(node) and every earlier in @at(node).reads { @still_finds(earlier) }
}

// The node had never run, or something that it had read has another version now.
pub spec fn Nodes.has_reason_to_run(self, before: Nodes<Value, Formula>, node: Source) -> Bool {
  before.has(node)
    and (before.at(node).run_count == 0 or any earlier in before.at(node).reads {
      not @is_stale(earlier.source) and not @would_find(earlier)
    })
}

// The same, but another version only counts if `==` tells it from the one that was read.
pub spec fn Nodes.has_reason_to_react(self, before: Nodes<Value, Formula>, node: Source) -> Bool {
  before.has(node)
    and (before.at(node).run_count == 0
      or any earlier in before.at(node).reads { @has_changed(earlier) })
}

spec fn Nodes.has_changed(self, earlier: Read) -> Bool {
  if @is_stale(earlier.source) or @would_find(earlier) { return false }
  if earlier.seen is :version(_)
      and not @removed.has(earlier.source)
      and @outcome(earlier.source) is some(:value(now)) {
    return @value_seen(earlier) is some(was) and was != now.shared
  }

  true
}

// So an effect, which only compares versions, runs just when comparing values would have it run.
pub proof fn other_version_is_unequal<Value: Owned + Copy + Equal, Formula: Owned>(
  before: Nodes<Value, Formula>,
  nodes: Nodes<Value, Formula>,
  node: Source,
) {
  require before.saw_baselines(node), nodes.keeps_baselines(before)
  require nodes.has_true_versions(), nodes.has_true_changes()
  require every other: Source { not nodes.is_busy(other) }
  claim if nodes.has_reason_to_run(before, node) { nodes.has_reason_to_react(before, node) }
}

// What a call may change.

pub spec fn Nodes.keeps_baselines(self, before: Nodes<Value, Formula>) -> Bool {
  every node: Source {
    @removed.has(node)
      or (not before.removed.has(node)
        and (before.baseline_stamp(node) is none
          or @baseline_stamp(node) == before.baseline_stamp(node)))
  }
}

pub spec fn Nodes.has_added(self, before: Nodes<Value, Formula>, node: Source) -> Bool {
  not before.has(node) and @has(node) and every other: Source {
    other == node or (@keeps_kind(before, other) and @keeps_value(before, other))
  }
}

// One node may have come or gone, but no other has even been marked.
pub spec fn Nodes.keeps_all_but(self, before: Nodes<Value, Formula>, node: Source) -> Bool {
  @keeps_baselines(before) and every other: Source {
    other == node or (@keeps_kind(before, other) and @keeps(before, other))
  }
}

// Each new node is an effect that's yet to run, and no other has even been marked.
pub spec fn Nodes.adds_only_effects(self, before: Nodes<Value, Formula>) -> Bool {
  @keeps_baselines(before) and every node: Source {
    if @has(node) and not before.has(node) {
      @is_effect(node) and @is_new(node)
    } else {
      @keeps_kind(before, node) and @keeps(before, node)
    }
  }
}

// Those nodes are gone, and no other has even been marked.
pub spec fn Nodes.has_removed(self, before: Nodes<Value, Formula>, nodes: [Source]) -> Bool {
  every node: Source {
    (not @is_due(node) or before.is_due(node))
      and if nodes.has(node) {
        not @has(node)
      } else {
        @keeps_kind(before, node) and @keeps(before, node)
      }
  }
}

pub spec fn Nodes.keeps_kind(self, before: Nodes<Value, Formula>, node: Source) -> Bool {
  @has(node) == before.has(node)
    and @is_effect(node) == before.is_effect(node)
    and @is_signal(node) == before.is_signal(node)
}

pub spec fn Nodes.keeps_value(self, before: Nodes<Value, Formula>, node: Source) -> Bool {
  identical(@outcome(node), before.outcome(node))
}

spec fn Nodes.keeps_versions(self, before: Nodes<Value, Formula>, node: Source) -> Bool {
  identical(@at(node).outcome, before.at(node).outcome)
    and identical(@at(node).last_read, before.at(node).last_read)
    and identical(@at(node).baseline, before.at(node).baseline)
    and @at(node).is_in_superseded == before.at(node).is_in_superseded
}

// All that `end_batch` does to a node, which is nothing until it's reached.
spec fn Nodes.has_ended_batch(
  self,
  before: Nodes<Value, Formula>,
  node: Source,
  is_reached: Bool,
) -> Bool {
  if not before.has(node) { return not @has(node) }
  was = before.at(node)
  baseline = if is_reached and was.colour == :fresh { none } else { was.baseline }
  is_in_superseded = was.is_in_superseded and not is_reached
  @has(node) and identical(@at(node), Node { ..was, baseline, is_in_superseded })
}

pub spec fn Nodes.keeps_input(self, before: Nodes<Value, Formula>, node: Source) -> Bool {
  @keeps_kind(before, node) and (not @is_signal(node) or @keeps_value(before, node))
}

pub spec fn Nodes.keeps(self, before: Nodes<Value, Formula>, node: Source) -> Bool {
  @keeps_run(before, node) and (not @has(node) or @at(node).colour == before.at(node).colour)
}

// The node hasn't run again.
pub spec fn Nodes.keeps_run(self, before: Nodes<Value, Formula>, node: Source) -> Bool {
  if not @has(node) { return not before.has(node) }
  before.has(node)
    and @at(node).run_count == before.at(node).run_count
    and identical(@at(node).outcome, before.at(node).outcome)
    and identical(@at(node).reads, before.at(node).reads)
}

// A node that's still there has the same runs on record, and one that's new has none.
pub spec fn Nodes.keeps_record(self, before: Nodes<Value, Formula>, node: Source) -> Bool {
  if not @has(node) { return true }
  if not before.has(node) { return @at(node).run_count == 0 }
  @at(node).run_count == before.at(node).run_count
    and identical(@at(node).reads, before.at(node).reads)
}

// The same, but a stale value may have forgotten the reads that came after one that's lost.
pub spec fn Nodes.keeps_needed_record(self, before: Nodes<Value, Formula>, node: Source) -> Bool {
  if @keeps_record(before, node) { return true }
  reads = @at(node).reads
  @is_stale(node)
    and before.has(node)
    and @at(node).run_count == before.at(node).run_count
    and 0 < reads.size < before.at(node).reads.size
    and (every at, earlier in reads { earlier == before.at(node).reads[at] })
    and @is_lost(reads[reads.size - 1])
}

pub spec fn Nodes.is_trimmed_from(self, before: Nodes<Value, Formula>) -> Bool {
  @keeps_baselines(before) and every node: Source {
    @keeps_kind(before, node)
      and @keeps_value(before, node)
      and @is_stale(node) == before.is_stale(node)
      and @is_fresh(node) == before.is_fresh(node)
      and @keeps_needed_record(before, node)
  }
}

pub spec fn Nodes.has_run_once_at_most(self, before: Nodes<Value, Formula>, node: Source) -> Bool {
  @keeps_run(before, node)
    or (before.has(node)
      and @is_fresh(node)
      and @at(node).run_count == before.at(node).run_count + 1)
}

// Reading adds and removes nothing, and changes no signal.
pub spec fn Nodes.has_same_shape(self, before: Nodes<Value, Formula>) -> Bool {
  identical(@due, before.due)
    and @keeps_baselines(before)
    and before.versions.size <= @versions.size
    and (every i in 0..before.versions.size { identical(@versions[i], before.versions[i]) })
    and every node: Source {
      @has(node) == before.has(node)
        and (not @has(node) or identical(@at(node).role, before.at(node).role))
        and (not @is_signal(node) or @keeps_value(before, node))
    }
}

// Apart from one node, only stale values have been touched, and none has been computed twice.
pub spec fn Nodes.is_pulled_from(self, before: Nodes<Value, Formula>, top: Source?) -> Bool {
  @has_same_shape(before) and every node: Source {
    top == node
      or if before.is_stale(node) {
        @has_run_once_at_most(before, node)
      } else {
        @keeps(before, node)
      }
  }
}

// Only effects have come or gone, no signal has changed, and no value has been computed twice.
pub spec fn Nodes.is_flushed_from(self, before: Nodes<Value, Formula>) -> Bool {
  every node: Source {
    if @is_value(node) or before.is_value(node) {
      @keeps_input(before, node) and @has_run_once_at_most(before, node)
    }
  }
}

pub spec fn Nodes.differs_only_at(self, before: Nodes<Value, Formula>, changed: Source?) -> Bool {
  @has_same_shape(before) and every node: Source { changed == node or @keeps(before, node) }
}

// Marking only makes nodes stale, and each effect that it makes stale is due.
spec fn Nodes.is_marked_from(self, before: Nodes<Value, Formula>) -> Bool {
  @last_version == before.last_version
    and identical(@versions, before.versions)
    and identical(@removed, before.removed)
    and identical(@superseded, before.superseded)
    and every node: Source {
      @has(node) == before.has(node)
        and @is_effect(node) == before.is_effect(node)
        and @is_signal(node) == before.is_signal(node)
        and (not @is_fresh(node) or before.is_fresh(node))
        and @is_busy(node) == before.is_busy(node)
        and (not @due.has(node) or before.due.has(node) or not @is_fresh(node))
        and (@due.has(node)
          or not (before.due.has(node)
            or (@is_effect(node) and before.is_fresh(node) and not @is_fresh(node))))
        and @keeps_record(before, node)
        and (not @has(node) or @keeps_versions(before, node))
    }
}

spec fn Nodes.still_notifies(
  self,
  before: Nodes<Value, Formula>,
  source: Source,
  node: Source,
) -> Bool {
  @notifies(source, node) and (@is_effect(source) or @is_fresh(source) == before.is_fresh(source))
}

// Only what `changed` reads and observes may differ.
spec fn Nodes.is_same_apart_from(self, before: Nodes<Value, Formula>, changed: Source) -> Bool {
  identical(@due, before.due)
    and @last_version == before.last_version
    and identical(@versions, before.versions)
    and identical(@removed, before.removed)
    and identical(@superseded, before.superseded)
    and (every node: Source {
      @has(node) == before.has(node)
        and (not @has(node) or identical(@at(node).role, before.at(node).role))
        and (not @has(node) or @at(node).colour == before.at(node).colour)
        and (not @has(node) or @at(node).run_count == before.at(node).run_count)
        and (not @has(node) or @keeps_versions(before, node))
        and (not @has(node) or node == changed or identical(@at(node).reads, before.at(node).reads))
    })
    and every source: Source, node: Source {
      node == changed or @notifies(source, node) == before.notifies(source, node)
    }
}
