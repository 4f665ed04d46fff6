// The terms that say what a call may change. Each compares the nodes with how they were `before`.

part of nodes

// What one node keeps. Each `keeps_` names the parts of it that are as they were.

pub spec fn Nodes.keeps_kind(self, before: Nodes<Value, Formula>, node: Source) -> Bool {
  @has(node) == before.has(node)
    and @is_effect(node) == before.is_effect(node)
    and @is_signal(node) == before.is_signal(node)
}

pub spec fn Nodes.keeps_value(self, before: Nodes<Value, Formula>, node: Source) -> Bool {
  identical(@outcome(node), before.outcome(node))
}

spec fn Nodes.keeps_versions(self, before: Nodes<Value, Formula>, node: Source) -> Bool {
  identical(@at(node).versions, before.at(node).versions)
    and @at(node).is_in_superseded == before.at(node).is_in_superseded
}

// It keeps its kind, and its value too if it's a signal.
pub spec fn Nodes.keeps_input(self, before: Nodes<Value, Formula>, node: Source) -> Bool {
  @keeps_kind(before, node) and (not @is_signal(node) or @keeps_value(before, node))
}

// The node hasn't come, gone or run again, so it keeps both its value and its reads.
pub spec fn Nodes.keeps_last_run(self, before: Nodes<Value, Formula>, node: Source) -> Bool {
  if not @has(node) { return not before.has(node) }
  before.has(node)
    and @at(node).run_count == before.at(node).run_count
    and identical(@at(node).versions.latest, before.at(node).versions.latest)
    and identical(@at(node).reads, before.at(node).reads)
}

pub spec fn Nodes.keeps_last_run_and_colour(
  self,
  before: Nodes<Value, Formula>,
  node: Source,
) -> Bool {
  @keeps_last_run(before, node) and (not @has(node) or @at(node).colour == before.at(node).colour)
}

// A node that's still there has the same runs on record, and one that's new has none.
pub spec fn Nodes.keeps_reads(self, before: Nodes<Value, Formula>, node: Source) -> Bool {
  if not @has(node) { return true }
  if not before.has(node) { return @at(node).run_count == 0 }
  @at(node).run_count == before.at(node).run_count
    and identical(@at(node).reads, before.at(node).reads)
}

// The same, but a stale value may have forgotten the reads that came after one that's lost.
pub spec fn Nodes.keeps_reads_until_lost(
  self,
  before: Nodes<Value, Formula>,
  node: Source,
) -> Bool {
  if @keeps_reads(before, node) { return true }
  reads = @at(node).reads
  @is_stale(node)
    and before.has(node)
    and @at(node).run_count == before.at(node).run_count
    and 0 < reads.size < before.at(node).reads.size
    and (every at, earlier in reads { earlier == before.at(node).reads[at] })
    and @is_lost(reads[reads.size - 1])
}

pub spec fn Nodes.has_run_once_at_most(self, before: Nodes<Value, Formula>, node: Source) -> Bool {
  @keeps_last_run(before, node)
    or (before.has(node)
      and @is_fresh(node)
      and @at(node).run_count == before.at(node).run_count + 1)
}

// All that `end_batch` does to a node, which is nothing until it's reached.
spec fn Nodes.has_ended_batch(
  self,
  before: Nodes<Value, Formula>,
  node: Source,
  is_reached: Bool,
) -> Bool {
  if not before.has(node) { return not @has(node) }
  was = before.at(node)
  baseline = if is_reached and was.colour == :fresh { none } else { was.versions.baseline }
  is_in_superseded = was.is_in_superseded and not is_reached
  versions = Versions { ..was.versions, baseline }
  @has(node) and identical(@at(node), Node { ..was, versions, is_in_superseded })
}

spec fn Nodes.still_notifies(
  self,
  before: Nodes<Value, Formula>,
  source: Source,
  node: Source,
) -> Bool {
  @notifies(source, node) and (@is_effect(source) or @is_fresh(source) == before.is_fresh(source))
}

// What happens to the whole graph. Each `only_` names all that may have been done to it.

pub spec fn Nodes.keeps_baselines(self, before: Nodes<Value, Formula>) -> Bool {
  every node: Source {
    @removed.has(node)
      or (not before.removed.has(node)
        and (before.baseline_stamp(node) is none
          or @baseline_stamp(node) == before.baseline_stamp(node)))
  }
}

pub spec fn Nodes.has_added(self, before: Nodes<Value, Formula>, node: Source) -> Bool {
  not before.has(node) and @has(node) and every other: Source {
    other == node or (@keeps_kind(before, other) and @keeps_value(before, other))
  }
}

// Those nodes are gone. Any other may have been marked, but keeps its value and its reads.
pub spec fn Nodes.only_removes(self, before: Nodes<Value, Formula>, nodes: [Source]) -> Bool {
  @keeps_baselines(before) and every node: Source {
    if nodes.has(node) {
      not @has(node)
    } else {
      @keeps_kind(before, node) and @keeps_value(before, node) and @keeps_reads(before, node)
    }
  }
}

// Those nodes are gone, and no other has even been marked.
pub spec fn Nodes.only_removes_unnoticed(
  self,
  before: Nodes<Value, Formula>,
  nodes: [Source],
) -> Bool {
  every node: Source {
    (not @is_due(node) or before.is_due(node))
      and if nodes.has(node) {
        not @has(node)
      } else {
        @keeps_kind(before, node) and @keeps_last_run_and_colour(before, node)
      }
  }
}

// One node may have come or gone, but no other has even been marked.
pub spec fn Nodes.only_adds_or_removes(self, before: Nodes<Value, Formula>, node: Source) -> Bool {
  @keeps_baselines(before) and every other: Source {
    other == node or (@keeps_kind(before, other) and @keeps_last_run_and_colour(before, other))
  }
}

// Each new node is an effect that's yet to run, and no other has even been marked.
pub spec fn Nodes.only_adds_effects(self, before: Nodes<Value, Formula>) -> Bool {
  @keeps_baselines(before) and every node: Source {
    if @has(node) and not before.has(node) {
      @is_effect(node) and @is_new(node)
    } else {
      @keeps_kind(before, node) and @keeps_last_run_and_colour(before, node)
    }
  }
}

// One node at most may have run or changed its colour, and none has come or gone.
pub spec fn Nodes.only_runs_or_recolours(
  self,
  before: Nodes<Value, Formula>,
  changed: Source?,
) -> Bool {
  @has_same_shape(before)
    and every node: Source { changed == node or @keeps_last_run_and_colour(before, node) }
}

// Only what `changed` reads and observes may differ.
spec fn Nodes.only_changes_reads_of(self, before: Nodes<Value, Formula>, changed: Source) -> Bool {
  identical(@due, before.due)
    and @last_version == before.last_version
    and identical(@issued, before.issued)
    and identical(@removed, before.removed)
    and identical(@superseded, before.superseded)
    and (every node: Source {
      @has(node) == before.has(node)
        and (not @has(node) or identical(@at(node).role, before.at(node).role))
        and (not @has(node) or @at(node).colour == before.at(node).colour)
        and (not @has(node) or @at(node).run_count == before.at(node).run_count)
        and (not @has(node) or @keeps_versions(before, node))
        and (not @has(node) or node == changed or identical(@at(node).reads, before.at(node).reads))
    })
    and every source: Source, node: Source {
      node == changed or @notifies(source, node) == before.notifies(source, node)
    }
}

pub spec fn Nodes.only_trims_reads(self, before: Nodes<Value, Formula>) -> Bool {
  @keeps_baselines(before) and every node: Source {
    @keeps_kind(before, node)
      and @keeps_value(before, node)
      and @is_stale(node) == before.is_stale(node)
      and @is_fresh(node) == before.is_fresh(node)
      and @keeps_reads_until_lost(before, node)
  }
}

// Marking only makes nodes stale, and each effect that it makes stale is due.
spec fn Nodes.only_marks_stale(self, before: Nodes<Value, Formula>) -> Bool {
  @last_version == before.last_version
    and identical(@issued, before.issued)
    and identical(@removed, before.removed)
    and identical(@superseded, before.superseded)
    and every node: Source {
      @has(node) == before.has(node)
        and @is_effect(node) == before.is_effect(node)
        and @is_signal(node) == before.is_signal(node)
        and (not @is_fresh(node) or before.is_fresh(node))
        and @is_busy(node) == before.is_busy(node)
        and (not @due.has(node) or before.due.has(node) or not @is_fresh(node))
        and (@due.has(node)
          or not (before.due.has(node)
            or (@is_effect(node) and before.is_fresh(node) and not @is_fresh(node))))
        and @keeps_reads(before, node)
        and (not @has(node) or @keeps_versions(before, node))
    }
}

// Reading adds and removes nothing, and changes no signal.
pub spec fn Nodes.has_same_shape(self, before: Nodes<Value, Formula>) -> Bool {
  identical(@due, before.due)
    and @keeps_baselines(before)
    and before.issued.size <= @issued.size
    and (every i in 0..before.issued.size { identical(@issued[i], before.issued[i]) })
    and every node: Source {
      @has(node) == before.has(node)
        and (not @has(node) or identical(@at(node).role, before.at(node).role))
        and (not @is_signal(node) or @keeps_value(before, node))
    }
}

// Apart from one node, only stale values have been touched, and none has been computed twice.
pub spec fn Nodes.is_pulled_from(self, before: Nodes<Value, Formula>, top: Source?) -> Bool {
  @has_same_shape(before) and every node: Source {
    top == node
      or if before.is_stale(node) {
        @has_run_once_at_most(before, node)
      } else {
        @keeps_last_run_and_colour(before, node)
      }
  }
}

// Only effects have come or gone, no signal has changed, and no value has been computed twice.
pub spec fn Nodes.is_flushed_from(self, before: Nodes<Value, Formula>) -> Bool {
  every node: Source {
    if @is_value(node) or before.is_value(node) {
      @keeps_input(before, node) and @has_run_once_at_most(before, node)
    }
  }
}
