// Each node's record of what its last run read, and when part of that can be forgotten.

part of nodes

// Adds a read to a run's log, unless it's a repeat.
pub fn Nodes.note_read(edit self, edit log: ReadLog, source: Source) {
  claim @only_runs_or_recolours(old self, none)
  claim if (old self).is_consistent() { @is_consistent() }
  claim any earlier in log.reads { earlier.source == source }
  claim (old log.reads).size <= log.reads.size and every at, earlier in log.reads {
    if at < (old log.reads).size {
      identical(earlier, (old log.reads)[at])
    } else {
      earlier.source == source and @would_find(earlier)
    }
  }

  if log.has(source, @all.get(Id.from_number(source.number))?.read_offset) { return }
  offset = log.add(Read { source, seen: stamp_of(@observe(source)) }, @reads_logged)
  @reads_logged += 1
  if @has(source) { @at(source).read_offset = offset }
}

pub fn Nodes.record_run(edit self, node: Source, take reads: List<Read>) {
  claim @only_runs_or_recolours(old self, node) and identical(@reads(node), reads)
  claim @keeps_value(old self, node) and @at(node).colour == (old self).at(node).colour
  claim @run_count(node) == (old self).run_count(node) + 1
  claim if (old self).is_consistent()
      and (old self).is_effect(node)
      and not (old self).is_fresh(node)
      and (old self).has_found(reads) {
    @is_consistent()
  }

  claim every source: Source, other: Source {
    other == node or @notifies(source, other) == (old self).notifies(source, other)
  }

  claim @last_version == old @last_version and identical(@issued, old @issued)

  @record_reads(node, reads)
  @at(node).run_count += 1
}

// Keeps what a formula read, and what came of it.
pub fn Nodes.record_value(
  edit self,
  node: Source,
  take reads: List<Read>,
  take outcome: Outcome<Value>,
) {
  claim if not (old self).is_signal(node) { @only_runs_or_recolours(old self, node) }
  claim identical(@reads(node), reads) and @is_busy(node) == (old self).is_busy(node)
  claim @run_count(node) == (old self).run_count(node) + 1
  claim if (old self).is_consistent()
      and (old self).is_busy(node)
      and (old self).has_found(reads)
      and (old self).has_issued(outcome)
      and (outcome is :circular or not has_cycle(reads)) {
    @is_consistent() and @outcome(node) is some(kept) and kept.is_equal_or_identical(outcome)
  }

  @record_run(node, reads)
  _ = @store(node, outcome)
}

// A stale value may never be read again, so it mustn't keep a record of all that's been disposed.
// A disposed value can't find those readers, so this visits every node, but only once the graph has
// logged enough reads to pay for that.
pub fn Nodes.trim_records(edit self) {
  claim @only_trims_reads(old self)
  claim if (old self).is_sound() { @is_sound() }
  claim if (old self).has_true_cycles() { @has_true_cycles() }

  if @reads_logged < @next_trim { return }
  var work = 0
  for id in @all.ids() {
    invariant @only_trims_reads(old self)
    invariant if (old self).is_sound() { @is_sound() }

    node = Source { number: id.number() }
    if @is_stale(node) { @trim_record(node) }
    work += 1 + @reads(node).size
  }

  @next_trim = @reads_logged + work
}

fn Nodes.record_reads(edit self, node: Source, take reads: List<Read>) {
  claim @only_changes_reads_of(old self, node) and identical(@at(node).reads, reads)

  earlier = replace(edit @at(node).reads, reads)
  for at, dropped in earlier {
    is_still_read = @reads(node).get(at)?.source == dropped.source
    if not is_still_read { @stop_observing(dropped.source, node) }
  }
}

// Checking a record stops at the first change, so it never gets past a read that's lost.
fn Nodes.trim_record(edit self, node: Source) {
  claim if (old self).is_stale(node) { @only_trims_reads(old self) }
  claim if (old self).is_stale(node) and (old self).is_sound() { @is_sound() }

  lost = @reads(node).find_where(earlier => @is_lost(earlier)) else return
  if lost + 1 < @reads(node).size { @record_reads(node, copy @reads(node)[..lost + 1]) }
}

// The source has been disposed since the read, so that's a change for good.
fn Nodes.is_lost(self, earlier: Read) -> Bool {
  not @has(earlier.source) and earlier.seen != :failed(:disposed(earlier.source))
}
