// The three versions that a value keeps so that it can change back, and when it lets go of them.

part of nodes

// The two older outcomes are none if the latest hasn't changed since.
type Versions<Value: Owned> {
  latest: Outcome<Value>? = none,
  last_read: Outcome<Value>? = none,  // From when the node was last fresh.
  baseline: Outcome<Value>? = none,   // From the last flush that left it fresh, or else its first.
}

// Gives a value a version of its own.
pub fn Nodes.versioned(edit self, take value: Value) -> Outcome<Value> {
  claim result is :value(made) and identical(made.shared.value, value)
  claim @only_runs_or_recolours(old self, none)
  claim if (old self).is_consistent() { @is_consistent() and @has_issued(result) }

  shared = Frozen.of(value)
  @last_version += 1
  @issued = proof_only(@issued + [shared])
  :value(Versioned { version: @last_version, shared })
}

// Ends a batch for the values that are up to date. Any other may have changed back without being
// read since, so it keeps what it had.
pub fn Nodes.end_batch(edit self) {
  claim every node: Source {
    @keeps_kind(old self, node) and @keeps_last_run_and_colour(old self, node)
  }

  claim if (old self).is_consistent() { @is_consistent() }
  claim if (old self).is_consistent() {
    every node: Source { not @is_fresh(node) or @saw_baselines(node) }
  }

  superseded = replace(edit @superseded, [])
  for at, node in superseded {
    invariant every other: Source {
      @has_ended_batch(old self, other, superseded[..at].has(other))
    }

    if not @has(node) { continue }
    @at(node).is_in_superseded = false
    if @at(node).colour == :fresh { @at(node).versions.baseline = none }
  }

  prove if (old self).is_consistent() {
    every node: Source { not @is_fresh(node) or @at(node).versions.baseline is none }
  }
}

// Returns whether the outcome is a change.
fn Nodes.store(edit self, node: Source, take outcome: Outcome<Value>) -> Bool {
  claim if (old self).has_true_versions() and (old self).has_issued(outcome) {
    @has_true_versions()
  }

  claim @outcome(node) is some(kept) and kept.is_equal_or_identical(outcome)
  claim result or identical(self, old self)
  claim @keeps_baselines(old self)

  @at(node).versions.store(outcome)
}

// A node that has become fresh can't change back to what was read before. Its baseline lasts until
// the next flush.
fn Nodes.count_as_read(edit self, node: Source) {
  edit held = @at(node)
  held.versions.last_read = none
  if held.versions.baseline is none or held.is_in_superseded { return }
  held.is_in_superseded = true
  @superseded.push(node)
}

// A graph that's never flushed mustn't keep a handle for every node that it ever had.
fn Nodes.prune_superseded(edit self) {
  if @superseded.size > 2 * @all.size() { @superseded = @superseded.filter(node => @has(node)) }
}

// If the outcome is equal to one of the three, that older one stands, along with its version.
fn Versions.store<Value: Owned + Equal>(edit self, take outcome: Outcome<Value>) -> Bool {
  if @latest is some(now) and now.is_equal(outcome) { return false }
  standing = @older_equal(outcome) else outcome
  before = replace(edit @latest, standing)
  if @last_read is none { @last_read = before }
  if @baseline is none { @baseline = before }
  true
}

fn Versions.older_equal<Value: Owned + Equal>(self, outcome: Outcome<Value>) -> Outcome<Value>? {
  oldest = try @baseline
  if oldest.is_equal(outcome) { return oldest }
  older = try @last_read
  if stamp_of(older) != stamp_of(oldest) and older.is_equal(outcome) { older } else { none }
}
