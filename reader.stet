// The pull half of the algorithm: brings a stale node up to date when something reads it.
//
// Checking what a node read takes no recursion, but a formula that reads a stale value has to wait
// for it on the native stack. To keep a long chain from overflowing that, a read that's nested too
// deeply postpones the formula that makes it. Its node stays on the Reader's own stack, and runs
// again once what it needs is ready. Formulas can have no side effects, so that only costs time.
//
// The formulas that are waiting for it are postponed too, back to the nearest one that has already
// been postponed more often than it has. So a formula that keeps losing its work is spared, or else
// moves outward, where it has more room. The counts never rise from an outer formula to an inner
// one, and each read that's too deep advances them by one step at most, like an odometer. It thus
// takes (max_nesting + k choose k) such reads, each of a different value, to get a count past k.
import ./actions { uncaught }
import ./endings { Ending }
import ./handles { Readable, Source }
import ./nodes { Nodes, has_cycle, other_version_is_unequal }
import ./outcomes { Outcome, ReadError, value_of }
import ./read_log { Read, ReadLog }

// How many formulas may be under way at once, each inside a read by the one before.
pub type Nesting = Int where 1 <= it <= 200

// Stops a formula that will be run again later. Let it pass: catching it changes nothing.
pub type Postponed { source: Source }

// The user's computations read through this, and it records what they read. It holds the nodes,
// since any read may have to evaluate others.
pub unique type Reader<Value: Owned + Copy + Equal, Formula: Owned> {
  internal nodes: Nodes<Value, Formula>,
  program: Frozen<Program<Value, Formula>>,
  max_nesting: Nesting,

  // The nodes that are being brought up to date. Each is needed by the one before it.
  stack: List<Frame> = [],
  run: Run = Run {},

  // The prover supposes that a user's function, given a Reader to edit, could do anything to it.
  // Really it can only call `get`. So the proofs are about graphs in which no such function has
  // done more than `get` is proved to, and this says whether that's so.
  internal is_intact: ProofOnly<Bool> = proof_only(true),
}

// This is frozen so that a call doesn't copy the function's stored arguments.
type Program<Value: Owned + Copy + Equal, Formula: Owned> {
  evaluate: fn(Formula, edit Reader<Value, Formula>) -> Value fails ReadError | Postponed,
}

// `checked` counts the node's earlier reads that have been found to be unchanged.
type Frame { node: Source, checked: Size = 0, times_postponed: Size = 0 }

// The innermost computation that's under way.
type Run {
  log: ReadLog = ReadLog.new(),
  nesting: Size = 0,          // The number of formulas that are under way, which is 0 in an effect.
  times_postponed: Size = 0,  // Before this run.

  // Once this run has been postponed, the `times_postponed` of the formula that read too deeply.
  postponed_by: Size? = none,

  // Once a formula has met a cycle, its result is ignored and it can read nothing more. If it could
  // recover, the values in a cycle would depend on which of them was asked for first.
  cycle: Source? = none,
}

type Verdict = unchanged | changed | needs(Source)

internal fn Reader.new(
  take evaluate: fn(Formula, edit Reader<Value, Formula>) -> Value fails ReadError | Postponed,
  max_nesting: Nesting,
) -> Reader<Value, Formula> {
  // With no room for a second formula, one that reads n stale values would start again n times.
  Reader {
    nodes: Nodes.new(),
    program: Frozen.of(Program { evaluate }),
    max_nesting: max(max_nesting, 2),
  }
}

// Returns a current value, and makes the running computation depend on it.
pub fn Reader.get(edit self, handle: any Readable) -> Value fails ReadError | Postponed {
  claim @carries_on(old self)
  claim if succeeds and @is_intact and (old self).is_valid() {
    @nodes.gives(handle.as_source(), result)
  }

  // Each read is recorded, unless the run's result is to be ignored, and none is forgotten.
  claim if @is_intact and (old self).is_valid() {
    @is_postponed()
      or old @run.cycle is not none
      or any earlier in @run.log.reads { earlier.source == handle.as_source() }
  }

  claim if @is_intact and (old self).is_valid() {
    (old @run.log.reads).size <= @run.log.reads.size
      and every at, earlier in old @run.log.reads { identical(@run.log.reads[at], earlier) }
  }

  if @run.cycle is some(earlier) { fail ReadError.cycle(earlier) }
  source = handle.as_source()
  if not @is_postponed() { @refresh(source) }
  if @is_postponed() { fail Postponed { source } }
  @nodes.note_read(edit @run.log, source)
  seen = @nodes.observe(source)
  if seen is :circular and @run.nesting > 0 { @run.cycle = source }
  value_of(source, seen)
}

// Reads from outside of any computation.
internal fn Reader.get_untracked(edit self, source: Source) -> Value fails ReadError {
  claim if not (old @nodes).is_stale(source) { identical(self, old self) }
  claim if @is_intact { old @is_intact }
  claim if @is_intact and (old self).is_at_rest() {
    @is_at_rest() and @nodes.is_pulled_from(old @nodes, none)
  }

  claim if @is_intact and (old self).is_at_rest() {
    if succeeds {
      @nodes.gives(source, result)
    } else {
      fails error and @nodes.fails_with(source, error)
    }
  }

  @refresh(source)
  value_of(source, @nodes.observe(source))
}

internal fn Reader.find_cycle(edit self, source: Source) -> List<Source> {
  claim if @is_intact { old @is_intact }
  claim if @is_intact and (old self).is_at_rest() {
    @is_at_rest() and @nodes.is_pulled_from(old @nodes, none)
  }

  @refresh(source)
  @nodes.cycle_from(source)
}

// Runs a stale effect if it's new or something that it read has changed, and returns how that
// ended.
internal fn Reader.run_effect<Value, Formula, Effect: Owned, Command: Owned>(
  edit self,
  node: Source,
  react: fn(edit Reader<Value, Formula>) -> Ending<Effect, Command> fails ReadError | Postponed,
) -> Ending<Effect, Command>? {
  spec was_ready =
    (old self).is_at_rest() and (old @nodes).is_effect(node) and not (old @nodes).is_fresh(node)
  claim if @is_intact { old @is_intact }
  claim if @is_intact and was_ready {
    @is_at_rest()
      and @nodes.is_fresh(node)
      and @nodes.is_pulled_from(old @nodes, node)
      and @nodes.has_run_once_at_most(old @nodes, node)
  }

  claim if @is_intact and was_ready and result is not none {
    @nodes.has_reason_to_run(old @nodes, node)
  }

  claim if @is_intact and was_ready and result is not none and (old @nodes).saw_baselines(node) {
    @nodes.has_reason_to_react(old @nodes, node)
  } by {
    other_version_is_unequal(old @nodes, @nodes, node)
  }

  claim Reader.call_effect.calls.size == Int(result is not none)

  // The effect is only left alone if it has run before, and would read just what it did then.
  claim if @is_intact and was_ready and result is none {
    @nodes.keeps_last_run(old @nodes, node) and @nodes.run_count(node) > 0
  }

  var frame = Frame { node }, ending: Ending<Effect, Command>? = none
  var verdict = check(@nodes, edit frame)
  while verdict is :needs(stale) {
    invariant if @is_intact and was_ready {
      @is_at_rest()
        and @nodes.is_pulled_from(old @nodes, none)
        and @nodes.has_checked(node, frame.checked)
    }

    invariant if @is_intact and was_ready and verdict is :changed {
      @nodes.has_reason_to_run(@nodes, node)
    }

    invariant if @is_intact and was_ready and verdict is :unchanged {
      @nodes.has_checked_all(node) and @nodes.run_count(node) > 0
    }

    @refresh(stale)
    verdict = check(@nodes, edit frame)
  }

  if verdict is :changed {
    spec checked = @nodes
    prove if @is_intact and was_ready { checked.has_reason_to_run(old @nodes, node) }
    ending = @call_effect(react)
    spec ran = @nodes
    spec ended = @run
    @nodes.record_run(node, replace(edit @run.log, ReadLog.new()).into_reads())

    // What's kept is just what the effect read.
    prove identical(@nodes.reads(node), ended.log.reads)
    prove if @is_intact and was_ready {
      every earlier: Read {
        if ran.still_finds(earlier) { @nodes.still_finds(earlier) }
      }
    }
  }

  @nodes.settle(node)
  ending
}

// Calls the user's function for an effect.
fn Reader.call_effect<Value, Formula, Effect: Owned, Command: Owned>(
  edit self,
  react: fn(edit Reader<Value, Formula>) -> Ending<Effect, Command> fails ReadError | Postponed,
) -> Ending<Effect, Command> {
  claim @carries_on(old self)

  ending = react(edit self) catch problem {
    match problem {
      ReadError(error) => Ending<Effect, Command> { output: :failed(uncaught(error)) }
      Postponed(_) => panic("an effect is never postponed")
    }
  }

  @is_intact = proof_only(@is_intact and @carries_on(old self))
  ending
}

// Brings a node up to date, or else postpones the running computation.
fn Reader.refresh(edit self, source: Source) {
  claim if not (old @nodes).is_stale(source) { identical(self, old self) }
  claim if @is_intact { old @is_intact }
  claim if @is_intact and (old self).is_valid() and not (old self).is_postponed() {
    @is_valid() and @follows(old self) and @is_in_same_run(old self) and not @nodes.is_stale(source)
  }

  if not @nodes.is_stale(source) { return }
  base = @stack.size
  @begin(source)
  if @run.nesting >= @max_nesting and not @nodes.is_signal(source) {
    @run.postponed_by = @run.times_postponed
  }

  while @stack.size > base and not @is_postponed() {
    invariant if @is_intact { old @is_intact }
    invariant if @is_intact and (old self).is_valid() and not (old self).is_postponed() {
      @is_valid()
        and @is_in_same_run(old self)
        and not @nodes.is_stale(source)
        and @nodes.is_pulled_from(old @nodes, none)
        and @starts_with(old @stack)
        and every frame in @stack[base..] { (old @nodes).is_stale(frame.node) }
    }

    @step()
  }
}

fn Reader.is_postponed(self) -> Bool { @run.postponed_by is not none }

// Finishes the node on top of the stack, or adds a node that it needs.
fn Reader.step(edit self) {
  require @stack.size > 0
  spec below = (old @stack)[..old @stack.size - 1]
  spec node = (old @stack)[below.size].node

  // Without a reason, the formula isn't run, or even begun and postponed.
  claim not (old @nodes).is_consistent()
    or (old @nodes).has_reason_to_run(old @nodes, node)
    or ((every other: Source { @nodes.keeps_last_run(old @nodes, other) })
      and (@stack.size == below.size
        or @stack[below.size].times_postponed == (old @stack)[below.size].times_postponed))

  claim if @is_intact { old @is_intact }
  claim if @is_intact and (old self).is_valid() and not (old self).is_postponed() {
    @is_valid()
      and @is_in_same_run(old self)
      and @nodes.is_pulled_from(old @nodes, node)
      and @nodes.has_run_once_at_most(old @nodes, node)
      and not @nodes.is_stale(node)
      and @starts_with(below)
      and every frame in @stack[below.size..] {
        frame.node == node or (old @nodes).is_stale(frame.node)
      }
  }

  spec was_ready = @is_valid() and not @is_postponed()
  top = @stack.size - 1
  match check(@nodes, edit @stack[top]) {
    :needs(stale) => return @begin(stale)
    :changed => if not @recompute(@stack[top]) {
      @stack[top].times_postponed += 1
      return
    }
    :unchanged => {}
  }

  spec checked = self
  prove if was_ready and @is_intact {
    @is_valid() and @stack.size == top + 1 and @nodes.has_checked_all(@stack[top].node)
  }

  @nodes.settle(@stack[top].node)
  prove if was_ready and @is_intact {
    every earlier: Read {
      if checked.nodes.still_finds(earlier) { @nodes.still_finds(earlier) }
    }
  }

  @stack.truncate(top)
}

fn Reader.begin(edit self, node: Source) {
  claim @is_intact == old @is_intact and identical(@run, old @run)
  claim @stack == old @stack + [Frame { node }]
  claim @nodes.only_runs_or_recolours(old @nodes, node) and @nodes.keeps_last_run(old @nodes, node)
  claim if (old self).is_valid() and (old @nodes).is_stale(node) { @is_valid() }

  @nodes.make_busy(node)
  @stack.push(Frame { node })
}

// Goes on comparing what a node read last time with what's there now. It stops at the first change,
// since the node may then take another branch, and not need the rest.
fn check<Value: Owned + Copy + Equal, Formula: Owned>(
  nodes: Nodes<Value, Formula>,
  edit frame: Frame,
) -> Verdict {
  claim frame.node == old frame.node and frame.times_postponed == old frame.times_postponed
  claim if result is :changed { nodes.has_reason_to_run(nodes, frame.node) }

  claim if result is :needs(stale) {
    nodes.is_stale(stale) and nodes.reads(frame.node).get(frame.checked)?.source == stale
  }

  claim if result is :unchanged {
    nodes.run_count(frame.node) > 0 or nodes.is_signal(frame.node)
  }

  claim if nodes.is_consistent() and nodes.has_checked(frame.node, old frame.checked) {
    nodes.has_checked(frame.node, frame.checked)
      and (result is not :unchanged or nodes.has_checked_all(frame.node))
  }

  if nodes.run_count(frame.node) == 0 and not nodes.is_signal(frame.node) { return :changed }
  while nodes.reads(frame.node).get(frame.checked) is some(earlier) {
    if nodes.is_stale(earlier.source) { return :needs(earlier.source) }
    if not nodes.is_unchanged(earlier) { return :changed }
    frame.checked += 1
  }

  :unchanged
}

// Runs a node's formula. Returns false, and keeps nothing of the run, if it was postponed.
// It has no `max_depth`, which would count the formulas of all graphs that are inside each other.
fn Reader.recompute(edit self, frame: Frame) -> Bool {
  claim if @is_intact { old @is_intact }
  claim if @is_intact
      and (old self).is_valid()
      and not (old self).is_postponed()
      and (old @nodes).is_busy(frame.node) {
    @is_valid()
      and @is_in_same_run(old self)
      and @nodes.is_pulled_from(old @nodes, frame.node)
      and @starts_with(old @stack)
      and if result {
        @stack.size == old @stack.size
          and @nodes.has_checked_all(frame.node)
          and @nodes.run_count(frame.node) == (old @nodes).run_count(frame.node) + 1
      } else {
        @nodes.keeps_last_run(old @nodes, frame.node)
      }
  }

  spec was_ready = @is_valid() and not @is_postponed() and @nodes.is_busy(frame.node)
  formula = @nodes.formula(frame.node)
  inner = Run { nesting: @run.nesting + 1, times_postponed: frame.times_postponed }
  outer = replace(edit @run, inner)
  outcome = @call_formula(formula)
  spec ended = @run
  run = replace(edit @run, outer)
  prove if was_ready and @is_intact {
    @nodes.is_pulled_from(old @nodes, none) and @starts_with(old @stack)
  }

  if run.postponed_by is some(count) {
    if @run.nesting > 0 and @run.times_postponed <= count { @run.postponed_by = count }
    return false
  }

  finished = outcome else panic("a formula failed with a Postponed that wasn't its reader's")
  spec ran = @nodes
  @nodes.record_value(
    frame.node,
    run.log.into_reads(),
    if run.cycle is none { finished } else { :circular },
  )

  // What's kept is just what the formula read, which from_scratch.stet relies on.
  prove identical(@nodes.reads(frame.node), ended.log.reads)

  // The same goes for what it gave.
  prove if was_ready and @is_intact and outcome is some(given) {
    @nodes.outcome(frame.node) is some(kept)
      and if ended.cycle is none { kept.is_equal_or_identical(given) } else { kept is :circular }
  }

  prove if was_ready and @is_intact {
    every earlier: Read {
      if ran.still_finds(earlier) { @nodes.still_finds(earlier) }
    }
  }

  true
}

// Calls the user's function for a formula. Returns none if that failed with Postponed.
fn Reader.call_formula(edit self, formula: Formula) -> Outcome<Value>? {
  claim @carries_on(old self)
  claim if @is_intact and (old self).is_valid() and result is some(outcome) {
    @nodes.has_issued(outcome)
  }

  program = @program
  value = program.evaluate(formula, edit self) catch problem {
    @is_intact = proof_only(@is_intact and @carries_on(old self))
    return match problem {
      ReadError(error) => some(:failed(error))
      Postponed(_) => none
    }
  }

  @is_intact = proof_only(@is_intact and @carries_on(old self))
  @nodes.versioned(value)
}

// The claims above are written in these terms.

// No formula or effect is under way.
internal spec fn Reader.is_at_rest(self) -> Bool {
  @is_valid() and @stack.size == 0 and @run.nesting == 0 and @run.log.reads.size == 0
}

// All that a call of `get` can do to a Reader, and so all that any number of them can.
spec fn Reader.carries_on(self, before: Reader<Value, Formula>) -> Bool {
  if not @is_intact { return true }
  before.is_intact and (not before.is_valid() or (@is_valid() and @follows(before)))
}

spec fn Reader.is_valid(self) -> Bool {
  @nodes.is_consistent()
    and @nodes.has_found(@run.log.reads)
    and (@run.nesting == 0 or @run.cycle is not none or not has_cycle(@run.log.reads))
    and (@run.nesting > 0 or not @is_postponed())
    and (every frame in @stack {
      @nodes.is_value(frame.node)
        and @nodes.is_busy(frame.node)
        and @nodes.has_checked(frame.node, frame.checked)
    })
    and @stack.all_distinct(frame => frame.node)
    and every node: Source {
      if @nodes.is_busy(node) {
        any frame in @stack { frame.node == node }
      }
    }
}

// Only stale values have been touched, and only a postponed run leaves any of them busy.
spec fn Reader.follows(self, before: Reader<Value, Formula>) -> Bool {
  @nodes.is_pulled_from(before.nodes, none)
    and @run.nesting == before.run.nesting
    and @starts_with(before.stack)
    and (@is_postponed() or (not before.is_postponed() and @stack.size == before.stack.size))
}

spec fn Reader.starts_with(self, frames: [Frame]) -> Bool {
  frames.size <= @stack.size and every i in 0..frames.size { @stack[i] == frames[i] }
}

// The same computation is under way and has read nothing more, though it may have been postponed.
spec fn Reader.is_in_same_run(self, before: Reader<Value, Formula>) -> Bool {
  identical(@run, Run { ..before.run, postponed_by: @run.postponed_by })
}

// So a function that only calls `get`, however often, never makes `is_intact` false.
pub proof fn gets_add_up<Value: Owned + Copy + Equal, Formula: Owned>(
  first: Reader<Value, Formula>,
  second: Reader<Value, Formula>,
  third: Reader<Value, Formula>,
) {
  claim first.carries_on(first)
  claim if second.carries_on(first) and third.carries_on(second) { third.carries_on(first) }
}
