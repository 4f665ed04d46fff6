// The pull half of the algorithm: brings a stale node up to date when something reads it.
//
// Checking what a node read takes no recursion, but a formula that reads a stale value has to wait
// for it on the native stack. To keep a long chain from overflowing that, a read that's nested too
// deeply postpones the formula that makes it. Its node stays on the Reader's own stack, and runs
// again once what it needs is ready. Formulas can have no side effects, so that only costs time.
//
// The formulas that are waiting for it are postponed too, back to the nearest one that has already
// been postponed more often than it has. So a formula that keeps losing its work is spared, or else
// moves outward, where it has more room. The counts never rise from an outer formula to an inner
// one, and each read that's too deep advances them by one step at most, like an odometer. It thus
// takes (max_nesting + k choose k) such reads, each of a different value, to get a count past k.
import ./effects { Ending, Reaction }
import ./handles { Readable, Source }
import ./nodes { Nodes, Read }
import ./outcomes { Outcome, ReadError, is_same, value_of }

// How many formulas may be under way at once, each inside a read by the one before.
pub type Nesting = Int where 1 <= it <= deepest_nesting

const deepest_nesting = 200

// Stops a formula that will be run again later. Let it pass: catching it changes nothing.
pub type Postponed { source: Source }

// The user's computations read through this, and it records what they read. It holds the nodes,
// since any read may have to evaluate others.
pub unique type Reader<Value: Owned + Copy + Equal, Formula: Owned> {
  internal nodes: Nodes<Value, Formula>,
  program: Frozen<Program<Value, Formula>>,
  max_nesting: Nesting,

  // The nodes that are being brought up to date. Each is needed by the one before it.
  stack: List<Frame> = [],
  run: Run<Value> = Run {},
}

// This is frozen so that a call doesn't copy the function's stored arguments.
type Program<Value: Owned + Copy + Equal, Formula: Owned> {
  evaluate: fn(Formula, edit Reader<Value, Formula>) -> Value fails ReadError | Postponed,
}

// `checked` counts the node's earlier reads that have been found to be unchanged.
type Frame { node: Source, checked: Size = 0, times_postponed: Size = 0 }

// The innermost computation that's under way.
type Run<Value: Owned> {
  reads: List<Read<Value>> = [],
  nesting: Size = 0,          // The number of formulas that are under way, which is 0 in an effect.
  times_postponed: Size = 0,  // Before this run.

  // Once this run has been postponed, the `times_postponed` of the formula that read too deeply.
  postponed_by: Size? = none,

  // Once a formula has met a cycle, its result is ignored and it can read nothing more. If it could
  // recover, the values in a cycle would depend on which of them was asked for first.
  cycle: Source? = none,
}

type Verdict = unchanged | changed | needs(Source)

internal fn Reader.new(
  take evaluate: fn(Formula, edit Reader<Value, Formula>) -> Value fails ReadError | Postponed,
  max_nesting: Nesting,
) -> Reader<Value, Formula> {
  // With no room for a second formula, one that reads n stale values would start again n times.
  Reader {
    nodes: Nodes.new(),
    program: Frozen.of(Program { evaluate }),
    max_nesting: max(max_nesting, 2),
  }
}

// Returns a current value, and makes the running computation depend on it.
pub fn Reader.get(edit self, handle: any Readable) -> Value fails ReadError | Postponed {
  if @run.cycle is some(earlier) { fail ReadError.cycle(earlier) }
  source = handle.as_source()
  if not @is_postponed() { @refresh(source) }
  if @is_postponed() { fail Postponed { source } }
  @nodes.note_read(edit @run.reads, source)
  seen = @nodes.observe(source)
  if seen is :circular and @run.nesting > 0 { @run.cycle = source }
  value_of(source, seen)
}

// Reads from outside of any computation.
internal fn Reader.get_untracked(edit self, source: Source) -> Value fails ReadError {
  @refresh(source)
  value_of(source, @nodes.observe(source))
}

internal fn Reader.find_cycle(edit self, source: Source) -> List<Source> {
  @refresh(source)
  @nodes.cycle_from(source)
}

// Runs a stale effect if it's new or something that it read has changed, and returns how that
// ended.
internal fn Reader.run_effect<Value, Formula, Command: Owned>(
  edit self,
  node: Source,
  react: fn(edit Reader<Value, Formula>) -> Reaction<Command> fails ReadError | Postponed,
) -> Ending<Command>? {
  var frame = Frame { node }, ending: Ending<Command>? = none
  while check(@nodes, edit frame) is :needs(stale) { @refresh(stale) }
  if check(@nodes, edit frame) is :changed {
    ending = Ending.reacted(react(edit self)) catch problem {
      match problem {
        ReadError(error) => :failed(error)
        Postponed(_) => panic("an effect is never postponed")
      }
    }

    @nodes.record_run(node, replace(edit @run.reads, []))
  }

  @nodes.settle(node)
  ending
}

// Brings a node up to date, or else postpones the running computation.
fn Reader.refresh(edit self, source: Source) {
  if not @nodes.is_stale(source) { return }
  base = @stack.size
  @begin(source)
  if @run.nesting >= @max_nesting { @run.postponed_by = @run.times_postponed }
  while @stack.size > base and not @is_postponed() { @step() }
}

fn Reader.is_postponed(self) -> Bool { @run.postponed_by is not none }

// Finishes the node on top of the stack, or adds a node that it needs.
fn Reader.step(edit self) {
  top = @stack.size - 1
  match check(@nodes, edit @stack[top]) {
    :needs(stale) => return @begin(stale)
    :changed => {
      is_done = @recompute(@stack[top]) catch TooDeep {} { panic("deep formulas are postponed") }
      if not is_done {
        @stack[top].times_postponed += 1
        return
      }
    }
    :unchanged => {}
  }

  @nodes.settle(@stack[top].node)
  @stack.truncate(top)
}

fn Reader.begin(edit self, node: Source) {
  @nodes.mark_busy(node)
  @stack.push(Frame { node })
}

// Goes on comparing what a node read last time with what's there now. It stops at the first change,
// since the node may then take another branch, and not need the rest.
fn check<Value: Owned + Copy + Equal, Formula: Owned>(
  nodes: Nodes<Value, Formula>,
  edit frame: Frame,
) -> Verdict {
  if nodes.run_count(frame.node) == 0 { return :changed }
  while nodes.reads(frame.node).get(frame.checked) is some(earlier) {
    if nodes.is_stale(earlier.source) { return :needs(earlier.source) }
    if not is_same(earlier.seen, nodes.observe(earlier.source)) { return :changed }
    frame.checked += 1
  }

  :unchanged
}

// Runs a node's formula. Returns false, and keeps nothing of the run, if it was postponed.
fn Reader.recompute(edit self, frame: Frame) -> Bool {
  // Postponing keeps within this. It shows the compiler that a user's formulas don't recurse
  // forever.
  max_depth deepest_nesting

  formula = @nodes.formula(frame.node)
  program = @program
  inner = Run<Value> { nesting: @run.nesting + 1, times_postponed: frame.times_postponed }
  outer = replace(edit @run, inner)
  outcome: Outcome<Value>? = @nodes.versioned(program.evaluate(formula, edit self)) catch problem {
    match problem {
      ReadError(error) => some(:failed(error))
      Postponed(_) => none
    }
  }

  run = replace(edit @run, outer)
  if run.postponed_by is some(count) {
    if @run.nesting > 0 and @run.times_postponed <= count { @run.postponed_by = count }
    return false
  }

  finished = outcome else panic("a formula failed with a Postponed that wasn't its reader's")
  @nodes.record_run(frame.node, run.reads)
  _ = @nodes.store(frame.node, if run.cycle is none { finished } else { :circular })
  true
}
