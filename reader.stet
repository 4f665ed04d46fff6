// The pull half of the algorithm: brings a stale node up to date when something reads it.
import ./handles { Readable, Source }
import ./nodes { Nodes, Read }
import ./outcomes { Outcome, ReadError, is_same, value_of }

// The user's computations read through this, and it records what they read. It holds the nodes,
// since any read may have to evaluate others.
pub unique type Reader<Value: Owned + Copy + Equal, Formula: Owned> {
  internal nodes: Nodes<Value, Formula>,
  program: Frozen<Program<Value, Formula>>,

  // The nodes that are being brought up to date. Each is needed by the one before it.
  stack: List<Frame> = [],
  run: Run<Value> = Run {},
}

// This is frozen so that a call doesn't copy the function's stored arguments.
type Program<Value: Owned + Copy + Equal, Formula: Owned> {
  evaluate: fn(Formula, edit Reader<Value, Formula>) -> Value fails ReadError,
}

// `checked` counts the node's earlier reads that have been found to be unchanged.
type Frame { node: Source, checked: Size = 0 }

// The innermost computation that's under way.
type Run<Value: Owned> {
  reads: List<Read<Value>> = [],

  // Once a run has met a cycle, its result is ignored and it can read nothing more. If it could
  // recover, the values in a cycle would depend on which of them was asked for first.
  cycle: Source? = none,
}

type Verdict = unchanged | changed | needs(Source)

internal fn Reader.new(
  take evaluate: fn(Formula, edit Reader<Value, Formula>) -> Value fails ReadError,
) -> Reader<Value, Formula> {
  Reader { nodes: Nodes.new(), program: Frozen.of(Program { evaluate }) }
}

// Returns a current value, and makes the running computation depend on it.
pub fn Reader.get(edit self, handle: any Readable) -> Value fails ReadError {
  if @run.cycle is some(earlier) { fail :cycle(earlier) }
  source = handle.as_source()
  @refresh(source)
  seen = @nodes.observe(source)
  @run.reads.push(Read { source, seen })
  if seen is :circular { @run.cycle = source }
  value_of(source, seen)
}

// Reads from outside of any computation.
internal fn Reader.get_untracked(edit self, source: Source) -> Value fails ReadError {
  @refresh(source)
  value_of(source, @nodes.observe(source))
}

internal fn Reader.find_cycle(edit self, source: Source) -> List<Source> {
  @refresh(source)
  @nodes.cycle_from(source)
}

fn Reader.refresh(edit self, source: Source) {
  if not @nodes.is_stale(source) { return }
  base = @stack.size
  @begin(source)
  while @stack.size > base {
    edit frame = @stack[@stack.size - 1]
    node = frame.node
    match check(@nodes, edit frame) {
      :needs(stale) => {
        @begin(stale)
        continue
      }
      :changed => @recompute(node)
      :unchanged => {}
    }

    @nodes.settle(node)
    _ = @stack.pop()
  }
}

fn Reader.begin(edit self, node: Source) {
  @nodes.mark_busy(node)
  @stack.push(Frame { node })
}

// Goes on comparing what a node read last time with what's there now. It stops at the first change,
// since the node may then take another branch, and not need the rest.
fn check<Value: Owned + Copy + Equal, Formula: Owned>(
  nodes: Nodes<Value, Formula>,
  edit frame: Frame,
) -> Verdict {
  if nodes.run_count(frame.node) == 0 { return :changed }
  while nodes.reads(frame.node).get(frame.checked) is some(earlier) {
    if nodes.is_stale(earlier.source) { return :needs(earlier.source) }
    if not is_same(earlier.seen, nodes.observe(earlier.source)) { return :changed }
    frame.checked += 1
  }

  :unchanged
}

fn Reader.recompute(edit self, node: Source) {
  formula = @nodes.formula(node)
  program = @program
  outer = replace(edit @run, Run {})
  outcome: Outcome<Value> = @nodes.versioned(program.evaluate(formula, edit self)) catch error {
    :failed(error)
  }

  run = replace(edit @run, outer)
  @nodes.record_run(node, run.reads, if run.cycle is none { outcome } else { :circular })
}
