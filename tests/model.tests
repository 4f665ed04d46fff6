// Runs random programs on a graph and on a model that's written from SPEC.md and README.md. The
// model works every answer out from the signals each time. What it remembers only serves to count
// runs.
import signals { Action, EffectError, Graph, Reaction, ReadError, Reader, Scope, Signal, Source }
import sim
import ./low_nesting { LowNesting }

// The user's program, which both of them run. Links let it make and break cycles.

type Cell = number(Int) | link(Source)

type Formula = add(Source, Source) | choose(Source, Source, Source) | either(Source, Source)

// An effect and all that's below it share some plans, and each follows one of them. A plan has a
// list of children and an output for each result of its formula, and a child is a key and the plan
// to follow.
data Plan { formula: Formula, lists: List<List<(Text, Size)>>, outputs: List<Output> }
data Output { commands: List<Text>, cleanups: List<Text>, is_skippable: Bool = false }
data Watch { name: Int, plans: List<Plan>, at: Size = 0 }

fn Watch.formula(self) -> Formula { @plans[@at].formula }

fn compute<E>(formula: Formula, get: fn(Source) -> Cell fails E) -> Int fails E {
  match formula {
    :add(a, b) => (follow(a, get) + follow(b, get)) % 3
    :choose(flag, yes, no) => follow(if follow(flag, get) == 0 { no } else { yes }, get)
    :either(first, second) => follow(first, get) catch _ { follow(second, get) }
  }
}

fn follow<E>(source: Source, get: fn(Source) -> Cell fails E) -> Int fails E {
  match get(source) {
    :number(n) => n
    :link(target) => if get(target) is :number(n) { n } else { 0 }
  }
}

fn reaction(watch: Watch, n: Int) -> Reaction<Text, Watch> {
  output = watch.plans[watch.at].outputs[n]
  Reaction {
    commands: output.commands.map(step => "start {watch.name}.{watch.at}.{step}"),
    cleanups: output.cleanups.map(step => "end {watch.name}.{watch.at}.{step}"),
    skip_if_unchanged: output.is_skippable,
    children: watch.plans[watch.at].lists[n].map(((key, at)) => (key, Watch { ..watch, at })),
  }
}

fn evaluate(formula: Formula, edit reader: Reader<Cell, Formula>) -> Cell {
  :number(compute(formula, source => reader.get(source)))
}

fn react(watch: Watch, edit reader: Reader<Cell, Formula>) -> Reaction<Text, Watch> {
  reaction(watch, compute(watch.formula(), source => reader.get(source)))
}

// The model.

type Answer = value(Cell) | failed(ReadError)
type Trace = List<(Source, Answer)>
type Definition = signal(Cell) | derived(Formula)

// A value gets a new edition whenever it counts as changed. A failure's is always 0.
data Edition { answer: Answer, number: Int = 0 }

// `within` is the scope that owns it and all of that one's ancestors.
data Node {
  within: List<Scope>,
  definition: Definition,
  last: List<(Source, Edition)>? = none,
  run_count: Int = 0,
  is_up_to_date: Bool = false,
  latest: Edition? = none,
  last_read: Edition? = none,
  baseline: Edition? = none,
}

// `above` has the numbers of the effects above it, its parent's last. Its children are in the order
// of its last list.
data Watcher {
  within: List<Scope>,
  watch: Watch,
  above: List<Size> = [],
  children: List<(Text, Size)> = [],
  is_live: Bool = true,
  last: Trace? = none,
  previous: Reaction<Text, Watch> = Reaction {},
  owed: List<Text> = [],
}

// Has every effect that there's ever been, oldest first.
data Model { nodes: Map<Source, Node> = Map(), watchers: List<Watcher> = [], editions: Int = 0 }

fn Model.answer(self, source: Source, path: [Source]) -> Answer {
  node = @nodes.get(source) else return :failed(:disposed(source))
  match node.definition {
    :signal(cell) => :value(cell)
    :derived(formula) => {
      if path.has(source) { return :failed(:cycle(source)) }
      (answer, trace) = @run(formula, path + [source])
      if has_cycle(trace) { :failed(:cycle(source)) } else { answer }
    }
  }
}

// The path has the derived values that are under way, and is empty for an effect.
fn Model.run(self, formula: Formula, path: [Source]) -> (Answer, Trace) {
  var trace: Trace = []
  answer = Answer.value(:number(compute(formula, source => {
    if has_cycle(trace) and not path.is_empty() { fail ReadError.cycle(source) }
    found = @answer(source, path)
    trace.push((source, found))
    match found {
      :value(cell) => cell
      :failed(error) => fail error
    }
  }))) catch error {
    :failed(error)
  }

  (answer, trace)
}

fn has_cycle(trace: Trace) -> Bool { trace.any(((_, answer)) => answer is :failed(:cycle(_))) }

// Counts a run of each value that this one needs, unless it would read just the editions that it
// did last time.
fn Model.need(edit self, source: Source, edit visited: Set<Source>) {
  if not visited.add(source) { return }
  definition = copy @nodes.get(source)?.definition else return
  if definition is :derived(formula) {
    (_, trace) = @run(formula, [source])
    for (input, _) in trace { @need(input, edit visited) }
    seen = trace.map(((input, answer)) => (input, @edition(input, answer)))
    if @nodes[source].last != seen {
      @nodes[source].run_count += 1
      @nodes[source].last = seen
      @give(source, @answer(source, []))
    }
  }

  @nodes[source].last_read = @nodes[source].latest
  @nodes[source].is_up_to_date = true
}

// README.md's rule for changing back.
fn Model.edition(self, source: Source, answer: Answer) -> Edition {
  if answer is :failed(_) { return Edition { answer } }
  node = @nodes[source]
  for remembered in [node.latest, node.last_read, node.baseline] {
    if remembered is some(older) and older.answer == answer { return older }
  }

  Edition { answer, number: @editions }
}

fn Model.give(edit self, source: Source, answer: Answer) {
  @editions += 1
  edition = @edition(source, answer)
  edit node = @nodes[source]
  if node.latest is none { node.baseline = edition }
  node.latest = edition
}

fn Model.write(edit self, signal: Source, cell: Cell) {
  if @nodes[signal].definition == :signal(cell) { return }
  @nodes[signal].definition = :signal(cell)
  @nodes[signal].is_up_to_date = false
  @give(signal, :value(cell))
  @outdate_readers(signal)
}

fn Model.outdate_readers(edit self, changed: Source) {
  for source in @nodes.keys() {
    node = @nodes[source]
    if node.is_up_to_date and node.last is some(seen) and seen.any(each => each.0 == changed) {
      @nodes[source].is_up_to_date = false
      @outdate_readers(source)
    }
  }
}

fn Model.get(edit self, source: Source) -> Answer {
  var visited = Set<Source>()
  @need(source, edit visited)
  @answer(source, [])
}

fn Model.flush(edit self) -> List<Action<Watch, Text>> {
  owed_before = @watchers.map(watcher => watcher.owed)
  var actions = List<Action<Watch, Text>>(), renewed = Set<Int>(), next = 0
  while next < @watchers.size {
    at = next
    next += 1
    if not @watchers[at].is_live { continue }
    (answer, trace) = @run(@watchers[at].watch.formula(), [])
    for (input, _) in trace { _ = @get(input) }
    if @watchers[at].last == trace { continue }
    @watchers[at].last = trace

    given = @reaction(at, answer) catch error {
      actions.push(:failed(@watchers[at].watch, error))
      Reaction<Text, Watch> {}
    }

    if not @watchers[at].skips(given) {
      renewed.add(at)
      for command in given.commands { actions.push(:command(command)) }
      @watchers[at].owed = given.cleanups
    }

    @watchers[at].previous = given
    @relist(at, given.children)
  }

  for at, owed in owed_before {
    if @watchers[at].is_live and not renewed.has(at) { continue }
    for index, cleanup in owed { actions.insert(index, :cleanup(cleanup)) }
  }

  for _, edit node in @nodes {
    if node.is_up_to_date { node.baseline = node.latest }
  }

  actions
}

// A failed run counts as an unskippable one, and so does the lack of a previous run.
fn Watcher.skips(self, given: Reaction<Text, Watch>) -> Bool {
  would_lose_cleanup = given.cleanups.any(
    cleanup => given.cleanups.count(each => each == cleanup) > @owed.count(each => each == cleanup)
  )
  given.skip_if_unchanged
    and @previous.skip_if_unchanged
    and given.commands == @previous.commands
    and not would_lose_cleanup
}

// There are too few plans to get near level 1,000.
fn Model.reaction(self, at: Size, answer: Answer) -> Reaction<Text, Watch> {
  given = match answer {
    :value(:number(n)) => reaction(@watchers[at].watch, n)
    :value(:link(_)) => panic("a formula gives a number")
    :failed(:disposed(source)) => fail EffectError.disposed(source)
    :failed(:cycle(source)) => fail EffectError.cycle(source)
  }

  for outer in @watchers[at].above + [at] {
    if given.children.any(child => child.1 == @watchers[outer].watch) {
      fail EffectError.inside_itself
    }
  }

  given
}

fn Model.relist(edit self, parent: Size, listed: [(Text, Watch)]) {
  var unmatched = replace(edit @watchers[parent].children, [])
  for (key, watch) in listed {
    if unmatched.find_where(child => child.0 == key) is some(first) {
      (_, matched) = unmatched.remove(first)
      if @watchers[matched].watch == watch {
        @watchers[parent].children.push((key, matched))
        continue
      }

      @stop(matched)
    }

    @watchers[parent].children.push((key, @watchers.size))
    above = @watchers[parent].above + [parent]
    @watchers.push(Watcher { within: @watchers[parent].within, watch, above })
  }

  for (_, child) in unmatched { @stop(child) }
}

fn Model.stop(edit self, top: Size) {
  for at, edit watcher in @watchers {
    if at != top and not watcher.above.has(top) { continue }
    watcher.is_live = false
    watcher.owed = []
  }
}

fn Model.dispose(edit self, scope: Scope) -> List<Text> {
  owed = @watchers.filter(w => w.within.has(scope)).reversed().flat_map(w => w.owed)
  for at in 0..@watchers.size {
    if @watchers[at].within.has(scope) { @stop(at) }
  }

  for gone in @nodes.filter((_, node) => node.within.has(scope)).keys() {
    @nodes.swap_remove(gone)
    @outdate_readers(gone)
  }

  owed
}

// The two side by side.

const plan_count = 5

type Trial {
  graph: Graph<Cell, Formula, Watch, Text>,
  model: Model = Model {},
  scopes: List<List<Scope>> = [],  // Each open scope, after its ancestors.
  signals: List<Signal> = [],
  sources: List<Source> = [],    // Some of these have been disposed.
  strangers: List<Signal> = [],  // Handles from another graph.
  effect_count: Int = 0,
  most_children: Size = 0,  // In any one list.
  has_skipping: Bool = false,
}

fn Trial.add_scope(edit self) {
  parent: List<Scope> = if @scopes.is_empty() or Sim.below(3) == 0 {
    []
  } else {
    sim.one_of(@scopes)
  }

  scope = if parent.last() is some(outer) { @graph.child_scope(outer) } else { @graph.scope() }
  @scopes.push(parent + [scope])
}

// Whatever had read the new value's handle, when it was only a stranger's, is no longer up to date.
fn Trial.note_added(edit self, source: Source) {
  @model.outdate_readers(source)
  @sources.push(source)
}

fn Trial.add_signal(edit self) {
  within = sim.one_of(@scopes)
  signal = @graph.signal(innermost(within), :number(0))
  @model.nodes[signal.source] = Node { within, definition: :signal(:number(0)) }
  @note_added(signal.source)
  @model.give(signal.source, :value(:number(0)))
  _ = @model.get(signal.source)  // A new signal counts as read.
  @signals.push(signal)
}

fn Trial.add_derived(edit self) {
  within = sim.one_of(@scopes)
  formula = @some_formula()
  source = @graph.derived(innermost(within), formula)
  @model.nodes[source] = Node { within, definition: :derived(formula) }
  @note_added(source)
}

fn Trial.add_effect(edit self) {
  within = sim.one_of(@scopes)
  watch = Watch { name: @effect_count, plans: List.filled_by(plan_count, at => @some_plan(at)) }
  @effect_count += 1
  @graph.effect(innermost(within), watch)
  @model.watchers.push(Watcher { within, watch })
}

fn Trial.write(edit self) {
  signal = @some_stranger() else sim.one_of(@signals.last_items(4))
  cell: Cell = if Sim.below(4) == 0 { :link(@some_source()) } else { :number(Sim.below(3)) }
  if @model.nodes.get(signal.source) is some(node) and node.definition is :signal(_) {
    @model.write(signal.source, cell)
    @graph.set(signal, cell)
  } else {
    expect @graph.set(signal, cell) fails signals.Disposed {}
    @add_signal()
  }
}

fn Trial.read(edit self) {
  source = @some_source()
  answer = Answer.value(@graph.get(source)) catch error { :failed(error) }
  expect answer == @model.get(source)

  cycle = @graph.find_cycle(source)
  expect cycle.is_empty() == (answer is not :failed(:cycle(_)))
  for at, member in cycle {
    expect @model.nodes[member].last?.last()?.0 == cycle[(at + 1) % cycle.size]
  }
}

fn Trial.dispose(edit self) {
  scope = innermost(sim.one_of(@scopes.last_items(2)))
  expect @graph.dispose(scope) == @model.dispose(scope)
  for within in @scopes {
    expect @graph.is_open(innermost(within)) != within.has(scope)
  }

  @scopes.retain(within => not within.has(scope))
  @add_scope()
}

// Recent sources are the likeliest to be alive, and make for deep graphs.
fn Trial.some_source(self) -> Source {
  @some_stranger()?.source else sim.one_of(@sources.last_items(sim.one_of([2, 8, 30])))
}

fn Trial.some_stranger(self) -> Signal? {
  if @strangers.is_empty() or Sim.below(5) != 0 { none } else { sim.one_of(@strangers) }
}

fn Trial.some_formula(self) -> Formula {
  match Sim.below(3) {
    0 => :add(@some_source(), @some_source())
    1 => :choose(@some_source(), @some_source(), @some_source())
    else => :either(@some_source(), @some_source())
  }
}

// Most children follow a later plan, since the others often fail their parent's run.
fn Trial.some_plan(self, at: Size) -> Plan {
  var lists = List.filled(3, List<(Text, Size)>())
  for edit list in lists {
    for _ in 0..Sim.below(@most_children + 1) {
      plan = if Sim.below(10) == 0 { Sim.below(plan_count) } else { at + 1 + Sim.below(2) }
      if plan < plan_count { list.push((sim.one_of(["x", "y"]), plan)) }
    }
  }

  Plan { formula: @some_formula(), lists, outputs: List.filled_by(3, n => @some_output(n)) }
}

// With skipping, the choices are few, so that two results often give equal commands or cleanups.
fn Trial.some_output(self, n: Size) -> Output {
  if not @has_skipping {
    return Output {
      commands: List.filled_by(2 - n, i => "{i} with {n}"),
      cleanups: List.filled_by(n, i => "{i} with {n}"),
    }
  }

  Output { commands: some_steps(), cleanups: some_steps(), is_skippable: Sim.below(5) != 0 }
}

fn some_steps() -> List<Text> {
  if Sim.below(3) != 0 { return ["a", "b"] }
  List.filled_by(Sim.below(3), _ => sim.one_of(["a", "b"]))
}

fn innermost(within: [Scope]) -> Scope { within[within.size - 1] }

fn play(edit trial: Trial) {
  for _ in 0..4 { trial.add_scope() }
  for _ in 0..3 { trial.add_signal() }
  for _ in 0..6 { trial.add_derived() }
  for _ in 0..80 {
    match Sim.below(40) {
      0..=15 => trial.write()
      16..=23 => trial.read()
      24..=31 => expect trial.graph.flush() == trial.model.flush()
      32..=33 => trial.add_effect()
      34..=36 => trial.add_derived()
      37 => trial.add_signal()
      38 => trial.add_scope()
      else => trial.dispose()
    }

    for source in trial.sources {
      expect trial.graph.run_count(source) == trial.model.nodes.get(source)?.run_count
    }
  }

  for within in trial.scopes {
    expect trial.graph.dispose(innermost(within)) == trial.model.dispose(innermost(within))
  }
}

test "values, runs, commands and cleanups are all the model's" (max_nesting: LowNesting) {
  var trial = Trial {
    graph: Graph.with_children(evaluate, react, max_nesting),
    most_children: each(0, 3),
  }

  play(edit trial)
}

test "they still are when most runs are skippable" (max_nesting: LowNesting) {
  var trial = Trial {
    graph: Graph.with_children(evaluate, react, max_nesting),
    most_children: each(0, 3),
    has_skipping: true,
  }

  play(edit trial)
}

// Such a handle may mean a signal, a derived value, an effect, or nothing until later.
test "they still are when another graph's handles are mixed in" (max_nesting: LowNesting) {
  var other = Graph<Cell, Formula, Watch, Text>.with_children(evaluate, react)
  scope = other.scope()
  strangers = List.filled_by(20, _ => other.signal(scope, :number(0)))
  var trial = Trial {
    graph: Graph.with_children(evaluate, react, max_nesting),
    strangers,
    most_children: each(0, 3),
  }

  play(edit trial)
}
