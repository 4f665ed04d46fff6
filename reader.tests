import sim
import ./endings { Given }
import ./tests/low_nesting { LowNesting }

fn add_up(terms: List<Source>, edit reader: Reader<Int, List<Source>>) -> Int {
  terms.sum(term => reader.get(term))
}

test "a source that's read in a loop is recorded once" {
  var reader = Reader<Int, List<Source>>.new(add_up, 10)
  a = reader.nodes.add_signal(1)
  b = reader.nodes.add_signal(2)
  total = reader.nodes.add_derived(List.filled_by(1000, i => if i % 2 == 0 { a } else { b }))
  expect reader.get_untracked(total) == 1500
  expect reader.nodes.reads(total).map(earlier => earlier.source) == [a, b]
}

fn count_live(terms: List<Source>, edit reader: Reader<Int, List<Source>>) -> Int {
  terms.sum(term => min(reader.get(term), 1) catch ReadError.disposed(_) { 0 })
}

// A derived value reads any of the earlier handles, in any order and any number of times.
type Handle = signal | derived | disposed | effect | unknown
type Handles = List<Handle> where it.size <= 40

test "a run records each handle once, whatever it reads in between" (
  handles: Handles,
  max_nesting: LowNesting,
) {
  var reader = Reader<Int, List<Source>>.new(count_live, max_nesting)
  first = reader.nodes.add_signal(0)
  var sources: List<Source> = [first], formulas = Map<Source, List<Source>>()
  for at, handle in handles + [Handle.derived] {
    terms = List.filled_by(Sim.below(3 * sources.size), _ => sim.one_of(sources))
    source = match handle {
      :signal | :disposed => reader.nodes.add_signal(1)
      :derived => reader.nodes.add_derived(terms)
      :effect => reader.nodes.add_due_effect()
      :unknown => Source { number: u64(1000 + at) }
    }

    if handle is :disposed { reader.nodes.remove(source) }
    if handle is :derived or handle is :effect { formulas[source] = terms }
    sources.push(source)
  }

  for value in [1, 0] {
    for node in formulas.keys().reversed() {
      if reader.nodes.is_value(node) {
        _ = reader.get_untracked(node)
      } else {
        _ = reader.run_effect(node, (edit reads) => {
          commands: List<Int> = [count_live(formulas[node], edit reads)]
          Ending<(), Int> { output: :given(Given { commands }) }
        })
      }
    }

    for node, terms in formulas {
      expect reader.nodes.reads(node).map(earlier => earlier.source) == Set.of(terms).keys()
    }

    reader.nodes.write(first, value)
  }
}

// A formula that counts its own calls, since `run_count` leaves out those that were postponed. It
// keeps the count in a signal that nothing reads, which only a test of this module can do.
data Counted { terms: List<Source>, calls: Source }

fn count_and_add(formula: Counted, edit reader: Reader<Int, Counted>) -> Int {
  reader.nodes.write(formula.calls, reader.get_untracked(formula.calls) + 1)
  expect reader.run.nesting <= reader.max_nesting
  formula.terms.sum(term => reader.get(term))
}

type Sums { reader: Reader<Int, Counted>, one: Source, counters: List<Source> = [] }

fn Sums.new(max_nesting: Nesting) -> Sums {
  var reader = Reader<Int, Counted>.new(count_and_add, max_nesting)
  one = reader.nodes.add_signal(1)
  Sums { reader, one }
}

fn Sums.sum(edit self, take terms: List<Source>) -> Source {
  calls = @reader.nodes.add_signal(0)
  @counters.push(calls)
  @reader.nodes.add_derived(Counted { terms, calls })
}

fn Sums.chain(edit self, length: Size) -> Source {
  var last = @one
  for _ in 0..length { last = @sum([last]) }
  last
}

fn Sums.calls(edit self) -> List<Int> {
  counters = copy @counters
  counters.map(counter => @reader.get_untracked(counter))
}

fn Sums.most_calls(edit self) -> Int { @calls().max() else 0 }

test "a formula is called once if nothing is too deep" {
  var sums = Sums.new(100)
  total = sums.sum(List.filled_by(20, _ => sums.chain(99)))
  expect sums.reader.get_untracked(total) == 20
  expect sums.most_calls() == 1
}

test "a signal that's just been written doesn't count as nesting" {
  var sums = Sums.new(100)
  last = sums.chain(100)
  sums.reader.nodes.write(sums.one, 2)
  expect sums.reader.get_untracked(last) == 2
  expect sums.most_calls() == 1
}

test "a wide total doesn't start again for each term, even at the lowest limit" {
  var sums = Sums.new(each(1, 2))
  total = sums.sum(List.filled_by(1000, _ => sums.chain(2)))
  expect sums.reader.get_untracked(total) == 1000
  expect sums.most_calls() == 2
}

test "a wide total doesn't start again for each term, under formulas that were postponed" {
  var sums = Sums.new(100)
  var top = sums.sum(List.filled_by(100, _ => sums.chain(60)))
  levels = each(49, 60, 99, 100)
  for _ in 0..levels { top = sums.sum([sums.chain(120), top]) }
  expect sums.reader.get_untracked(top) == 100 + levels
  expect sums.most_calls() <= 3
}

test "a formula isn't called unless it's needed and its input has changed" {
  var sums = Sums.new(2)
  unread = sums.chain(5)
  total = sums.sum(List.filled_by(10, _ => sums.chain(5)))
  expect sums.reader.get_untracked(total) == 10
  calls = sums.calls()
  expect calls[..5] == [0, 0, 0, 0, 0]

  sums.reader.nodes.write(sums.one, 2)
  sums.reader.nodes.write(sums.one, 1)
  expect sums.reader.get_untracked(total) == 10 and sums.calls() == calls
  expect sums.reader.get_untracked(unread) == 1 and sums.calls()[5..] == calls[5..]
}

// The README's bound: the least k for which (nesting + k) choose k exceeds the values, and one
// more.
fn allowed_calls(nesting: Int, values: Int) -> Int {
  var k = 0, ways = 1
  while ways <= values {
    k += 1
    ways = ways * (nesting + k) / k
  }

  k + 1
}

test allowed_calls {
  100, 5_000     => 3
  100, 4_000_000 => 5
  10, 1_000_000  => 14
  2, 1_000_000   => 1414
}

// Builds a random tree of `size` values, which may be deep, wide or both.
fn Sums.tree(edit self, size: Int, widest: Int) -> Source {
  var terms: List<Source> = [@one], left = size - 1
  while left > 0 {
    share = min(left, 1 + Sim.below(max(1, 2 * size / widest)))
    terms.push(@tree(share, widest))
    left -= share
  }

  @sum(terms)
}

type Width = Int where 1 <= it <= 20

test "no shape of graph takes more calls than the bound" (max_nesting: LowNesting, widest: Width) {
  var sums = Sums.new(max_nesting)
  top = sums.tree(200, widest)
  expect sums.reader.get_untracked(top) == 200
  expect sums.most_calls() <= allowed_calls(max(max_nesting, 2), 200)
}
