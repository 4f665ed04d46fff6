fn add_up(terms: List<Source>, edit reader: Reader<Int, List<Source>>) -> Int {
  terms.sum(term => reader.get(term))
}

test "a source that's read in a loop is recorded once" {
  var reader = Reader<Int, List<Source>>.new(add_up, 10)
  a = reader.nodes.add_signal(1)
  b = reader.nodes.add_signal(2)
  total = reader.nodes.add_derived(List.filled_by(1000, i => if i % 2 == 0 { a } else { b }))
  expect reader.get_untracked(total) == 1500
  expect reader.nodes.reads(total).map(earlier => earlier.source) == [a, b]
}
