test "nothing is kept for a disposed value once nothing reads it" {
  var nodes = Nodes<Int, ()>.new()
  gone = nodes.add_signal(1)
  nodes.remove(gone)
  node = nodes.add_derived(())
  var reads = List<Read>()
  nodes.note_read(edit reads, gone)
  nodes.record_run(node, reads)
  nodes.settle(node)
  expect nodes.awaited.size == 1

  if each(true, false) { nodes.remove(node) } else { nodes.record_run(node, []) }
  expect nodes.awaited.is_empty()
}
