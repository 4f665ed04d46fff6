test "nothing is kept for a disposed value once nothing reads it" {
  var nodes = Nodes<Int, ()>.new()
  gone = nodes.add_signal(1)
  nodes.remove(gone)
  node = nodes.add_derived(())
  var log = ReadLog.new()
  nodes.note_read(edit log, gone)
  nodes.record_run(node, log.into_reads())
  nodes.settle(node)
  expect nodes.awaited.size == 1

  if each(true, false) { nodes.remove(node) } else { nodes.record_run(node, []) }
  expect nodes.awaited.is_empty()
}

test "a value has just one version once it's been read and flushed" {
  var nodes = Nodes<Int, ()>.new()
  signal = nodes.add_signal(1)
  nodes.write(signal, 2)
  if each(true, false) { nodes.end_batch() }
  nodes.settle(signal)
  nodes.end_batch()
  expect nodes.at(signal).versions.last_read is none and nodes.at(signal).versions.baseline is none
}

test "the list for the next flush doesn't grow if that never comes" {
  var nodes = Nodes<Int, ()>.new()
  kept = nodes.add_signal(0)
  for value in 1..=100 {
    passing = nodes.add_signal(0)
    for signal in [kept, passing] {
      nodes.write(signal, value)
      nodes.settle(signal)
    }

    nodes.remove(passing)
    expect nodes.superseded.size <= 2 and nodes.superseded.has(kept)
  }
}

test "an effect comes and goes without disturbing what read its handle" {
  var nodes = Nodes<Int, ()>.new(), other = Nodes<Int, ()>.new()
  node = nodes.add_derived(())
  _ = other.add_signal(0)
  stranger = other.add_signal(0)
  var log = ReadLog.new()
  nodes.note_read(edit log, stranger)
  nodes.record_run(node, log.into_reads())
  nodes.settle(node)

  expect nodes.add_due_effect() == stranger and not nodes.is_stale(node)
  nodes.remove(stranger)
  expect not nodes.is_stale(node)
  nodes.remove(node)
  expect nodes.awaited.is_empty()
}
