// Who is told when a value changes, and the marking that tells them. A handle's observers are kept
// in its node, or in `awaited` while it has none, and only this file has to know which.

part of nodes

inline fn Nodes.start_observing(edit self, source: Source, node: Source) {
  if @has(source) {
    @at(source).observers.add(node)
  } else {
    @awaited.get_or_insert(source, LeanSet()).add(node)
  }
}

fn Nodes.stop_observing(edit self, source: Source, node: Source) {
  if @has(source) {
    @at(source).observers.remove(node)
  } else if edit @awaited.get(source) is some(observers) {
    observers.remove(node)
    if observers.is_empty() { _ = @awaited.swap_remove(source) }
  }
}

// A new node takes over the observers that its handle had.
fn Nodes.move_observers_in(edit self, node: Source) {
  if @awaited.swap_remove(node) is some(observers) { @at(node).observers = observers }
}

// A node that's about to go leaves its observers with its handle.
fn Nodes.move_observers_out(edit self, node: Source) {
  if @is_observed(node) {
    @awaited[node] = replace(edit @at(node).observers, LeanSet())
  }
}

fn Nodes.is_observed(self, node: Source) -> Bool { not @at(node).observers.is_empty() }

// Makes all that depends on a value stale, and the effects among those due.
fn Nodes.mark_dependants(edit self, changed: Source) {
  claim @only_marks_stale(old self)
  claim every node: Source {
    if @is_fresh(node) { not (old self).notifies(changed, node) }
  }

  claim every source: Source, node: Source {
    if (old self).notifies(source, node) and @is_fresh(node) {
      @still_notifies(old self, source, node)
    }
  }

  spec before = self
  var marked: List<Source> = [changed]
  while marked.pop() is some(source) {
    invariant @only_marks_stale(before)
    invariant every node: Source {
      if @is_fresh(node) and before.notifies(changed, node) { marked.has(changed) }
    }

    invariant every input: Source, node: Source {
      if before.notifies(input, node) and @is_fresh(node) {
        @notifies(input, node) and (marked.has(input) or @still_notifies(before, input, node))
      }
    }

    observers = replace(edit @at(source).observers, LeanSet()).into_list()
    for at, observer in observers {
      invariant @only_marks_stale(before)
      invariant every node: Source {
        if @is_fresh(node) and before.notifies(changed, node) {
          marked.has(changed) or observers[at..].has(node)
        }
      }

      invariant every input: Source, node: Source {
        if before.notifies(input, node) and @is_fresh(node) {
          observers[at..].has(node)
            or (@notifies(input, node)
              and (marked.has(input) or @still_notifies(before, input, node)))
        }
      }

      if @at(observer).colour != :fresh { continue }
      @at(observer).colour = :stale
      if @at(observer).role is :effect { @due.add(observer) } else { marked.push(observer) }
    }
  }
}

spec fn Nodes.notifies(self, source: Source, node: Source) -> Bool {
  if @has(source) { return @at(source).observers.has(node) }
  @awaited.get(source) is some(observers) and observers.has(node)
}
