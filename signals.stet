// Fine-grained reactive state. Signals hold values, and belong to scopes that can be disposed.

pub module

import ./handles
import ./nodes { Nodes }
import ./scopes { Scopes }

pub type Scope = scopes.Scope
pub type Signal = handles.Signal
pub type Source = handles.Source
pub trait Readable = handles.Readable
pub type Disposed = scopes.Disposed
pub type ReadError = nodes.ReadError

pub unique type Graph<Value: Owned + Copy + Equal> { nodes: Nodes<Value>, scopes: Scopes<Source> }

pub fn Graph.new() -> Graph<Value> { Graph { nodes: Nodes.new(), scopes: Scopes.new() } }

// Opens a scope that lasts until it's disposed.
pub fn Graph.scope(edit self) -> Scope { @scopes.open(none) }

// Opens a scope that's also disposed when its parent is.
pub fn Graph.child_scope(edit self, parent: Scope) -> Scope fails Disposed {
  if not @scopes.is_open(parent) { fail Disposed {} }
  @scopes.open(parent)
}

pub fn Graph.is_open(self, scope: Scope) -> Bool { @scopes.is_open(scope) }

pub fn Graph.signal(edit self, scope: Scope, take value: Value) -> Signal fails Disposed {
  if not @scopes.is_open(scope) { fail Disposed {} }
  source = @nodes.add_signal(value)
  @scopes.adopt(scope, source)
  Signal.of_node(source)
}

pub fn Graph.get(self, handle: any Readable) -> Value fails ReadError {
  @nodes.value_of(handle.as_source())
}

pub fn Graph.set(edit self, signal: Signal, take value: Value) fails Disposed {
  if not @nodes.has(signal.source) { fail Disposed {} }
  @nodes.write(signal.source, value)
}

// Makes all of the writes in order, or none of them if any signal has been disposed.
pub fn Graph.set_all(edit self, writes: [(Signal, Value)]) fails Disposed {
  if writes.any(((signal, _)) => not @nodes.has(signal.source)) { fail Disposed {} }
  for (signal, value) in writes { @nodes.write(signal.source, value) }
}

// Removes a scope, the scopes inside it and all that they own. A second call does nothing.
pub fn Graph.dispose(edit self, scope: Scope) {
  for member in @scopes.close(scope) { @nodes.remove(member) }
}
