// The nodes of the dependency graph.
import idmap { Id, IdMap }
import ./handles { Source }

pub type ReadError = disposed(Source)

ReadError is Shown {
  fn text(self) -> Text {
    match self {
      :disposed(_) => "a value was read after its scope had been disposed"
    }
  }
}

type Node<Value: Owned + Copy + Equal> { value: Value }

pub type Nodes<Value: Owned + Copy + Equal> { all: IdMap<Node<Value>> }

pub fn Nodes.new() -> Nodes<Value> { Nodes { all: IdMap.new() } }

pub fn Nodes.has(self, source: Source) -> Bool { @all.has(Id.from_number(source.number)) }

pub fn Nodes.add_signal(edit self, take value: Value) -> Source {
  Source { number: @all.add(Node { value }).number() }
}

pub fn Nodes.value_of(self, source: Source) -> Value fails ReadError {
  if not @has(source) { fail :disposed(source) }
  @at(source).value
}

pub fn Nodes.write(edit self, signal: Source, take value: Value) { @at(signal).value = value }

pub fn Nodes.remove(edit self, source: Source) { _ = @all.remove(Id.from_number(source.number)) }

fn Nodes.at(self, source: Source) -> edit Node<Value> { @all.at(Id.from_number(source.number)) }
