// Handles are small and can be copied, compared and stored anywhere, even in tags and values. One
// only means something to the graph that it came from.

// Refers to a value that can be read. Once that's been disposed, it refers to nothing for good.
pub type Source { internal number: u64 }

// Lets its holder write. Hand out `signal.source` to code that should only read.
pub type Signal { pub readonly source: Source }

Source is Equal
Signal is Equal

internal fn Signal.of_node(source: Source) -> Signal { Signal { source } }

// Either kind of handle can be read.
pub trait Readable { as_source(self) -> Source }

pub Source is Readable {
  fn as_source(self) -> Source { self }
}

pub Signal is Readable {
  fn as_source(self) -> Source { @source }
}
