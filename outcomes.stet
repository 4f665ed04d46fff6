// What came of reading a value, and how to tell whether that has changed.
import ./handles { Source }

pub type ReadError =
  | disposed(Source)  // The value that's gone, which may have been read by way of others.
  | cycle(Source)     // The value that was asked for, which is in a cycle or depends on one.

ReadError is Shown {
  fn text(self) -> Text {
    match self {
      :disposed(_) => "a value was read after its scope had been disposed"
      :cycle(_) => "a derived value depends on itself"
    }
  }
}

// No two values of a graph have the same version, so a reader only has to remember the number. The
// value is frozen so that a node can keep it as several of its versions without copying it.
pub data Versioned<Value: Owned> { version: Size, shared: Frozen<Value> }

pub type Outcome<Value: Owned> = value(Versioned<Value>) | failed(ReadError) | circular

// Tells one outcome from another, even if their values are equal or are NaNs.
pub type Stamp = version(Size) | failed(ReadError) | circular

pub fn stamp_of<Value: Owned>(outcome: Outcome<Value>) -> Stamp {
  match outcome {
    :value(found) => :version(found.version)
    :failed(error) => :failed(error)
    :circular => :circular
  }
}

// Compares values by `==`, whatever their versions.
pub fn Outcome.is_equal<Value: Owned + Equal>(self, other: Outcome<Value>) -> Bool {
  if self is :value(a) and other is :value(b) { return a.shared == b.shared }
  self == other
}

pub fn value_of<Value: Owned + Copy>(source: Source, outcome: Outcome<Value>) -> Value
    fails ReadError {
  match outcome {
    :value(found) => found.shared.into_owned()
    :failed(error) => fail error
    :circular => fail :cycle(source)
  }
}

// Like `is_equal`, but a NaN counts as itself.
pub spec fn Outcome.is_equal_or_identical<Value: Owned + Equal>(
  self,
  other: Outcome<Value>,
) -> Bool {
  if self is :value(a) and other is :value(b) {
    return is_equal_or_identical<Value>(a.shared.value, b.shared.value)
  }

  identical(self, other)
}

// Equal, or else the same NaN.
pub spec fn is_equal_or_identical<Value: Owned + Equal>(a: Value, b: Value) -> Bool {
  a == b or identical(a, b)
}
