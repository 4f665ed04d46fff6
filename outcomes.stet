// What came of reading a value, and how to tell whether that has changed.
import ./handles { Source }

pub type ReadError =
  | disposed(Source)  // The value that's gone, which may have been read by way of others.
  | cycle(Source)     // The value that was asked for, which is in a cycle or depends on one.

ReadError is Shown {
  fn text(self) -> Text {
    match self {
      :disposed(_) => "a value was read after its scope had been disposed"
      :cycle(_) => "a derived value depends on itself"
    }
  }
}

// A value is shared with everything that read it. No two values of a graph have the same version.
pub data Versioned<Value: Owned> { version: Size, shared: Frozen<Value> }

pub type Outcome<Value: Owned> = value(Versioned<Value>) | failed(ReadError) | circular

// Tells one outcome from another, even if their values are equal or are NaNs.
pub type Stamp = version(Size) | failed(ReadError) | circular

pub fn stamp_of<Value: Owned>(outcome: Outcome<Value>) -> Stamp {
  match outcome {
    :value(found) => :version(found.version)
    :failed(error) => :failed(error)
    :circular => :circular
  }
}

// Whether a new outcome is equal to an older one, whatever their versions.
pub fn is_same<Value: Owned + Equal>(a: Outcome<Value>, b: Outcome<Value>) -> Bool {
  if a is :value(x) and b is :value(y) { return x.shared == y.shared }
  a == b
}

pub fn value_of<Value: Owned + Copy>(source: Source, outcome: Outcome<Value>) -> Value
    fails ReadError {
  match outcome {
    :value(found) => found.shared.into_owned()
    :failed(error) => fail error
    :circular => fail :cycle(source)
  }
}

// Like `is_same`, but a NaN is equal to itself.
pub spec fn is_equal<Value: Owned + Equal>(a: Outcome<Value>, b: Outcome<Value>) -> Bool {
  if a is :value(x) and b is :value(y) { return is_alike<Value>(x.shared.value, y.shared.value) }
  identical(a, b)
}

// Equal, or else the same NaN.
pub spec fn is_alike<Value: Owned + Equal>(a: Value, b: Value) -> Bool { a == b or identical(a, b) }
