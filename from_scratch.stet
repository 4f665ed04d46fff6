// Why true colours are enough: a fresh value is the one that a recomputation from scratch gives.

part of nodes

// However everything is worked out again from the signals, the source comes to this value.
pub spec fn Nodes.gives_from_scratch(self, source: Source, value: Value) -> Bool {
  every answers: SpecMap<Source, Outcome<Value>> {
    if @is_covered_by(answers) and @allows(answers) {
      answers.get(source) is some(:value(found))
        and is_equal_or_identical<Value>(value, found.shared.value)
    }
  }
}

// Whether `answers` could be what comes of working everything out again from the signals. All that
// this supposes of a formula is that if it reads what it did in its last run, it ends the same way.
spec fn Nodes.allows(self, answers: SpecMap<Source, Outcome<Value>>) -> Bool {
  every node: Source {
    answers.get(node) is not some(answer)
      or if not @is_value(node) {
        answer is :failed(:disposed(gone)) and gone == node
      } else if @is_signal(node) or @reads_only(node, answers) {
        @outcome(node) is not some(kept) or kept is :circular or kept.is_equal_or_identical(answer)
      } else {
        true
      }
  }
}

spec fn Nodes.reads_only(self, node: Source, answers: SpecMap<Source, Outcome<Value>>) -> Bool {
  every earlier in @at(node).reads {
    answers.get(earlier.source) is some(answer) and @saw_equal(earlier, answer)
  }
}

spec fn Nodes.saw_equal(self, earlier: Read, answer: Outcome<Value>) -> Bool {
  :value(found) = answer else return earlier.seen == stamp_of(answer)
  @value_seen(earlier) is some(seen)
    and is_equal_or_identical<Value>(seen.value, found.shared.value)
}

// The answers cover every value, and every handle that one has read.
spec fn Nodes.is_covered_by(self, answers: SpecMap<Source, Outcome<Value>>) -> Bool {
  every node: Source {
    if @is_value(node) {
      answers.has(node) and every earlier in @at(node).reads { answers.has(earlier.source) }
    }
  }
}

// A fresh value is the one that a recomputation from scratch gives.
proof fn fresh_is_from_scratch<Value: Owned + Copy + Equal, Formula: Owned>(
  nodes: Nodes<Value, Formula>,
  answers: SpecMap<Source, Outcome<Value>>,
  node: Source,
) {
  require nodes.is_consistent(), nodes.is_covered_by(answers), nodes.allows(answers)
  decreases nodes.time_of(node)
  claim if nodes.is_value(node)
      and nodes.is_fresh(node)
      and nodes.outcome(node) is some(kept)
      and kept is not :circular {
    answers.get(node) is some(answer) and kept.is_equal_or_identical(answer)
  }

  if nodes.is_value(node)
      and not nodes.is_signal(node)
      and nodes.is_fresh(node)
      and nodes.outcome(node) is not some(:circular) {
    prove every earlier in nodes.at(node).reads {
      answers.get(earlier.source) is some(answer) and nodes.saw_equal(earlier, answer)
    } by {
      if nodes.is_value(earlier.source) { fresh_is_from_scratch(nodes, answers, earlier.source) }
    }
  }
}

pub proof fn given_is_from_scratch<Value: Owned + Copy + Equal, Formula: Owned>(
  nodes: Nodes<Value, Formula>,
  source: Source,
  value: Value,
) {
  require nodes.is_consistent(), nodes.gives(source, value)
  claim nodes.gives_from_scratch(source, value)

  prove every answers: SpecMap<Source, Outcome<Value>> {
    if nodes.is_covered_by(answers) and nodes.allows(answers) {
      answers.get(source) is some(:value(found))
        and is_equal_or_identical<Value>(value, found.shared.value)
    }
  } by {
    fresh_is_from_scratch(nodes, answers, source)
  }
}
