// A limit on nesting for tests to draw. It's low enough to have formulas postponed all the time.
pub type LowNesting = Int where 1 <= it <= 6
