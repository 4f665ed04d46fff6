// The checks that the large cases make. Each panics if it fails.
import unix { Process }

pub fn check_that(is_right: Bool, expected: Str) {
  if not is_right { panic("expected that {expected}") }
}

pub fn check_answer<Answer: Equal + Shown>(given: Answer, expected: Answer) {
  if given != expected { panic("gave {given}, and not {expected}") }
}

// Like `check_answer`, for commands, which may be too many to show.
pub fn check_gives(given: [Text], expected: [Text]) {
  if given != expected {
    panic("gave {given.size} commands, starting with {given.first_items(3)}")
  }
}

pub fn check_time<E>(limit: Duration, work: fn() fails E) fails E {
  start = Clock.monotonic()
  work()
  taken = Clock.monotonic() - start
  Console.print("took {taken}")
  if taken >= limit { panic("that was too slow") }
}

// `since` is an earlier peak, for a limit on how much it has grown.
pub fn check_peak(max_bytes: Int, since: Int = 0) {
  growth = peak_bytes() - since
  Console.print("the peak grew by {growth.with_commas()} bytes")
  if growth >= max_bytes { panic("that was too much memory") }
}

pub fn peak_bytes() -> Int {
  :ok(_, _, peak) = Process.resource_usage() else panic("a process can read its own usage")
  peak
}
