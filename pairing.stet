// Whether an effect already owes each of a run's cleanups, which it must if the run is skipped.

// For each of a run's cleanups, where an equal one is among those that are owed.
pub type Pairing { positions: List<Size> }
  claim @positions.all_distinct(position => position)

// Whether it's plain that each cleanup is owed. Trying the last pairing keeps a run quick if it
// repeats the one before.
pub fn needs_no_search<Command: Owned + Equal>(
  cleanups: [Command],
  owed: [Command],
  last: Pairing?,
) -> Bool {
  claim if result { has_each(owed, cleanups) }

  cleanups.is_empty()
    or cleanups == owed
    or (last is some(pairing) and pairing.fits(cleanups, owed))
}

// Returns none if a cleanup can't be paired with an owed one of its own.
pub fn pair_up<Command: Owned + Equal>(cleanups: [Command], owed: [Command]) -> Pairing? {
  claim (result is not none) == has_each(owed, cleanups)

  // Going backward keeps this quick for two long lists that are nearly the same.
  var unpaired = List.filled_by(owed.size, position => Size(position)), positions = List<Size>()
  for at, cleanup in reverse cleanups {
    invariant every position in unpaired { position < owed.size and not positions.has(position) }
    invariant unpaired.all_distinct(position => position)
    invariant every other: Command {
      times_at(owed, unpaired, other) + times_equal(cleanups[at..], other)
        == times_equal(owed, other)
    }

    found = try unpaired.find_last_where(position => owed[position] == cleanup)
    positions.push(unpaired.remove(found))
  }

  positions.reverse()
  Pairing { positions }
}

fn Pairing.fits<Command: Owned + Equal>(self, cleanups: [Command], owed: [Command]) -> Bool {
  claim if result { has_each(owed, cleanups) }

  if @positions.size != cleanups.size { return false }

  // The proof crosses off each owed cleanup as it's paired.
  spec var unpaired = owed.map(each => some(each))
  for at, position in @positions {
    invariant unpaired.size == owed.size and every other, each in owed {
      @positions[..at].has(other) or identical(unpaired[other], some(each))
    }

    invariant every other: Command {
      unpaired.count(each => each == some(other)) + times_equal(cleanups[..at], other)
        == times_equal(owed, other)
    }

    if owed.get(position) is not some(each) or each != cleanups[at] { return false }
    spec unpaired = unpaired.with_item_at(position, none)
  }

  true
}

// Each of the cleanups is owed at least as often as it's listed. One that holds a NaN never is.
pub spec fn has_each<Command: Owned + Equal>(owed: [Command], cleanups: [Command]) -> Bool {
  every cleanup in cleanups {
    cleanup == cleanup and times_equal(cleanups, cleanup) <= times_equal(owed, cleanup)
  }
}

spec fn times_equal<Command: Owned + Equal>(commands: [Command], command: Command) -> Int {
  commands.count(each => each == command)
}

spec fn times_at<Command: Owned + Equal>(
  owed: [Command],
  positions: [Size],
  command: Command,
) -> Int {
  positions.count(position => owed.get(position) is some(each) and each == command)
}
