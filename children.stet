// How a parent's new list of children is matched with its last.

// Two children are matched if they have the same slot. `repeat` counts the earlier children in the
// list that have the same key.
pub data Slot { key: Text, repeat: Size }

// The tags of the children that a run listed, in the list's order.
pub type Listing<Effect: Owned> = Map<Slot, Effect>

pub fn by_slot<Effect: Owned + Copy>(children: [(Text, Effect)]) -> Listing<Effect> {
  // No child is dropped for having another's key.
  claim result.size == children.size

  var listing = Map<Slot, Effect>(), repeats = Map<Str, Size>()
  for at, (key, tag) in children {
    invariant listing.size == at
    invariant every slot, _ in listing { slot.repeat < (repeats.get(slot.key) else 0) }

    edit repeat = repeats.get_or_insert(key, 0)
    listing[Slot { key, repeat }] = tag
    repeat += 1
  }

  listing
}
