// How a parent's new list of children is matched with its last.

// Two children are matched if they have the same slot. `repeat` counts the earlier children in the
// list that have the same key.
pub data Slot { key: Text, repeat: Size }

// The tags of the children that a run listed, in the list's order.
pub type Listing<Effect: Owned> = Map<Slot, Effect>

pub fn by_slot<Effect: Owned + Copy>(children: [(Text, Effect)]) -> Listing<Effect> {
  // No child is dropped for having another's key.
  claim is_listing_of(result, children)

  var listing = Map<Slot, Effect>(), repeats = Map<Str, Size>()
  for at, (key, tag) in children {
    invariant is_listing_of(listing, children[..at])
    invariant every slot, _ in listing { slot.repeat < (repeats.get(slot.key) else 0) }

    edit repeat = repeats.get_or_insert(key, 0)
    listing[Slot { key, repeat }] = tag
    repeat += 1
  }

  listing
}

// The listing has just the children's keys and tags, in their order.
pub spec fn is_listing_of<Effect: Owned>(
  listing: Listing<Effect>,
  children: [(Text, Effect)],
) -> Bool {
  listing.size == children.size and every at in 0..children.size {
    listing.key_at(at).key == children[at].0 and identical(listing.value_at(at), children[at].1)
  }
}
