// A set that gives back its spare room as it shrinks. A plain Set keeps room for the most that it
// ever held, so one in each value or scope would keep a trace of all that has come and gone.

// Room for so few isn't worth giving back.
const spare_items = 8

pub type LeanSet<Item: Key + Owned + Copy> {
  pub readonly items: Set<Item>,
  departures: Size,  // How many items have left since it last gave back its spare room.
}

pub fn LeanSet.new() -> LeanSet<Item> { LeanSet { items: Set(), departures: 0 } }

pub fn LeanSet.has(self, item: Item) -> Bool { @items.has(item) }

pub fn LeanSet.is_empty(self) -> Bool { @items.is_empty() }

pub inline fn LeanSet.add(edit self, item: Item) { @items.add(item) }

pub fn LeanSet.remove(edit self, item: Item) {
  claim every other: Item { @has(other) == (other != item and (old self).has(other)) }

  @items.swap_remove(item)
  @departures += 1
  if @departures > @items.size + spare_items {
    @items.shrink_to_fit()
    @departures = 0
  }
}

pub fn LeanSet.into_list(take self) -> List<Item> { @items.into_list() }
