// The terms that the claims about parents and children are written in.

part of effects

// Parents and children agree, so every child has a live parent. The parent is the older of the two.
pub spec fn Effects.is_forest(self) -> Bool {
  (every node: Source { not @is_live(node) or @birth(node) < @added })
    and (every node: Source {
      if @parent_of(node) is some(parent) {
        @birth(parent) < @birth(node)
          and @live[node].slot is some(slot)
          and @child(parent, slot) == node
      }
    })
    and every parent: Source, slot: Slot {
      if @child(parent, slot) is some(node) {
        @parent_of(node) == parent and @live[node].slot == slot
      }
    }
}

pub spec fn Effects.parent_of(self, node: Source) -> Source? { (try @live.get(node)).parent }

// The effect is one that the user added.
pub spec fn Effects.is_root(self, node: Source) -> Bool {
  @is_live(node) and @parent_of(node) is none
}

pub spec fn Effects.has_parent_in(self, nodes: [Source], node: Source) -> Bool {
  @parent_of(node) is some(parent) and nodes.has(parent)
}

// A child is among the nodes just if its parent is.
pub spec fn Effects.are_whole_trees(self, nodes: [Source]) -> Bool {
  every node: Source {
    if @parent_of(node) is some(parent) { nodes.has(node) == nodes.has(parent) }
  }
}

pub spec fn Effects.birth(self, node: Source) -> Int {
  if @live.get(node) is some(entry) { entry.birth } else { 0 }
}

// Those of the nodes that are live effects are in order of age.
pub spec fn Effects.are_oldest_first(self, nodes: [Source]) -> Bool {
  every i in 0..nodes.size, j in 0..i {
    if @is_live(nodes[j]) and @is_live(nodes[i]) { @birth(nodes[j]) <= @birth(nodes[i]) }
  }
}

pub spec fn Effects.has_tag(self, node: Source, tag: Effect) -> Bool {
  @live.get(node) is some(entry) and is_equal_or_identical<Effect>(tag, entry.tag)
}

// The effect has a live child with an equal tag in each slot that's listed, and none in any other.
pub spec fn Effects.has_children(self, parent: Source, listing: Listing<Effect>) -> Bool {
  every slot: Slot {
    if listing.get(slot) is some(tag) {
      @child(parent, slot) is some(child) and @has_tag(child, tag)
    } else {
      @child(parent, slot) is none
    }
  }
}

// The effect has the run's output, and just the children that it listed, even if it was skipped.
pub spec fn Effects.has_ended(
  self,
  before: Effects<Effect, Command>,
  node: Source,
  ending: Ending<Effect, Command>,
) -> Bool {
  @has_output(before, node, ending.output) and @has_children(node, ending.children)
}

// The same if the effect ran, and otherwise it's as it was.
pub spec fn Effects.reflects(
  self,
  before: Effects<Effect, Command>,
  node: Source,
  ending: Ending<Effect, Command>?,
) -> Bool {
  if ending is some(ended) { @has_ended(before, node, ended) } else { @keeps_entry(before, node) }
}

// A slot that was empty has a child with the tag that's listed for it. Any other is as it was.
pub spec fn Effects.has_filled(
  self,
  before: Effects<Effect, Command>,
  parent: Source,
  slot: Slot,
  listed: Effect?,
) -> Bool {
  if before.child(parent, slot) is none and listed is some(tag) {
    @child(parent, slot) is some(child) and @has_tag(child, tag)
  } else {
    @child(parent, slot) == before.child(parent, slot)
  }
}

// The child in a slot, if that's listed with an equal tag.
pub spec fn Effects.kept_child(
  self,
  parent: Source,
  slot: Slot,
  listing: Listing<Effect>,
) -> Source? {
  child = try @child(parent, slot)
  if (try listing.get(slot)) == (try @live.get(child)).tag { child } else { none }
}

// Nothing about the effect has changed, not even its children or whether it's live.
pub spec fn Effects.keeps_entry(self, before: Effects<Effect, Command>, node: Source) -> Bool {
  identical(@live.get(node), before.live.get(node))
}

// The effect was live and still is, with the same age, tag and parent.
pub spec fn Effects.keeps_place(self, before: Effects<Effect, Command>, node: Source) -> Bool {
  @live.get(node) is some(now)
    and before.live.get(node) is some(was)
    and now.birth == was.birth
    and identical(now.tag, was.tag)
    and now.parent == was.parent
}

pub spec fn Effects.keeps_roots(self, before: Effects<Effect, Command>) -> Bool {
  every node: Source { @is_root(node) == before.is_root(node) }
}
