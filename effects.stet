// The live effects, their children, and the cleanups that are still owed to the caller.

part forest

import ./actions { EffectError, Expired, Report, copies, times_expired }
import ./children { Listing, Slot, by_slot, is_listing_of }
import ./endings { Ending, Given, Output, SkippableRun }
import ./handles { Source }
import ./outcomes { is_equal_or_identical }
import ./pairing { has_each, needs_no_search, pair_up }

// An effect that the user adds is at level 1, and one at this level can't have children.
const last_level = 1000

// What a run of an effect asks for. The cleanups are handed back before the commands of its next
// run that isn't skipped, or when it stops. Each child is a key and an effect's tag.
pub data Reaction<Command: Owned, Effect: Owned = NoChild> {
  commands: List<Command> = [],
  cleanups: List<Command> = [],
  children: List<(Text, Effect)> = [],

  // Makes the run skippable. The flush then returns nothing for it if the previous run was
  // skippable too and gave equal commands, and the effect already owes each of these cleanups.
  skip_if_unchanged: Bool = false,
}

// Nobody can make one of these, so a `Reaction<Command>` can't list a child.
pub type NoChild { never_made: () }

NoChild is Equal

type Entry<Effect: Owned, Command: Owned> {
  birth: Size,  // Counts the effects that were added before this one.
  tag: Effect,
  cleanups: List<Command> = [],
  skippable: Box<SkippableRun<Command>>? = none,  // Its last run, if that was skippable.
  parent: Source? = none,
  slot: ProofOnly<Slot?> = proof_only(none),  // Where its parent has it.
  children: Map<Slot, Source> = Map(),
}

pub type Effects<Effect: Owned + Copy + Equal, Command: Owned + Copy + Equal> {
  live: Map<Source, Entry<Effect, Command>>,
  added: Size,
}

pub fn Effects.new() -> Effects<Effect, Command> { Effects { live: Map(), added: 0 } }

pub fn Effects.add(edit self, node: Source, take tag: Effect) {
  claim @has_added(old self, node, tag)
  claim if (old self).is_forest() and not (old self).is_live(node) { @is_forest() }

  @live[node] = Entry { birth: @added, tag }
  @added += 1
}

pub fn Effects.add_child(edit self, parent: Source, slot: Slot, node: Source, take tag: Effect) {
  require @is_live(parent) and not @is_live(node)
  claim if (old self).is_forest() and (old self).child(parent, slot) is none { @is_forest() }
  claim @parent_of(node) == parent and @has_tag(node, tag) and @keeps_place(old self, parent)
  claim @keeps_output(old self, parent) and @has_no_output(node)
  claim every cleanup: Command { @times_owed(cleanup) == (old self).times_owed(cleanup) }
  claim every other: Source {
    other == node or other == parent or @keeps_entry(old self, other)
  }

  claim every other: Slot {
    @child(parent, other)
      == if other == slot { some(node) } else { (old self).child(parent, other) }
  }

  // It's the newest effect.
  claim if (old self).is_forest() {
    every other: Source {
      not (old self).is_live(other) or @birth(other) < @birth(node)
    }
  }

  @add(node, tag)
  @entry(node).parent = parent
  @entry(node).slot = proof_only(slot)
  @entry(parent).children[slot] = node
}

pub fn Effects.is_live(self, node: Source) -> Bool { @live.has(node) }

pub fn Effects.tag(self, node: Source) -> read Effect { @entry(node).tag }

pub fn Effects.child(self, parent: Source, slot: Slot) -> Source? {
  (try @live.get(parent)).children.get(slot)
}

// Returns the nodes, and every effect that's below one of them.
pub fn Effects.with_descendants(self, nodes: [Source]) -> List<Source> {
  claim if @is_forest() {
    every node: Source {
      result.has(node) == (nodes.has(node) or @has_parent_in(result, node))
    }
  }

  claim if @is_forest() {
    every node in result {
      any top in nodes { @birth(top) <= @birth(node) }
    }
  }

  claim if @is_forest() and every node in nodes { @parent_of(node) is none } {
    @are_whole_trees(result)
  }

  var found = copy nodes, at = 0
  while at < found.size {
    invariant if @is_forest() {
      every node in found { nodes.has(node) or @has_parent_in(found, node) }
    }

    invariant if @is_forest() {
      every node: Source { not @has_parent_in(found[..at], node) or found.has(node) }
    }

    found.append(@children_of(found[at]))
    at += 1
  }

  found
}

// Applies the rules for nesting and then for skipping to what a run asked for.
pub fn Effects.judge(
  self,
  node: Source,
  take reaction: Reaction<Command, Effect>,
) -> Ending<Effect, Command> {
  // Nothing that the run asked for is lost, unless it fails or is skipped.
  claim if result.output is :failed(_) {
    result.children.size == 0
  } else {
    is_listing_of(result.children, old reaction.children)
  }

  claim if result.output is :given(given) {
    identical(given.commands, old reaction.commands)
      and identical(given.cleanups, old reaction.cleanups)
      and given.is_skippable == old reaction.skip_if_unchanged
  }

  claim if result.output is :skipped(run) { identical(run.commands, old reaction.commands) }
  claim (result.output is :skipped(_))
    == (result.output is not :failed(_)
      and old reaction.skip_if_unchanged
      and @skippable_commands(node) is some(previous)
      and previous == old reaction.commands
      and has_each(@owed(node), old reaction.cleanups))

  // Skipping hides no command that's new, and drops no cleanup that won't be handed back anyway.
  claim if result.output is :skipped(run) {
    @skippable_commands(node) is some(previous)
      and previous.size == run.commands.size
      and (every at in 0..previous.size { previous[at] == run.commands[at] })
      and every cleanup in old reaction.cleanups { @owed(node).any(each => each == cleanup) }
  }

  Reaction { commands, cleanups, children, skip_if_unchanged } = take reaction
  var listing: Listing<Effect> = Map()
  if not children.is_empty() {
    listing = by_slot(children)
    if @nesting_error(node, listing) is some(error) { return Ending { output: :failed(error) } }
  }

  given = Given { commands, cleanups, is_skippable: skip_if_unchanged }
  Ending { output: @skip_if_unchanged(node, given), children: listing }
}

// Returns those of the nodes that are live effects.
pub fn Effects.oldest_first(self, nodes: [Source]) -> List<Source> {
  claim every node: Source { result.has(node) == (nodes.has(node) and @is_live(node)) }
  claim is_permutation(result, nodes.filter(node => @is_live(node)))
  claim if nodes.all_distinct(node => node) { result.all_distinct(node => node) }
  claim @are_oldest_first(result)

  nodes.filter(node => @live.has(node)).sorted_by(node => @entry(node).birth)
}

// Swaps an effect's old cleanups for those of the run that has just ended, and reports the old ones
// along with the run's commands or its failure. A skipped run leaves the old ones owed, and reports
// nothing.
pub fn Effects.finish(
  edit self,
  node: Source,
  take output: Output<Command>,
  edit report: Report<Effect, Command>,
) {
  claim every cleanup: Command {
    report.times_listed(cleanup) + @times_owed(cleanup)
      == (old report).times_listed(cleanup)
        + (old self).times_owed(cleanup)
        + (old output).times_promised(cleanup)
  }

  claim every other: Source { other == node or @keeps_entry(old self, other) }
  claim @keeps_place(old self, node)
  claim every slot: Slot { @child(node, slot) == (old self).child(node, slot) }
  claim if (old self).is_forest() { @is_forest() }

  // It's the old cleanups that are handed back, and the new ones that are kept.
  claim @is_live(node) and @has_output(old self, node, old output)

  // A skipped run reports nothing, and any other reports all of its commands.
  claim if old output is :skipped(_) { identical(report, old report) }
  claim if old output is :given(given) {
    report.requested.size == old report.requested.size + given.commands.size
      and every at, command in given.commands {
        report.requested[old report.requested.size + at] is :command(reported)
          and identical(reported, command)
      }
  }

  edit entry = @entry(node)
  match take output {
    :skipped(run) => entry.skippable = Box.of(run)
    :given(Given { commands, cleanups, is_skippable }) => {
      entry.skippable = if is_skippable { Box.of(SkippableRun { commands }) } else { none }
      report.expired.push(entry.swap_cleanups(cleanups))
      for command in take commands { report.requested.push(:command(command)) }
    }
    :failed(error) => {
      entry.skippable = none
      report.expired.push(entry.swap_cleanups([]))
      report.requested.push(:failed(entry.tag, error))
    }
  }
}

// Stops each child whose slot isn't listed with an equal tag, and all that's below it. Reports
// their cleanups, and returns their nodes.
pub fn Effects.stop_unlisted(
  edit self,
  parent: Source,
  listing: Listing<Effect>,
  edit report: Report<Effect, Command>,
) -> List<Source> {
  claim every cleanup: Command {
    report.times_listed(cleanup) + @times_owed(cleanup)
      == (old report).times_listed(cleanup) + (old self).times_owed(cleanup)
  }

  claim if (old self).is_forest() {
    @is_forest() and @keeps_place(old self, parent) and @keeps_output(old self, parent)
  }

  claim if (old self).is_forest() {
    every slot: Slot {
      @child(parent, slot) == (old self).kept_child(parent, slot, listing)
    }
  }

  claim if (old self).is_forest() {
    every node: Source {
      if result.has(node) {
        (old self).parent_of(node) is not none
          and (old self).birth(parent) < (old self).birth(node)
          and not @is_live(node)
      } else {
        node == parent or @keeps_entry(old self, node)
      }
    }
  }

  unlisted = @entry(parent).children.filter((slot, child) => not @is_kept(child, listing.get(slot)))
  prove if @is_forest() {
    every slot: Slot {
      unlisted.get(slot)
        == if @kept_child(parent, slot, listing) is none { @child(parent, slot) } else { none }
    }
  }

  if unlisted.is_empty() { return [] }
  tops = unlisted.values()
  prove every _, child in unlisted { tops.has(child) }
  prove if @is_forest() {
    every top in tops {
      @parent_of(top) == parent and @live[top].slot is some(slot) and unlisted.has(slot)
    }
  }

  stopping = @with_descendants(tops)
  prove if @is_forest() {
    every node in stopping {
      @parent_of(node) is not none and @birth(parent) < @birth(node)
    }
  }

  @entry(parent).children.retain((slot, _) => not unlisted.has(slot))
  @entry(parent).children.shrink_to_fit()
  prove if (old self).is_forest() {
    every slot: Slot {
      @child(parent, slot) == (old self).kept_child(parent, slot, listing)
    }
  }

  report.expired.append(@stop(stopping))

  // Each child that's left still has its parent, and each slot that's left still has its child.
  proof if (old self).is_forest() {
    prove every node: Source {
      if @parent_of(node) is some(above) {
        (old self).parent_of(node) == above and not stopping.has(above) and not tops.has(node)
      }
    }

    prove every above: Source, slot: Slot {
      if @child(above, slot) is some(node) {
        (old self).child(above, slot) == node and not stopping.has(node)
      }
    }
  }

  stopping
}

// Removes the effects among the nodes, and returns their cleanups.
pub fn Effects.stop(edit self, nodes: [Source]) -> List<Expired<Command>> {
  // Each cleanup is either returned or still owed, and never both.
  claim every cleanup: Command {
    times_expired(result, cleanup) + @times_owed(cleanup) == (old self).times_owed(cleanup)
  }

  claim every node: Source {
    if nodes.has(node) {
      not @is_live(node)
    } else {
      identical(@live.get(node), (old @live).get(node))
    }
  }

  claim if (old self).is_forest() and (old self).are_whole_trees(nodes) { @is_forest() }

  var expired = List<Expired<Command>>()
  for at, node in nodes {
    invariant every other: Source {
      if nodes[..at].has(other) {
        not @is_live(other)
      } else {
        identical(@live.get(other), (old @live).get(other))
      }
    }

    entry = @live.swap_remove(node) else continue
    expired.push(Expired { birth: entry.birth, cleanups: entry.cleanups })
  }

  expired
}

// A skipped run's cleanups are never handed back, so each has to be owed already.
fn Effects.skip_if_unchanged(self, node: Source, take given: Given<Command>) -> Output<Command> {
  claim result is not :failed(_)

  if not given.is_skippable { return :given(given) }
  entry = @entry(node)
  previous = entry.skippable else return :given(given)
  if previous.commands != given.commands { return :given(given) }
  if needs_no_search(given.cleanups, entry.cleanups, previous.pairing) {
    return :skipped(SkippableRun { commands: take given.commands, pairing: previous.pairing })
  }

  pairing = pair_up(given.cleanups, entry.cleanups) else return :given(given)
  :skipped(SkippableRun { commands: take given.commands, pairing })
}

// Whether the child that a slot has is kept, given the tag that's now listed for that slot.
fn Effects.is_kept(self, child: Source?, listed: read Effect?) -> Bool {
  child is some(node) and listed is some(tag) and tag == @tag(node)
}

fn Effects.children_of(self, parent: Source) -> List<Source> {
  claim if @is_forest() {
    every node: Source { result.has(node) == (@parent_of(node) == parent) }
  }

  if @live.get(parent) is some(entry) { entry.children.values() } else { [] }
}

// Says why a run can't have these children, of which there's at least one.
fn Effects.nesting_error(self, parent: Source, listing: Listing<Effect>) -> EffectError? {
  lineage = @lineage(parent)
  if lineage.size >= last_level { return :too_deep }
  for slot, tag in listing {
    // A child that's kept was tested when it started, so keeping it costs the same at any level.
    if @is_kept(@child(parent, slot), tag) { continue }
    if lineage.any(above => above == tag) { return :inside_itself }
  }

  none
}

// Returns the tags of an effect and of all those above it.
fn Effects.lineage(self, node: Source) -> List<read Effect> {
  var tags = List<read Effect>(), next: Source? = node
  while next is some(above) {
    tags.push(@tag(above))
    next = @entry(above).parent
  }

  tags
}

fn Effects.entry(self, node: Source) -> edit Entry<Effect, Command> {
  @live.get(node) else panic("the effect is live")
}

// Has the effect owe these cleanups, and returns the ones that it owed before.
fn Entry.swap_cleanups(edit self, take cleanups: List<Command>) -> Expired<Command> {
  Expired { birth: @birth, cleanups: replace(edit @cleanups, cleanups) }
}

// The node is a live effect that owes nothing yet, and the others are as they were.
pub spec fn Effects.has_added(
  self,
  before: Effects<Effect, Command>,
  node: Source,
  tag: Effect,
) -> Bool {
  @live.get(node) is some(entry)
    and identical(entry.tag, tag)
    and @has_no_output(node)
    and entry.parent is none
    and every other: Source {
      other == node or identical(@live.get(other), before.live.get(other))
    }
}

pub spec fn Effects.owed(self, node: Source) -> [Command] {
  if @live.get(node) is some(entry) { entry.cleanups } else { [] }
}

pub spec fn Effects.skippable_commands(self, node: Source) -> List<Command>? {
  (try (try @live.get(node)).skippable).commands
}

// The effect owes nothing, and its next run can't be skipped.
pub spec fn Effects.has_no_output(self, node: Source) -> Bool {
  @owed(node).size == 0 and @skippable_commands(node) is none
}

// The effect owes the run's cleanups, or just what it did before if the run was skipped. Its next
// run is compared with this one's commands if this one was skippable, and otherwise isn't skipped.
pub spec fn Effects.has_output(
  self,
  before: Effects<Effect, Command>,
  node: Source,
  output: Output<Command>,
) -> Bool {
  identical(@skippable_commands(node), output.skippable_commands()) and match output {
    :given(given) => identical(@owed(node), given.cleanups[..])
    :skipped(_) => identical(@owed(node), before.owed(node))
    :failed(_) => @owed(node).size == 0
  }
}

pub spec fn Effects.keeps_output(self, before: Effects<Effect, Command>, node: Source) -> Bool {
  identical(@owed(node), before.owed(node))
    and identical(@skippable_commands(node), before.skippable_commands(node))
}

pub spec fn Effects.times_owed(self, cleanup: Command) -> Int {
  @live.values().sum(entry => copies(entry.cleanups, cleanup))
}
