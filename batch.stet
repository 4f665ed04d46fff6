// A flush that's under way: which effects it has to visit, and what has come of those that ran.
import ./actions { Report }
import ./effects { Effects, Ending }
import ./handles { Source }
import ./nodes { Nodes }

pub data Batch<Effect: Owned + Copy + Equal, Command: Owned + Copy> {
  // The stale effects, oldest first. A parent is older than its children, so it has stopped the
  // ones that it no longer lists before their turn comes.
  queue: List<Source>,
  visited: Size = 0,

  // The children that have stopped. Their nodes are removed when the flush ends.
  stopped: List<Source> = [],
  report: Report<Effect, Command> = Report {},
}

// Takes in a run that has just ended, and gives its effect just the children that it listed.
pub fn Batch.finish<Effect, Command, Value: Owned + Copy + Equal, Formula: Owned>(
  edit self,
  edit nodes: Nodes<Value, Formula>,
  edit effects: Effects<Effect, Command>,
  node: Source,
  ending: Ending<Effect, Command>,
) {
  effects.finish(node, ending, edit @report)
  @stopped.append(effects.stop_unlisted(node, ending.children, edit @report))
  for slot, tag in ending.children {
    if effects.child(node, slot) is not none { continue }
    child = nodes.add_child()
    effects.add_child(node, slot, child, tag)
    @queue.push(child)
  }
}

pub fn Batch.end<Effect, Command, Value: Owned + Copy + Equal, Formula: Owned>(
  self,
  edit nodes: Nodes<Value, Formula>,
) {
  for child in @stopped { nodes.remove_effect(child) }
  nodes.end_batch()
}
