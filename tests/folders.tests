// A tree of folders, in which each folder's effect has a child for each folder in it.
import signals { Graph, Reaction, Reader, Scope, Signal }
import sim
import ./shop { commands_of }

data Folder { name: Text, contents: Signal }

fn evaluate(_formula: (), edit _reader: Reader<List<Folder>, ()>) -> List<Folder> { [] }

fn react(
  folder: Folder,
  edit reader: Reader<List<Folder>, ()>,
  is_skippable: Bool,
) -> Reaction<Text, Folder> {
  Reaction {
    commands: ["open {folder.name}"],
    cleanups: ["close {folder.name}"],
    children: reader.get(folder.contents).map(inner => (inner.name, inner)),
    skip_if_unchanged: is_skippable,
  }
}

// The effects belong to `screen`, and each folder's signal has a scope of its own.
type Tree {
  graph: Graph<List<Folder>, (), Folder, Text>,
  screen: Scope,
  folders: Map<Text, Folder> = Map(),
  scopes: Map<Text, Scope> = Map(),
}

fn Tree.new(is_skippable: Bool = false) -> Tree {
  var graph =
    Graph<List<Folder>, (), Folder, Text>.with_children(evaluate, react(_, _, is_skippable))
  screen = graph.scope()
  Tree { graph, screen }
}

// Makes an empty folder if there's none of that name.
fn Tree.folder(edit self, name: Str) -> Folder {
  if not @folders.has(name) {
    @scopes[name] = @graph.scope()
    @folders[name] = Folder { name, contents: @graph.signal(@scopes[name], []) }
  }

  @folders[name]
}

fn Tree.fill(edit self, name: Str, contents: [Text]) {
  folder = @folder(name)
  inner = contents.map(each => @folder(each))
  @graph.set(folder.contents, inner)
}

fn Tree.watch(edit self, name: Str) {
  folder = @folder(name)
  @graph.effect(@screen, folder)
}

fn Tree.flush(edit self) -> List<Text> {
  commands_of(@graph.flush(), (folder, error) => match error {
    :inside_itself => "{folder.name} fails: inside itself"
    :too_deep => "{folder.name} fails: too deep"
    else => "{folder.name} fails: {error}"
  })
}

fn opened_tree() -> Tree {
  var tree = Tree.new()
  tree.fill("root", ["a", "b"])
  tree.fill("a", ["c"])
  tree.watch("root")
  tree.watch("z")
  expect tree.flush() == ["open root", "open z", "open a", "open b", "open c"]
  tree
}

test "a folder that leaves takes all that's below it, and none of those runs" {
  var tree = opened_tree()
  tree.fill("c", ["d"])
  tree.fill("root", ["b"])
  expect tree.flush() == ["close c", "close a", "close root", "open root"]
  expect tree.flush().is_empty()
}

test "a run that fails, for its nesting or a read, has no children" {
  var tree = opened_tree()
  tree.fill("c", ["d", each("root", "a", "c")])
  expect tree.flush() == ["close c", "c fails: inside itself"]
  expect tree.flush().is_empty()
  tree.fill("c", ["d"])
  expect tree.flush() == ["open c", "open d"]

  expect tree.graph.dispose(tree.scopes["a"]).is_empty()
  expect tree.flush() == [
    "close d",
    "close c",
    "close a",
    "a fails: a value was read after its scope had been disposed",
  ]
}

test "a failure for nesting stops the children that would have been kept" {
  var tree = opened_tree()
  tree.fill("a", ["c", "root"])
  expect tree.flush() == ["close c", "close a", "a fails: inside itself"]
  expect tree.graph.dispose(tree.screen) == ["close b", "close z", "close root"]
}

test "a folder can be in two places, if neither is above the other" {
  var tree = opened_tree()
  tree.fill("b", ["a", "z"])
  expect tree.flush() == ["close b", "open b", "open a", "open z", "open c"]
}

test "a skipped folder stays open while its contents change" {
  var tree = Tree.new(is_skippable: true)
  tree.fill("root", ["a", "b"])
  tree.watch("root")
  expect tree.flush() == ["open root", "open a", "open b"]
  tree.fill("root", ["b", "c"])
  expect tree.flush() == ["close a", "open c"]
  expect tree.graph.dispose(tree.screen) == ["close c", "close b", "close root"]
}

test "a run that fails for its nesting isn't skipped, though its commands are unchanged" {
  var tree = Tree.new(is_skippable: true)
  tree.watch("root")
  expect tree.flush() == ["open root"]
  tree.fill("root", ["root"])
  expect tree.flush() == ["close root", "root fails: inside itself"]
  tree.fill("root", ["a", "root"])
  expect tree.flush() == ["root fails: inside itself"]
  tree.fill("root", [])
  expect tree.flush() == ["open root"]
}

test "folders nest to level 1,000, and no further" {
  var tree = Tree.new()
  for level in 1..1000 { tree.fill("{level}", ["{level + 1}"]) }
  tree.watch("1")
  expect tree.flush() == List.filled_by(1000, at => "open {at + 1}")
  tree.fill("1000", [each("1001", "1")])
  expect tree.flush() == ["close 1000", "1000 fails: too deep"]
  expect tree.graph.dispose(tree.screen) == List.filled_by(999, at => "close {999 - at}")
}

// Carries out a flush's commands or a scope's cleanups, on a list of the folders that are open.
fn carry_out(commands: [Text], edit open: List<Text>) {
  for command in commands {
    if command.strip_prefix("open ") is some(name) { open.push(name) }
    if command.strip_prefix("close ") is some(name) {
      _ = open.remove(open.find(name) else panic("{name} was closed twice"))
    }
  }
}

const names: List<Text> = ["a", "b", "c", "d", "e", "f"]

type BatchSize = Int where 1 <= it <= 4

test "after any batches, just the folders are open that a new graph opens" (writes: BatchSize) {
  var tree = Tree.new(is_skippable: each(false, true))
  var open = List<Text>()
  var contents = Map<Text, List<Text>>()
  tree.watch("a")
  for _ in 0..15 {
    for _ in 0..writes {
      name = sim.one_of(names)
      contents[name] = List.filled_by(Sim.below(4), _ => sim.one_of(names))
      tree.fill(name, contents[name])
    }

    carry_out(tree.flush(), edit open)
    expect tree.flush().is_empty()

    var anew = Tree.new(), expected = List<Text>()
    for name, inner in contents { anew.fill(name, inner) }
    anew.watch("a")
    carry_out(anew.flush(), edit expected)
    expect open.sorted() == expected.sorted()
  }

  carry_out(tree.graph.dispose(tree.screen), edit open)
  expect open.is_empty()
}
