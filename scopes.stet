// A forest of scopes, each of which owns some members and any scopes that were opened inside it.

// Numbers are never reused, so the handle of a disposed scope can't lead to a later one.
pub type Scope { number: Size }

Scope is Equal

pub data Disposed {}

Disposed is Shown {
  fn text(self) -> Text { "its scope has been disposed" }
}

type Owner<Member: Owned + Copy> { parent: Scope?, children: Set<Scope>, members: List<Member> }

pub type Scopes<Member: Owned + Copy> { owners: Map<Scope, Owner<Member>>, opened: Size }

pub fn Scopes.new() -> Scopes<Member> { Scopes { owners: Map(), opened: 0 } }

pub fn Scopes.is_open(self, scope: Scope) -> Bool { @owners.has(scope) }

pub fn Scopes.open(edit self, parent: Scope?) -> Scope {
  require if parent is some(outer) { @is_open(outer) }

  scope = Scope { number: @opened }
  @opened += 1
  @owners[scope] = Owner { parent, children: Set(), members: [] }
  if parent is some(outer) { @owner(outer).children.add(scope) }
  scope
}

pub fn Scopes.adopt(edit self, scope: Scope, take member: Member) {
  require @is_open(scope)

  @owner(scope).members.push(member)
}

// Closes a scope and all that are inside it, and returns their members.
pub fn Scopes.close(edit self, scope: Scope) -> List<Member> {
  if not @is_open(scope) { return [] }
  if @owner(scope).parent is some(parent) { @owner(parent).children.swap_remove(scope) }

  var members = List<Member>(), closing: List<Scope> = [scope]
  while closing.pop() is some(next) {
    decreases @owners.size

    owner = @owners.swap_remove(next) else panic("a scope's children are open")
    members.extend(owner.members)
    for child in owner.children { closing.push(child) }
  }

  members
}

fn Scopes.owner(self, scope: Scope) -> edit Owner<Member> {
  @owners.get(scope) else panic("the scope is open")
}
