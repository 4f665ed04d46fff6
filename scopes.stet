// A forest of scopes, each of which owns some members and any scopes that were opened inside it.
import ./lean_set { LeanSet }

// Numbers are never reused, so the handle of a disposed scope can't lead to a later one.
pub type Scope { number: Size }

Scope is Equal

pub data Disposed {}

Disposed is Shown {
  fn text(self) -> Text { "its scope has been disposed" }
}

type Owner<Member: Owned + Copy> { parent: Scope?, children: LeanSet<Scope>, members: List<Member> }

pub type Scopes<Member: Owned + Copy> { owners: Map<Scope, Owner<Member>>, opened: Size }
  claim every scope, _ in @owners { scope.number < @opened }

  // Parents and children agree, and a parent is the older of the two.
  claim every scope, owner in @owners {
    if owner.parent is some(parent) {
      parent.number < scope.number and @owners.has(parent) and @owners[parent].children.has(scope)
    }
  }
  claim every scope, owner in @owners {
    every child in owner.children.items { @owners.has(child) and @owners[child].parent == scope }
  }

pub fn Scopes.new() -> Scopes<Member> { Scopes { owners: Map(), opened: 0 } }

pub fn Scopes.is_open(self, scope: Scope) -> Bool { @owners.has(scope) }

pub fn Scopes.open(edit self, parent: Scope?) -> Scope {
  require if parent is some(outer) { @is_open(outer) }
  claim @has_opened(old self, result, parent)

  scope = Scope { number: @opened }
  @opened += 1
  @owners[scope] = Owner { parent, children: LeanSet(), members: [] }
  if parent is some(outer) { @owners[outer].children.add(scope) }
  scope
}

pub fn Scopes.adopt(edit self, scope: Scope, take member: Member) {
  require @is_open(scope)
  claim @has_adopted(old self, scope, member)

  @owners[scope].members.push(member)
}

// Closes a scope and all that are inside it, and returns their members.
pub fn Scopes.close(edit self, scope: Scope) -> List<Member> {
  claim @has_closed(old self, scope)
  claim every other, owner in old @owners {
    if not @is_open(other) {
      every member in owner.members { holds(result, member) }
    }
  }

  claim every member in result {
    any other, owner in old @owners { not @is_open(other) and holds(owner.members, member) }
  }

  claim every member: Member {
    holds(result, member) == (old self).owns_within(scope, member)
  }

  // A member that it returns is left with no owner, and any other keeps the one that it had.
  claim every member: Member {
    if (old self).has_one_owner_at_most(member) {
      @has_one_owner_at_most(member)
        and @has_owner(member) == ((old self).has_owner(member) and not holds(result, member))
    }
  }

  spec before = self
  if not @is_open(scope) {
    prove every other: Scope { not before.is_within(other, scope) }
    return []
  }

  if @owners[scope].parent is some(parent) { @owners[parent].children.remove(scope) }

  var members = List<Member>(), closing: List<Scope> = [scope]
  while closing.pop() is some(next) {
    decreases @owners.size
    invariant every other, owner in @owners {
      before.owners.has(other)
        and owner.parent == before.owners[other].parent
        and identical(owner.members, before.owners[other].members)
    }

    invariant every other, owner in @owners {
      every child: Scope {
        owner.children.has(child) == (child != scope and before.owners[other].children.has(child))
      }
    }

    invariant closing.has(scope) or not @owners.has(scope)
    invariant every other in closing { before.is_within(other, scope) }
    invariant every other in closing {
      other == scope or (before.owners[other].parent is some(parent) and not @owners.has(parent))
    }

    invariant every other, owner in before.owners {
      if not @owners.has(other) {
        before.is_within(other, scope)
          and (other == scope or (owner.parent is some(parent) and not @owners.has(parent)))
      }
    }

    invariant every other, owner in @owners {
      if owner.parent is some(parent) { @owners.has(parent) or closing.has(other) }
    }

    invariant every other, owner in before.owners {
      if not @owners.has(other) {
        every member in owner.members { holds(members, member) }
      }
    }

    invariant every member in members {
      any other, owner in before.owners { not @owners.has(other) and holds(owner.members, member) }
    }

    owner = @owners.swap_remove(next) else panic("a scope's children are open")
    members.extend(owner.members)
    closing.append(owner.children.into_list())
  }

  prove every other: Scope {
    if before.is_within(other, scope) { not @owners.has(other) }
  } by {
    closed_throughout(before, @owners, other, scope)
  }

  members
}

// Whether a scope is open, and is `outer` or was opened somewhere inside it.
pub spec fn Scopes.is_within(self, scope: Scope, outer: Scope) -> Bool {
  decreases scope.number
  claim if result { @owners.has(outer) and outer.number <= scope.number }

  owner = @owners.get(scope) else return false
  scope == outer
    or (owner.parent is some(parent) and parent.number < scope.number and @is_within(parent, outer))
}

// The scope is new and owns nothing, and the others are as they were.
pub spec fn Scopes.has_opened(self, before: Scopes<Member>, scope: Scope, parent: Scope?) -> Bool {
  not before.is_open(scope)
    and @is_open(scope)
    and @owners[scope].parent == parent
    and @owners[scope].members.size == 0
    and every other: Scope { other == scope or @keeps_parent_and_members(before, other) }
}

// The scope owns one more member, and the others are as they were.
pub spec fn Scopes.has_adopted(self, before: Scopes<Member>, scope: Scope, member: Member) -> Bool {
  before.is_open(scope)
    and @is_open(scope)
    and @owners[scope].parent == before.owners[scope].parent
    and identical(@owners[scope].members, before.owners[scope].members + [member])
    and every other: Scope { other == scope or @keeps_parent_and_members(before, other) }
}

// The scope and those inside it are closed, and the others are as they were.
pub spec fn Scopes.has_closed(self, before: Scopes<Member>, scope: Scope) -> Bool {
  every other: Scope {
    @is_open(other) == (before.is_open(other) and not before.is_within(other, scope))
      and (not @is_open(other) or @keeps_parent_and_members(before, other))
  }
}

pub spec fn Scopes.keeps_parent_and_members(self, before: Scopes<Member>, scope: Scope) -> Bool {
  owner = @owners.get(scope) else return not before.is_open(scope)
  before.is_open(scope)
    and owner.parent == before.owners[scope].parent
    and identical(owner.members, before.owners[scope].members)
}

pub spec fn Scopes.owns(self, scope: Scope, member: Member) -> Bool {
  @owners.get(scope) is some(owner) and holds(owner.members, member)
}

pub spec fn Scopes.has_owner(self, member: Member) -> Bool {
  any scope: Scope { @owns(scope, member) }
}

pub spec fn Scopes.has_one_owner_at_most(self, member: Member) -> Bool {
  every a: Scope, b: Scope {
    if @owns(a, member) and @owns(b, member) { a == b }
  }
}

pub spec fn Scopes.owns_within(self, outer: Scope, member: Member) -> Bool {
  any scope, owner in @owners { @is_within(scope, outer) and holds(owner.members, member) }
}

pub spec fn holds<Member: Exact>(members: [Member], member: Member) -> Bool {
  any each in members { identical(each, member) }
}

// If `outer` is gone and no scope that's left has lost its parent, all that was within it is gone.
proof fn closed_throughout<Member: Owned + Copy>(
  before: Scopes<Member>,
  left: Map<Scope, Owner<Member>>,
  scope: Scope,
  outer: Scope,
) {
  require not left.has(outer)
  require every other, _ in left {
    before.owners.get(other)?.parent is not some(parent) or left.has(parent)
  }

  decreases scope.number
  claim if before.is_within(scope, outer) { not left.has(scope) }

  if before.owners.get(scope)?.parent is some(parent) and parent.number < scope.number {
    closed_throughout(before, left, parent, outer)
  }
}
