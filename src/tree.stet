// Puts a request's calls, which arrive in any order, into a tree.
import json { Json }
import ./call { Call, Name }

// `parent` is a position in the tree's nodes.
pub data Node { call: Call, parent: Size? }

// The root is first, and every other call comes after its parent. Siblings are in order of their
// start and then their id, which is how the waiting chain breaks ties.
pub type Tree { pub readonly nodes: List<Node> }
  claim is_top_down(@nodes)

pub spec fn is_top_down(nodes: [Node]) -> Bool {
  nodes.size > 0
    and nodes[0].parent is none
    and nodes[0].call.parent_id is none
    and every at in 1..nodes.size {
      nodes[at].parent is some(parent)
        and parent < at
        and nodes[at].call.parent_id == some(nodes[parent].call.id)
    }
}

pub fn Tree.root(self) -> read Call { @nodes[0].call }

// Why some calls don't form a tree.
pub type Flaw = missing_parent | several_roots | cycle
pub Flaw is Json

spec fn has_call(calls: [Call], id: Name) -> Bool {
  any call in calls { call.id == id }
}

spec fn is_orphan(call: Call, calls: [Call]) -> Bool {
  call.parent_id is some(id) and not has_call(calls, id)
}

pub spec fn has_orphan(calls: [Call]) -> Bool {
  any call in calls { is_orphan(call, calls) }
}

// The ids that some call names as its parent and no call has, in order.
pub fn missing_parents(calls: [Call]) -> List<Name> {
  claim result.is_empty() == not has_orphan(calls)

  ids = Set.of(calls.map(call => call.id))

  var missing = Set<Name>()
  for at, call in calls {
    invariant missing.is_empty() == every earlier in calls[..at] { not is_orphan(earlier, calls) }

    if call.parent_id is some(id) and not ids.has(id) { missing.add(id) }
  }

  missing.keys().sorted()
}

// The calls' ids have to differ, as the database's key sees to.
pub fn assemble(calls: [Call]) -> Tree {
  require not calls.is_empty()
  claim (fails Flaw.missing_parent) == has_orphan(calls)

  if not missing_parents(calls).is_empty() { fail Flaw.missing_parent }

  var unplaced =
    calls.sorted_by(call => (call.start_us, call.id[..])).group_by(call => call.parent_id)

  // If every call has a parent, then following parents never ends.
  roots = unplaced.swap_remove(none) else fail Flaw.cycle
  [root] = roots else fail Flaw.several_roots

  var nodes: List<Node> = [Node { call: root, parent: none }], parent: Size = 0
  while parent < nodes.size {
    invariant is_top_down(nodes)
    invariant every parent_id, children in unplaced {
      every child in children { child.parent_id == parent_id }
    }

    if unplaced.swap_remove(some(nodes[parent].call.id)) is some(children) {
      nodes.append(children.map(call => Node { call, parent }))
    }

    parent += 1
  }

  // These have parents, but don't lead to the root.
  if not unplaced.is_empty() { fail Flaw.cycle }

  Tree { nodes }
}
