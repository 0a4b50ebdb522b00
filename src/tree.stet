// Puts a request's calls, which arrive in any order, into a tree.
import json { Json }
import ./blame { wins_tie }
import ./call { Call, are_same_calls, has_distinct_ids, ids_differ }
import ./name { Name }

part proofs/tree

// `parent` is a position in the tree's nodes.
pub data Node { call: Call, parent: Size? }

// The root is first, and every other call comes after its parent. Siblings are in order of their
// start and then their id, which is how the waiting chain breaks ties.
pub type Tree { pub readonly nodes: List<Node> }
  claim is_top_down(@nodes)
  claim has_distinct_ids(calls_in(@nodes))
  claim are_siblings_in_order(@nodes)

pub spec fn calls_in(nodes: [Node]) -> [Call] { nodes.map(node => node.call) }

pub spec fn is_top_down(nodes: [Node]) -> Bool {
  nodes.size > 0
    and nodes[0].parent is none
    and nodes[0].call.parent_id is none
    and every at in 1..nodes.size {
      nodes[at].parent is some(parent)
        and parent < at
        and nodes[at].call.parent_id == some(nodes[parent].call.id)
    }
}

pub spec fn are_siblings_in_order(nodes: [Node]) -> Bool {
  every later in 0..nodes.size {
    every earlier in 0..later {
      if nodes[earlier].call.parent_id == nodes[later].call.parent_id {
        wins_tie(nodes[earlier].call, nodes[later].call)
      }
    }
  }
}

spec fn is_in_order(calls: [Call]) -> Bool {
  every later in 0..calls.size {
    every earlier in 0..later { wins_tie(calls[earlier], calls[later]) }
  }
}

pub fn Tree.root(self) -> read Call { @nodes[0].call }

// No viewer waits longer than this, so such a root's times are wrong.
const max_duration_us = 600_000_000

// Why some calls don't form a tree that can be ranked. The first that applies is reported.
pub type Flaw = missing_parent | several_roots | cycle | too_long
pub Flaw is Json

spec fn has_call(calls: [Call], id: Name) -> Bool {
  any call in calls { call.id == id }
}

spec fn is_orphan(call: Call, calls: [Call]) -> Bool {
  call.parent_id is some(id) and not has_call(calls, id)
}

pub spec fn has_orphan(calls: [Call]) -> Bool {
  any call in calls { is_orphan(call, calls) }
}

pub spec fn has_several_roots(calls: [Call]) -> Bool {
  calls.count(call => call.parent_id is none) > 1
}

// Going from `call` to its parent, and so on, comes to a root in at most `steps` steps.
spec fn leads_to_root(calls: [Call], call: Call, steps: Int) -> Bool {
  decreases steps

  id = call.parent_id else return true
  steps > 0 and any parent in calls { parent.id == id and leads_to_root(calls, parent, steps - 1) }
}

// A path that's longer than the number of calls has to go around a cycle.
pub spec fn is_sound(calls: [Call]) -> Bool {
  not has_several_roots(calls) and every call in calls { leads_to_root(calls, call, calls.size) }
}

// Only the root's length counts, since a background call may run for hours.
pub spec fn is_too_long(calls: [Call]) -> Bool {
  any call in calls {
    call.parent_id is none and call.end_us - call.start_us > 600_000_000
  }
}

pub spec fn is_missing(id: Name, calls: [Call]) -> Bool {
  not has_call(calls, id) and any call in calls { call.parent_id == some(id) }
}

// The ids that some call names as its parent and no call has, in order.
pub fn missing_parents(calls: [Call]) -> List<Name> {
  claim result.is_empty() == not has_orphan(calls)
  claim every id: Name { result.has(id) == is_missing(id, calls) }

  ids = Set.of(calls.map(call => call.id))

  var missing = Set<Name>()
  for at, call in calls {
    invariant missing.is_empty() == every earlier in calls[..at] { not is_orphan(earlier, calls) }
    invariant every id: Name {
      missing.has(id)
        == (not has_call(calls, id)
          and any earlier in calls[..at] { earlier.parent_id == some(id) })
    }

    if call.parent_id is some(id) and not ids.has(id) { missing.add(id) }
  }

  missing.keys().sorted()
}

// The calls' ids have to differ, as the database's key and `copies.unseen` see to.
pub fn assemble(calls: [Call]) -> Tree {
  require not calls.is_empty(), ids_differ(calls)
  claim succeeds == (is_sound(calls) and not is_too_long(calls))
  claim if succeeds { are_same_calls(calls_in(result.nodes), calls) }
  claim (fails Flaw.missing_parent) == has_orphan(calls)
  claim (fails Flaw.several_roots) == (has_several_roots(calls) and not has_orphan(calls))
  claim (fails Flaw.too_long) == (is_sound(calls) and is_too_long(calls))

  if not missing_parents(calls).is_empty() { fail Flaw.missing_parent }

  var unplaced = by_parent(calls)

  // If every call has a parent, then following parents never ends.
  roots = unplaced.swap_remove(none) else {
    proof none_leads_out(calls, [], calls[0], calls.size)
    fail Flaw.cycle
  }

  [root] = roots else fail Flaw.several_roots

  var nodes: List<Node> = [Node { call: root, parent: none }], parent: Size = 0
  while parent < nodes.size {
    invariant is_top_down(nodes)
    invariant has_distinct_ids(calls_in(nodes))
    invariant are_siblings_in_order(nodes)
    invariant parent <= nodes.size
    invariant every parent_id, children in unplaced { are_children(children, parent_id, calls) }
    invariant every node in nodes {
      calls.has(node.call) and not unplaced.has(node.call.parent_id)
    }

    invariant every call in calls { unplaced.has(call.parent_id) or calls_in(nodes).has(call) }
    invariant every node in nodes[..parent] { not unplaced.has(some(node.call.id)) }

    if unplaced.swap_remove(some(nodes[parent].call.id)) is some(children) {
      spec placed = calls_in(nodes)
      prove every child in children {
        every other in placed { other.id != child.id }
      }

      nodes.append(children.map(call => Node { call, parent }))
      prove calls_in(nodes) == placed + children
    }

    parent += 1
  }

  // These have parents, but don't lead to the root.
  if not unplaced.is_empty() {
    proof none_leads_out(calls, calls_in(nodes), unplaced.entry_list()[0].value[0], calls.size)
    fail Flaw.cycle
  }

  proof all_lead_to_root(calls, nodes)
  if root.duration_us() > max_duration_us { fail Flaw.too_long }

  Tree { nodes }
}

spec fn are_children(children: [Call], parent_id: Name?, calls: [Call]) -> Bool {
  children.size > 0
    and has_distinct_ids(children)
    and is_in_order(children)
    and (every child in children { child.parent_id == parent_id and calls.has(child) })
    and every call in calls {
      if call.parent_id == parent_id { children.has(call) }
    }
}

fn by_parent(calls: [Call]) -> Map<Name?, List<Call>> {
  proved require has_distinct_ids(calls)
  claim every call in calls { result.has(call.parent_id) }
  claim every parent_id, children in result { are_children(children, parent_id, calls) }
  claim (result.get(none)?.size else 0) == calls.count(call => call.parent_id is none)

  sorted = calls.sorted_by(call => (call.start_us, call.id[..]))
  prove has_distinct_ids(sorted)
  groups = sorted.group_by(call => call.parent_id)
  prove every parent_id, children in groups { are_children(children, parent_id, calls) } by {
    prove children == sorted.filter(call => call.parent_id == parent_id)
  }

  groups
}
