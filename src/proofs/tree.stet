// Why `assemble` accepts exactly the sound requests.
part of tree

// If `placed` has the roots, and the children of all that it has, no other call leads to a root.
proof fn none_leads_out(calls: [Call], placed: [Call], call: Call, steps: Int) {
  require calls.has(call)
  require every child in calls {
    if child.parent_id is none or any parent in placed { child.parent_id == some(parent.id) } {
      placed.has(child)
    }
  }

  claim if leads_to_root(calls, call, steps) { placed.has(call) }
  decreases steps

  if steps > 0 {
    prove every parent in calls {
      if leads_to_root(calls, parent, steps - 1) { placed.has(parent) }
    } by {
      none_leads_out(calls, placed, parent, steps - 1)
    }
  }
}

proof fn all_lead_to_root(calls: [Call], nodes: [Node]) {
  require is_top_down(nodes),
    has_distinct_ids(calls_in(nodes)),
    are_same_calls(calls_in(nodes), calls)
  claim every call in calls { leads_to_root(calls, call, calls.size) }

  pigeonhole(calls_in(nodes), call => call.id, calls.map(call => call.id))
  prove every at in 0..nodes.size { leads_to_root(calls, nodes[at].call, calls.size) } by {
    node_leads_to_root(calls, nodes, at, calls.size)
  }
}

proof fn node_leads_to_root(calls: [Call], nodes: [Node], at: Int, steps: Int) {
  require is_top_down(nodes), every node in nodes { calls.has(node.call) }
  require 0 <= at < nodes.size, at <= steps
  claim leads_to_root(calls, nodes[at].call, steps)
  decreases at

  if nodes[at].parent is some(parent) { node_leads_to_root(calls, nodes, parent, steps - 1) }
}
