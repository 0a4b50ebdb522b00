// Why the walk follows the rule in blame.stet.
part of chain

// ## Choosing a child

spec fn is_by_end(nodes: [Node], positions: [Size]) -> Bool {
  (every at in positions { at < nodes.size }) and every j in 0..positions.size {
    every i in 0..j {
      nodes[positions[i]].call.end_us <= nodes[positions[j]].call.end_us
    }
  }
}

spec fn are_candidates(nodes: [Node], parent: Size?, children: [Size]) -> Bool {
  is_by_end(nodes, children) and every at in 0..nodes.size {
    children.has(at) == (nodes[at].parent == parent and is_candidate(nodes[at].call))
  }
}

spec fn rank(nodes: [Node], at: Size, moment_us: Int) -> (Int, Int, Int) {
  end_us = nodes.get(at)?.call.end_us else 0
  ((end_us - moment_us).abs(), end_us, at)
}

spec fn is_nearest(nodes: [Node], children: [Size], at: Size, moment_us: Int) -> Bool {
  at < nodes.size
    and children.has(at)
    and ended_in_time(nodes[at].call, moment_us)
    and every other in children {
      if other < nodes.size and ended_in_time(nodes[other].call, moment_us) {
        rank(nodes, at, moment_us) <= rank(nodes, other, moment_us)
      }
    }
}

// The rule chooses the child at `at`, at this visit's moment.
spec fn is_step(nodes: [Node], visit: Visit, at: Size) -> Bool {
  is_on_track(nodes, visit)
    and at < nodes.size
    and nodes[at].parent == some(visit.piece.node)
    and is_chosen(calls_in(nodes), nodes[visit.piece.node].call, nodes[at].call, visit.moment_us)
}

proof fn nearest_is_chosen(tree: Tree, visit: Visit, children: [Size], at: Size) {
  require is_on_track(tree.nodes, visit), are_candidates(tree.nodes, visit.piece.node, children)
  require is_nearest(tree.nodes, children, at, visit.moment_us)
  claim is_step(tree.nodes, visit, at)
}

// ## Dividing a piece

// At that time, each call from the root down to this one was waited for by its parent.
spec fn is_followed(nodes: [Node], at: Size, time_us: Int) -> Bool {
  decreases at

  if at >= nodes.size or not blame.is_running(nodes[at].call, time_us) { return false }
  parent = nodes[at].parent else return true

  parent < at
    and waited_for(calls_in(nodes), nodes[parent].call, nodes[at].call, time_us)
    and is_followed(nodes, parent, time_us)
}

// For that time, a walk from this moment finds what one from the call's end does.
spec fn can_resume(calls: [Call], call: Call, time_us: Int, moment_us: Int) -> Bool {
  every child in calls {
    waited_for(calls, call, child, time_us) == waits_from(calls, call, child, time_us, moment_us)
  }
}

// The walk keeps this true of every open piece.
spec fn is_on_track(nodes: [Node], visit: Visit) -> Bool {
  piece = visit.piece
  is_in_bounds(nodes, piece)
    and piece.end_us <= visit.moment_us <= nodes[piece.node].call.end_us
    and every time_us in piece.start_us..piece.end_us {
      is_followed(nodes, piece.node, time_us)
        and can_resume(calls_in(nodes), nodes[piece.node].call, time_us, visit.moment_us)
    }
}

// And this of every settled one.
spec fn is_right(nodes: [Node], piece: Piece) -> Bool {
  is_in_bounds(nodes, piece)
    and follows_rule(nodes, piece)
    and every child in nodes { not hides_wait(piece, child) }
}

proof fn followed_holds_up(tree: Tree, at: Size, time_us: Int, steps: Int) {
  require at < tree.nodes.size, at <= steps, is_followed(tree.nodes, at, time_us)
  claim blame.holds_up_viewer(calls_in(tree.nodes), tree.nodes[at].call, time_us, steps)
  decreases at

  if tree.nodes[at].parent is some(parent) { followed_holds_up(tree, parent, time_us, steps - 1) }
}

// Before the chosen child started, the walk goes on from its start.
proof fn goes_back(tree: Tree, visit: Visit, at: Size, earlier: Visit) {
  require is_step(tree.nodes, visit, at), earlier.moment_us == tree.nodes[at].call.start_us
  require earlier.piece.node == visit.piece.node, earlier.piece.start_us == visit.piece.start_us
  require earlier.piece.start_us
    < earlier.piece.end_us
    <= min(visit.piece.end_us, earlier.moment_us)
  claim is_on_track(tree.nodes, earlier)

  (calls, parent) = (calls_in(tree.nodes), tree.nodes[visit.piece.node].call)
  prove every time_us in earlier.piece.start_us..earlier.piece.end_us {
    can_resume(calls, parent, time_us, earlier.moment_us)
  } by {
    prove can_resume(calls, parent, time_us, visit.moment_us)
  }
}

// While it was running, the viewer was waiting for it.
proof fn goes_in(tree: Tree, visit: Visit, at: Size, inner: Visit) {
  require is_step(tree.nodes, visit, at), inner.moment_us == tree.nodes[at].call.end_us
  require inner.piece.node == at, is_during(inner.piece, tree.nodes[at].call)
  require visit.piece.start_us <= inner.piece.start_us, inner.piece.end_us <= visit.piece.end_us
  claim is_on_track(tree.nodes, inner)
}

// After it ended, the parent was waiting for no other.
proof fn keeps_gap(tree: Tree, visit: Visit, at: Size, later: Piece) {
  require is_step(tree.nodes, visit, at), later.node == visit.piece.node
  require max(visit.piece.start_us, tree.nodes[at].call.end_us)
    <= later.start_us
    < later.end_us
    <= visit.piece.end_us
  claim is_right(tree.nodes, later)

  (calls, parent) = (calls_in(tree.nodes), tree.nodes[visit.piece.node].call)
  prove every time_us in later.start_us..later.end_us { is_to_blame(calls, parent, time_us) } by {
    prove can_resume(calls, parent, time_us, visit.moment_us)
    followed_holds_up(tree, later.node, time_us, tree.nodes.size)
  }
}

// If no child qualifies, the whole piece is the parent's.
proof fn keeps_rest(tree: Tree, visit: Visit) {
  require is_on_track(tree.nodes, visit)
  require every at in 0..tree.nodes.size {
    not (tree.nodes[at].parent == some(visit.piece.node)
      and is_candidate(tree.nodes[at].call)
      and ended_in_time(tree.nodes[at].call, visit.moment_us))
  }

  claim is_right(tree.nodes, visit.piece)

  (calls, parent) = (calls_in(tree.nodes), tree.nodes[visit.piece.node].call)
  prove every time_us in visit.piece.start_us..visit.piece.end_us {
    is_to_blame(calls, parent, time_us)
  } by {
    followed_holds_up(tree, visit.piece.node, time_us, tree.nodes.size)
  }
}
