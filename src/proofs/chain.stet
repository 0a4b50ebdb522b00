// Why the walk follows the rule in blame.stet.
part of chain

// Each call from the root down to this one was waited for by its parent.
spec fn is_followed(nodes: [Node], at: Size) -> Bool {
  decreases at

  if at >= nodes.size { return false }
  parent = nodes[at].parent else return true

  parent < at
    and waited_for(calls_in(nodes), nodes[parent].call, nodes[at].call)
    and is_followed(nodes, parent)
}

// When this call and all those above it had started.
spec fn all_started_us(nodes: [Node], at: Size) -> Int {
  decreases at

  if at >= nodes.size { return 0 }
  start_us = nodes[at].call.start_us
  if nodes[at].parent is some(parent) and parent < at {
    max(start_us, all_started_us(nodes, parent))
  } else {
    start_us
  }
}

// No child that `call` waited for was in the middle of running at that time.
spec fn is_between_waits(calls: [Call], call: Call, time_us: Int) -> Bool {
  every child in calls {
    not (waited_for(calls, call, child) and child.start_us < time_us < child.end_us)
  }
}

// The walk keeps this true of every piece. So a child that was waited for can only overlap a piece
// by returning during it, and then the walk splits that piece when it meets the child.
spec fn is_on_track(nodes: [Node], piece: Piece) -> Bool {
  piece.node < nodes.size
    and is_followed(nodes, piece.node)
    and all_started_us(nodes, piece.node) <= piece.start_us
    and is_between_waits(calls_in(nodes), nodes[piece.node].call, piece.end_us)
}

// The first child that the walk finds to have returned during a piece was waited for.
proof fn was_waited_for(tree: Tree, piece: Piece, at: Size) {
  require at < tree.nodes.size, hides_wait(piece, tree.nodes[at])
  require is_fair(tree.nodes, piece), is_on_track(tree.nodes, piece)
  require every other in 0..tree.nodes.size {
    if tree.nodes[other].call.end_us > tree.nodes[at].call.end_us
        or (tree.nodes[other].call.end_us == tree.nodes[at].call.end_us and other < at) {
      not hides_wait(piece, tree.nodes[other])
    }
  }

  claim waited_for(calls_in(tree.nodes), tree.nodes[piece.node].call, tree.nodes[at].call)
}

proof fn followed_holds_up(tree: Tree, at: Size, time_us: Int, steps: Int) {
  require at < tree.nodes.size, at <= steps, is_followed(tree.nodes, at)
  require all_started_us(tree.nodes, at) <= time_us < tree.nodes[at].call.end_us
  claim blame.holds_up_viewer(calls_in(tree.nodes), tree.nodes[at].call, time_us, steps)
  decreases at

  if tree.nodes[at].parent is some(parent) { followed_holds_up(tree, parent, time_us, steps - 1) }
}

proof fn ends_up_right(tree: Tree, piece: Piece) {
  require is_fair(tree.nodes, piece), is_on_track(tree.nodes, piece)
  require every child in tree.nodes { not hides_wait(piece, child) }
  claim follows_rule(tree.nodes, piece)

  prove every time_us in piece.start_us..piece.end_us {
    is_to_blame(calls_in(tree.nodes), tree.nodes[piece.node].call, time_us)
  } by {
    followed_holds_up(tree, piece.node, time_us, tree.nodes.size)
  }
}
