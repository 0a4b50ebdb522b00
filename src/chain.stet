// Finds the chain of calls that a viewer was waiting for.
import ./blame { is_to_blame, waited_for }
import ./call { Call, Micros }
import ./tree { Node, Tree, calls_in }

part proofs/chain

// A stretch of the wait, which is blamed on the call at position `node` in the tree.
pub data Piece { node: Size, start_us: Micros, end_us: Micros }

pub fn Piece.duration_us(self) -> Int { @end_us - @start_us }

// ## The rules

// Neither this call nor any above it was marked as background, or outlived its parent.
spec fn is_awaited(nodes: [Node], at: Size) -> Bool {
  decreases at

  if at >= nodes.size { return false }
  parent = nodes[at].parent else return true

  parent < at
    and not nodes[at].call.background
    and nodes[at].call.end_us <= nodes[parent].call.end_us
    and is_awaited(nodes, parent)
}

// The piece isn't empty, and the call was running all through it.
spec fn is_during(piece: Piece, call: Call) -> Bool {
  call.start_us <= piece.start_us < piece.end_us <= call.end_us
}

pub spec fn is_fair(nodes: [Node], piece: Piece) -> Bool {
  piece.node < nodes.size
    and is_awaited(nodes, piece.node)
    and is_during(piece, nodes[piece.node].call)
    and is_during(piece, nodes[0].call)
}

pub spec fn total_us(pieces: [Piece]) -> Int { pieces.sum(piece => piece.end_us - piece.start_us) }

spec fn is_in_sequence(pieces: [Piece]) -> Bool {
  every later in 0..pieces.size {
    every earlier in 0..later { pieces[earlier].end_us <= pieces[later].start_us }
  }
}

// The call that's blamed for this piece was in fact waiting for `child`, for some of that time.
spec fn hides_wait(piece: Piece, child: Node) -> Bool {
  child.parent == some(piece.node)
    and not child.call.background
    and child.call.start_us < child.call.end_us
    and piece.start_us < child.call.end_us <= piece.end_us
}

pub spec fn follows_rule(nodes: [Node], piece: Piece) -> Bool {
  piece.node < nodes.size and every time_us in piece.start_us..piece.end_us {
    is_to_blame(calls_in(nodes), nodes[piece.node].call, time_us)
  }
}

// ## The walk

// Returns the pieces in order of time. The whole wait starts as the root's. The walk then meets the
// calls' ends from the last to the first, and a call that returned during one of its parent's
// pieces takes its own time out of that piece.
pub fn waiting_chain(tree: Tree) -> List<Piece> {
  claim is_in_sequence(result)
  claim total_us(result) == tree.root().end_us - tree.root().start_us
  claim every piece in result { is_fair(tree.nodes, piece) }
  claim every piece in result {
    every child in tree.nodes { not hides_wait(piece, child) }
  }

  claim every piece in result { follows_rule(tree.nodes, piece) }

  (nodes, root) = (tree.nodes[..], tree.root())
  if root.duration_us() == 0 { return [] }

  // The walk hasn't passed the open pieces, so they may yet be split. The settled are latest first.
  var open: List<Piece> = [Piece { node: 0, start_us: root.start_us, end_us: root.end_us }]
  var settled = List<Piece>()

  order = last_to_end_first(nodes)
  for step, at in order {
    // After every step, the pieces cover the whole request without overlapping.
    invariant is_divided(open, settled)
    invariant total_us(open) + total_us(settled) == root.end_us - root.start_us
    invariant every piece in open { is_right_so_far(nodes, order[..step], piece) }
    invariant every piece in settled { is_right_so_far(nodes, order[..step], piece) }
    invariant every piece in open { is_on_track(nodes, piece) }
    invariant every piece in settled { is_on_track(nodes, piece) }
    invariant if step < order.size {
      every piece in settled { nodes[order[step]].call.end_us <= piece.start_us }
    }

    node = nodes[at]
    settle_from(node.call.end_us, edit open, edit settled)
    if open.last() is some(last) and was_waiting_for(last, node) {
      proof was_waited_for(tree, last, at)
      split_last(edit open, at, node.call)
    }
  }

  settle_from(0, edit open, edit settled)
  prove every piece in settled {
    every child in nodes { not hides_wait(piece, child) }
  }

  prove every piece in settled { follows_rule(nodes, piece) } by { ends_up_right(tree, piece) }
  settled.reverse()
  settled
}

// `open`, followed by `settled` in reverse, is in sequence.
spec fn is_divided(open: [Piece], settled: [Piece]) -> Bool {
  is_in_sequence(open)
    and (every earlier in 0..settled.size {
      every later in 0..earlier { settled[earlier].end_us <= settled[later].start_us }
    })
    and every earlier in open {
      every later in settled { earlier.end_us <= later.start_us }
    }
}

spec fn is_right_so_far(nodes: [Node], met: [Size], piece: Piece) -> Bool {
  is_fair(nodes, piece) and every at in met { at < nodes.size and not hides_wait(piece, nodes[at]) }
}

// Calls that end together keep the tree's order, so a parent is met before its children.
fn last_to_end_first(nodes: [Node]) -> List<Size> {
  claim every at in result { at < nodes.size }
  claim every at in 0..nodes.size { result.has(at) }
  claim every j in 0..result.size {
    every i in 0..j {
      nodes[result[i]].call.end_us > nodes[result[j]].call.end_us
        or (nodes[result[i]].call.end_us == nodes[result[j]].call.end_us and result[i] <= result[j])
    }
  }

  positions: List<Size> = List.filled_by(nodes.size, at => at)
  positions.sorted_by(at => (-nodes[at].call.end_us, at))
}

fn was_waiting_for(piece: Piece, child: Node) -> Bool {
  call = child.call
  if call.background or call.duration_us() == 0 { return false }
  child.parent == some(piece.node) and piece.start_us < call.end_us <= piece.end_us
}

// Settles the pieces that start at `time_us` or later.
fn settle_from(time_us: Micros, edit open: List<Piece>, edit settled: List<Piece>) {
  proved require is_divided(open, settled)
  claim is_divided(open, settled)
  claim total_us(open) + total_us(settled) == total_us(old open) + total_us(old settled)
  claim if open.last() is some(last) { last.start_us < time_us }
  claim every piece in open { (old open).has(piece) }
  claim every piece in settled {
    (old settled).has(piece) or ((old open).has(piece) and time_us <= piece.start_us)
  }

  while open.last() is some(last) and last.start_us >= time_us {
    settled.push(last)
    _ = open.pop()
  }
}

// Gives `child` the part of the last piece for which it was running.
fn split_last(edit open: List<Piece>, at: Size, child: Call) {
  whole = open.pop() else panic("there is a piece to split")
  start_us = max(whole.start_us, child.start_us)

  if whole.start_us < start_us { open.push(Piece { ..whole, end_us: start_us }) }
  open.push(Piece { node: at, start_us, end_us: child.end_us })
  if child.end_us < whole.end_us { open.push(Piece { ..whole, start_us: child.end_us }) }
}
