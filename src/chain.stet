// Finds the chain of calls that a viewer was waiting for.
import ./blame { ended_in_time, is_chosen, is_to_blame, qualifies, waited_for, waits_from }
import ./call { Call, Micros }
import ./tree { Node, Tree, calls_in }

part proofs/chain

// A stretch of the wait, which is blamed on the call at position `node` in the tree.
pub data Piece { node: Size, start_us: Micros, end_us: Micros }

// ## What's promised of the chain
// Who is to blame is the rule in blame.stet, and `follows_rule` holds each piece to that. The other
// terms say what it doesn't, or say it without the rule. Those that only the proof needs are beside
// the walk, and in proofs/chain.stet.

pub spec fn follows_rule(nodes: [Node], piece: Piece) -> Bool {
  piece.node < nodes.size and every time_us in piece.start_us..piece.end_us {
    is_to_blame(calls_in(nodes), nodes[piece.node].call, time_us)
  }
}

// The rule is about one microsecond at a time, so pieces that follow it could still overlap or
// leave gaps. These two rule that out.
spec fn is_in_sequence(pieces: [Piece]) -> Bool {
  every later in 0..pieces.size {
    every earlier in 0..later { pieces[earlier].end_us <= pieces[later].start_us }
  }
}

pub spec fn total_us(pieces: [Piece]) -> Int { pieces.sum(piece => piece.end_us - piece.start_us) }

// An empty or backward piece would follow the rule wherever it lay. This says that the piece has
// some length, and lies within both its own call and the request.
pub spec fn is_in_bounds(nodes: [Node], piece: Piece) -> Bool {
  piece.node < nodes.size
    and is_during(piece, nodes[piece.node].call)
    and is_during(piece, nodes[0].call)
}

spec fn is_during(piece: Piece, call: Call) -> Bool {
  call.start_us <= piece.start_us < piece.end_us <= call.end_us
}

// A child that could be waited for ended during the piece, so its parent is blamed for time that it
// spent waiting. Today's rule never allows that. This uses none of the rule's terms, so it would
// catch a slip in the rule itself, which `follows_rule` would share.
spec fn hides_wait(piece: Piece, child: Node) -> Bool {
  child.parent == some(piece.node)
    and not child.call.background
    and child.call.start_us < child.call.end_us
    and piece.start_us < child.call.end_us <= piece.end_us
}

// ## The walk

// How late a call may seem to end, since hosts' clocks disagree.
const max_late_us = 10_000

// A piece that may yet be shared with its call's children. The walk next looks for the one that was
// waited for at `moment_us`. That's a recorded time, so it's past the piece if the call was cut
// off.
data Visit { piece: Piece, moment_us: Micros }

// Returns the pieces in order of time. The whole wait starts as the root's, and each child that was
// waited for takes its own time out of its parent's piece.
pub fn waiting_chain(tree: Tree) -> List<Piece> {
  claim every piece in result { follows_rule(tree.nodes, piece) }
  claim is_in_sequence(result)
  claim total_us(result) == tree.root().end_us - tree.root().start_us
  claim every piece in result { is_in_bounds(tree.nodes, piece) }
  claim every piece in result {
    every child in tree.nodes { not hides_wait(piece, child) }
  }

  (nodes, root) = (tree.nodes[..], tree.root())
  if root.duration_us() == 0 { return [] }

  // The open pieces are earliest first, and the settled are latest first.
  whole = Piece { node: 0, start_us: root.start_us, end_us: root.end_us }
  var open: List<Visit> = [Visit { piece: whole, moment_us: root.end_us }]
  var settled = List<Piece>()

  candidates = candidates_by_parent(nodes)
  while open.pop() is some(visit) {
    // After every step, the pieces cover the whole request without overlapping.
    invariant is_divided(open, settled)
    invariant open.sum(each => each.piece.end_us - each.piece.start_us) + total_us(settled)
      == root.end_us - root.start_us
    invariant every each in open { is_on_track(nodes, each) }
    invariant every piece in settled { is_right(nodes, piece) }

    if candidates.get(some(visit.piece.node)) is some(children)
        and choose(nodes, children, visit.moment_us) is some(at) {
      proof nearest_is_chosen(tree, visit, children, at)
      split(tree, visit, at, edit open, edit settled)
    } else {
      proof keeps_rest(tree, visit)
      settled.push(visit.piece)
    }
  }

  settled.reverse()
  settled
}

// `open`, followed by `settled` in reverse, is in sequence.
spec fn is_divided(open: [Visit], settled: [Piece]) -> Bool {
  (every later in 0..open.size {
    every earlier in 0..later { open[earlier].piece.end_us <= open[later].piece.start_us }
  })
    and (every earlier in 0..settled.size {
      every later in 0..earlier { settled[earlier].end_us <= settled[later].start_us }
    })
    and every earlier in open {
      every later in settled { earlier.piece.end_us <= later.start_us }
    }
}

fn is_candidate(call: Call) -> Bool { not call.background and call.duration_us() > 0 }

// The positions of the calls that could be waited for, with each parent's in order of their ends.
fn candidates_by_parent(nodes: [Node]) -> Map<Size?, List<Size>> {
  claim every at in 0..nodes.size {
    if is_candidate(nodes[at].call) { result.has(nodes[at].parent) }
  }

  claim every parent, children in result { are_candidates(nodes, parent, children) }

  positions: List<Size> = List.filled_by(nodes.size, at => at)
  sorted =
    positions.filter(at => is_candidate(nodes[at].call)).sorted_by(at => nodes[at].call.end_us)
  prove is_by_end(nodes, sorted)
  prove every at in 0..nodes.size { sorted.has(at) == is_candidate(nodes[at].call) }

  groups = sorted.group_by(at => nodes[at].parent)
  prove every parent, children in groups { are_candidates(nodes, parent, children) } by {
    prove children == sorted.filter(at => nodes[at].parent == parent)
  }

  groups
}

// Finds which of a call's candidates it was waiting for at that moment.
fn choose(nodes: [Node], children: [Size], moment_us: Micros) -> Size? {
  proved require is_by_end(nodes, children), every at in children { is_candidate(nodes[at].call) }
  claim if result is some(at) {
    is_nearest(nodes, children, at, moment_us)
  } else {
    every at in children { not ended_in_time(nodes[at].call, moment_us) }
  }

  // The last child to end on time qualifies, so none that ended further away can be chosen. Leaving
  // those out keeps a call with thousands of children from taking quadratic time.
  on_time = count_ended_by(nodes, children, moment_us)
  reach_us = if on_time == 0 {
    max_late_us
  } else {
    moment_us - nodes[children[on_time - 1]].call.end_us
  }

  from = count_ended_by(nodes, children, moment_us - reach_us - 1)
  to = count_ended_by(nodes, children, moment_us + min(reach_us, max_late_us))

  // Siblings' positions are in the order that breaks ties.
  children[from..to]
    .filter(at => 2 * (nodes[at].call.end_us - moment_us) < nodes[at].call.duration_us())
    .min_by(at => ((nodes[at].call.end_us - moment_us).abs(), nodes[at].call.end_us, at))
}

fn count_ended_by(nodes: [Node], children: [Size], time_us: Int) -> Size {
  proved require is_by_end(nodes, children)
  claim result <= children.size
  claim every i in 0..children.size { (i < result) == (nodes[children[i]].call.end_us <= time_us) }

  children.partition_point(at => nodes[at].call.end_us <= time_us)
}

// Gives the child at `at` the part of the piece for which it was running. What follows that is the
// parent's, and the walk goes on in what comes before.
fn split(tree: Tree, visit: Visit, at: Size, edit open: List<Visit>, edit settled: List<Piece>) {
  proved require is_step(tree.nodes, visit, at)

  (piece, child) = (visit.piece, tree.nodes[at].call)
  start_us = child.start_us.clamp(piece.start_us, piece.end_us)
  end_us = child.end_us.clamp(piece.start_us, piece.end_us)

  if piece.start_us < start_us {
    earlier = Visit { piece: Piece { ..piece, end_us: start_us }, moment_us: child.start_us }
    proof goes_back(tree, visit, at, earlier)
    open.push(earlier)
  }

  if start_us < end_us {
    inner = Visit { piece: Piece { node: at, start_us, end_us }, moment_us: child.end_us }
    proof goes_in(tree, visit, at, inner)
    open.push(inner)
  }

  if end_us < piece.end_us {
    later = Piece { ..piece, start_us: end_us }
    proof keeps_gap(tree, visit, at, later)
    settled.push(later)
  }
}
