import random
import ./helpers/calls { Sketch, sketched, timed }

test "each missing parent is named once" {
  calls = [
    timed("a", "y", 0, 1),
    timed("b", "x", 0, 1),
    timed("c", "y", 0, 1),
    timed("d", "a", 0, 1),
  ]
  expect missing_parents(calls) == ["x", "y"]
  expect assemble(calls) fails :missing_parent
}

test "a missing parent is reported ahead of any other flaw" {
  calls = [timed("a", none, 0, 9), timed("b", none, 0, 9), timed("c", "lost", 0, 1)]
  expect assemble(calls) fails :missing_parent
  expect assemble(calls[..2]) fails :several_roots
}

test "calls that are their own ancestors are a cycle, with or without a root" {
  root = timed("root", none, 0, 9)
  expect assemble([timed("a", "a", 0, 1)]) fails :cycle
  expect assemble([root, timed("a", "a", 0, 1)]) fails :cycle
  expect assemble([root, timed("a", "b", 0, 1), timed("b", "a", 0, 1)]) fails :cycle
}

test "a root of over 10 minutes is too long, unless there's another flaw" {
  root = timed("root", none, 5, 600_000_006)
  expect assemble([root]) fails :too_long
  expect assemble([root, timed("a", "lost", 0, 1)]) fails :missing_parent
  expect assemble([root, timed("a", none, 0, 1)]) fails :several_roots
  expect assemble([root, timed("a", "a", 0, 1)]) fails :cycle
}

test "a tree has every call once, whatever their order" (sketches: List<Sketch>, seed: u64) {
  calls = sketched(sketches)
  nodes = assemble(calls).nodes
  expect nodes.size == calls.size and calls.all(call => nodes.any(node => node.call == call))

  var shuffled = copy calls, rng = random.new(seed)
  rng.shuffle(edit shuffled)
  expect assemble(shuffled).nodes == nodes
}
