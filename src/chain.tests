import ./call { Sketch, in_background, sketched, timed }
import ./model { blamed_by_model }

fn chain_of(calls: [Call]) -> Text {
  assembled = tree.assemble(calls)
  waiting_chain(assembled)
    .map(piece => "{assembled.nodes[piece.node].call.id} {piece.start_us}-{piece.end_us}")
    .join(", ")
}

fn under_root(calls: List<Call>) -> Text { chain_of(calls + [timed("root", none, 0, 100)]) }

test "calls that follow each other are all blamed, and the gaps go to their parent" {
  calls = [timed("a", "root", 10, 40), timed("b", "root", 40, 90), timed("c", "b", 50, 90)]
  expect under_root(calls) == "root 0-10, a 10-40, b 40-50, c 50-90, root 90-100"
}

test "the slowest call may not matter at all" {
  calls = [timed("slow", "root", 0, 95), timed("a", "root", 0, 50), timed("b", "root", 50, 100)]
  expect under_root(calls) == "a 0-50, b 50-100"
}

test "a call that outlives its parent gets no blame, and nor do its children" {
  expect under_root([timed("log", "root", 10, 101), timed("disk", "log", 20, 90)]) == "root 0-100"
  expect under_root([timed("a", "root", 0, 50), timed("log", "a", 20, 90)]) == "a 0-50, root 50-100"
}

test "a call that's marked as background gets no blame, and hides no sibling" {
  warm = in_background(timed("warm", "root", 0, 99))
  calls = [warm, timed("disk", "warm", 5, 95), timed("a", "root", 0, 60)]
  expect under_root(calls) == "a 0-60, root 60-100"
}

test "the viewer waits for the root, however it's marked" {
  expect chain_of([in_background(timed("root", none, 0, 5))]) == "root 0-5"
}

test "a call that seems to start before its parent is blamed from its parent's start" {
  calls = [timed("a", "root", 30, 100), timed("early", "a", 10, 60)]
  expect under_root(calls) == "root 0-30, early 30-60, a 60-100"
}

test "a tie goes to the earlier start, and then to the first id" {
  expect under_root([timed("a", "root", 5, 100), timed("b", "root", 0, 100)]) == "b 0-100"
  expect under_root([timed("b", "root", 0, 100), timed("a", "root", 0, 100)]) == "a 0-100"
}

test "a call that took no time has no piece, and hides no sibling" {
  expect under_root([timed("a", "root", 0, 100), timed("b", "root", 100, 100)]) == "a 0-100"
  expect chain_of([timed("root", none, 7, 7), timed("a", "root", 0, 7)]) == ""
}

// A start that takes 100 ms, which is long enough to show the allowance for clocks.
fn under_player(calls: List<Call>) -> Text { chain_of(calls + [timed("player", none, 0, 100_000)]) }

test "a call that ends up to 10 ms after its parent is blamed until its parent's end" {
  drm = timed("drm", "player", 40_000, each(100_001, 110_000))
  expect under_player([drm]) == "player 0-40000, drm 40000-100000"
  expect under_player([in_background(drm)]) == "player 0-100000"
  expect under_player([timed("drm", "player", 40_000, 110_001)]) == "player 0-100000"
}

test "a call that ends just after the next one starts is blamed until then" {
  calls = [timed("cdn", "player", 0, 40_050), timed("drm", "player", 40_000, 95_000)]
  expect under_player(calls) == "cdn 0-40000, drm 40000-95000, player 95000-100000"
}

test "the nearest end wins, and of two that are equally near, the earlier" {
  calls: List<Call> = [timed("cdn", "player", 0, 39_000), timed("drm", "player", 40_000, 95_000)]
  expect under_player(calls + [timed("artwork", "player", 0, 41_000)])
    == "cdn 0-39000, player 39000-40000, drm 40000-95000, player 95000-100000"
  expect under_player(calls + [timed("artwork", "player", 0, 40_999)])
    == "artwork 0-40000, drm 40000-95000, player 95000-100000"
}

test "a call has to be late by less than half of its length" {
  expect under_player([timed("log", "player", 96_000, 104_000)]) == "player 0-100000"
  expect under_player([timed("log", "player", 95_999, 104_000)])
    == "player 0-95999, log 95999-100000"
}

test "a late call's children are chosen from its recorded end, and cut off with it" {
  calls = [timed("drm", "player", 40_000, 108_000), timed("keys", "drm", 60_000, 116_000)]
  expect under_player(calls) == "player 0-40000, drm 40000-60000, keys 60000-100000"
}

test "a background call may run for hours" {
  expect under_player([timed("heartbeat", "player", 50_000, 7_200_000_000)]) == "player 0-100000"
}

test "calls may nest to any depth" {
  var calls: List<Call> = [timed("0", none, 0, 20_000)]
  for depth in 1..10_000 {
    calls.push(timed("{depth}", "{depth - 1}", depth, 20_000 - depth))
  }

  expect waiting_chain(tree.assemble(calls)).size == 19_999
}

test "each microsecond is blamed as the model has it" (sketches: List<Sketch>) {
  calls = sketched(sketches)
  assembled = tree.assemble(calls)

  var blamed = List<Call>()
  for piece in waiting_chain(assembled) {
    for _ in piece.start_us..piece.end_us { blamed.push(assembled.nodes[piece.node].call) }
  }

  expect blamed == blamed_by_model(calls, calls[0], calls[0].start_us)
}
