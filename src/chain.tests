import random { Rng }
import ./helpers/calls { Sketch, in_background, sketched, timed }
import ./model { blamed_at }
import ./name { Name }

fn chain_of(calls: [Call]) -> Text {
  assembled = tree.assemble(calls)
  waiting_chain(assembled)
    .map(piece => "{assembled.nodes[piece.node].call.id} {piece.start_us}-{piece.end_us}")
    .join(", ")
}

fn under_root(calls: List<Call>) -> Text { chain_of(calls + [timed("root", none, 0, 100)]) }

test "calls that follow each other are all blamed, and the gaps go to their parent" {
  calls = [timed("a", "root", 10, 40), timed("b", "root", 40, 90), timed("c", "b", 50, 90)]
  expect under_root(calls) == "root 0-10, a 10-40, b 40-50, c 50-90, root 90-100"
}

test "the slowest call may not matter at all" {
  calls = [timed("slow", "root", 0, 95), timed("a", "root", 0, 50), timed("b", "root", 50, 100)]
  expect under_root(calls) == "a 0-50, b 50-100"
}

test "a call that long outlives its parent gets no blame, and nor do its children" {
  expect under_root([timed("log", "root", 10, 190), timed("disk", "log", 20, 90)]) == "root 0-100"
  expect under_root([timed("a", "root", 0, 50), timed("log", "a", 20, 90)]) == "a 0-50, root 50-100"
}

test "a call that's marked as background gets no blame, and hides no sibling" {
  warm = in_background(timed("warm", "root", 0, 99))
  calls = [warm, timed("disk", "warm", 5, 95), timed("a", "root", 0, 60)]
  expect under_root(calls) == "a 0-60, root 60-100"
}

test "the viewer waits for the root, however it's marked" {
  expect chain_of([in_background(timed("root", none, 0, 5))]) == "root 0-5"
}

test "a call that seems to start before its parent is blamed from its parent's start" {
  calls = [timed("a", "root", 30, 100), timed("early", "a", 10, 60)]
  expect under_root(calls) == "root 0-30, early 30-60, a 60-100"
}

test "a tie goes to the earlier start, and then to the first id" {
  expect under_root([timed("a", "root", 5, 100), timed("b", "root", 0, 100)]) == "b 0-100"
  expect under_root([timed("b", "root", 0, 100), timed("a", "root", 0, 100)]) == "a 0-100"
}

test "a call that took no time has no piece, and hides no sibling" {
  expect under_root([timed("a", "root", 0, 100), timed("b", "root", 100, 100)]) == "a 0-100"
  expect chain_of([timed("root", none, 7, 7), timed("a", "root", 0, 7)]) == ""
}

// A start that takes 100 ms, which is long enough to show the allowance for clocks.
fn under_player(calls: List<Call>) -> Text { chain_of(calls + [timed("player", none, 0, 100_000)]) }

test "a call that ends up to 10 ms after its parent is blamed until its parent's end" {
  drm = timed("drm", "player", 40_000, each(100_001, 110_000))
  expect under_player([drm]) == "player 0-40000, drm 40000-100000"
  expect under_player([in_background(drm)]) == "player 0-100000"
  expect under_player([timed("drm", "player", 40_000, 110_001)]) == "player 0-100000"
}

test "a call that ends just after the next one starts is blamed until then" {
  calls = [timed("cdn", "player", 0, 40_050), timed("drm", "player", 40_000, 95_000)]
  expect under_player(calls) == "cdn 0-40000, drm 40000-95000, player 95000-100000"
}

test "the nearest end wins, and of two that are equally near, the earlier" {
  calls: List<Call> = [timed("cdn", "player", 0, 39_000), timed("drm", "player", 40_000, 95_000)]
  expect under_player(calls + [timed("artwork", "player", 0, 41_000)])
    == "cdn 0-39000, player 39000-40000, drm 40000-95000, player 95000-100000"
  expect under_player(calls + [timed("artwork", "player", 0, 40_999)])
    == "artwork 0-40000, drm 40000-95000, player 95000-100000"
}

test "a call has to be late by less than half of its length" {
  expect under_player([timed("log", "player", 96_000, 104_000)]) == "player 0-100000"
  expect under_player([timed("log", "player", 95_999, 104_000)])
    == "player 0-95999, log 95999-100000"
}

test "a late call's children are chosen from its recorded end, and cut off with it" {
  calls = [timed("drm", "player", 40_000, 108_000), timed("keys", "drm", 60_000, 116_000)]
  expect under_player(calls) == "player 0-40000, drm 40000-60000, keys 60000-100000"
}

test "a background call may run for hours" {
  expect under_player([timed("heartbeat", "player", 50_000, 7_200_000_000)]) == "player 0-100000"
}

test "calls may nest to any depth" {
  var calls: List<Call> = [timed("0", none, 0, 20_000)]
  for depth in 1..10_000 {
    calls.push(timed("{depth}", "{depth - 1}", depth, 20_000 - depth))
  }

  expect waiting_chain(tree.assemble(calls)).size == 19_999
}

// Finds whom the chain blames for each of these times.
fn blamed_ids(calls: [Call], times_us: [Int]) -> List<Text> {
  assembled = tree.assemble(calls)
  pieces = waiting_chain(assembled)
  for at in 1..pieces.size { expect pieces[at - 1].node != pieces[at].node }  // None is cut in two.

  times_us.map(time_us => {
    piece = pieces.first_where(each => each.start_us <= time_us < each.end_us)
      else panic("the chain has a gap")
    "{assembled.nodes[piece.node].call.id}"
  })
}

// With ticks of 2.5 or 5 ms, calls are often late by just the allowance, or a microsecond more.
test "each microsecond is blamed as the model has it" (sketches: List<Sketch>, seed: u64) {
  var rng = random.new(seed)
  tick_us = each(1, 2_500, 5_000)
  calls = sketched(sketches).map(call => {
    end_us = call.end_us * tick_us + rng.below(2)
    Call { ..copy call, start_us: call.start_us * tick_us, end_us }
  })

  // Blame can only change hands when a call starts or ends.
  root = calls[0]
  times_us = List
    .filled_by(3 * 13, i => i / 3 * tick_us + i % 3 - 1)
    .filter(time_us => root.start_us <= time_us < root.end_us)
  expect blamed_ids(calls, times_us)
    == times_us.map(time_us => "{blamed_at(calls, root, time_us).id}")
}

// Adds a call that waits for each of its children in turn, often with no pause between them, and
// returns its end. Every call is listed after those that it made.
fn draw_call(
  edit rng: Rng,
  edit calls: List<Call>,
  id: Name,
  parent_id: Name?,
  start_us: Int,
) -> Int {
  var now_us = start_us
  children = if id.size < 4 { rng.below(4) } else { 0 }
  for child in 0..children {
    now_us += rng.below(2) * rng.below(30_000)
    now_us = draw_call(edit rng, edit calls, "{id}{child}", id, now_us)
  }

  now_us += if children == 0 {
    20_001 + rng.below(50_000)
  } else {
    rng.below(2) * rng.below(30_000)
  }

  calls.push(timed(id, parent_id, start_us, now_us))
  now_us
}

// This knows who really kept the viewer waiting, so it needs neither the rule nor the model.
test "a clock that's a little off moves no more blame than its own error" (seed: u64) {
  var rng = random.new(seed), truth = List<Call>()
  error_us = each(1, 50, 2_000, 5_000)
  end_us = draw_call(edit rng, edit truth, "r", none, 100_000)

  recorded = truth.map(call => {
    off_us = rng.below(2 * error_us + 1) - error_us
    Call { ..copy call, start_us: call.start_us + off_us, end_us: call.end_us + off_us }
  })

  edges_us = truth.flat_map(call => [Int(call.start_us), Int(call.end_us)])
  times_us = edges_us
    .flat_map(edge_us => [edge_us - error_us - 1, edge_us + error_us + 1])
    .filter(time_us => 100_000 <= time_us < end_us)
    .filter(time_us => edges_us.all(edge_us => (time_us - edge_us).abs() > error_us))

  expect blamed_ids(recorded, times_us) == times_us.map(time_us => {
    innermost = truth.first_where(call => call.start_us <= time_us < call.end_us)
      else panic("the root is running")
    "{innermost.id}"
  })
}
