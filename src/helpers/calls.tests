// Makes calls for tests.
import ../call { Call, Micros }
import ../name { Name }

// The team and the operation are named after the id, but all three differ, so that a mix-up shows.
pub fn timed(id: Name, parent_id: Name?, start_us: Micros, end_us: Micros) -> Call {
  Call { id, parent_id, team: "{id}_team", operation: "{id}_op", start_us, end_us }
}

pub fn labeled(call: Call, team: Name, operation: Name) -> Call {
  Call { ..copy call, team, operation }
}

pub fn in_background(call: Call) -> Call { Call { ..copy call, background: true } }

// Its times are in milliseconds after 2027-01-15T08:00:00Z.
pub fn span(team: Name, operation: Name, parent_id: Name?, from_ms: Int, to_ms: Int) -> Call {
  base_us = 1_800_000_000_000_000
  call = timed("{operation}{from_ms}", parent_id, base_us + 1000 * from_ms, base_us + 1000 * to_ms)
  labeled(call, team, operation)
}

// Few values, so that calls often touch, tie and overlap.
type Tick = Int where 0 <= it <= 12

pub data Sketch { parent: u8, from: Tick, to: Tick, dice: Tick }

// Makes generated values into calls that form one tree, whose root is the first.
pub fn sketched(sketches: [Sketch]) -> List<Call> {
  var calls: List<Call> = [timed("root", none, 1, 11)]
  for at, sketch in sketches {
    parent = calls[Int(sketch.parent) % calls.size]
    call = timed("c{at}", parent.id, min(sketch.from, sketch.to), max(sketch.from, sketch.to))
    calls.push(if sketch.dice == 5 { in_background(call) } else { call })
  }

  calls
}
