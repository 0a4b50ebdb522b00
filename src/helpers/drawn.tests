// Draws requests, and splits them into shuffled and repeated uploads.
import random { Rng }
import ../call { Call }
import ../name { Name }
import ./samples { hour_us, release_us }

// Requests start within microseconds of these, which are where the windows meet.
const edges_us = [release_us - hour_us, release_us, release_us, release_us + hour_us]

// Teams, operations and ids draw on the same names, so that only their place tells them apart.
pub const drawn_names: List<Name> = ["c0", "c1", "c2"]

pub fn draw_calls(edit rng: Rng) -> List<Call> {
  base_us = edges_us[rng.below(edges_us.size)] - 2
  count = 1 + rng.below(8)

  var calls = List<Call>()
  for at in 0..count {
    start_us = base_us + rng.below(if at == 0 { 4 } else { 8 })
    absurd_us = if rng.below(12) == 0 { 600_000_001 } else { 0 }
    calls.push(Call {
      id: "c{at}",
      parent_id: match rng.below(30) {
        0 => none
        1 => "c{rng.below(count + 1)}"  // This may be missing, or close a cycle.
        else => if at == 0 { none } else { "c{rng.below(at)}" }
      },
      team: drawn_names[rng.below(drawn_names.size)],
      operation: drawn_names[rng.below(drawn_names.size)],
      start_us,
      end_us: start_us + absurd_us + rng.below(if at == 0 { 16 } else { 7 }),
      background: rng.below(8) == 0,
    })
  }

  calls
}

pub data Upload { request_id: Text, calls: List<Call> }

pub fn draw_uploads(edit rng: Rng) -> List<Upload> {
  var uploads = List<Upload>()
  for request in 0..12 {
    var calls = draw_calls(edit rng)
    for _ in 0..rng.below(4) { calls.push(calls[rng.below(calls.size)]) }
    rng.shuffle(edit calls)
    for batch in calls.chunks(1 + rng.below(4)) {
      uploads.push(Upload { request_id: "r{request}", calls: copy batch })
    }
  }

  rng.shuffle(edit uploads)
  uploads
}

// Adds the uploads' calls to those that each request has, leaving out repeats.
pub fn gather(edit arrived: Map<Text, List<Call>>, uploads: [Upload]) {
  for upload in uploads {
    for call in upload.calls {
      arrived.get_or_insert(upload.request_id, []).push_unique(call)
    }
  }
}
