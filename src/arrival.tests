// Sends drawn requests in shuffled, split, repeated and simultaneous uploads, and compares all that
// the server then reports with the model.
import keys
import random { Rng }
import tasks
import server/scenarios
import ./call { Call }
import ./helpers/agreement { check_everything }
import ./helpers/drawn { draw_calls, draw_uploads, drawn_names, gather }
import ./helpers/samples { release_time }
import ./helpers/service { admin, record_release, rename, send, test_keys, with_server }
import ./model { History }
import ./name { Name }

with scenarios
with Keys, keys.KeyChecks = test_keys()

test "however calls arrive, every report agrees with the model" (seed: u64) {
  set_time_limit(5m)
  with_server(() => {
    _ = record_release(release_time)

    var rng = random.new(seed), arrived = Map<Text, List<Call>>()
    uploads = draw_uploads(edit rng)

    // The reports are also checked on the way, when many requests have only partly arrived.
    for round in uploads.chunks(uploads.size.ceil_div(3)) {
      known = arrived.values().sum(calls => calls.size)
      added =
        tasks.map(round, upload => send(admin(), upload.request_id, upload.calls).int_at("added"))
      gather(edit arrived, round)

      expect known + added.sum() == arrived.values().sum(calls => calls.size)
      check_everything(arrived, edit rng)
    }
  })
}

// Uploads go on using the first three, whatever has become of them.
const team_names: List<Name> = drawn_names + ["n0", "n1"]

fn rename_at_random(edit rng: Rng, edit histories: List<History>, arrived: Map<Text, List<Call>>) {
  stored = arrived.values().flat_map(calls => calls)
  (from, to) = (team_names[rng.below(team_names.size)], team_names[rng.below(team_names.size)])
  expect rename(from, to).status() == model.rename(edit histories, stored, from, to)
}

fn check_renamed(arrived: Map<Text, List<Call>>, histories: [History], edit rng: Rng) {
  shown = Map.of_pairs(arrived.map((id, calls) => (id, model.renamed(calls, histories))))
  check_everything(shown, edit rng, team_names)
}

test "however teams are renamed between uploads, every report agrees with the model" (seed: u64) {
  set_time_limit(5m)
  with_server(() => {
    _ = record_release(release_time)

    var rng = random.new(seed), arrived = Map<Text, List<Call>>(), histories = List<History>()
    uploads = draw_uploads(edit rng)
    for round in uploads.chunks(uploads.size.ceil_div(3)) {
      for upload in round {
        expect send(admin(), upload.request_id, upload.calls).status() == 200
      }

      gather(edit arrived, round)
      for _ in 0..rng.below(6) { rename_at_random(edit rng, edit histories, arrived) }
      check_renamed(arrived, histories, edit rng)
    }
  })
}

// A copy of one of the calls. It often has another team, and sometimes differs in another way.
fn draw_copy(edit rng: Rng, calls: [Call]) -> Call {
  var call = calls[rng.below(calls.size)]
  if rng.below(2) == 0 { call.team = team_names[rng.below(team_names.size)] }
  match rng.below(30) {
    0 => call.parent_id = "other"
    1 => call.operation = team_names[rng.below(team_names.size)]
    2 => call.start_us -= 1
    3 => call.end_us += 1
    4 => call.background = not call.background
    else => {}
  }

  call
}

test "whatever names a call is sent under, it's saved once or refused, as in the model" (
  seed: u64,
) {
  set_time_limit(5m)
  with_server(() => {
    _ = record_release(release_time)

    var rng = random.new(seed), arrived = Map<Text, List<Call>>(), histories = List<History>()
    for request in 0..6 {
      calls = draw_calls(edit rng)
      var stored = List<Call>()
      for _ in 0..10 {
        batch = List.filled_by(1 + rng.below(3), _ => draw_copy(edit rng, calls))
        receipt = send(admin(), "r{request}", batch)
        if model.upload(edit stored, batch, histories) is some(added) {
          expect receipt.int_at("added") == added and receipt.int_at("call_count") == stored.size
          arrived["r{request}"] = stored
        } else {
          expect receipt.status() == 409
        }

        if rng.below(6) == 0 { rename_at_random(edit rng, edit histories, arrived) }
      }
    }

    check_renamed(arrived, histories, edit rng)
  })
}
