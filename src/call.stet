// The timing record that collectors upload.
import json { Json }
import sql { Row }

// Microseconds since 1970, up to the largest integer that every JSON reader keeps exact.
pub type Micros = Int where 0 <= it < 1 << 53

pub type Name = Text where 1 <= it.size <= 200

// The router takes this name to stand for a segment that it couldn't decode.
pub const undecodable: Str = "\u{fffd}"

// The router refuses other names in a path, however they're escaped.
pub fn fits_in_path(name: Str) -> Bool {
  name != undecodable
    and name.bytes.all(byte => byte >= ' ' and byte != 0x7f)
    and name.split_in(separators).all(part => part != "." and part != "..")
}

const separators = ascii_set(`/\;`)

pub data Call {
  id: Name,                 // Unique within its request.
  parent_id: Name? = none,  // The call that has none is the request's root.
  team: Name,
  operation: Name,
  start_us: Micros,
  end_us: Micros,
  background: Bool = false,  // The collector knows that the parent didn't wait for it.
} where start_us <= end_us, "can't end before it starts"

pub Call is Json
pub Call is Row

pub fn Call.duration_us(self) -> Micros { @end_us - @start_us }

pub fn Call.started_at(self) -> Moment {
  claim result.micros() == @start_us

  Moment.checked_from_micros(@start_us) else panic("every Micros is within a Moment's range")
}

pub spec fn has_distinct_ids(calls: [Call]) -> Bool { calls.all_distinct(call => call.id) }

pub fn ids_differ(calls: [Call]) -> Bool {
  claim result == has_distinct_ids(calls)

  Map.of(calls, call => (call.id[..], ())).size == calls.size
}

pub spec fn are_same_calls(a: [Call], b: [Call]) -> Bool {
  (every call in a { b.has(call) }) and every call in b { a.has(call) }
}

// Has the current name for names that teams have given up.
pub type CurrentNames = Map<Name, Name>

// Two copies of a call may differ in the team's name alone, if both names belong to one team.
spec fn is_copy(call: Call, other: Call, names: CurrentNames) -> Bool {
  call == Call { ..copy other, team: call.team }
    and (names.get(call.team) else call.team) == (names.get(other.team) else other.team)
}

spec fn has_copy(calls: [Call], call: Call, names: CurrentNames) -> Bool {
  any other in calls { is_copy(call, other, names) }
}

fn Call.renamed(self, names: CurrentNames) -> Call {
  Call { ..copy self, team: names.get(@team) else @team }
}

// The uploaded call at this position has the id of another call, but isn't a copy of it.
pub data Contradiction { position: Int }

spec fn contradicts(call: Call, others: [Call], names: CurrentNames) -> Bool {
  any other in others { other.id == call.id and not is_copy(call, other, names) }
}

// Returns the uploaded calls that aren't stored yet, each once.
pub fn unseen(stored: [Call], uploaded: [Call], names: CurrentNames) -> List<Call> {
  // No call is lost or made up, and one that's sent twice counts once.
  claim if succeeds {
    (every call in uploaded {
      has_copy(stored, call, names) or has_copy(result, call, names)
    }) and every call in result { uploaded.has(call) }
  }

  claim if succeeds and has_distinct_ids(stored) { has_distinct_ids(stored + result) }

  // Only a contradiction is refused, so a repeat never is.
  claim if has_distinct_ids(stored) {
    fails == any call in uploaded {
      contradicts(call, stored, names) or contradicts(call, uploaded, names)
    }
  }

  var known = Map.of(stored, call => (call.id, call)), added = List<Call>()
  for position, call in uploaded {
    invariant every id, earlier in known {
      earlier.id == id and (stored.has(earlier) or added.has(earlier))
    }

    invariant every earlier in stored { known.has(earlier.id) }
    invariant every earlier in added { known.has(earlier.id) and uploaded.has(earlier) }

    // Each call so far is stored or added.
    invariant every earlier in uploaded[..position] {
      has_copy(stored, earlier, names) or has_copy(added, earlier, names)
    }

    // None is both, and none is added twice.
    invariant if has_distinct_ids(stored) { has_distinct_ids(stored + added) }

    if known.get(call.id) is some(earlier) {
      if earlier.renamed(names) != call.renamed(names) { fail Contradiction { position } }
    } else {
      known[call.id] = call
      added.push(call)
    }
  }

  added
}
