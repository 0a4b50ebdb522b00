// Collectors send calls again, so an upload has to tell a copy from a contradiction.
import ./call { Call, has_distinct_ids }
import ./name { CurrentNames }

// Two copies of a call may differ in the team's name alone, if both names belong to one team.
spec fn is_copy(call: Call, other: Call, names: CurrentNames) -> Bool {
  call == Call { ..copy other, team: call.team }
    and (names.get(call.team) else call.team) == (names.get(other.team) else other.team)
}

spec fn has_copy(calls: [Call], call: Call, names: CurrentNames) -> Bool {
  any other in calls { is_copy(call, other, names) }
}

fn renamed(call: Call, names: CurrentNames) -> Call {
  Call { ..copy call, team: name.current(names, call.team) }
}

// The uploaded call at this position has the id of another call, but isn't a copy of it.
pub data Contradiction { position: Int }

spec fn contradicts(call: Call, others: [Call], names: CurrentNames) -> Bool {
  any other in others { other.id == call.id and not is_copy(call, other, names) }
}

// Returns the uploaded calls that aren't stored yet, each once.
pub fn unseen(stored: [Call], uploaded: [Call], names: CurrentNames) -> List<Call> {
  // No call is lost or made up, and one that's sent twice counts once.
  claim if succeeds {
    (every call in uploaded {
      has_copy(stored, call, names) or has_copy(result, call, names)
    }) and every call in result { uploaded.has(call) }
  }

  claim if succeeds and has_distinct_ids(stored) { has_distinct_ids(stored + result) }

  // Only a contradiction is refused, so a repeat never is.
  claim if has_distinct_ids(stored) {
    fails == any call in uploaded {
      contradicts(call, stored, names) or contradicts(call, uploaded, names)
    }
  }

  var known = Map.of(stored, call => (call.id, call)), added = List<Call>()
  for position, call in uploaded {
    invariant every id, earlier in known {
      earlier.id == id and (stored.has(earlier) or added.has(earlier))
    }

    invariant every earlier in stored { known.has(earlier.id) }
    invariant every earlier in added { known.has(earlier.id) and uploaded.has(earlier) }

    // Each call so far is stored or added.
    invariant every earlier in uploaded[..position] {
      has_copy(stored, earlier, names) or has_copy(added, earlier, names)
    }

    // None is both, and none is added twice.
    invariant if has_distinct_ids(stored) { has_distinct_ids(stored + added) }

    if known.get(call.id) is some(earlier) {
      if renamed(earlier, names) != renamed(call, names) { fail Contradiction { position } }
    } else {
      known[call.id] = call
      added.push(call)
    }
  }

  added
}
