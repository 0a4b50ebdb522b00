// The timing record that collectors upload.
import json { Json }
import sql { Row }

// Microseconds since 1970, up to the largest integer that every JSON reader keeps exact.
pub type Micros = Int where 0 <= it < 1 << 53

pub type Name = Text where 1 <= it.size <= 200

pub data Call {
  id: Name,                 // Unique within its request.
  parent_id: Name? = none,  // The call that has none is the request's root.
  team: Name,
  operation: Name,
  start_us: Micros,
  end_us: Micros,
  background: Bool = false,  // The collector knows that the parent didn't wait for it.
} where start_us <= end_us, "can't end before it starts"

pub Call is Json
pub Call is Row

pub fn Call.duration_us(self) -> Micros { @end_us - @start_us }

pub fn Call.started_at(self) -> Moment {
  Moment.checked_from_micros(@start_us) else panic("every Micros is within a Moment's range")
}

// The uploaded call at this position has the id of another call, but not its contents.
pub data Contradiction { position: Int }

// Returns the uploaded calls that aren't stored yet, each once.
pub fn unseen(stored: [Call], uploaded: [Call]) -> List<Call> {
  var known = Map.of(stored, call => (call.id, call)), added = List<Call>()
  for position, call in uploaded {
    if known.get(call.id) is some(earlier) {
      if earlier != call { fail Contradiction { position } }
    } else {
      known[call.id] = call
      added.push(call)
    }
  }

  added
}
