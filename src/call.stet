// The timing record that collectors upload.
import json { Json }
import sql { Row }
import ./name { Name }

// Microseconds since 1970, up to the largest integer that every JSON reader keeps exact.
pub type Micros = Int where 0 <= it < 1 << 53

pub data Call {
  id: Name,                 // Unique within its request.
  parent_id: Name? = none,  // The call that has none is the request's root.
  team: Name,
  operation: Name,
  start_us: Micros,
  end_us: Micros,
  background: Bool = false,  // The collector knows that the parent didn't wait for it.
} where start_us <= end_us, "can't end before it starts"

pub Call is Json
pub Call is Row

pub fn Call.duration_us(self) -> Micros { @end_us - @start_us }

pub fn Call.started_at(self) -> Moment {
  claim result.micros() == @start_us

  Moment.checked_from_micros(@start_us) else panic("every Micros is within a Moment's range")
}

pub spec fn has_distinct_ids(calls: [Call]) -> Bool { calls.all_distinct(call => call.id) }

pub fn ids_differ(calls: [Call]) -> Bool {
  claim result == has_distinct_ids(calls)

  Map.of(calls, call => (call.id[..], ())).size == calls.size
}

pub spec fn are_same_calls(a: [Call], b: [Call]) -> Bool {
  (every call in a { b.has(call) }) and every call in b { a.has(call) }
}
