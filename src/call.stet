// The timing record that collectors upload.
import json { Json }
import sql { Row }

// Microseconds since 1970, up to the largest integer that every JSON reader keeps exact.
pub type Micros = Int where 0 <= it < 1 << 53

pub type Name = Text where 1 <= it.size <= 200

pub data Call {
  id: Name,  // Unique within its request.
  parent_id: Name? = none,  // The call that has none is the request's root.
  team: Name,
  operation: Name,
  start_us: Micros,
  end_us: Micros,
  background: Bool = false,  // The collector knows that the parent didn't wait for it.
} where start_us <= end_us, "can't end before it starts"

pub Call is Json
pub Call is Row

pub fn Call.duration_us(self) -> Micros { @end_us - @start_us }
