// A slow model of what the service should say, written from NOTES.md. It shares no logic with the
// service, and has to stay that way, or one slip could change both.
import ./call { Call }
import ./share { Percent }

// Steps back a microsecond at a time. At each it asks whether a child has just returned, and if so
// follows that child back to its start. It returns whom each one is blamed on.
pub fn blamed_by_model(calls: [Call], caller: Call, from_us: Int) -> List<Call> {
  var blamed = List<Call>(), now: Int = caller.end_us
  while now > from_us {
    returned = calls.filter(call => {
      call.parent_id == some(caller.id)
        and not call.background
        and call.start_us < now
        and call.end_us == now
    })

    earlier: List<Call> = match returned.min_by(call => (call.start_us, call.id[..])) {
      some(child) => blamed_by_model(calls, child, max(from_us, child.start_us))
      none => [caller]
    }

    now -= earlier.size
    blamed = earlier + blamed
  }

  blamed
}

// `blamed` has a call for each microsecond of the wait.
pub data Verdict { status: Text, start_us: Int, blamed: List<Call> = [] }

pub fn verdict(calls: [Call]) -> Verdict {
  earliest_us = calls.map(call => Int(call.start_us)).min() else panic("there is a call")
  if calls.any(call => call.parent_id is some(id) and not calls.any(other => other.id == id)) {
    return Verdict { status: "incomplete", start_us: earliest_us }
  }

  roots = calls.filter(call => call.parent_id is none)
  if roots.size != 1 or family_size(calls, roots[0]) != calls.size {
    return Verdict { status: "invalid", start_us: earliest_us }
  }

  start_us = roots[0].start_us
  Verdict { status: "complete", start_us, blamed: blamed_by_model(calls, roots[0], start_us) }
}

fn family_size(calls: [Call], head: Call) -> Int {
  1 + calls.filter(call => call.parent_id == some(head.id)).sum(child => family_size(calls, child))
}

// The requests that started in some window.
pub data Period { requests: Int, excluded: Int, blamed: List<Call> }

pub fn period(verdicts: [Verdict], from_us: Int, to_us: Int) -> Period {
  inside = verdicts.filter(each => from_us <= each.start_us < to_us)
  requests = inside.count(each => each.status == "complete")
  Period {
    requests,
    excluded: inside.size - requests,
    blamed: inside.flat_map(each => each.blamed),
  }
}

// A line of a ranking: a whole team, or one of its operations.
pub data Line { team: Text, operation: Text? = none }

pub fn Line.name(self) -> Text { @operation else @team }

pub fn Period.delay_us(self, line: Line) -> Int {
  @blamed.count(call => {
    call.team == line.team and (line.operation is none or line.operation == some(call.operation))
  })
}

pub fn Period.mean_us(self, line: Line) -> Int { rounded(@delay_us(line), @requests) }

pub fn Period.percent(self, line: Line) -> Percent {
  Percent.units(rounded(10_000 * @delay_us(line), @blamed.size))
}

fn rounded(numerator: Int, denominator: Int) -> Int {
  if denominator == 0 { 0 } else { (2 * numerator + denominator) / (2 * denominator) }
}

// The teams that have some blame, or else the operations of this team that do, in order of name.
pub fn lines(blamed: [Call], team: Text?) -> List<Line> {
  var found = List<Line>()
  for call in blamed {
    if team is none { found.push_unique(Line { team: call.team }) }
    if team == some(call.team) {
      found.push_unique(Line { team: call.team, operation: call.operation })
    }
  }

  found.sorted_by(line => line.name())
}
