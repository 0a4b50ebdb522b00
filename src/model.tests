// A slow model of what the service should say, written from NOTES.md. It shares no logic with the
// service, and has to stay that way, or one slip could change both.
import ./call { Call }
import ./name { Name }
import ./share { Percent }

// Walks back from the caller's end, for this one microsecond, and looks at every call at each step.
pub fn blamed_at(calls: [Call], caller: Call, time_us: Int) -> Call {
  var moment_us: Int = caller.end_us
  while time_us < moment_us {
    qualified = calls.filter(call => {
      (late_us, length_us) = (call.end_us - moment_us, call.end_us - call.start_us)
      call.parent_id == some(caller.id)
        and not call.background
        and length_us > 0
        and (late_us <= 0 or (late_us <= 10_000 and 2 * late_us < length_us))
    })

    child = qualified.min_by(call => {
      ((call.end_us - moment_us).abs(), call.end_us, call.start_us, call.id[..])
    }) else break

    if child.start_us <= time_us < child.end_us { return blamed_at(calls, child, time_us) }
    moment_us = child.start_us
  }

  caller
}

// `blamed` has a call for each microsecond of the wait.
pub data Verdict { status: Text, start_us: Int, blamed: List<Call> = [] }

pub fn verdict(calls: [Call]) -> Verdict {
  earliest_us = calls.map(call => Int(call.start_us)).min() else panic("there is a call")
  if calls.any(call => call.parent_id is some(id) and not calls.any(other => other.id == id)) {
    return Verdict { status: "incomplete", start_us: earliest_us }
  }

  roots = calls.filter(call => call.parent_id is none)
  if roots.size != 1 or family_size(calls, roots[0]) != calls.size {
    return Verdict { status: "invalid", start_us: earliest_us }
  }

  root = roots[0]
  if root.end_us - root.start_us > 600_000_000 {
    return Verdict { status: "invalid", start_us: earliest_us }
  }

  blamed =
    List.filled_by(root.end_us - root.start_us, i => blamed_at(calls, root, root.start_us + i))
  Verdict { status: "complete", start_us: root.start_us, blamed }
}

fn family_size(calls: [Call], head: Call) -> Int {
  1 + calls.filter(call => call.parent_id == some(head.id)).sum(child => family_size(calls, child))
}

pub type Option = all | slowest(Int) | min_duration_us(Int)

// The requests that started in some window. `durations` has the ones under the cutoff too.
pub data Period {
  from_us: Int,
  to_us: Int,
  requests: Int,
  excluded: Int,
  blamed: List<Call>,
  durations: List<Int>,
  cutoff_us: Int?,
  faster: Int?,
}

pub fn period(verdicts: [Verdict], from_us: Int, to_us: Int, option: Option) -> Period {
  inside = verdicts.filter(each => from_us <= each.start_us < to_us)
  complete = inside.filter(each => each.status == "complete")
  durations = complete.map(each => each.blamed.size)
  cutoff_us = cutoff(durations, option)
  counted = complete.filter(each => each.blamed.size >= (cutoff_us else 0))
  Period {
    from_us,
    to_us,
    requests: counted.size,
    excluded: inside.size - complete.size,
    blamed: counted.flat_map(each => each.blamed),
    durations,
    cutoff_us,
    faster: if option == :all { none } else { complete.size - counted.size },
  }
}

fn cutoff(durations: [Int], option: Option) -> Int? {
  match option {
    :all => none
    :min_duration_us(least) => least
    :slowest(percent) => {
      var taken = List<Int>()
      for each in reverse durations.sorted() {
        if 100 * taken.size < percent * durations.size { taken.push(each) }
      }

      taken.min()
    }
  }
}

// The shortest duration that at least this much of the requests don't exceed.
pub fn Period.percentile(self, percent: Int) -> Int? {
  @durations
    .filter(limit => 100 * @durations.count(each => each <= limit) >= percent * @durations.size)
    .min()
}

// A line of a ranking: a whole team, or one of its operations.
pub data Line { team: Text, operation: Text? = none }

pub fn Line.name(self) -> Text { @operation else @team }

pub fn Period.delay_us(self, line: Line) -> Int {
  @blamed.count(call => {
    call.team == line.team and (line.operation is none or line.operation == some(call.operation))
  })
}

pub fn Period.mean_us(self, line: Line) -> Int { rounded(@delay_us(line), @requests) }

pub fn Period.percent(self, line: Line) -> Percent {
  Percent.units(rounded(10_000 * @delay_us(line), @blamed.size))
}

fn rounded(numerator: Int, denominator: Int) -> Int {
  if denominator == 0 { 0 } else { (2 * numerator + denominator) / (2 * denominator) }
}

// The teams that have some blame, or else the operations of this team that do, in order of name.
pub fn lines(blamed: [Call], team: Text?) -> List<Line> {
  var found = List<Line>()
  for call in blamed {
    if team is none { found.push_unique(Line { team: call.team }) }
    if team == some(call.team) {
      found.push_unique(Line { team: call.team, operation: call.operation })
    }
  }

  found.sorted_by(line => line.name())
}

pub data Delayed { id: Text, start_us: Int, duration_us: Int, delay_us: Int }

// `whole` is the report that the list goes with.
pub fn delays(verdicts: Map<Text, Verdict>, whole: Period, line: Line) -> List<Delayed> {
  verdicts
    .filter_map((id, each) => {
      alone = period([each], whole.from_us, whole.to_us, :min_duration_us(whole.cutoff_us else 0))
      delay_us = alone.delay_us(line)
      if delay_us == 0 { return none }
      Delayed { id, start_us: each.start_us, duration_us: each.blamed.size, delay_us }
    })
    .sorted_by(each => (each.delay_us, each.start_us, each.id[..]))
    .reversed()
}

// A team that has been renamed, with every name that it has had, including its current one.
pub data History { name: Name, had: List<Name> }

// The calls as they're to be shown.
pub fn renamed(calls: [Call], histories: [History]) -> List<Call> {
  calls.map(call => {
    history = histories.first_where(each => each.had.has(call.team))
    Call { ..copy call, team: history?.name else call.team }
  })
}

// Returns the status of the reply.
pub fn rename(edit histories: List<History>, calls: [Call], from: Name, to: Name) -> Int {
  if from == to { return 400 }
  if not renamed(calls, histories).any(call => call.team == from) { return 404 }
  if histories.any(each => each.had.has(to) and each.name != to and each.name != from) {
    return 409
  }

  joined = histories.filter(each => each.name == from or each.name == to)
  histories.retain(each => not joined.has(each))
  histories.push(History { name: to, had: joined.flat_map(each => each.had) + [from, to] })
  200
}

// Returns how many calls the upload adds, or none if it's refused.
pub fn upload(edit stored: List<Call>, uploaded: [Call], histories: [History]) -> Int? {
  shown = renamed(stored + uploaded, histories)
  if shown.any(a => shown.any(b => a.id == b.id and a != b)) { return none }

  known = stored.size
  for call in uploaded {
    if not stored.any(each => each.id == call.id) { stored.push(call) }
  }

  stored.size - known
}
