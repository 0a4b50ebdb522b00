// Who is to blame for each microsecond of a request. This is the rule that the walk in chain.stet
// is proved to follow. It never runs, and it takes the calls as they were uploaded, in any order.
import ./call { Call, are_same_calls, has_distinct_ids }
import ./tree { has_several_roots }

part proofs/blame

// Clocks disagree, so a call may end late by up to 10 ms, and by less than half of its length.
pub spec fn ended_in_time(call: Call, moment_us: Int) -> Bool {
  late_us = call.end_us - moment_us
  late_us <= 0 or (late_us <= 10_000 and 2 * late_us < call.end_us - call.start_us)
}

// The parent could have been waiting for the child until that moment.
pub spec fn qualifies(parent: Call, child: Call, moment_us: Int) -> Bool {
  child.parent_id == some(parent.id)
    and not child.background
    and child.start_us < child.end_us
    and ended_in_time(child, moment_us)
}

pub spec fn wins_tie(call: Call, sibling: Call) -> Bool {
  call.start_us < sibling.start_us or (call.start_us == sibling.start_us and call.id <= sibling.id)
}

// The end that's nearer to the moment wins, and then the earlier one.
pub spec fn is_preferred(call: Call, sibling: Call, moment_us: Int) -> Bool {
  (own_us, other_us) = ((call.end_us - moment_us).abs(), (sibling.end_us - moment_us).abs())
  if own_us != other_us { return own_us < other_us }
  if call.end_us != sibling.end_us { return call.end_us < sibling.end_us }
  wins_tie(call, sibling)
}

pub spec fn is_chosen(calls: [Call], parent: Call, child: Call, moment_us: Int) -> Bool {
  qualifies(parent, child, moment_us) and every sibling in calls {
    if qualifies(parent, sibling, moment_us) { is_preferred(child, sibling, moment_us) }
  }
}

pub spec fn is_running(call: Call, time_us: Int) -> Bool { call.start_us <= time_us < call.end_us }

// Walking back from that moment finds the parent waiting for `child` at `time_us`. Each child
// that's chosen is waited for until its moment at the latest, and its start is the next moment.
pub spec fn waits_from(
  calls: [Call],
  parent: Call,
  child: Call,
  time_us: Int,
  moment_us: Int,
) -> Bool {
  claim if result {
    qualifies(parent, child, moment_us) and is_running(child, time_us)
  }

  decreases max(moment_us - time_us, 0)

  time_us < moment_us and any chosen in calls {
    is_chosen(calls, parent, chosen, moment_us)
      and if time_us < chosen.start_us {
        waits_from(calls, parent, child, time_us, chosen.start_us)
      } else {
        chosen == child and is_running(child, time_us)
      }
  }
}

// The walk starts at the parent's recorded end, even if the parent was itself late.
pub spec fn waited_for(calls: [Call], parent: Call, child: Call, time_us: Int) -> Bool {
  waits_from(calls, parent, child, time_us, parent.end_us)
}

// At that time the viewer was waiting for `call`, through at most `steps` calls above it.
pub spec fn holds_up_viewer(calls: [Call], call: Call, time_us: Int, steps: Int) -> Bool {
  decreases steps

  if not is_running(call, time_us) { return false }
  if call.parent_id is none { return true }
  steps > 0 and any parent in calls {
    waited_for(calls, parent, call, time_us) and holds_up_viewer(calls, parent, time_us, steps - 1)
  }
}

// The viewer was waiting for `call`, and it wasn't waiting for a call of its own.
pub spec fn is_to_blame(calls: [Call], call: Call, time_us: Int) -> Bool {
  holds_up_viewer(calls, call, time_us, calls.size)
    and not any child in calls { waited_for(calls, call, child, time_us) }
}

// ## What follows from the rule

// This call, or one at most `steps` above it, was marked as background or ended too long after its
// parent.
pub spec fn is_in_background(calls: [Call], call: Call, steps: Int) -> Bool {
  decreases steps

  any parent in calls {
    call.parent_id == some(parent.id)
      and (call.background
        or call.end_us > parent.end_us + 10_000
        or (call.end_us > parent.end_us
          and 2 * (call.end_us - parent.end_us) >= call.end_us - call.start_us)
        or (steps > 0 and is_in_background(calls, parent, steps - 1)))
  }
}

pub proof fn background_holds_up_nobody(calls: [Call], call: Call, time_us: Int, steps: Int) {
  require has_distinct_ids(calls)
  claim if holds_up_viewer(calls, call, time_us, steps) { not is_in_background(calls, call, steps) }
  decreases steps

  if steps > 0 {
    prove every parent in calls {
      if holds_up_viewer(calls, parent, time_us, steps - 1) {
        not is_in_background(calls, parent, steps - 1)
      }
    } by {
      background_holds_up_nobody(calls, parent, time_us, steps - 1)
    }
  }
}

pub spec fn ran_side_by_side(a: Call, b: Call) -> Bool {
  a.id != b.id
    and a.parent_id is not none
    and a.parent_id == b.parent_id
    and min(a.end_us, b.end_us) - max(a.start_us, b.start_us) > 10_000
}

// Of two siblings that ran at once for over 10 ms, only one can hold up the viewer, at any time.
pub proof fn only_one_sibling_holds_up(calls: [Call], a: Call, a_us: Int, b: Call, b_us: Int) {
  require has_distinct_ids(calls), calls.has(a), calls.has(b), ran_side_by_side(a, b)
  claim not (holds_up_viewer(calls, a, a_us, calls.size)
    and holds_up_viewer(calls, b, b_us, calls.size))

  prove every parent in calls {
    not (waited_for(calls, parent, a, a_us) and waited_for(calls, parent, b, b_us))
  } by {
    if waited_for(calls, parent, a, a_us) and waited_for(calls, parent, b, b_us) {
      waits_take_turns(calls, parent, a, a_us, b, b_us, parent.end_us)
    }
  }
}

// The rule leaves no choice.
pub proof fn only_one_is_to_blame(calls: [Call], a: Call, b: Call, time_us: Int) {
  require has_distinct_ids(calls), not has_several_roots(calls), calls.has(a), calls.has(b)
  require is_to_blame(calls, a, time_us), is_to_blame(calls, b, time_us)
  claim a == b

  holder_is_above(calls, b, a, time_us, calls.size)
  step_down(calls, b, a, time_us, calls.size)
}

// The order in which the calls are listed makes no difference to who is to blame.
pub proof fn order_is_ignored(a: [Call], b: [Call], call: Call, time_us: Int) {
  require has_distinct_ids(a), has_distinct_ids(b), are_same_calls(a, b)
  claim is_to_blame(a, call, time_us) == is_to_blame(b, call, time_us)

  same_size(a, b)
  same_holdup(a, b, call, time_us, a.size)
  prove every child in a {
    waited_for(a, call, child, time_us) == waited_for(b, call, child, time_us)
  } by {
    same_wait(a, b, call, child, time_us, call.end_us)
  }
}
