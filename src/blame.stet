// Who is to blame for each microsecond of a request. This is the rule that the walk in chain.stet
// is proved to follow. It never runs, and it takes the calls as they were uploaded, in any order.
import ./call { Call, are_same_calls, has_distinct_ids }
import ./tree { has_several_roots }

part proofs/blame

// The child took some time, wasn't marked as background, and returned before its parent ended.
pub spec fn could_wait_for(parent: Call, child: Call) -> Bool {
  child.parent_id == some(parent.id)
    and not child.background
    and child.start_us < child.end_us <= parent.end_us
}

pub spec fn wins_tie(call: Call, sibling: Call) -> Bool {
  call.start_us < sibling.start_us or (call.start_us == sibling.start_us and call.id <= sibling.id)
}

// A child wasn't waited for if it was still running when one that was waited for later started.
pub spec fn waited_for(calls: [Call], parent: Call, child: Call) -> Bool {
  decreases max(parent.end_us - child.end_us, 0)

  could_wait_for(parent, child) and every sibling in calls {
    if could_wait_for(parent, sibling) {
      if sibling.end_us == child.end_us {
        wins_tie(child, sibling)
      } else {
        not (sibling.start_us < child.end_us < sibling.end_us
          and waited_for(calls, parent, sibling))
      }
    }
  }
}

pub spec fn is_running(call: Call, time_us: Int) -> Bool { call.start_us <= time_us < call.end_us }

// At that time the viewer was waiting for `call`, through at most `steps` calls above it.
pub spec fn holds_up_viewer(calls: [Call], call: Call, time_us: Int, steps: Int) -> Bool {
  decreases steps

  if not is_running(call, time_us) { return false }
  if call.parent_id is none { return true }
  steps > 0 and any parent in calls {
    waited_for(calls, parent, call) and holds_up_viewer(calls, parent, time_us, steps - 1)
  }
}

// The viewer was waiting for `call`, and it wasn't waiting for a call of its own.
pub spec fn is_to_blame(calls: [Call], call: Call, time_us: Int) -> Bool {
  holds_up_viewer(calls, call, time_us, calls.size) and not any child in calls {
    waited_for(calls, call, child) and is_running(child, time_us)
  }
}

// ## What follows from the rule

// This call, or one at most `steps` above it, was marked as background or outlived its parent.
pub spec fn is_in_background(calls: [Call], call: Call, steps: Int) -> Bool {
  decreases steps

  any parent in calls {
    call.parent_id == some(parent.id)
      and (call.background
        or call.end_us > parent.end_us
        or (steps > 0 and is_in_background(calls, parent, steps - 1)))
  }
}

pub proof fn background_holds_up_nobody(calls: [Call], call: Call, time_us: Int, steps: Int) {
  require has_distinct_ids(calls)
  claim if holds_up_viewer(calls, call, time_us, steps) { not is_in_background(calls, call, steps) }
  decreases steps

  if steps > 0 {
    prove every parent in calls {
      if holds_up_viewer(calls, parent, time_us, steps - 1) {
        not is_in_background(calls, parent, steps - 1)
      }
    } by {
      background_holds_up_nobody(calls, parent, time_us, steps - 1)
    }
  }
}

pub spec fn ran_side_by_side(a: Call, b: Call) -> Bool {
  a.id != b.id
    and a.parent_id is not none
    and a.parent_id == b.parent_id
    and a.start_us < b.end_us
    and b.start_us < a.end_us
}

// Of two siblings that were ever running at once, only one can hold up the viewer, at any time.
pub proof fn only_one_sibling_holds_up(calls: [Call], a: Call, a_us: Int, b: Call, b_us: Int) {
  require has_distinct_ids(calls), calls.has(a), calls.has(b), ran_side_by_side(a, b)
  claim not (holds_up_viewer(calls, a, a_us, calls.size)
    and holds_up_viewer(calls, b, b_us, calls.size))
}

// The rule leaves no choice.
pub proof fn only_one_is_to_blame(calls: [Call], a: Call, b: Call, time_us: Int) {
  require has_distinct_ids(calls), not has_several_roots(calls), calls.has(a), calls.has(b)
  require is_to_blame(calls, a, time_us), is_to_blame(calls, b, time_us)
  claim a == b

  holder_is_above(calls, b, a, time_us, calls.size)
  step_down(calls, b, a, time_us, calls.size)
}

// The order in which the calls are listed makes no difference to who is to blame.
pub proof fn order_is_ignored(a: [Call], b: [Call], call: Call, time_us: Int) {
  require has_distinct_ids(a), has_distinct_ids(b), are_same_calls(a, b)
  claim is_to_blame(a, call, time_us) == is_to_blame(b, call, time_us)

  same_size(a, b)
  same_holdup(a, b, call, time_us, a.size)
  prove every child in a { waited_for(a, call, child) == waited_for(b, call, child) } by {
    same_wait(a, b, call, child)
  }
}
