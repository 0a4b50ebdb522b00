// Who is to blame for each microsecond of a request. This is the rule that the walk in chain.stet
// is proved to follow. It never runs, and it takes the calls as they were uploaded, in any order.
import ./call { Call }

// The child took some time, wasn't marked as background, and returned before its parent ended.
pub spec fn could_wait_for(parent: Call, child: Call) -> Bool {
  child.parent_id == some(parent.id)
    and not child.background
    and child.start_us < child.end_us <= parent.end_us
}

pub spec fn wins_tie(call: Call, sibling: Call) -> Bool {
  call.start_us < sibling.start_us or (call.start_us == sibling.start_us and call.id <= sibling.id)
}

// A child wasn't waited for if it was still running when one that was waited for later started.
pub spec fn waited_for(calls: [Call], parent: Call, child: Call) -> Bool {
  decreases max(parent.end_us - child.end_us, 0)

  could_wait_for(parent, child) and every sibling in calls {
    if could_wait_for(parent, sibling) {
      if sibling.end_us == child.end_us {
        wins_tie(child, sibling)
      } else {
        not (sibling.start_us < child.end_us < sibling.end_us
          and waited_for(calls, parent, sibling))
      }
    }
  }
}

pub spec fn is_running(call: Call, time_us: Int) -> Bool { call.start_us <= time_us < call.end_us }

// At that time the viewer was waiting for `call`, through at most `steps` calls above it.
pub spec fn holds_up_viewer(calls: [Call], call: Call, time_us: Int, steps: Int) -> Bool {
  decreases steps

  if not is_running(call, time_us) { return false }
  if call.parent_id is none { return true }
  steps > 0 and any parent in calls {
    waited_for(calls, parent, call) and holds_up_viewer(calls, parent, time_us, steps - 1)
  }
}

// The viewer was waiting for `call`, and it wasn't waiting for a call of its own.
pub spec fn is_to_blame(calls: [Call], call: Call, time_us: Int) -> Bool {
  holds_up_viewer(calls, call, time_us, calls.size) and not any child in calls {
    waited_for(calls, call, child) and is_running(child, time_us)
  }
}

// A call waits for one child at a time.
pub proof fn waits_never_overlap(calls: [Call], parent: Call, a: Call, b: Call) {
  require calls.has(a), calls.has(b), waited_for(calls, parent, a), waited_for(calls, parent, b)
  claim a.end_us <= b.start_us
    or b.end_us <= a.start_us
    or (a.id == b.id and a.start_us == b.start_us)
}
