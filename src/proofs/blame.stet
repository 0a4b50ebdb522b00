// The inductions behind blame.stet's lemmas.
part of blame

// Only one child can be chosen at a moment, so knowing it settles that step of the walk.
proof fn one_step(calls: [Call], parent: Call, chosen: Call, time_us: Int, moment_us: Int) {
  require has_distinct_ids(calls), calls.has(chosen), is_chosen(calls, parent, chosen, moment_us)
  require time_us < moment_us
  claim every child in calls {
    waits_from(calls, parent, child, time_us, moment_us)
      == if time_us < chosen.start_us {
        waits_from(calls, parent, child, time_us, chosen.start_us)
      } else {
        chosen == child and is_running(child, time_us)
      }
  }
}

// Two children that are both waited for overlap by no more than the allowance, and are never waited
// for at the same time.
proof fn waits_take_turns(
  calls: [Call],
  parent: Call,
  a: Call,
  a_us: Int,
  b: Call,
  b_us: Int,
  moment_us: Int,
) {
  require has_distinct_ids(calls), calls.has(a), calls.has(b), a != b
  require waits_from(calls, parent, a, a_us, moment_us),
    waits_from(calls, parent, b, b_us, moment_us)
  claim a_us != b_us and not ran_side_by_side(a, b)
  decreases moment_us - a_us

  if calls.first_where(call => is_chosen(calls, parent, call, moment_us)) is some(chosen) {
    one_step(calls, parent, chosen, a_us, moment_us)
    one_step(calls, parent, chosen, b_us, moment_us)
    if a_us < chosen.start_us and b_us < chosen.start_us {
      waits_take_turns(calls, parent, a, a_us, b, b_us, chosen.start_us)
    }
  }
}

proof fn same_size(a: [Call], b: [Call]) {
  require has_distinct_ids(a), has_distinct_ids(b), are_same_calls(a, b)
  claim a.size == b.size

  pigeonhole(a, call => call.id, b.map(call => call.id))
  pigeonhole(b, call => call.id, a.map(call => call.id))
}

proof fn same_wait(a: [Call], b: [Call], parent: Call, child: Call, time_us: Int, moment_us: Int) {
  require are_same_calls(a, b)
  claim waits_from(a, parent, child, time_us, moment_us)
    == waits_from(b, parent, child, time_us, moment_us)
  decreases max(moment_us - time_us, 0)

  prove every chosen in a {
    is_chosen(a, parent, chosen, moment_us) == is_chosen(b, parent, chosen, moment_us)
  }

  prove every chosen in a {
    if time_us < chosen.start_us < moment_us {
      waits_from(a, parent, child, time_us, chosen.start_us)
        == waits_from(b, parent, child, time_us, chosen.start_us)
    }
  } by {
    same_wait(a, b, parent, child, time_us, chosen.start_us)
  }
}

proof fn same_holdup(a: [Call], b: [Call], call: Call, time_us: Int, steps: Int) {
  require are_same_calls(a, b)
  claim holds_up_viewer(a, call, time_us, steps) == holds_up_viewer(b, call, time_us, steps)
  decreases steps

  if steps > 0 {
    prove every parent in a {
      waited_for(a, parent, call, time_us) == waited_for(b, parent, call, time_us)
        and holds_up_viewer(a, parent, time_us, steps - 1)
          == holds_up_viewer(b, parent, time_us, steps - 1)
    } by {
      same_wait(a, b, parent, call, time_us, parent.end_us)
      same_holdup(a, b, parent, time_us, steps - 1)
    }
  }
}

// At that time `top` was waiting for `call`, through at most `steps` calls, or is that call.
spec fn is_above(calls: [Call], top: Call, call: Call, time_us: Int, steps: Int) -> Bool {
  decreases steps

  if top == call { return true }
  steps > 0 and any parent in calls {
    waited_for(calls, parent, call, time_us) and is_above(calls, top, parent, time_us, steps - 1)
  }
}

// The path from `top` down to another call goes through one of its children.
proof fn step_down(calls: [Call], top: Call, call: Call, time_us: Int, steps: Int) {
  require calls.has(call), is_above(calls, top, call, time_us, steps)
  claim top == call or any child in calls {
    waited_for(calls, top, child, time_us) and is_above(calls, child, call, time_us, steps)
  }

  decreases steps

  if top != call
      and calls.first_where(
        parent => waited_for(calls, parent, call, time_us)
          and is_above(calls, top, parent, time_us, steps - 1)
      ) is some(parent) {
    step_down(calls, top, parent, time_us, steps - 1)
  }
}

proof fn root_is_above(calls: [Call], root: Call, call: Call, time_us: Int, steps: Int) {
  require not has_several_roots(calls), calls.has(root), root.parent_id is none
  require calls.has(call), holds_up_viewer(calls, call, time_us, steps)
  claim is_above(calls, root, call, time_us, steps)
  decreases steps

  if call.parent_id is not none
      and calls.first_where(
        parent => waited_for(calls, parent, call, time_us)
          and holds_up_viewer(calls, parent, time_us, steps - 1)
      ) is some(parent) {
    root_is_above(calls, root, parent, time_us, steps - 1)
  }
}

// Every call that holds up the viewer is on the path from the root to the one that's to blame.
proof fn holder_is_above(calls: [Call], holder: Call, blamed: Call, time_us: Int, steps: Int) {
  require has_distinct_ids(calls),
    not has_several_roots(calls),
    calls.has(holder),
    calls.has(blamed)
  require holds_up_viewer(calls, holder, time_us, steps), is_to_blame(calls, blamed, time_us)
  claim is_above(calls, holder, blamed, time_us, calls.size)
  decreases steps

  if holder.parent_id is none {
    root_is_above(calls, holder, blamed, time_us, calls.size)
  } else if calls.first_where(
    parent => waited_for(calls, parent, holder, time_us)
      and holds_up_viewer(calls, parent, time_us, steps - 1)
  ) is some(parent) {
    holder_is_above(calls, parent, blamed, time_us, steps - 1)
    step_down(calls, parent, blamed, time_us, calls.size)
    prove every child in calls {
      if waited_for(calls, parent, child, time_us) { child == holder }
    } by {
      if child != holder {
        waits_take_turns(calls, parent, child, time_us, holder, time_us, parent.end_us)
      }
    }
  }
}
