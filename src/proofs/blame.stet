// The inductions behind blame.stet's lemmas.
part of blame

proof fn same_size(a: [Call], b: [Call]) {
  require has_distinct_ids(a), has_distinct_ids(b), are_same_calls(a, b)
  claim a.size == b.size

  pigeonhole(a, call => call.id, b.map(call => call.id))
  pigeonhole(b, call => call.id, a.map(call => call.id))
}

proof fn same_wait(a: [Call], b: [Call], parent: Call, child: Call) {
  require are_same_calls(a, b)
  claim waited_for(a, parent, child) == waited_for(b, parent, child)
  decreases max(parent.end_us - child.end_us, 0)

  prove every sibling in a {
    if child.end_us < sibling.end_us <= parent.end_us {
      waited_for(a, parent, sibling) == waited_for(b, parent, sibling)
    }
  } by {
    same_wait(a, b, parent, sibling)
  }
}

proof fn same_holdup(a: [Call], b: [Call], call: Call, time_us: Int, steps: Int) {
  require are_same_calls(a, b)
  claim holds_up_viewer(a, call, time_us, steps) == holds_up_viewer(b, call, time_us, steps)
  decreases steps

  if steps > 0 {
    prove every parent in a {
      waited_for(a, parent, call) == waited_for(b, parent, call)
        and holds_up_viewer(a, parent, time_us, steps - 1)
          == holds_up_viewer(b, parent, time_us, steps - 1)
    } by {
      same_wait(a, b, parent, call)
      same_holdup(a, b, parent, time_us, steps - 1)
    }
  }
}

// At that time `top` was waiting for `call`, through at most `steps` calls, or is that call.
spec fn is_above(calls: [Call], top: Call, call: Call, time_us: Int, steps: Int) -> Bool {
  decreases steps

  if top == call { return true }
  steps > 0 and is_running(call, time_us) and any parent in calls {
    waited_for(calls, parent, call) and is_above(calls, top, parent, time_us, steps - 1)
  }
}

// The path from `top` down to another call goes through one of its children.
proof fn step_down(calls: [Call], top: Call, call: Call, time_us: Int, steps: Int) {
  require calls.has(call), is_above(calls, top, call, time_us, steps)
  claim top == call or any child in calls {
    waited_for(calls, top, child)
      and is_running(child, time_us)
      and is_above(calls, child, call, time_us, steps)
  }

  decreases steps

  if top != call
      and calls.first_where(
        parent => waited_for(calls, parent, call)
          and is_above(calls, top, parent, time_us, steps - 1)
      ) is some(parent) {
    step_down(calls, top, parent, time_us, steps - 1)
  }
}

proof fn root_is_above(calls: [Call], root: Call, call: Call, time_us: Int, steps: Int) {
  require not has_several_roots(calls), calls.has(root), root.parent_id is none
  require calls.has(call), holds_up_viewer(calls, call, time_us, steps)
  claim is_above(calls, root, call, time_us, steps)
  decreases steps

  if call.parent_id is not none
      and calls.first_where(
        parent => waited_for(calls, parent, call)
          and holds_up_viewer(calls, parent, time_us, steps - 1)
      ) is some(parent) {
    root_is_above(calls, root, parent, time_us, steps - 1)
  }
}

// Every call that holds up the viewer is on the path from the root to the one that's to blame.
proof fn holder_is_above(calls: [Call], holder: Call, blamed: Call, time_us: Int, steps: Int) {
  require has_distinct_ids(calls),
    not has_several_roots(calls),
    calls.has(holder),
    calls.has(blamed)
  require holds_up_viewer(calls, holder, time_us, steps), is_to_blame(calls, blamed, time_us)
  claim is_above(calls, holder, blamed, time_us, calls.size)
  decreases steps

  if holder.parent_id is none {
    root_is_above(calls, holder, blamed, time_us, calls.size)
  } else if calls.first_where(
    parent => waited_for(calls, parent, holder)
      and holds_up_viewer(calls, parent, time_us, steps - 1)
  ) is some(parent) {
    holder_is_above(calls, parent, blamed, time_us, steps - 1)
    step_down(calls, parent, blamed, time_us, calls.size)
  }
}
