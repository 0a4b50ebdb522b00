// The inductions behind blame.stet's lemmas.
part of blame

proof fn same_size(a: [Call], b: [Call]) {
  require has_distinct_ids(a), has_distinct_ids(b), are_same_calls(a, b)
  claim a.size == b.size

  pigeonhole(a, call => call.id, b.map(call => call.id))
  pigeonhole(b, call => call.id, a.map(call => call.id))
}

proof fn same_wait(a: [Call], b: [Call], parent: Call, child: Call) {
  require are_same_calls(a, b)
  claim waited_for(a, parent, child) == waited_for(b, parent, child)
  decreases max(parent.end_us - child.end_us, 0)

  prove every sibling in a {
    if child.end_us < sibling.end_us <= parent.end_us {
      waited_for(a, parent, sibling) == waited_for(b, parent, sibling)
    }
  } by {
    same_wait(a, b, parent, sibling)
  }
}

proof fn same_holdup(a: [Call], b: [Call], call: Call, time_us: Int, steps: Int) {
  require are_same_calls(a, b)
  claim holds_up_viewer(a, call, time_us, steps) == holds_up_viewer(b, call, time_us, steps)
  decreases steps

  if steps > 0 {
    prove every parent in a {
      waited_for(a, parent, call) == waited_for(b, parent, call)
        and holds_up_viewer(a, parent, time_us, steps - 1)
          == holds_up_viewer(b, parent, time_us, steps - 1)
    } by {
      same_wait(a, b, parent, call)
      same_holdup(a, b, parent, time_us, steps - 1)
    }
  }
}
