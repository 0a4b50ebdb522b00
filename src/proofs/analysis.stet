// Carries what blame.stet proves of the rule over to the chain that's shown and saved.
part of analysis

proof fn spares_background(waits: [Wait], calls: [Call]) {
  require has_distinct_ids(calls), every wait in waits { is_deserved(wait, calls) }
  claim every call in calls {
    if blame.is_in_background(calls, call, calls.size) { not is_named(call, waits) }
  }

  prove every call in calls {
    every wait in waits {
      if wait.call_id == call.id { not blame.is_in_background(calls, call, calls.size) }
    }
  } by {
    blame.background_holds_up_nobody(calls, call, wait.start_us, calls.size)
  }
}

proof fn spares_siblings(waits: [Wait], calls: [Call]) {
  require has_distinct_ids(calls), every wait in waits { is_deserved(wait, calls) }
  claim every a in calls {
    every b in calls {
      if blame.ran_side_by_side(a, b) { not (is_named(a, waits) and is_named(b, waits)) }
    }
  } by {
    if waits.first_where(wait => wait.call_id == a.id) is some(of_a)
        and waits.first_where(wait => wait.call_id == b.id) is some(of_b) {
      named_is_to_blame(of_a, calls, a, of_a.start_us)  // `a` was to blame as its wait began.
      named_is_to_blame(of_b, calls, b, of_b.start_us)  // So was `b`.

      // So both would have held up the viewer.
      blame.only_one_sibling_holds_up(calls, a, of_a.start_us, b, of_b.start_us)
    }
  }
}

// Since ids differ, a wait's id is enough to say which call it means.
proof fn named_is_to_blame(wait: Wait, calls: [Call], call: Call, time_us: Int) {
  require has_distinct_ids(calls), calls.has(call), is_deserved(wait, calls)
  require wait.call_id == call.id, wait.start_us <= time_us < wait.end_us
  claim blame.is_to_blame(calls, call, time_us) and is_label_of(wait, call)
}
