// What a request's calls show.
import json { Json }
import sql { Row }
import ./blame
import ./call { Call, Micros, are_same_calls, has_distinct_ids }
import ./chain { Piece }
import ./name { Name }
import ./tree { Flaw, Tree, calls_in }

part proofs/analysis

pub type Status = complete | incomplete | invalid
pub Status is Json
pub Status is Row

table status_with(flaw: Flaw) -> Status {
  :missing_parent                       => :incomplete
  :several_roots or :cycle or :too_long => :invalid
}

// A piece of the waiting chain, with the call that's blamed for it.
pub data Wait { call_id: Name, team: Name, operation: Name, start_us: Micros, end_us: Micros }

pub data Analysis {
  status: Status,
  flaw: Flaw? = none,
  missing_parents: List<Name> = [],
  started_at: Moment,  // The root's start, or the earliest call's unless it's complete.
  duration_us: Micros? = none,
  chain: List<Wait> = [],
}

pub Analysis is Json

spec fn is_label_of(wait: Wait, call: Call) -> Bool {
  wait.call_id == call.id and wait.team == call.team and wait.operation == call.operation
}

spec fn is_in_sequence(waits: [Wait]) -> Bool {
  every later in 0..waits.size {
    every earlier in 0..later { waits[earlier].end_us <= waits[later].start_us }
  }
}

// The request's start and duration are this call's, and its chain lies within them.
spec fn Analysis.spans(self, root: Call) -> Bool {
  @started_at.micros() == root.start_us
    and (@duration_us is some(duration_us) and duration_us == root.end_us - root.start_us)
    and every wait in @chain { root.start_us <= wait.start_us < wait.end_us <= root.end_us }
}

spec fn is_earliest_start(moment: Moment, calls: [Call]) -> Bool {
  (any call in calls { moment.micros() == call.start_us })
    and every call in calls { moment.micros() <= call.start_us }
}

// The wait names one of the calls, which was to blame all through it.
spec fn is_deserved(wait: Wait, calls: [Call]) -> Bool {
  wait.start_us < wait.end_us and any call in calls {
    is_label_of(wait, call)
      and every time_us in wait.start_us..wait.end_us { blame.is_to_blame(calls, call, time_us) }
  }
}

spec fn is_named(call: Call, waits: [Wait]) -> Bool {
  any wait in waits { wait.call_id == call.id }
}

pub fn analyze(calls: [Call]) -> Analysis {
  require not calls.is_empty()
  claim (result.status == :complete) == (tree.is_sound(calls) and not tree.is_too_long(calls))
  claim (result.status == :incomplete) == tree.has_orphan(calls)
  claim (result.flaw is some(:too_long)) == (tree.is_sound(calls) and tree.is_too_long(calls))
  claim if result.status == :complete {
    result.duration_us is some(duration_us)
      and duration_us == result.chain.sum(wait => wait.end_us - wait.start_us)
  } else {
    result.duration_us is none and result.chain.is_empty()
  }

  claim if result.status == :complete {
    any root in calls { root.parent_id is none and result.spans(root) }
  }

  claim if result.status != :complete { is_earliest_start(result.started_at, calls) }
  claim every id: Name { result.missing_parents.has(id) == tree.is_missing(id, calls) }
  claim is_in_sequence(result.chain)
  claim every wait in result.chain { is_deserved(wait, calls) }

  // However absurd its calls' times are, no request adds more than 10 minutes to a ranking.
  claim result.chain.sum(wait => wait.end_us - wait.start_us) <= 600_000_000

  // Whatever the rule says, nobody is blamed for background work, or for a slow call that ran
  // beside the one that was waited for.
  claim every call in calls {
    if blame.is_in_background(calls, call, calls.size) { not is_named(call, result.chain) }
  } by {
    spares_background(result.chain, calls)
  }

  claim every a in calls {
    every b in calls {
      if blame.ran_side_by_side(a, b) {
        not (is_named(a, result.chain) and is_named(b, result.chain))
      }
    }
  } by {
    spares_siblings(result.chain, calls)
  }

  assembled = tree.assemble(calls) catch flaw {
    earliest = calls.min_by(call => call.start_us) else panic("there is a call")
    return Analysis {
      status: status_with(flaw),
      flaw,
      missing_parents: tree.missing_parents(calls),
      started_at: earliest.started_at(),
    }
  }

  pieces = chain.waiting_chain(assembled)
  prove every piece in pieces {
    is_deserved(labeled(piece, assembled.nodes[piece.node].call), calls)
  } by {
    spec call = assembled.nodes[piece.node].call
    prove calls.has(call)
    prove every time_us in piece.start_us..piece.end_us {
      blame.is_to_blame(calls, call, time_us)
    } by {
      blame.order_is_ignored(calls_in(assembled.nodes), calls, call, time_us)
    }
  }

  Analysis {
    status: :complete,
    started_at: assembled.root().started_at(),
    duration_us: assembled.root().duration_us(),
    chain: pieces.map(piece => labeled(piece, assembled.nodes[piece.node].call)),
  }
}

fn labeled(piece: Piece, call: Call) -> Wait {
  Wait {
    call_id: call.id,
    team: call.team,
    operation: call.operation,
    start_us: piece.start_us,
    end_us: piece.end_us,
  }
}

// However the calls are ordered, a microsecond is never blamed on two different ones.
pub proof fn order_is_ignored(a: [Call], b: [Call], of_a: Wait, of_b: Wait, time_us: Int) {
  require a.size > 0, b.size > 0, has_distinct_ids(a), has_distinct_ids(b), are_same_calls(a, b)
  require analyze(a).chain.has(of_a), of_a.start_us <= time_us < of_a.end_us
  require analyze(b).chain.has(of_b), of_b.start_us <= time_us < of_b.end_us
  claim of_a.call_id == of_b.call_id and of_a.team == of_b.team and of_a.operation == of_b.operation

  if a.first_where(call => call.id == of_a.call_id) is some(in_a)
      and b.first_where(call => call.id == of_b.call_id) is some(in_b) {
    // Each wait names the call that's to blame, and in either order there's only one.
    named_is_to_blame(of_a, a, in_a, time_us)
    named_is_to_blame(of_b, b, in_b, time_us)
    blame.order_is_ignored(a, b, in_b, time_us)
    blame.only_one_is_to_blame(a, in_a, in_b, time_us)
  }
}

pub data Culprit { team: Name, operation: Name }
pub Culprit is Row

// The microseconds that each team's operations have on the chain.
pub fn Analysis.delays(self) -> Map<Culprit, Int> {
  claim result.values().sum() == @chain.sum(wait => wait.end_us - wait.start_us)
  claim every culprit: Culprit { (result.get(culprit) else 0) == delay_of(culprit, @chain) }

  var delays = Map<Culprit, Int>()
  for wait in @chain {
    culprit = Culprit { team: wait.team, operation: wait.operation }
    delays.get_or_insert(culprit, 0) += wait.end_us - wait.start_us
  }

  delays
}

spec fn delay_of(culprit: Culprit, waits: [Wait]) -> Int {
  waits
    .filter(wait => wait.team == culprit.team and wait.operation == culprit.operation)
    .sum(wait => wait.end_us - wait.start_us)
}
