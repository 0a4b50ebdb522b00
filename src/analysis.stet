// What a request's calls show.
import json { Json }
import sql { Row }
import ./call { Call, Micros, Name }
import ./chain
import ./tree { Flaw, Tree }

pub type Status = complete | incomplete | invalid
pub Status is Json
pub Status is Row

table status_with(flaw: Flaw) -> Status {
  :missing_parent          => :incomplete
  :several_roots or :cycle => :invalid
}

// A piece of the waiting chain, with the call that's blamed for it.
pub data Wait { call_id: Name, team: Name, operation: Name, start_us: Micros, end_us: Micros }

pub data Analysis {
  status: Status,
  flaw: Flaw? = none,
  missing_parents: List<Name> = [],
  started_at: Moment,  // The root's start, or the earliest call's if they don't form a tree.
  duration_us: Micros? = none,
  chain: List<Wait> = [],
}

pub Analysis is Json

pub fn analyze(calls: [Call]) -> Analysis {
  require not calls.is_empty()
  claim (result.status == :complete) == tree.is_sound(calls)
  claim (result.status == :incomplete) == tree.has_orphan(calls)
  claim if result.status == :complete {
    result.duration_us is some(duration_us)
      and duration_us == result.chain.sum(wait => wait.end_us - wait.start_us)
  } else {
    result.duration_us is none and result.chain.is_empty()
  }

  assembled = tree.assemble(calls) catch flaw {
    earliest = calls.min_by(call => call.start_us) else panic("there is a call")
    return Analysis {
      status: status_with(flaw),
      flaw,
      missing_parents: tree.missing_parents(calls),
      started_at: earliest.started_at(),
    }
  }

  Analysis {
    status: :complete,
    started_at: assembled.root().started_at(),
    duration_us: assembled.root().duration_us(),
    chain: chain.waiting_chain(assembled).map(piece => {
      call = assembled.nodes[piece.node].call
      Wait {
        call_id: call.id,
        team: call.team,
        operation: call.operation,
        start_us: piece.start_us,
        end_us: piece.end_us,
      }
    }),
  }
}

pub data Culprit { team: Name, operation: Name }
pub Culprit is Row

// The microseconds that each team's operations have on the chain.
pub fn Analysis.delays(self) -> Map<Culprit, Int> {
  claim result.values().sum() == @chain.sum(wait => wait.end_us - wait.start_us)
  claim every culprit: Culprit { (result.get(culprit) else 0) == delay_of(culprit, @chain) }

  var delays = Map<Culprit, Int>()
  for wait in @chain {
    culprit = Culprit { team: wait.team, operation: wait.operation }
    delays.get_or_insert(culprit, 0) += wait.end_us - wait.start_us
  }

  delays
}

spec fn delay_of(culprit: Culprit, waits: [Wait]) -> Int {
  waits
    .filter(wait => wait.team == culprit.team and wait.operation == culprit.operation)
    .sum(wait => wait.end_us - wait.start_us)
}
