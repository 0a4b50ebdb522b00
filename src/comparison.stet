// How shares of the delay differ between two windows.
import format
import json { Json }
import ./percentile { Percentiles }
import ./share { Delay, Percent, Share, Total, Totals }

// The totals on each side of a release.
pub data Sides { before: Totals, after: Totals }
pub Sides is Json

// Positive numbers mean slower starts than before.
pub data PercentileChange { p50_us: Int, p90_us: Int, p99_us: Int }
pub PercentileChange is Json

pub fn Sides.change(self) -> PercentileChange? {
  claim match (@before.percentiles.value, @after.percentiles.value) {
    (
      Percentiles { p50_us: some(a50), p90_us: some(a90), p99_us: some(a99) },
      Percentiles { p50_us: some(b50), p90_us: some(b90), p99_us: some(b99) },
    ) => result is some(change)
      and a50 + change.p50_us == b50
      and a90 + change.p90_us == b90
      and a99 + change.p99_us == b99
    else => result is none
  }

  (before, after) = (@before.percentiles.value, @after.percentiles.value)
  PercentileChange {
    p50_us: (try after.p50_us) - (try before.p50_us),
    p90_us: (try after.p90_us) - (try before.p90_us),
    p99_us: (try after.p99_us) - (try before.p99_us),
  }
}

// Positive numbers mean more delay than before.
pub data Change { mean_us: Int, percentage_points: Percent }

pub data Shift { before: Share?, after: Share?, change: Change? }
pub Shift is Json

pub fn Sides.shift(self, before_us: Total, after_us: Total) -> Shift {
  require before_us <= @before.wait_us, after_us <= @after.wait_us

  // A side with no requests is never taken for one with no delay.
  claim (result.change is none) == (@before.requests == 0 or @after.requests == 0)
  claim result.before == @before.share(before_us) and result.after == @after.share(after_us)
  claim if result is Shift { before: some(before), after: some(after), change: some(change) } {
    before.mean_us + change.mean_us == after.mean_us
      and before.percent + change.percentage_points == after.percent
  }

  var shift = Shift {
    before: @before.share(before_us),
    after: @after.share(after_us),
    change: none,
  }

  if shift.before is some(before) and shift.after is some(after) {
    shift.change = Change {
      mean_us: after.mean_us - before.mean_us,
      percentage_points: after.percent - before.percent,
    }
  }

  shift
}

pub data NamedShift { name: Text, shift: format.Flat<Shift> }
pub NamedShift is Json

spec fn is_listed(name: Text, delays: [Delay]) -> Bool {
  any delay in delays { delay.name == name }
}

// A name that isn't listed has no delay.
spec fn is_delay_of(name: Text, delays: [Delay], delay_us: Total) -> Bool {
  (any delay in delays { delay.name == name and delay.delay_us == delay_us })
    or (delay_us == 0 and every delay in delays { delay.name != name })
}

// Has each name that was blamed on either side, starting with the one that slowed the most.
pub fn Sides.shifts(self, before: [Delay], after: [Delay]) -> List<NamedShift> {
  claim every delay in before + after {
    any named in result { named.name == delay.name }
  }

  claim result.all_distinct(named => named.name)
  claim every named in result {
    (if named.shift.value.before is some(share) { is_delay_of(named.name, before, share.delay_us) })
      and if named.shift.value.after is some(share) {
        is_delay_of(named.name, after, share.delay_us)
      }
  }

  // Each line is the shift between that name's two delays, and no name is made up.
  claim every named in result {
    named.shift.value
      == @shift(named.shift.value.before?.delay_us else 0, named.shift.value.after?.delay_us else 0)
  }

  claim every named in result {
    is_listed(named.name, before) or is_listed(named.name, after)
  }

  var delays = Map<Text, (Total, Total)>()
  for at, delay in before {
    invariant every earlier in before[..at] { delays.has(earlier.name) }
    invariant every name, pair in delays { is_delay_of(name, before, pair.0) and pair.1 == 0 }
    invariant every name, _ in delays { is_listed(name, before) }

    delays[delay.name] = (delay.delay_us, 0)
  }

  for at, delay in after {
    invariant every earlier in before { delays.has(earlier.name) }
    invariant every earlier in after[..at] { delays.has(earlier.name) }
    invariant every name, pair in delays {
      is_delay_of(name, before, pair.0) and is_delay_of(name, after[..at], pair.1)
    }

    invariant every name, _ in delays { is_listed(name, before) or is_listed(name, after) }

    delays.get_or_insert(delay.name, (0, 0)).1 = delay.delay_us
  }

  delays
    .map((name, (before_us, after_us)) => NamedShift {
      name,
      shift: format.Flat(@shift(before_us, after_us)),
    })
    .sorted_by(named => (-(named.shift.value.change?.mean_us else 0), named.name[..]))
}
