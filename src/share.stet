// The arithmetic of a ranking.
import format { Flat }
import json { Json }
import sql
import ./call { Micros }
import ./percentile { Percentiles }

pub type Percent = Decimal(2)
pub type Total = Int where it >= 0

// What the requests that started in some window add up to.
pub data Totals {
  requests: Total,  // The complete ones that lasted at least any cutoff, which alone are ranked.
  excluded_requests: Total,
  wait_us: Total,
  percentiles: Flat<Percentiles> = Flat(Percentiles {}),  // These ignore the cutoff.
  cutoff_us: Micros? = none,
  faster_requests: Total? = none,
}

pub Totals is Json

pub data Share {
  delay_us: Total,
  mean_us: Total,  // Over all the ranked requests, including those that it didn't delay.
  percent: Percent,
}

pub Share is Json

// Returns none if there are no requests, since that says nothing about anyone's speed.
pub fn Totals.share(self, delay_us: Total) -> Share? {
  require delay_us <= @wait_us
  claim (result is none) == (@requests == 0)
  claim if result is some(share) {
    share.delay_us == delay_us
      and is_nearest(share.mean_us, delay_us, @requests)
      and is_nearest(share.percent.units, delay_us * 10_000, @wait_us)
  }

  // Nobody has more than all of the blame, or any of it for no delay.
  claim if result is some(share) {
    0 <= share.percent <= 100 and (delay_us > 0 or share.percent == 0)
  }

  if @requests == 0 { return none }
  if delay_us == 0 { return Share { delay_us, mean_us: 0, percent: 0 } }

  mean_us = delay_us.mul_div(1, @requests, :half_up) else never
  hundredths = 10_000.mul_div(delay_us, @wait_us, :half_up) else never
  Share { delay_us, mean_us, percent: Percent.units(hundredths) }
}

spec fn is_nearest(rounded: Int, numerator: Int, denominator: Int) -> Bool {
  -denominator <= 2 * (rounded * denominator - numerator) <= denominator
}

expect Totals { requests: 3, excluded_requests: 0, wait_us: 300 }.share(200)
  == Share { delay_us: 200, mean_us: 67, percent: 66.67 }

// The delay that's blamed on a team, or on one of its operations.
pub data Delay { name: Text, delay_us: Total }
Delay is sql.Row
