// Where percentiles and cutoffs lie among a window's durations. A place counts from 1, shortest
// first, and equal durations each have their own.
import json { Json }
import ./call { Micros }

pub type WholePercent = Int where 1 <= it <= 100

// A window with no complete requests has none of them.
pub data Percentiles { p50_us: Micros? = none, p90_us: Micros? = none, p99_us: Micros? = none }
pub Percentiles is Json

// The fewest of `count` requests that make up at least this much of them.
pub fn portion(percent: WholePercent, count: Int) -> Int {
  require count > 0
  claim 1 <= result <= count
  claim 100 * (result - 1) < percent * count <= 100 * result

  count.mul_div(percent, 100, :ceiling) else never
}

// The place of the shortest among the slowest requests.
pub fn cutoff_place(slowest: WholePercent, count: Int) -> Int {
  require count > 0
  claim 1 <= result <= count

  count - portion(slowest, count) + 1
}

expect portion(90, 10) == 9 and portion(99, 10) == 10 and portion(50, 1) == 1
expect portion(7, 100) == 7  // In floating point, 0.07 * 100 rounds up to 8.
