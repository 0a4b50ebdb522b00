// Where percentiles and cutoffs lie among a window's durations. A place counts from 1, shortest
// first, and equal durations each have their own.
import json { Json }
import ./call { Micros }

pub type WholePercent = Int where 1 <= it <= 100

// A window with no complete requests has none of them.
pub data Percentiles { p50_us: Micros? = none, p90_us: Micros? = none, p99_us: Micros? = none }
pub Percentiles is Json

// The fewest of `count` requests that make up at least this much of them.
pub fn portion(percent: WholePercent, count: Int) -> Int {
  require count > 0
  claim 1 <= result <= count
  claim 100 * (result - 1) < percent * count <= 100 * result

  count.mul_div(percent, 100, :ceiling) else never
}

// The place of the shortest among the slowest requests.
pub fn cutoff_place(slowest: WholePercent, count: Int) -> Int {
  require count > 0
  claim 1 <= result <= count

  count - portion(slowest, count) + 1
}

spec fn is_ascending(durations: [Int]) -> Bool {
  every later in 0..durations.size {
    every earlier in 0..later { durations[earlier] <= durations[later] }
  }
}

// At least this much of the requests don't exceed `limit_us`.
spec fn covers(limit_us: Int, percent: Int, durations: [Int]) -> Bool {
  100 * durations.count(each => each <= limit_us) >= percent * durations.size
}

// The duration at a portion's place is the shortest that covers that portion.
pub proof fn finds_percentile(durations: [Int], percent: WholePercent, shorter_us: Int) {
  require 0 < durations.size <= 1 << 48, is_ascending(durations)

  spec found_us = durations[portion(percent, durations.size) - 1]
  claim covers(found_us, percent, durations)
  claim if shorter_us < found_us { not covers(shorter_us, percent, durations) }

  spec place = portion(percent, durations.size)
  prove durations == durations[..place] + durations[place..]
}

// A cutoff keeps as much of the requests as was asked for, and only ties take it past that.
pub proof fn finds_cutoff(durations: [Int], slowest: WholePercent) {
  require 0 < durations.size <= 1 << 48, is_ascending(durations)

  spec cutoff_us = durations[cutoff_place(slowest, durations.size) - 1]
  claim 100 * durations.count(each => each >= cutoff_us) >= slowest * durations.size
  claim 100 * durations.count(each => each > cutoff_us) < slowest * durations.size
}

expect portion(90, 10) == 9 and portion(99, 10) == 10 and portion(50, 1) == 1
expect portion(7, 100) == 7  // In floating point, 0.07 * 100 rounds up to 8.
