// Reads percentiles and cutoffs from the sorted durations of a window's complete requests.
import sql { Row }
import server/db { Tx }
import server/row
import ./access { Requests }
import ./call { Micros }
import ./percentile { Percentiles, WholePercent, cutoff_place, portion }
import ./share { Total }

// `count` is how many complete requests there are.
pub fn read_percentiles(edit tx: Tx, complete: sql.Rows<Requests>, count: Total) -> Percentiles {
  if count == 0 { return Percentiles {} }

  found =
    durations_at(edit tx, complete, [portion(50, count), portion(90, count), portion(99, count)])
  Percentiles { p50_us: found[0], p90_us: found[1], p99_us: found[2] }
}

// Returns none if there's no request to take a percentage of.
pub fn read_cutoff(edit tx: Tx, complete: sql.Rows<Requests>, slowest: WholePercent) -> Micros? {
  count = row.required(tx.one<Total>("select count(*) from {complete}"))
  if count == 0 { return none }

  durations_at(edit tx, complete, [cutoff_place(slowest, count)])[0]
}

data Placed is Row { place: Int, duration_us: Micros? }

// Returns a duration for each place. They share one sort.
fn durations_at(edit tx: Tx, complete: sql.Rows<Requests>, places: [Int]) -> List<Micros> {
  found = tx.all<Placed>("""
    select place, duration_us from (
      select row_number() over (order by duration_us) as place, duration_us from {complete}
    ) sorted where place = any({places})
    """)

  places.map(place => {
    found.first_where(each => each.place == place)?.duration_us
      else panic("the complete requests were counted in this snapshot")
  })
}
