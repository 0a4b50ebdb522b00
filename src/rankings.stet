// Each team's share of the delay across many requests.
import format { Flat }
import json { Json }
import server/http
import server/verbs { Verbs }
import ./access { Engineer }
import ./query { Only }
import ./reports
import ./selection { Slow }
import ./share { Delay, Share, Totals }
import ./turns
import ./window { Window }

pub fn add_routes(edit router: http.Router<access.Bearer>) {
  router.with(turns.options, group => {
    group.read("GET /teams", rank_teams)
    group.read("GET /teams/:team*", show_team)
  })
}

data Ranked is Json { name: Text, share: Flat<Share> }

fn ranked(totals: Totals, delays: [Delay]) -> List<Ranked> {
  delays.map(delay => {
    share = totals.share(delay.delay_us) else panic("a window with blame has a complete request")
    Ranked { name: delay.name, share: Flat(share) }
  })
}

data Ranking is Json { totals: Flat<Totals>, teams: List<Ranked> }

fn rank_teams(engineer: Engineer, _: Only<Window, Slow>, window: Window, slow: Slow) -> Ranking {
  reports.run(engineer, tx => {
    counted = selection.select(edit tx, engineer, window, slow)
    totals = reports.read_totals(edit tx, engineer, counted)
    delays = reports.read_delays(edit tx, engineer, counted, :teams)
    Ranking { totals: Flat(totals), teams: ranked(totals, delays) }
  })
}

data TeamReport is Json { totals: Flat<Totals>, share: Share?, operations: List<Ranked> }

fn show_team(
  engineer: Engineer,
  _: Only<Window, Slow>,
  team: http.WithSlashes,
  window: Window,
  slow: Slow,
) -> TeamReport {
  reports.run(engineer, tx => {
    counted = selection.select(edit tx, engineer, window, slow)
    totals = reports.read_totals(edit tx, engineer, counted)
    delays = reports.read_delays(edit tx, engineer, counted, :operations_of(team.text))
    TeamReport {
      totals: Flat(totals),
      share: totals.share(delays.sum(delay => delay.delay_us)),
      operations: ranked(totals, delays),
    }
  })
}
