// Finds which calls kept viewers waiting for playback to start. Any number of copies can share the
// database. NOTES.md lists the rules that must always hold.

import cores
import keys
import settings
import system
import tasks
import server/config
import server/db { Db, Tx }
import server/http
import server/slots { Slots }
import ./access { Role }
import ./accounts
import ./analysis
import ./database
import ./delays
import ./rankings
import ./reanalysis
import ./releases
import ./renames
import ./reports
import ./requests
import ./selection
import ./turns

// In one transaction, an upload locks its request, reads its calls, and saves the analysis of those
// and the ones that it adds. Otherwise what's ranked could leave out another upload's calls.
claim before requests.stored_calls(_, _, id) inside db.transaction {
  requests.lock_request(_, _, id) returned _
}

claim before requests.save(_, _, id, added, found) inside db.transaction {
  any requests.stored_calls(_, _, read_id) returned stored {
    read_id == id and any analysis.analyze(calls) returned analyzed {
      calls == stored + added and analyzed == found
    }
  }
}

// Reanalysis takes the same lock, so it never undoes an upload.
claim before reanalysis.stored_calls(_, id) inside db.transaction {
  reanalysis.lock_request(_, id) returned _
}

// In one transaction, a rename waits its turn, and then finds that its team has calls and that no
// other team has given up the new name. No other code gets to write names.
claim before access.former_names_to_write inside db.transaction { turns.lock_names returned _ }

claim before renames.save(_, _, rename) inside db.transaction {
  any renames.has_calls(_, _, team) returned found { team == rename.from and found }
}

claim before renames.save(_, _, rename) inside db.transaction {
  any renames.given_up_by(_, _, name) returned team {
    name == rename.to and (team is none or team == some(rename.from))
  }
}

claim never uses access.former_names_to_write except [
  renames.has_calls,
  renames.given_up_by,
  renames.save,
]

// Nothing else can write timings.
claim never uses access.requests_to_write except [requests.lock_request, requests.save]
claim never uses access.calls_to_write except [requests.stored_calls, requests.save]
claim never uses access.blame_to_write except [requests.save]
claim never uses requests.save_analysis except [requests.save, reanalysis.reanalyze]
claim never uses access.requests_to_reanalyze except [reanalysis.reanalyze]
claim never uses access.calls_to_reanalyze except [reanalysis.reanalyze]
claim never uses access.blame_to_reanalyze except [reanalysis.reanalyze, reanalysis.newest_outdated]

// No report adds up a window before it has looked for outdated blame, in the same snapshot.
claim before reports.read_delays(_, _, counted, _) inside db.snapshot {
  reanalysis.require_current(_, _, counted.window) returned _
}

claim before delays.read_page(_, _, counted, _, _) inside db.snapshot {
  reanalysis.require_current(_, _, counted.window) returned _
}

// A report's delays and its totals have the same window, cutoff and snapshot, or else they wouldn't
// add up.
claim before reports.read_delays(_, _, counted, _) inside db.snapshot {
  any reports.read_totals(_, _, totaled) returned totals {
    totaled == counted and totals.cutoff_us == counted.cutoff_us
  }
}

// Whatever a route reads or writes, the caller's token is held by the same transaction. So nothing
// is done with a token once it has been replaced.
claim before access.accounts_for_staff inside db.change, db.transaction {
  access.hold_token returned _
}

claim before access.releases inside db.change, db.snapshot { access.hold_token returned _ }
claim before access.requests inside db.snapshot { access.hold_token returned _ }
claim before access.calls inside db.snapshot { access.hold_token returned _ }
claim before access.blame inside db.snapshot { access.hold_token returned _ }
claim before access.former_names inside db.snapshot { access.hold_token returned _ }
claim before access.former_names_to_write inside db.transaction { access.hold_token returned _ }
claim before access.former_names_for_upload inside db.transaction { access.hold_token returned _ }
claim before access.calls_for_staff inside db.transaction { access.hold_token returned _ }
claim before access.requests_to_write inside db.transaction { access.hold_token returned _ }
claim before access.calls_to_write inside db.transaction { access.hold_token returned _ }
claim before access.blame_to_write inside db.transaction { access.hold_token returned _ }

// Work that may keep a connection for long queues first, so that it can't take all of them.
claim before requests.lock_request inside slots.run_when_free { true }
claim before turns.lock_names inside slots.run_when_free { true }
claim before turns.lock_token inside slots.run_when_free { true }
claim before reports.read_totals inside slots.run_when_free { true }
claim before selection.select inside slots.run_when_free { true }
claim before access.blame inside slots.run_when_free { true }

fn add_routes(edit router: http.Router<access.Bearer>) {
  // Reanalysis holds no token, so no handler may borrow it.
  claim never uses reanalysis.reanalyze_batch except [reanalysis.keep_up]

  accounts.add_routes(edit router)
  requests.add_routes(edit router)
  rankings.add_routes(edit router)
  releases.add_routes(edit router)
  delays.add_routes(edit router)
  renames.add_routes(edit router)
  router.health("/healthz", () => true)
  router.background(reanalysis.keep_up)
}

// HOSTS lists the names that the server answers to, and DATABASE_URL names the database.
fn main() {
  system.private_file_modes()  // so that this machine's other users can't read what it saves
  host = settings.host("HOST") else "127.0.0.1"
  port = settings.port("PORT") else 8080
  admin_token = Keys.get("ADMIN_TOKEN") else fail config.invalid("ADMIN_TOKEN", "it isn't set")
  if not keys.has_min_size(admin_token, 16) {
    fail config.invalid("ADMIN_TOKEN", "it's under 16 bytes, so it could be guessed")
  }

  // The largest uploads, chains and rankings can take longer than the default CPU limit.
  http_config = http.Config { max_body: 65_536, cpu: 2s, staff_role: Int(Role.admin) }

  // Check the settings first, since a migration can't be undone.
  http_config.validate(host)

  // Uploads to different requests never conflict at this level. Those to the same request take its
  // lock, in requests.stet.
  var opened = db.open_from_settings(db.all_read_committed())
  opened.migrate<database.Migrations>()

  // This head start spares a small database's callers any refusals after an upgrade. If it fails or
  // runs out of time, `keep_up` does the rest.
  with Db = opened {
    _ = tasks.limit_waits(10s, reanalysis.reanalyze_batch) catch _ {}
  }

  // Up to four cores serve requests. They share what's created above, the database's connections
  // and the queues in turns.stet. Each has its own copy of anything that's created inside
  // `cores.each`.
  with Slots = slots.SlotTable.new() {
    cores.each(config.core_count(port), _ => {
      with Db = opened {
        http.serve(
          host,
          port,
          http_config,
          request => access.sign_in(request, admin_token),
          http.json_errors,
          add_routes,
        )
      }
    })
  }
}
