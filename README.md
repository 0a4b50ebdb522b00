# Why Playback Starts Slowly

An HTTP service on Postgres that finds which calls kept a viewer waiting for a video to start. Collectors upload timing records in any order. The service finds each request's *waiting chain*, ranks teams by their share of the delay, and shows how that changed after a release.

It walks back from the request's end, and looks for the child that was waited for at a moment: first the parent's recorded end, and then the recorded start of the child that it last chose. It goes into each child that it chooses. Time when no child was being waited for is the parent's own.
- A child qualifies if it ended by that moment. Hosts' clocks disagree, so it also does if it ended late by at most 10 ms, and by less than half of its own length. One that's marked as background, or took no time, never does.
- Of those, the one whose end is nearest to the moment is chosen. If two are equally near, it's the one that ended earlier.
- A late child, and all that it called, is blamed only up to that moment. Its own children are still chosen from its recorded end.

Recorded times are never changed, and the 10 ms isn't a setting. Larger clock errors still move blame to the parent, and an unmarked background call that ends in time, or within the allowance, can be blamed. NOTES.md has the finer points.

**Mark short calls that nobody waits for as background.** A short, unmarked call that runs across the end of a long sibling can move all of that sibling's blame to their parent, even if every clock is right. Say that a 1,000 ms request has drm from 0 to 900 ms, and a log call from 885 to 905. The log call is chosen, and drm ended 15 ms after that began, so drm gets no blame and the parent gets 980 ms. If the collector sends the log call with `"background": true`, drm gets its 900 ms. A stored call can't be changed, so it has to be marked when it's first uploaded.

## Running it
Build it with `stet build`, and give it a database on Postgres 14 or later. It creates its own tables, and listens on HOST and PORT, or else 127.0.0.1:8080.

    export DATABASE_URL=postgres://localhost/playback
    export ADMIN_TOKEN=$(openssl rand -hex 16)
    tmp/main &

Upload a request, and look at it:

    api() { path=$1; shift; curl -s -H "Authorization: Bearer $ADMIN_TOKEN" "127.0.0.1:8080$path" "$@"; }

    api /requests/r1/calls --json '{"calls": [
      {"id": "d", "parent_id": "a", "team": "drm", "operation": "license", "start_us": 1800000000040000, "end_us": 1800000000095000},
      {"id": "b", "parent_id": "a", "team": "artwork", "operation": "poster", "start_us": 1800000000000000, "end_us": 1800000000090000},
      {"id": "c", "parent_id": "a", "team": "cdn", "operation": "manifest", "start_us": 1800000000000000, "end_us": 1800000000040000},
      {"id": "a", "team": "player", "operation": "play", "start_us": 1800000000000000, "end_us": 1800000000100000}]}'
    api /requests/r1
    api /teams
    api /releases --json '{"name": "drm 2.0", "released_at": "2027-01-15T09:00:00Z"}'
    api /releases/1/teams

The ranking is drm 55%, cdn 40% and player 5%. The poster was the slowest of the three calls, and gets no blame. The release shows a `change` for each team once there are requests on both sides of it.

## Finding who is behind the slowest starts
Say that a ranking's `p50_us` is as usual, but its `p99_us` has jumped to a second. Rank just the slowest 1% of starts:

    api '/teams?from=2027-01-15T08:00:00Z'
    api '/teams?from=2027-01-15T08:00:00Z&slowest=1'

If drm is now first, with 93%, see which of its operations is to blame, and then list the requests that it delayed most:

    api '/teams/drm?from=2027-01-15T08:00:00Z&slowest=1'
    api '/delays?team=drm&operation=license&from=2027-01-15T08:00:00Z&slowest=1'

Take the first item's `id`, and its `chain` shows what the viewer was waiting for at each moment:

    api /requests/r1

The *reports* are the ranking, a team's page and both release comparisons. Each report, or each side of a release, has `p50_us`, `p90_us` and `p99_us`, unless its window has no complete requests. `p90_us` is the shortest of their durations that at least 90% of them don't exceed. A comparison's top-level `change` is each of those after less before, if both sides have them.

A report, or a list of delays, takes one of two options that set a cutoff:
- `slowest=N`, from 1 to 100, takes N% of the window's complete requests, rounded up and longest first. The cutoff is the shortest of those. Each side of a release finds its own.
- `min_duration_us=D` makes the cutoff D.

It then counts just the complete requests that lasted at least the cutoff, including all that tie. A report also gives `cutoff_us`, if there is one, and how many `faster_requests` it left out. Its percentiles and `excluded_requests` stay the same.

Nothing is sampled. On four cores, a window of a million requests of three calls takes up to 3 s, or 9 s before Postgres has updated its statistics, and a release with a million on each side takes twice that.

## Renaming a team
When a team takes a new name, or a collector spells it differently, an admin can bring its history together:

    api /renames --json '{"from": "drm", "to": "licensing"}'

Chains, reports and lists of delays then show that team as licensing, for requests of any date. Collectors needn't change, since calls that are still uploaded as drm's count as licensing's. One that does change can send a stored call again under the new name, and it still counts once. Asking about drm is like asking about any name that has no blame.

**A merge can't be undone.** If a team is already called `to`, the two become one for good, so check the name first. Their delays are added together, as are those of their operations that share a name. A team can be renamed again, also back to a name that it had before, but that doesn't split it.

A rename is refused, in this order, with:
- 400, if either name is missing or isn't one that an upload would accept for a team, or if the two are the same. But `from` may be U+FFFD, which earlier builds accepted.
- 404, if no stored call belongs to a team that's now called `from`.
- 409 and the code `name_given_up`, if a different team has given up `to`. Old links would otherwise lead to the wrong team.

No timings are rewritten, so a rename takes under a second with a million small requests stored. A build from before renames existed still shows the names that were uploaded.

## If ADMIN_TOKEN leaks
Changing ADMIN_TOKEN doesn't end the tokens that its holder issued, whether to account 1, to other accounts or to admins that they added. To end them all:
1. Stop every copy of the server, so that nobody can issue another meanwhile.
2. End every issued token, and list the accounts, which no route does:

       psql "$DATABASE_URL" -c 'update account set token_hash = null' -c 'select id, name, role from account order by id'

3. Start the servers with a new ADMIN_TOKEN.
4. Issue a new token, with `POST /accounts/:id/token`, to each account that you know to be yours. Collectors and engineers get 401 until they have theirs, and an account with no token can do nothing.

## Upgrading
Requests that were stored before the 10 ms allowance and the 10-minute limit get both rules, with nothing sent again. The server analyzes them again, newest first. It spends up to 10 s on a first batch before it listens, and does the rest in the background, at about 700 small requests a second on four cores. A restart keeps what's been done. Meanwhile:
- Uploads work as usual, and `GET /requests/:id` already follows the new rules.
- A ranking, a release's comparison or a list of delays gets 503 with the code `reanalyzing`, until every request from its window's start onward has been done. So recent windows come back first, and the ranking of all time last.
- `GET /requests` may still list a request of over 10 minutes as `complete`.

A copy of the older build can keep taking uploads, and the new one looks for what it has saved every 5 s. But that keeps reports getting 503, and the older copy's own reports mix the two rules, so stop it once the new one is up.

## Routes
Callers send a bearer token. An admin, such as the holder of ADMIN_TOKEN, may call every route.

| Route | Role | What it does |
|-|-|-|
| `POST /requests/:id/calls` | collector | Adds `calls` to a request. It's safe to send again. Times are microseconds since 1970, the root has no `parent_id`, and `"background": true` marks a call that its parent didn't wait for |
| `GET /requests/:id` | engineer | Its `status`, and its `chain` if that's `complete`. An `incomplete` request lists its `missing_parents`, and an `invalid` one has the `flaw` `several_roots`, `cycle` or `too_long`, which is a root of over 10 minutes |
| `GET /requests?status=&min_duration_us=` | engineer | Requests, newest first |
| `GET /teams?from=&to=` | engineer | Teams, by their delay in the complete requests that started in that window. Its ends are RFC 3339 times, and are optional |
| `GET /teams/:team?from=&to=` | engineer | One team's share, and its operations |
| `GET /delays?team=&operation=&from=&to=` | engineer | The requests in which that `team`, or that operation of it, has blame, with the largest `delay_us` first, and then the newest. Later pages keep the first page's cutoff |
| `POST /releases`, `GET /releases`, `DELETE /releases/:id` | engineer | Records, lists and deletes releases |
| `GET /releases/:id/teams?hours=24` | engineer | Each team's share for that long `before` and `after` the release, and the `change`, worst first |
| `GET /releases/:id/teams/:team?hours=24` | engineer | The same for one team and its operations |
| `POST /renames` | admin | Renames the team `from` to `to`, or merges it into the team of that name, and replies with both |
| `POST /accounts` | admin | Adds an account with a `name` and a `role` |
| `POST /accounts/:id/token` | admin | Issues its token, and ends the last one that was issued. It doesn't end ADMIN_TOKEN |
| `GET /healthz` | none | Says whether the server is up |

A share has its total `delay_us`, its `mean_us` per request that the report counts, and its `percent` of the time that those viewers waited. Requests, delays and releases are listed 100 at a time: pass a page's `next` as `after`, and a `limit` for fewer.

Every GET but `/healthz` answers 400 to a query name that it doesn't take, even with an empty value, and gives that name as the error's `field`.

## What's proved
The proofs stop at the SQL and the JSON. They don't know what a statement reads, saves or locks, or how a reply is written, and they don't cover a route's passing on a proved answer. All of that is only tested. Nor do they rule out a panic, running out of time, or an upload, rename or report being refused when it shouldn't be.

Of a request's chain, given the calls that were read from the database:
- A request is complete exactly when it has one root, which lasts at most 10 minutes, and every call's parents lead to it. It's `too_long` exactly when the root's length is all that's wrong.
- It's incomplete exactly when a parent is missing, and lists just the missing ones.
- Unless it's complete, it has no chain and no blame, and starts with its earliest call.
- A complete request's start and duration are its root's. The pieces of its chain never overlap, lie within the request, and add up exactly to its duration.
- Each piece names one of the request's calls. All through the piece, the viewer was waiting for that call, and it was running and not waiting for a call of its own. src/blame.stet defines waiting, ties included, and only one call fits at a time.
- No piece is blamed on a call that was marked as background or ended too long after its parent to qualify, or on anything below one. The root's own mark is ignored.
- Of two siblings that ran at once for over 10 ms, at most one is blamed, however slow the other was.
- The order of the calls never changes which one a microsecond is blamed on.
- A request's blame for each team and operation is the sum of its pieces on the chain, and is at most 10 minutes in all.

Of an upload:
- It adds exactly the calls that aren't stored yet, each once. It finds a contradiction exactly when two calls share an id, and differ in more than being under two names of one team. It asks for the current name of every stored and uploaded call's team, but finding those is only tested.
- In one transaction, it locks its request, reads the stored calls, and only then saves the analysis of those and the added ones. Reanalysis after an upgrade does the same with the stored calls alone.
- A receipt is only made once all of the new calls have been handed over to be saved, and it counts them.
- Only uploads and reanalysis use the functions in src/access.stet that let timings be written.

Of a rename:
- In one transaction, it locks the names, learns from the database that `from` has calls and that no different team has given up `to`, and only then saves.
- A rename that gets 200 has been saved. The proved part is that its transaction can't succeed without the step that saves. That the 200 depends on that transaction is only tested.
- It uses none of the functions that let timings be written. A report's counts, `wait_us`, percentiles and cutoff are read without looking at renames.
- Showing current names on a chain changes each piece's team, and nothing else. No piece is moved, joined or lost. Finding the current names, and adding up a merged team's delays, are only tested.

Of a report, given the totals, delays and sorted durations that the database returns:
- `mean_us` is the delay divided by the requests, and `percent` is its part of the wait. Both are rounded to the nearest.
- A share's change is after less before, and is absent exactly when a side has no requests. A percentile's change is too, and is absent exactly when a side has no percentiles.
- A release's comparison lists each name from either side once, and no other. Each side has that name's own delay, as a share of that side's totals.
- The formula for a percentile picks the shortest duration that at least that percentage of the requests don't exceed.
- The formula for `slowest=N` picks a cutoff that at least N% of the requests reach, and under N% exceed.
- A report's delays and totals are asked for with the same window and cutoff, from one snapshot of the database.
- A report, or a list of delays, first checks in that snapshot for requests that still need reanalysis.

Of tokens and busy servers:
- A route checks its caller's token again in each transaction, before it gets any of today's tables from src/access.stet. That the check refuses a replaced token is only tested.
- Uploads, renames and tokens' replacements queue before they ask for their locks, and reports and lists of delays before they read their windows. That this leaves database connections for other callers is only tested.

## What's checked at run time
- The database checks at each commit that a request's saved blame adds up to its duration, that only complete requests have any, and that each blame row has its request's start.
- It also checks that no team's current name is one that has been given up.
- Each analysis checks that its calls' ids differ, and each share that its delay is within the total wait. The request fails if not.

## What's only tested
- That the routes pass the right values to the proved functions, and reply with their answers.
- The statements that lock, save, pick a window, sort its durations, apply a cutoff, add up the rankings and list delays, the order of a report's lines, and the windows around a release. src/arrival.tests sends drawn calls in shuffled, split, repeated and simultaneous uploads, and compares each request, ranking, release comparison and list of delays with the slow model in src/model.tests, with each option and with none. That covers counting a request whole, and a list's adding up to its report.
- The statements that save a rename, find a team's calls and look up current names, and so a rename's refusals and the sums after a merge. src/arrival.tests also draws renames between uploads, and calls that are sent again under other names, and compares their replies and every report with the model.
- That a list's pages keep their cutoff, and repeat or skip nothing, while uploads go on.
- That a clock that's off by up to 5 ms moves blame no further than its own error, where calls take turns and last over 20 ms.
- That outdated blame is found and replaced, and that reports are refused until then.
- That a replaced token is refused, even for a call that was already under way. So is one that's being replaced, on every route, and neither those calls nor the replacement hold up other accounts.
- That the queues are short enough to leave connections for other calls.
- That a team's name is accepted exactly when its pages can be asked for, and that an upload gets 400 for just the request ids that NOTES.md lists.
- That a read refuses the query names that it doesn't take, and reads the rest. One test finds every GET route, including any that's added later, and tries each name on it.
- That an upload or a rename is saved whole or not at all, whatever crashes.
- Roles. One test finds every route, including any that's added later, and tries it as each role.
- The largest requests, and uploads and renames that race through two servers, which test/largest.py sends to the built program.
- That renames, and reports on busy windows, answer in time, even with stale statistics. test/busy_hours.py tries 30,000 requests to a window, and slow/million.sh, which is run by hand, a million.
