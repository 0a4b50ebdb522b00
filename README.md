# Why Playback Starts Slowly

This HTTP service finds which calls kept a viewer waiting for a video to start. Pressing play sets off a tree of calls, many of them side by side, so the slowest may not matter at all. Collectors upload each call's timings, in any order, and the service finds each request's *waiting chain*: the calls that were being waited for. Engineers then see each team's share of the delay, and how a release changed it.

## Running it
You need Stet, bash, curl, and Postgres 14 or later. Build the server and start it:

    stet build
    export ADMIN_TOKEN=$(openssl rand -hex 16)
    kit/bin/with-database tmp/main &
    until curl -sf 127.0.0.1:8080/healthz; do sleep 1; done

That starts a database for development, in data/. To use your own, set DATABASE_URL and run `tmp/main`, which creates its tables. HOST and PORT change where it listens.

As the admin, add a collector and an engineer, and issue their tokens. In a new database, they are accounts 2 and 3.

    api() { curl -s -w '\n' -H "Authorization: Bearer $1" "127.0.0.1:8080$2" "${@:3}"; }

    api $ADMIN_TOKEN /accounts --json '{"name": "edge collector", "role": "collector"}'
    api $ADMIN_TOKEN /accounts --json '{"name": "Ann", "role": "engineer"}'
    COLLECTOR=$(api $ADMIN_TOKEN /accounts/2/token -X POST | cut -d '"' -f 4)
    ENGINEER=$(api $ADMIN_TOKEN /accounts/3/token -X POST | cut -d '"' -f 4)

As the collector, upload a request of 100 ms. Times are microseconds since 1970, and this one starts at 08:00 UTC on 2027-01-15. The call with no `parent_id` is its root.

    api $COLLECTOR /requests/r1/calls --json '{"calls": [
      {"id": "a", "team": "player", "operation": "play", "start_us": 1800000000000000, "end_us": 1800000000100000},
      {"id": "b", "parent_id": "a", "team": "artwork", "operation": "poster", "start_us": 1800000000000000, "end_us": 1800000000090000},
      {"id": "c", "parent_id": "a", "team": "cdn", "operation": "manifest", "start_us": 1800000000000000, "end_us": 1800000000040000},
      {"id": "d", "parent_id": "a", "team": "drm", "operation": "license", "start_us": 1800000000040000, "end_us": 1800000000095000}]}'

As the engineer, look at its chain, and rank the teams:

    api $ENGINEER /requests/r1
    api $ENGINEER /teams

The ranking is drm 55%, cdn 40% and player 5%. The poster was the slowest of the three calls, but nobody waited for it, so it gets no blame.

Now record a release at 09:00, upload a slower request from 10:00, and compare the two sides:

    api $ENGINEER /releases --json '{"name": "drm 2.0", "released_at": "2027-01-15T09:00:00Z"}'
    api $COLLECTOR /requests/r2/calls --json '{"calls": [
      {"id": "a", "team": "player", "operation": "play", "start_us": 1800007200000000, "end_us": 1800007200200000},
      {"id": "c", "parent_id": "a", "team": "cdn", "operation": "manifest", "start_us": 1800007200000000, "end_us": 1800007200040000},
      {"id": "d", "parent_id": "a", "team": "drm", "operation": "license", "start_us": 1800007200040000, "end_us": 1800007200195000}]}'
    api $ENGINEER /releases/1/teams

drm comes first, with the `change` `{"mean_us":100000,"percentage_points":22.50}`. It now costs each viewer 100 ms more. To see who is behind the slowest 1% of starts, and which requests drm delayed most among them, ask:

    api $ENGINEER '/teams?slowest=1'
    api $ENGINEER '/delays?team=drm&slowest=1'

## Routes
Callers send a bearer token. An admin, such as the holder of ADMIN_TOKEN, may call every route.

| Route | Role | What it does |
|-|-|-|
| `POST /requests/:id/calls` | collector | It adds `calls` to a request, and is safe to send again. `"background": true` marks a call that its parent didn't wait for. |
| `GET /requests/:id` | engineer | It shows the `status`. A `complete` request has a `chain`, an `incomplete` one has `missing_parents`, and an `invalid` one has a `flaw`. |
| `GET /requests?status=&min_duration_us=` | engineer | It lists requests, newest first. |
| `GET /teams?from=&to=` | engineer | It ranks teams by their delay in the complete requests that started in that window. Both ends are optional RFC 3339 times. |
| `GET /teams/:team?from=&to=` | engineer | It shows one team's share, and ranks its operations. |
| `GET /delays?team=&operation=&from=&to=` | engineer | It lists the requests that a team, or one of its operations, delayed. The largest `delay_us` is first, and then the newest. |
| `POST /releases`, `GET /releases`, `DELETE /releases/:id` | engineer | They record, list and delete releases. |
| `GET /releases/:id/teams?hours=24` | engineer | It shows each team's share for that long `before` and `after` the release. If both sides have requests, it shows the `change`, worst first. |
| `GET /releases/:id/teams/:team?hours=24` | engineer | It does the same for one team and its operations. |
| `POST /renames` | admin | It renames the team `from` to `to`, and replies with both. |
| `POST /accounts` | admin | It adds an account with a `name` and a `role`. |
| `POST /accounts/:id/token` | admin | It issues the account's token, and ends the last one that was issued. |
| `GET /healthz` | none | It says whether the server is up. |

The two rankings and the two comparisons are the *reports*. In them, a share has its total `delay_us`, its `mean_us` per counted request, and its `percent` of the time that those viewers waited. A window that has complete requests also has their `p50_us`, `p90_us` and `p99_us`, and a comparison's top-level `change` says how those moved, if both sides have them.

A report or a list of delays takes one of two options, and then counts only the requests that lasted at least a cutoff:
- `slowest=N`, from 1 to 100, takes the slowest N% of the window's complete requests, rounded up, and makes the shortest of those the cutoff. Each side of a release finds its own.
- `min_duration_us=D` makes the cutoff D.

A report then gives any `cutoff_us`, and how many `faster_requests` it left out. Its percentiles and `excluded_requests` stay the same.

Lists come 100 at a time. Pass a page's `next` as `after`, and a `limit` for fewer.

## What's proved, and what's only tested
The proofs cover every input, but they stop at the SQL and the JSON. They don't rule out a panic, running out of time, or a call being refused when it shouldn't be.

Given what the database returns, these are proved:
- **A request's status is right.** It's complete exactly when its calls form one tree whose root lasts at most 10 minutes, and incomplete exactly when a parent is missing. Only a complete request has any blame.
- **A chain adds up.** Its pieces never overlap, and add up exactly to the request's duration. The blame for each team and operation is the sum of its pieces.
- **The right call is blamed.** Each microsecond goes to the one call that the rule in src/blame.stet names, whatever the calls' order. Background calls get none, and of two siblings that ran at once for over 10 ms, at most one gets any.
- **An upload loses no call, and counts none twice.** It finds a contradiction exactly when two calls share an id, and differ in more than being under two names of one team. It locks its request before it reads the stored calls, and makes its receipt only once the new ones have been handed over to be saved.
- **A report's arithmetic is right.** That covers means, percentages, changes, and the formulas for percentiles and cutoffs. A comparison lists each name from either side once. Delays and totals are asked for with the same window and cutoff, in one snapshot, after a check for requests that need reanalysis.
- **A rename leaves timings alone.** Before it saves, it takes its lock, and learns that `from` has calls and that no different team has given up `to`. It uses none of the functions that write timings. Showing current names moves no piece of a chain, and a report's totals are read without looking at renames.
- **Checks come first.** A route checks its caller's token again in each transaction, before it gets any of today's tables. Uploads, renames, tokens' replacements, reports and lists of delays queue before they ask for their locks or read their windows.

These are only tested:
- The statements read, lock, add up and save the right rows, and the routes give the proved functions the right values, and reply with their answers. That includes finding current names, and adding up merged teams. src/arrival.tests sends shuffled, repeated and simultaneous uploads, and renames between uploads, and compares every chain, report and list of delays with the slow model in src/model.tests.
- Each route refuses the wrong roles, replaced tokens, and the names and query options that it doesn't take.
- An upload or a rename is saved whole or not at all, whatever crashes, and an upgrade finds and replaces all outdated blame.
- A list's pages keep their cutoff, and repeat or skip nothing, while uploads go on.
- A crowd of waiting calls leaves database connections for other callers.
- A clock that's off by up to 5 ms moves blame no further than its own error, where calls take turns and last over 20 ms.
- The largest requests, races between two servers, and busy windows are answered correctly and in time. The scripts in test/ try those on the built program, and slow/million.sh, which is run by hand, tries a million requests.

Some rules are also checked as the service runs. The database refuses saved blame that doesn't add up to its request's duration or have its start, and a team's current name that has been given up. Each analysis checks that its calls' ids differ, and each share that it's within the total wait.

## How blame is decided
The service walks back from a request's end, and looks for the child that was waited for at a *moment*. That's first the parent's end, and then the start of the child that it last chose. It goes into each chosen child in the same way, and time when no child was waited for is the parent's own.

A child qualifies if it ended by that moment, took some time, and isn't marked as background. Hosts' clocks disagree, so it may also be late by up to 10 ms, and by less than half of its own length. The one that ended nearest to the moment is chosen. NOTES.md has the finer points.

## Limits, and what to do about them

### Mark the calls that nobody waits for
An unmarked background call can be blamed if it ends in time. A short one can even move all of a long sibling's blame to their parent. Say that a 1,000 ms request has drm from 0 to 900 ms, and a log call from 885 to 905. The log call is chosen, and drm ended 15 ms after that began, so drm gets nothing and the parent gets 980 ms. If the log call has `"background": true`, drm gets its 900 ms. A stored call can't be changed, so mark it when it's first uploaded.

Clock errors of over 10 ms also move blame to the parent. That allowance isn't a setting, so keep hosts' clocks in step.

### Large requests and long windows take time
Each upload analyzes its whole request again, which takes about 0.2 s at 9,000 calls, so send a large request in few uploads. Reports sample nothing. On four cores, a window of a million requests of three calls takes up to 3 s, or 9 s before Postgres has updated its statistics, and a release with a million on each side takes twice that. Ask for a shorter window if that's too slow.

### A merge can't be undone
After a rename, chains, reports and lists show the new name, for requests of any date. Collectors needn't change, since calls that are uploaded with the old name count as the new one's. If a team is already called `to`, the two become one for good, so check the name first. A team can be renamed again, even to a name that it had before, but that doesn't split it.

### Changing a leaked ADMIN_TOKEN isn't enough
That doesn't end the tokens that its holder issued, whether to account 1, to other accounts or to admins that they added. To end them all:
1. Stop every copy of the server, so that nobody can issue another meanwhile.
2. End every issued token, and list the accounts, which no route does:

       psql "$DATABASE_URL" -c 'update account set token_hash = null' -c 'select id, name, role from account order by id'

3. Start the servers with a new ADMIN_TOKEN.
4. Issue a new token to each account that you know to be yours. An account can do nothing until it has one.

### Reports wait after an upgrade
Requests that were stored before the 10 ms allowance and the 10-minute limit are analyzed again, newest first, at about 700 small requests a second. The server spends up to 10 s on that before it listens, and a restart keeps what's been done.

Meanwhile, uploads and chains work as usual, though `GET /requests` may list an overlong request as `complete`. A report or a list of delays gets 503 with the code `reanalyzing`, until every request from its window's start onward has been done. So ask later, or for a more recent window.

Stop the older build once the new one is up. The new one looks for its uploads every 5 s, but they keep reports getting 503. An older build's own reports mix the two rules, and may ignore renames.
