# Why Playback Starts Slowly

An HTTP service on Postgres that finds which calls kept a viewer waiting for a video to start. Collectors upload timing records in any order. The service finds each request's *waiting chain*, ranks teams by their share of the delay, and shows how that changed after a release.

It walks back from the request's end. The child that returned last is the one that was being waited for, so the walk goes into it, and then carries on from that child's start. Time when no child was being waited for is the parent's own. A call that outlives its parent, or is marked as background, is passed over with all that it called. NOTES.md has the finer points.

## Running it
Build it with `stet build`, and give it a database on Postgres 14 or later. It creates its own tables, and listens on HOST and PORT, or else 127.0.0.1:8080.

    export DATABASE_URL=postgres://localhost/playback
    export ADMIN_TOKEN=$(openssl rand -hex 16)
    tmp/main &

Upload a request, and look at it:

    api() { path=$1; shift; curl -s -H "Authorization: Bearer $ADMIN_TOKEN" "127.0.0.1:8080$path" "$@"; }

    api /requests/r1/calls --json '{"calls": [
      {"id": "d", "parent_id": "a", "team": "drm", "operation": "license", "start_us": 1800000000040000, "end_us": 1800000000095000},
      {"id": "b", "parent_id": "a", "team": "artwork", "operation": "poster", "start_us": 1800000000000000, "end_us": 1800000000090000},
      {"id": "c", "parent_id": "a", "team": "cdn", "operation": "manifest", "start_us": 1800000000000000, "end_us": 1800000000040000},
      {"id": "a", "team": "player", "operation": "play", "start_us": 1800000000000000, "end_us": 1800000000100000}]}'
    api /requests/r1
    api /teams
    api /releases --json '{"name": "drm 2.0", "released_at": "2027-01-15T09:00:00Z"}'
    api /releases/1/teams

The ranking is drm 55%, cdn 40% and player 5%. The poster was the slowest of the three calls, and gets no blame. The release shows a `change` for each team once there are requests on both sides of it.

## Routes
Callers send a bearer token. An admin, such as the holder of ADMIN_TOKEN, may call every route.

| Route | Role | What it does |
|-|-|-|
| `POST /requests/:id/calls` | collector | Adds `calls` to a request. It's safe to send again. Times are microseconds since 1970, the root has no `parent_id`, and `"background": true` marks a call that its parent didn't wait for |
| `GET /requests/:id` | engineer | Its `status`, and its `chain` if that's `complete`. An `incomplete` request lists its `missing_parents`, and an `invalid` one has several roots or a cycle |
| `GET /requests?status=&min_duration_us=` | engineer | Requests, newest first |
| `GET /teams?from=&to=` | engineer | Teams, by their delay in the complete requests that started in that window. Its ends are RFC 3339 times, and are optional |
| `GET /teams/:team?from=&to=` | engineer | One team's share, and its operations |
| `POST /releases`, `GET /releases`, `DELETE /releases/:id` | engineer | Records, lists and deletes releases |
| `GET /releases/:id/teams?hours=24` | engineer | Each team's share for that long `before` and `after` the release, and the `change`, worst first |
| `GET /releases/:id/teams/:team?hours=24` | engineer | The same for one team and its operations |
| `POST /accounts` | admin | Adds an account with a `name` and a `role` |
| `POST /accounts/:id/token` | admin | Issues its token, and ends the last one |
| `GET /healthz` | none | Says whether the server is up |

A share has its total `delay_us`, its `mean_us` per complete request in the window, and its `percent` of the time that viewers waited. Requests and releases are listed 100 at a time: pass a page's `next` as `after`.

## What's proved
For any calls that are read from the database:
- The pieces of the waiting chain never overlap, lie within the request, and add up exactly to its duration.
- No piece is blamed on a call that was marked as background or outlived its parent, or on anything below one.
- A call is blamed only while it was running, and never for a stretch in which a child that it waited for returned.
- A request is marked incomplete exactly when a parent is missing. It then has no chain and no blame.
- A request's blame for each team and operation is the sum of its pieces on the chain.
- A mean and a percentage are their totals' ratio, rounded to the nearest. A change is the share after less the share before, and is absent exactly when a side has no requests.

## What's checked or only tested
- The database checks at each commit that a request's saved blame adds up to its duration, and that only complete requests have any.
- That the tree holds every call whatever their order, that only cycles and extra roots are invalid, and how ties are broken are tested. The walk is also compared with a slow model on generated trees.
- Labeling the pieces with their calls' names, saving, repeated and simultaneous uploads, crashes, adding up and ordering the rankings, the windows around a release, and roles are only tested. test/largest.py runs the built server on the largest requests.
