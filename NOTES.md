# Notes

## Open questions
There are none.

## Rules that always hold
1. The pieces of a request's waiting chain never overlap, and add up exactly to its duration in microseconds. No call is blamed for time when it wasn't running, or when it was waiting for a call of its own.
2. A background call gets no blame, and nor does anything that it called. That's one that's marked, or that ends after its parent by over 10 ms, or by half of its length or more.
3. Of two siblings that ran at once for over 10 ms, at most one is blamed.
4. A request with a missing parent is incomplete, and otherwise one of over 10 minutes is invalid. No incomplete or invalid request affects a ranking, percentile, cutoff or list of delays.
5. The order in which calls arrive makes no difference, and a call that's sent twice counts once, under whichever of its team's names it comes. That's unless an upload gets 409, since the calls that came first then stay.
6. A report counts a request whole or not at all, so the teams' delays add up to the time that those viewers waited. It never leaves out a complete request in its window that's as long as one that it counts.
7. Reports and lists of delays agree with the chains that are shown, whenever the requests were stored. For the same window and option, the delays that are listed for a team or operation add up to its delay in the report.
8. While uploads go on, the pages of a list of delays never repeat or skip a request that doesn't change.
9. A rename changes names alone, and no time, count, percentile or cutoff. In any report, the new name's delay is the sum of what the two names had.
10. A name that a team has given up never passes to a different team, except by their merging.
11. Only collectors and admins upload timings, only engineers and admins read them, and only admins rename teams.
12. Once a token has been replaced, no call that was sent with it changes anything, or reads anything newer. The replacement waits for the transactions that are using the token, and holds up no other account. Any other call with that token gets 401, without waiting to see whether the replacement is saved.
13. No read but `/healthz` is answered as if a query name that it doesn't take hadn't been sent.

## Other rules

### Chains
- Of two ends that are equally near the moment, the earlier is chosen. Of siblings that end together, it's the one that started first, and then the one whose id sorts first.
- A late child, and all that it called, is blamed only up to its moment, so its parent can be blamed while it seems to be still running. Its own children are chosen from its recorded end.
- A call that seems to start before its parent is blamed only from its parent's start.
- The root is always waited for, even if it's marked as background.

### Requests and uploads
- A request counts as soon as its calls form one tree, since a missing leaf leaves no trace. Each upload works it out again before it's answered.
- An invalid request's flaw is the first of `several_roots`, `cycle` and `too_long` that applies. Only the root's length counts toward the 10 minutes, since a background call may run for hours.
- A complete request starts when its root does. Any other is listed, and counted as excluded, at its earliest call's start, so a late call can move it to another window.
- An upload that contradicts a call gets 409, and none of it is saved. The request stays ranked, so a refused call's time goes to its parent. Two calls with one id, even in one upload, are copies if they differ at most in having two names that belong to one team when the upload is handled.
- A request has at most 10,000 calls, and an upload at most 16 MiB. Timings are kept forever, and requests can't be deleted.

### Names
- The ids and names of requests, calls, teams, operations and releases have 1 to 200 bytes, and are compared exactly. An account's name has 1 to 100 characters. No name may have a NUL.
- A team's name goes in a path, so it can't have an ASCII control character, be U+FFFD alone, or be `.` or `..`, alone or as a part that slashes, backslashes or semicolons set off. An upload with such a team gets 400.
- An upload gets 400 for exactly these request ids: those that a team's name couldn't be, those with a slash, and those that aren't UTF-8. A semicolon has to be sent as `%3B`. A path of over 4,096 bytes, as it's sent, gets 414 instead.
- A team that an earlier build stored as U+FFFD has no pages, but is in chains, rankings and lists of delays, and can be renamed. Its calls can be sent again only under the new name.
- Teams aren't registered. One with no blame isn't listed in a ranking, and its own page shows a share of zero, as a misspelled or given-up name's does.

### Renames
- A rename gets 400 if its names are the same, or if an upload would refuse either, though `from` may be U+FFFD. Then it gets 404 if no stored call, in a request of any status, belongs to a team that's now called `from`, as when a saved rename is sent again. Then it gets 409, with the code `name_given_up`, if a different team has given up `to`.
- A merged team has the former names of both, and its operations that share a name are added together.
- After a rename, a list of delays goes on under the new name, with the same `after`. A merge changes the requests whose delay it adds to, so later pages may miss those.

### Reports and lists
- Times are cut to whole microseconds. A window includes its `from` and not its `to`. A request that starts at the moment of a release is after it, and a release's windows take no account of other releases.
- `p90_us` is the shortest duration that at least 90% of the window's complete requests don't exceed, and the other percentiles are alike.
- A complete request that took no time counts toward percentiles and cutoffs, and is in no list of delays.
- Means and percentages are rounded to the nearest, one by one, so percentages may not add up to exactly 100.
- A report gets 422 if the wait that it counts doesn't fit in 63 bits, or if it has over 20,000 teams, or operations of one team, to rank. Merged teams count as one. A list of delays has neither limit.
- A later page of delays keeps the first page's cutoff, whichever valid option comes with it. A request that changes between pages may be on both or on neither.
- A query name that a read doesn't take gets 400, even with an empty value, and the first such name is the error's `field`. That comes after 401 and 403, and before its other inputs are read. Routes that write ignore their query.
- An empty `slowest=` gets 400, as an empty `team=` does. An empty `min_duration_us=`, `operation=` or `after=` is the same as leaving it out.

### Taking turns, and tokens
- Uploads to one request take turns, as do renames, and one account's token replacements. None holds up other uploads or reports. One whose turn doesn't come within 30 s gets 503 and changes nothing, so the last token then works again.
- A server works on six reports or lists of delays at once, and three for one account. The rest wait, and each has 30 s in all.
- ADMIN_TOKEN is account 1's, and only a change of that setting ends it. Accounts can't be deleted, so to shut one out, issue a token and discard it.
