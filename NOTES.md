# Notes

## Open questions
There are none.

## Rules that always hold
1. The pieces of a request's waiting chain never overlap, add up exactly to its duration in microseconds, and lie within their own calls' recorded times.
2. A background call gets no blame, and nor does anything that it called. That's one that's marked, or that ends too long after its parent to qualify: by over 10 ms, or by half of its length or more.
3. No call is blamed for time when it wasn't running, or when it was waiting for a call of its own.
4. A request with a missing parent is marked incomplete, and is in no ranking.
5. The order in which calls arrive makes no difference, and a call that's sent twice counts once, under whichever of its team's names it comes. That's unless an upload gets 409, since the calls that came first then stay.
6. In a ranking of any window, the teams' delays add up to the time that viewers waited.
7. Only collectors and admins upload timings, and only engineers and admins read them.
8. Of two siblings that ran at once for over 10 ms, at most one is blamed.
9. Once a token has been replaced, no call that was sent with it changes anything, or reads anything newer.
10. No ranking counts a request of over 10 minutes, and rankings agree with the chains that are shown, whenever the requests were stored.
11. A report counts a request whole or not at all, and never leaves out a complete request in its window that's as long as one that it counts. Rule 6 holds of the requests that it counts.
12. For the same window and option, the delays that are listed for a team or operation add up to its delay in the report, and each agrees with its request's chain.
13. Incomplete and invalid requests affect no percentile, cutoff or list of delays.
14. While uploads go on, the pages of a list of delays never repeat or skip a request that doesn't change.
15. A rename changes names alone. Every piece's times, and every count of requests, `wait_us`, percentile and cutoff, stay as they were.
16. In any report, the new name's delay is the sum of what the two names had before the rename.
17. Only admins rename teams, and a name that a team has given up never passes to a different team, except by their merging.
18. No read is answered as if a query name that it doesn't take hadn't been sent. `/healthz` is the one exception.
19. Replacing a token holds up no other account's uploads or reads, and a call that waited for the replacement with the old token gets 401.

## Other rules
- A call that seems to start before its parent is blamed only from its parent's start.
- A late child isn't waited for after its moment, so its parent can be blamed while it seems to be still running.
- Of siblings that end together, the one that started first is on the chain, and then the one whose id sorts first.
- A call that took no time is never on the chain.
- The root is always waited for, even if it's marked as background.
- A request counts as soon as its calls form one tree, since a missing leaf leaves no trace. It's worked out again when more arrive.
- A request that lacks a parent is incomplete, whatever else is wrong. Otherwise its flaw is the first of `several_roots`, `cycle` and `too_long` that applies. Only the root's length counts, since a background call may run for hours.
- A stored call never changes. An upload that contradicts one gets 409, and none of that upload is saved. Two calls with one id are the same call if they differ only in the team's name, and both names belong to one team when the upload is handled. That goes for merged teams, and for two copies in one upload.
- A request stays ranked after one of its uploads is refused, so a refused call's time goes to its parent.
- Each upload analyzes its whole request at once, so rankings don't lag behind uploads. That takes about 0.2 s at 9,000 calls with different operations.
- Uploads to one request take turns, without holding up any others. One whose turn doesn't come within 30 s gets 503, and can be sent again.
- A request has at most 10,000 calls, and an upload at most 16 MiB. The ids and names of requests, calls, teams, operations and releases have 1 to 200 bytes, and are compared exactly.
- A team's name goes in a path, so an upload gets 400 if one has an ASCII control character, if its whole name is U+FFFD, or if it's `.` or `..`, alone or as a part that slashes, backslashes or semicolons set off. No name may have a NUL.
- A team that's already stored as U+FFFD has no pages, but is in chains, rankings and lists of delays, and can be renamed. Its calls can be sent again only under the new name.
- An upload gets 400 for exactly these request ids: an empty one, one of over 200 bytes, one that isn't UTF-8, one with a slash or an ASCII control character such as a tab, U+FFFD alone, and one that's `.` or `..`, alone or as a part that backslashes or semicolons set off, as in `a;.`. Any other semicolon has to be sent as `%3B`. A path of over 4,096 bytes, as it's sent, gets 414 instead.
- A request starts when its root does. While it's incomplete or invalid, it's listed and counted as excluded at its earliest call's start, so a late call can move it to another window.
- Times are cut to whole microseconds. A window includes its `from` and not its `to`. A request that starts at the moment of a release is after it, and a release's windows take no account of other releases.
- A complete request that took no time counts toward percentiles and cutoffs, and is in no list of delays.
- A query name that a read doesn't take is refused after 401 and 403, and before its other inputs are read. Only the first such name is given. Routes that write ignore their query.
- An empty `slowest=` gets 400, as an empty `team=` does. An empty `min_duration_us=`, `operation=` or `after=` is the same as leaving it out.
- A later page of delays takes its cutoff from `after`, whichever valid option comes with it. A request that changes between pages may be on both or on neither.
- A server works on six rankings, comparisons or lists of delays at once, and three for one account. The rest wait, and each has 30 s in all.
- Teams aren't registered. One with no blame isn't listed in a ranking, and its own page shows a share of zero, as a misspelled or given-up name's does.
- A call that's uploaded with a given-up name, even after the rename, belongs to the team that gave it up.
- A merged team has the former names of both, and may go back to any of them. That doesn't split it.
- A team can be renamed if it has any stored call, even one in an incomplete or invalid request.
- Renames take turns, and hold up no upload or report. One whose turn doesn't come within 30 s gets 503. One that's sent again after it was saved gets 404, since no team has the old name.
- After a rename, a list of delays goes on under the new name, with the same `after`. A merge changes the requests whose delay it adds to, so later pages may miss those.
- Percentages are rounded one by one, so they may not add up to exactly 100.
- A report gets 422 if the wait that it counts doesn't fit in 63 bits, or if it has over 20,000 teams, or operations of one team, to rank. Merged teams count as one. A list of delays has neither limit.
- Issuing a token waits for the transactions that are using the last one. Any other call with it gets 401, without waiting to see whether the replacement is saved. One account's replacements take turns. One whose turn doesn't come within 30 s gets 503, and the last token then works again.
- ADMIN_TOKEN is account 1's, and only a change of that setting ends it. A token that was issued to account 1 outlasts such a change. Accounts can't be listed or deleted, so to shut one out, issue a token and discard it.
- Timings are kept forever, and requests can't be deleted.
