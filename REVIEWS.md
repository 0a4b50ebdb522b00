# Reviews
The three bugs below have since been mended, and so have the lost batch and the ignored option. The owner settled the other questions as built.

## 2027-01-09, at cd35514
Three bugs, none of which loses data or gives a wrong total. Each was seen in the built program, on Postgres 15.

### Bugs, worst first
The first two begin in the same way, with a million requests of three calls stored:
- At 0 s, an engineer asks for `GET /releases/:id/teams?slowest=90`, which takes about 3 s.
- At 0.3 s, an admin sends `POST /accounts/:id/token` for that engineer. It waits for the report, as NOTES.md says.

**1. Replacing a busy engineer's token holds up other people's uploads.**
- Input: at 0.7 s, send 15 calls of `GET /requests/:id` at once with the engineer's old token. At 1 s, a collector with its own token uploads one call to a new request.
- Right answer: the upload is answered at once. It shares no account or request with the others, and README.md says that connections are left for other calls.
- What it did: the upload took 2.4 s, and was answered only when the report ended. With 25 such calls and six reports running, it took 7.4 s. It took under 0.05 s with 10 such calls, or with 25 and no token being replaced.

**2. A read that's waiting while its token is replaced is still served.**
- Input: at 0.8 s, send `GET /requests/:id`, `GET /requests` and `GET /releases` with the engineer's old token.
- Right answer: 401 for each. NOTES.md says that issuing a token waits for the transactions that are using the last one, and that "any other call that's under way with it gets 401".
- What it did: all three waited until the new token was issued, at 3.2 s, and then got 200 with their data. `GET /teams/:team`, `GET /delays` and `POST /releases` got 401 in the same spot. A request that was uploaded during the wait wasn't shown, so rule 9 held.

**3. A team whose whole name is U+FFFD is accepted, and has no pages.** That's the character that a collector gets from decoding a bad byte.
- Input: upload a root with `"team": "\ufffd"`, or rename a team to that. Then ask for `/teams/%EF%BF%BD` and `/releases/1/teams/%EF%BF%BD`.
- Right answer: either 400 for the upload and the rename, or 200 for the pages. README.md says that a team's name is accepted exactly when its pages can be asked for.
- What it did: the upload and the rename got 200, and both pages got 404. Longer names with that character work. An upload to a request with that id gets 404 too, though NOTES.md allows the id.

### For the owner to decide
All but the last follow README.md or NOTES.md. Each was tried, and could hurt a user.
- **A given-up name can't be used by a new team.** After drm becomes licensing, any call that's uploaded as drm's gets 200 and counts as licensing's. An unrelated team that later picks that name gets no warning, and its delay can't be separated.
- **A collector that changes to the new name can lose a batch.** If it resends a stored call under the new name, the whole upload gets 409, with its new calls. The request stays `complete`, and their time is blamed on the parent.
- **A merge can cost a team its page, for good.** Two teams with about 10,000 different operations each both had pages. After their merge, the page for that window got 422. Likewise, a few requests with over 20,000 teams between them make `/teams` get 422 for every window that has them, and can't be deleted.
- **A merge between pages of `/delays` can hide the worst request.** One whose delay rose from 1 to 100 µs, the largest, was on neither page, and nothing said so.
- **A clock error just over 10 ms moves all of a call's blame.** A 910 ms call that ended 10.001 ms after its 1 s parent got none, and the request was ranked as usual.
- **A misspelled option is ignored.** `/teams?slowets=1` gets 200 and ranks every request. A misspelled field in a body gets 400.

### What else was tried, and held
- An independent model, on 25 drawn histories of shuffled, repeated and simultaneous uploads with renames between them. Chains, rankings, teams' pages, release comparisons, paged lists of delays and renames' statuses all agreed, with each cutoff option and with none.
- Fifty odd names for teams, operations and requests, each team renamed and renamed back. Also malformed bodies, times and cursors, and renames by a stranger, a collector and an engineer.
- Uploads, renames and reports racing through two servers, one of which was killed four times. No acknowledged upload was lost, and every report added up.
- Requests of 10,000 calls that were deep, wide, tied or all orphans took under 0.3 s. 24 large uploads at once were all saved.
- With a million requests and 257 teams merged into one, a rename took under 0.4 s, and a report under 3 s.

Upgrading from an older build was read, and not run.

## 2027-01-09, again, at 0bb4fa7
No new bug. This review looked where the one above didn't, with the built program on Postgres 15. The code hasn't changed, so the three bugs above are still open, and weren't tried again.

### For the owner to decide
Each follows README.md, NOTES.md or the ticket, was tried, and could hurt a user. Times in the first two are ms from the start of a 1,000 ms root of player's.
- **A short call can move all of a long sibling's blame to their parent.** With drm from 0 to 900, and an unmarked log call from 885 to 905, player got 980 ms and drm none. No clock has to be wrong.
- **So can a clock error well inside the 10 ms allowance.** With drm from 0 to 1,000, and an unmarked log call from 980 to 999, drm got all 1,000 ms. With drm ending at 1,002, it got none, and player got 981. Both requests were ranked as usual.
- **Changing a leaked ADMIN_TOKEN doesn't shut its holder out.** A token that they had issued to account 1, and one for an admin that they had added, could both still add admins afterward. No route lists accounts, so the owner has to find them in the database, or by trying each id.
- **Reusing a request's id takes the earlier request out of its rankings, for good.** A second root that started a day later got 200, with the status `invalid`. The first day's `/teams` lost that request, and the root can't be deleted.
- **Sending a large request one call at a time is very slow.** 2,000 calls with different operations took 74 s that way, and 0.07 s in one upload. Each upload took longer than the last. With one operation, 2,000 such uploads took 8 s.
- **A team that the first build stored under a name that's now refused can't be mended.** After an upgrade, `"drm\n"` was ranked as a team of its own. Its page got 400, and so did renaming it to drm.

NOTES.md only rules out a slash or a NUL in a request's id, but the ids `..`, `a;.` and one with a tab get 400 too.

### What else was tried, and held
- Upgrades from the builds at 1bf303b and 41be1f3, with 12,000 drawn requests that had late calls, absurd lengths and missing parents. The new server was killed three times and had its connections cut. Each report either got 503 or matched a database that only the new build had written. They also matched after both builds took uploads to the same requests at once. The older builds started again after a merge.
- An upgrade with a million requests took 9 minutes, and the totals were right. Uploads went on throughout, in 0.12 s at most, and the newest hour's ranking was back within 40 s.
- A link to the database that dropped replies, including those to commits, while callers retried. Each of 1,200 uploads, 60 renames and 60 releases counted once. A dump and restore kept the ranking and the former names.
- With a request's lock and the renames' lock held from outside, the waiting calls got 503 at 30 s, and other uploads and reports didn't wait.
- Idempotency keys that were repeated, shared between accounts or sent with a replaced token. Admins who replaced their own or each other's tokens at the same moment. A cursor taken to another server or another list.
- Releases and windows in the years 0 and 12000, at a leap second, and with nanoseconds. About 1,900 team names made of slashes, dots, backslashes, semicolons and percent escapes, each of which had its pages exactly when it was accepted.
- The largest replies, a chain and a comparison of 40,000 names, with names that need escaping, took under 0.6 s. 100 reads at once of a 10,000-call chain all got 200.
- With a million requests: narrow and wide windows in turn on the same connections, 200 filtered lists at once, callers who hung up during reports, and a team with 5,300 former names. On its own, no report took over 5 s, and no rename over 0.5 s.
