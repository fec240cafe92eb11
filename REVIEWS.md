# Reviews

## 2027-01-07, after "Hide passing screens from a report"

**No bug found.**

### What was tried, on the built server
- 9,600 calls to /paths and /compare agreed with a separate model, written for this review. They had
  gaps, loops of 20 and 21 screens, shuffled and overlapping batches, mappings that changed,
  conditions, `hide` and restarts. Names had NULs, commas, `+`, `&`, emoji and 200 bytes. Paging
  through /screens gave the right counts on the same data.
- Repeated, unknown, empty and badly escaped parameters, dates from year 0 to 9999, malformed
  batches, and every route with no token, a wrong one and each role's.
- 16 callers adding to the same sessions, with `kill -9` three times. No acknowledged view was lost.
  A second server on the same folder refused to start.
- A session of 10,000 different 200-byte screens, 200 sessions that loop for up to 10,000 views, and
  1,500 names for one screen in 1,500 versions. Each report took under a second.
- A million sessions. Reports took 13 s at depth 5 and 17 to 22 s at depth 20, also with 130 batches
  arriving a second, none of which waited over 25 ms.

### For the owner to decide
Each of these was seen. None breaks SPEC.md, README.md or NOTES.md, but each could hurt a user.

1. **An unfinished session counts as a customer who gave up.** With just view 1, error, stored,
   `screen=error&direction=after&not_later=done` gives 1 matched and 0 unsure. Once view 2, done,
   arrives, it's left out. So sessions that are still going, or whose last batch was lost, inflate
   "never paid", and the reply doesn't warn of it. Should the app mark a session's last view?
2. **Nothing limits how many reports run at once.** Six at depth 20 on a million sessions took the
   server to 8.5 GB, where README.md gives 1.8 GB for one. Five of them took 105 to 110 s of the 120
   allowed. On a smaller machine, a few analysts could run the server out of memory, and stop the
   app's posts too. Should reports queue?
3. **Deep reports will stop working as sessions pile up,** since none is ever deleted. At 1.34
   million sessions, depth 20 got 507 `over_memory` after 19 s, while depth 5 still worked. The
   message says "ask for less at a time", and doesn't name `depth` or `first_day`.
4. **A long report can fail about a minute after a start.** One of six in a row got 503, "the request
   was interrupted", after 16 s. Asking again worked.
5. **The app's token can test guesses at a known session's screens.** A wrong guess got 409, and the
   right one got `repeated` 1. That token can also add made-up sessions, which nothing can remove.
6. **A mapping covers every version.** If a later version reuses a name for another screen, mapping
   the old one merges both, and a comparison doesn't say so.
7. **Going round over 20 screens isn't looping.** Three laps of 21 screens gave `looping` 0.
8. **A comparison of few, varied sessions can be very large,** since no route is then rare and each
   row repeats its first steps. With 1,000 sessions in each version, `depth=20&min_percent=0.1` gave
   26 MB. With 100 in each, made of long loops of 200-byte names, `depth=20` gave 189 MB.

## 2027-01-07, a second review of the same code

**No bug found.** This one looked where the first didn't.

### What was tried, on the built server
- **Sessions of different days.** A scratch build stored them with chosen dates, and the committed
  one served them. On 20,200 sessions over 134 days, with late batches, a mapping and `kill -9`, a
  model agreed with `beyond` in 1,000 trees and with the sessions in 1,000 comparisons. On a million
  sessions over a year, a day, a week and a month had the right totals, each in under a second.
- **Damaged files.** Each of a store's 13 files was halved, emptied, removed, or had bits flipped. Of
  those 52 starts, 22 were refused, 5 gave 500 for a report, and 25 gave the same replies as before.
- **Failed writes,** by a limit on a file's size, since no disk could be filled here. A batch got
  507, the service recovered, and a restart had just the acknowledged sessions.
- A data folder that was reached by a link, replaced or copied while in use, or written by the first
  release (c17fb46). SIGTERM with 16 callers posting lost none of 36,204 acknowledged batches.
- **Changes during a report.** Its total was right when mappings changed meanwhile, and with 7,000
  batches arriving a second. Reports stopped using the processor when their callers hung up.
- **Other shapes of data:** 50,000 sessions of 1,000 views, 1,200 of the largest size, and 200,000
  versions. Each report took under 5 s. A million sessions with 48-byte names took 13 s and 2.3 GB
  at depth 20.
- **Little memory.** With `STET_MEMORY` at 512M, 1G and 2G, a report that didn't fit got 507, and
  every batch that was sent meanwhile got 200.
- Idempotency keys on /names, a name mapped to itself, names with spaces at their ends, and gzip.

### For the owner to decide
Each of these was seen, and none breaks SPEC.md, README.md or NOTES.md. The numbers go on from the
first review's.

9. **A version that loses views looks as if it cured a loop.** Version 1 has pay, error, pay, error,
   help, and version 2 has the same with view 2 missing. Compared before help, `looping` and
   `backtracking` each fall by 100 points, and `unsure` is 0. Rule 2 asks for those counts. Should a
   comparison also give the share of sessions that have a gap in their stretch?
10. **/healthz says `ok` while no view can be saved.** With one bit flipped in a table's file, the
    service took about 106,000 more sessions. Then each batch waited 10 s and got 503, even after a
    restart, while /healthz and reports still got 200. The log named the file at once, and putting
    back a good copy mended it. /healthz also stayed at 200 when replacing the data folder stopped
    writes. Should it fail then?
11. **README.md doesn't say how to keep the data safe.** The server's remedy for a damaged file is a
    backup, and one of four copies made by `cp -a` under load wouldn't open. A `DATA` that names no
    store starts an empty one. Only the log speaks of backups and of `DATA_THERE=1`.
12. **A mistyped screen in a `not_` condition excludes nobody.** With error, done stored,
    `screen=error&direction=after&not_later=Done` gives 1 matched, so a customer who paid counts as
    one who never did. Should a reply name the screens in its conditions that nobody saw?
13. **Only the two reports refuse unknown parameters.** `PUT /names?screen=Old&version=1` gets 200
    and maps version 2's Old as well (see 6). `/screens?version=4.2` lists every version.
14. **In a comparison, a loop makes the plain route seem to vanish.** The base has pay, error, help,
    and the target has pay, error, pay, error, help. Before help, the route "error" falls from 100%
    to 0%, though both customers came from error. /paths has `beyond` for that. Should /compare?
