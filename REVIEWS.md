# Reviews

## 2027-01-07, after "Hide passing screens from a report"

**No bug found.**

### What was tried, on the built server
- 9,600 calls to /paths and /compare agreed with a separate model, written for this review. They had
  gaps, loops of 20 and 21 screens, shuffled and overlapping batches, mappings that changed,
  conditions, `hide` and restarts. Names had NULs, commas, `+`, `&`, emoji and 200 bytes. Paging
  through /screens gave the right counts on the same data.
- Repeated, unknown, empty and badly escaped parameters, dates from year 0 to 9999, malformed
  batches, and every route with no token, a wrong one and each role's.
- 16 callers adding to the same sessions, with `kill -9` three times. No acknowledged view was lost.
  A second server on the same folder refused to start.
- A session of 10,000 different 200-byte screens, 200 sessions that loop for up to 10,000 views, and
  1,500 names for one screen in 1,500 versions. Each report took under a second.
- A million sessions. Reports took 13 s at depth 5 and 17 to 22 s at depth 20, also with 130 batches
  arriving a second, none of which waited over 25 ms.

### For the owner to decide
Each of these was seen. None breaks SPEC.md, README.md or NOTES.md, but each could hurt a user.

1. **An unfinished session counts as a customer who gave up.** With just view 1, error, stored,
   `screen=error&direction=after&not_later=done` gives 1 matched and 0 unsure. Once view 2, done,
   arrives, it's left out. So sessions that are still going, or whose last batch was lost, inflate
   "never paid", and the reply doesn't warn of it. Should the app mark a session's last view?
2. **Nothing limits how many reports run at once.** Six at depth 20 on a million sessions took the
   server to 8.5 GB, where README.md gives 1.8 GB for one. Five of them took 105 to 110 s of the 120
   allowed. On a smaller machine, a few analysts could run the server out of memory, and stop the
   app's posts too. Should reports queue?
3. **Deep reports will stop working as sessions pile up,** since none is ever deleted. At 1.34
   million sessions, depth 20 got 507 `over_memory` after 19 s, while depth 5 still worked. The
   message says "ask for less at a time", and doesn't name `depth` or `first_day`.
4. **A long report can fail about a minute after a start.** One of six in a row got 503, "the request
   was interrupted", after 16 s. Asking again worked.
5. **The app's token can test guesses at a known session's screens.** A wrong guess got 409, and the
   right one got `repeated` 1. That token can also add made-up sessions, which nothing can remove.
6. **A mapping covers every version.** If a later version reuses a name for another screen, mapping
   the old one merges both, and a comparison doesn't say so.
7. **Going round over 20 screens isn't looping.** Three laps of 21 screens gave `looping` 0.
8. **A comparison of few, varied sessions can be very large,** since no route is then rare and each
   row repeats its first steps. With 1,000 sessions in each version, `depth=20&min_percent=0.1` gave
   26 MB. With 100 in each, made of long loops of 200-byte names, `depth=20` gave 189 MB.
