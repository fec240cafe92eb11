# App Screen Path Explorer

This HTTP service shows a mobile team what customers do before or after any screen of their app,
such as just before they tap the help button. The app posts the screens that each anonymous session
showed. An analyst picks a screen and a direction, and gets a tree of the routes that people took.
The tree folds repeated screens into loops, gathers rare branches as "other" and shows missing views
as gaps. A product manager can compare two versions of the app, even if screens were renamed in
between. No report shows a session ID.

## Running it

Build the service and start it:

    stet build
    APP_TOKENS=app:example-app-token ANALYST_TOKENS=ann:example-analyst-token \
      ADMIN_TOKENS=bo:example-admin-token tmp/main

Each of those settings is a comma-separated list of `name:token`, and callers send theirs as a
bearer token. The service listens on `HOST` and `PORT` (127.0.0.1:8080), and keeps its data in the
folder `DATA` (data). Before you use it for real, read "Running it in production".

## A first report

The examples on this page build on each other. Start with an empty data folder, and run them in
order in a second shell. They need jq, and curl 7.82 or later.

The app numbers each session's views from 1, and posts them in batches. This customer tried to pay
twice, and then asked for help:

    curl -s 127.0.0.1:8080/views -H 'Authorization: Bearer example-app-token' --json '{
      "session": "s1", "version": "4.1", "views": [
        {"sequence": 1, "screen": "home"},
        {"sequence": 2, "screen": "pay"}, {"sequence": 3, "screen": "error"},
        {"sequence": 4, "screen": "pay"}, {"sequence": 5, "screen": "error"},
        {"sequence": 6, "screen": "HelpVC"}]}'

```json
{"added": 6, "repeated": 0}
```

An administrator gives HelpVC the common name help:

    curl -s -X PUT '127.0.0.1:8080/names?screen=HelpVC' \
      -H 'Authorization: Bearer example-admin-token' --json '{"common_name": "help"}'

```json
{"screen": "HelpVC", "common_name": "help"}
```

An analyst asks what came before help:

    curl -s '127.0.0.1:8080/paths?screen=help&direction=before' \
      -H 'Authorization: Bearer example-analyst-token'

```json
{"screen": "help", "direction": "before", "hidden": [], "unseen": [],
 "matched": 1, "left_out": 0, "unsure": 0, "min_sessions": 1,
 "tree": {"kind": "screen", "screens": ["help"],
          "sessions": 1, "continuing": 1, "ending": 0, "other": 0, "branches": [
   {"kind": "loop", "screens": ["pay", "error"], "laps": [{"laps": 2, "sessions": 1}],
    "sessions": 1, "continuing": 1, "ending": 0, "other": 0, "branches": [
     {"kind": "screen", "screens": ["home"],
      "sessions": 1, "continuing": 0, "ending": 1, "other": 0, "branches": []}]}]},
 "beyond": {"screens": [{"screen": "error", "sessions": 1}], "other": 0, "gap": 0, "ending": 0},
 "looping": 1, "backtracking": 1, "gapped": 0,
 "loops": [{"screens": ["error", "pay"], "sessions": 1}],
 "backtracks": [{"screen": "error", "via": "pay", "sessions": 1},
                {"screen": "pay", "via": "error", "sessions": 1}]}
```

The tree reads back in time, from help through two laps of pay and error to home.

The other examples use these two shell functions. `post` takes a session ID, a version and the
session's screens, where _ is a view that never arrived. `ask` gets a report.

    post() {
      session=$1 version=$2 views= number=0
      shift 2
      for screen in "$@"; do
        number=$((number + 1))
        [ "$screen" = _ ] || views="$views,{\"sequence\": $number, \"screen\": \"$screen\"}"
      done
      curl -fsS -o /dev/null 127.0.0.1:8080/views -H 'Authorization: Bearer example-app-token' \
        --json "{\"session\": \"$session\", \"version\": \"$version\", \"views\": [${views#,}]}"
    }
    ask() { curl -s "127.0.0.1:8080$1" -H 'Authorization: Bearer example-analyst-token'; }

## Routes

| Route | Who | What it does |
|-|-|-|
| `POST /views` | The app | Stores up to 1,000 views of one session, in any order. A retry is harmless. A batch that contradicts a stored view or version gets 409, and none of it is stored |
| `GET /screens` | Staff | Lists each screen in each version, with its common name and its sessions. A page has `limit` rows, 200 by default and up to 1,000. Pass `next` as `cursor` for another. A junk `cursor` can give the first page, and no error |
| `GET /paths` | Staff | The tree, with its loops, its backtracks and what could be followed next. Pass `version` to see just one |
| `GET /compare` | Staff | Compares the versions `base` and `target` |
| `GET /names` | Staff | Lists the mappings |
| `PUT /names?screen=…` | An administrator | Maps a screen to a common name, in old sessions too |
| `DELETE /names?screen=…` | An administrator | Undoes that |
| `GET /healthz` | Anyone | Says that the service is up, or gets 503 if a batch couldn't be saved in the last minute |

Staff are analysts, product managers (who get an analyst's token) and administrators. Both reports
take these parameters:

| Parameter | Meaning |
|-|-|
| `screen` | The screen, by its common name or any that's mapped to it. Required |
| `direction` | `before` or `after`. Required |
| `visit` | Whether a session's route starts at its `first` (the default) or `last` view of the screen |
| `depth` | How many steps to follow, from 1 to 20. The default is 5. A loop or a gap is one step |
| `min_percent` | What has under this percentage of the matched sessions is rare. From 0.1 to 100, and 1 by default |
| `first_day`, `last_day` | Only the sessions that first arrived on these days or between them, in UTC, as in 2027-01-31 |
| `hide` | A screen to leave out, by any of its names. It may be repeated, up to 10 values |
| `earlier`, `later` | Only the sessions that showed this screen anywhere before, or after, the chosen view |
| `not_earlier`, `not_later` | Only those that didn't |
| `follow` | Only those whose very next views, going outward in `direction`, showed these screens in the order given |

The last five are conditions. Each takes any of a screen's names and may be repeated, up to 20
values in all.

An unknown parameter gets a 400 that names it, and nothing is changed. In a report, so does one with
an empty value. Only POST /views and /healthz ignore the query.

## Reading a report

- **The tree** goes outward from the chosen screen. Of the `sessions` that arrive at a node, those
  `continuing` are in its `branches`, those `ending` have nothing further in that direction, and
  `other` went on by a rare step or past `depth`.
- **A gap** is one or more missing sequence numbers. The route goes on beyond it.
- **A loop** is 1 to 20 screens that came at least twice in a row, whole and with no gap. They're
  listed in the order that the customer saw them, and only in their shortest form, so four laps of
  a, b aren't also a loop of a, b, a, b. Sessions share a loop's node however many `laps` they did.
- **A backtrack** is going from `screen` to `via`, and straight back.
- `looping`, `backtracking`, `loops` and `backtracks` count each session once, wherever it has one
  in its **stretch**: the chosen view, and the views within `depth` steps of it in the chosen
  direction. So they include what the tree has put under `other`.
- **`gapped`** counts the matched sessions that have a gap in their stretch, in the same way. **Those
  sessions may have loops and backtracks that can't be seen.** So if `looping` falls in a version
  where `gapped` rises, that version may just be losing views.
- **`loops` may list a loop that no branch shows.** It counts one that includes the chosen view,
  overlaps another loop or lies inside one, and the tree doesn't fold those.
- **`beyond`** counts the matched sessions by what's one view past the last `follow` screen, or past
  the chosen view if there's no `follow`. It lists the 50 most common `screens`, with ties in the
  order of /screens, and the rest are `other`. `gap` is those with a missing view there, and `ending`
  those with nothing further. Folding, `depth` and `min_percent` don't affect it.

## Narrowing a report

Conditions narrow a report to the sessions that did or didn't show other screens. Post four more
sessions, which makes five that reached help:

    post s2 4.1 home pay error help
    post s3 4.1 home cards help
    post s4 4.1 help
    post s5 4.1 home _ help

What came just before help? The tree splits the answer between a screen and a loop, so read
`beyond`:

    ask '/paths?screen=help&direction=before' | jq .beyond

```json
{"screens": [{"screen": "error", "sessions": 2}, {"screen": "cards", "sessions": 1}],
 "other": 0, "gap": 1, "ending": 1}
```

Pick one of those screens, and add it as `follow`:

    ask '/paths?screen=help&direction=before&follow=error' | jq '{matched, left_out, unsure}'

```json
{"matched": 2, "left_out": 2, "unsure": 1}
```

Go on the same way until one branch is left:

| Added to the query | `matched` | `left_out` | `unsure` | `beyond` |
|-|-|-|-|-|
| `&follow=error` | 2 | 2 | 1 | pay 2 |
| `&follow=error&follow=pay` | 2 | 2 | 1 | error 1, home 1 |
| `&follow=error&follow=pay&follow=home` | 1 | 3 | 1 | `ending` 1 |

The report is the one that it would be if only the matched sessions were stored. Its tree still
starts at help, and following a rare screen opens up what was under `other`. To ask about customers
who hit an error and never paid, use `screen=error&direction=after&not_later=done`. **A session
that's still going, or whose last views were lost, then counts as never paying,** since nothing
shows that views are missing from the end of a session. In the tree, it counts as `ending`.

Conditions are judged from the view that `visit` picks, which is neither earlier nor later than
itself, and `depth` doesn't limit them. A missing view could have shown anything, so:

- `earlier` and `later` are true if a stored view on that side shows the screen, even beyond a gap.
  Otherwise they're unsure if that side has a gap, and false if it hasn't. The `not_` forms swap true
  and false.
- `follow` is read a view at a time, however the tree folds it. It's false once a screen differs or
  the session has nothing further, and unsure if it meets a gap first.
- A session is `left_out` if any condition is false, otherwise `unsure` if any is unsure, and
  otherwise `matched`.

Both replies always give `unseen`: the screens that the conditions name and that no stored session
showed, under any of their names, in any version or on any day. It has their common names, each
once, in the order of /screens. Such a condition is still judged as above, so `not_later=Done`
leaves nobody out if the screen is called done. If `unseen` isn't empty, look for a mistyped name.

## Hiding screens

A spinner that shows only when the network is slow splits one route into several:

    post s6 4.1 review spinner done
    post s7 4.1 review done
    post s8 4.1 review spinner spinner done

After review, the tree has three branches, and `follow=done` matches just one session. So hide the
spinner:

    ask '/paths?screen=review&direction=after&hide=spinner'

```json
{"screen": "review", "direction": "after", "hidden": ["spinner"], "unseen": [],
 "matched": 3, "left_out": 0, "unsure": 0, "min_sessions": 1,
 "tree": {"kind": "screen", "screens": ["review"],
          "sessions": 3, "continuing": 3, "ending": 0, "other": 0, "branches": [
   {"kind": "screen", "screens": ["done"],
    "sessions": 3, "continuing": 0, "ending": 3, "other": 0, "branches": []}]},
 "beyond": {"screens": [{"screen": "done", "sessions": 3}], "other": 0, "gap": 0, "ending": 0},
 "looping": 0, "backtracking": 0, "gapped": 0, "loops": [], "backtracks": []}
```

The report reads as though the app never showed the hidden screens. That goes for the tree, `depth`,
loops, backtracks, a comparison's `routes`, `follow` and `beyond`. So `follow=done` now matches all
three, and pay, spinner, pay is pay twice running. Nothing that's stored changes.

- Both replies always give `hidden`, which has the common name of each screen to hide, once, in the
  order of /screens. A hidden screen appears nowhere else.
- Hiding drops no session, so `matched`, `left_out` and `unsure` add up to what they did.
- A gap stays, since the missing view could have shown anything. Both review, _, spinner and
  review, _, spinner, _, done go from review to one gap.
- Repeats count toward the 10 values, and those don't count toward the 20 conditions. More than 10
  gets a 400 that names `hide`. So does hiding the chosen screen, or one that a condition names,
  under any of its names. Hiding a screen that nobody saw isn't an error.

## Comparing versions

Say that version 4.2 was meant to stop customers from going round in circles. Post two of its
sessions, and compare what came before help:

    post s9 4.2 home pay error help
    post s10 4.2 home cards help
    ask '/compare?screen=help&direction=before&base=4.1&target=4.2' | jq .looping

```json
{"base": {"sessions": 1, "percent": 20}, "target": {"sessions": 0, "percent": 0}, "change": -20}
```

A comparison gives `looping`, `backtracking`, `gapped`, `loops`, `backtracks` and `routes` as
sessions and a percentage of those matched in each version, with the `change` in points. `routes`
has each path that's in either version's tree. The lists start with the largest change. `matched`,
`left_out` and `unsure` have the same form, but are percentages of all three together.
`base_sessions` and `target_sessions` repeat the sessions in `matched`.

A plain route can seem to vanish because it became part of a loop. If customers used to come to help
from one error, and now come from two laps of pay and error, the route "error" falls to 0%. To see
what really came next, ask /paths for each `version` and read `beyond`.

Comparing few, varied sessions can give a very large reply, since no route is then rare. With 1,000
in each version, `depth=20&min_percent=0.1` gave about 25 MB.

## Running it in production

Use long random tokens of your own. Have the app make each session ID at random, as a UUID. Anyone
who has the app's token and can guess an ID can add to that session, and work out its version and
screens from the replies, even without changing it.

### Keeping the data safe

**Copy the data folder only while the service is stopped,** or the copy may not open. After the
first start, set `DATA_THERE=1`. The service then won't start if its data is missing, where it would
otherwise begin again with none.

### Watching it

/healthz gives 503 for 60 seconds after any batch that the store failed to save, starting within a
second, and then 200 again. The log says what went wrong, and reports are still answered meanwhile.
A batch that's refused for its token, its contents or a merely busy server doesn't count.

**The trouble is noticed only when a batch is sent.** After a minute without one, /healthz says `ok`
even if no view could be saved.

### Sizes

A session has up to 10,000 views. A session ID takes up to 128 bytes, a version 64 and a screen's
name 200. Each batch rewrites its whole session while other batches wait, which takes 50 ms for the
largest.

A report reads every session that showed its screen in its versions and days, matched or not, and
may take two minutes and 2 GiB. If one needs more, it's refused, so ask for fewer days or less
depth. One that takes over 10 s can also get 503 if the store compacts its files meanwhile, as it
does about a minute after a start, so ask again.

Sessions are never deleted, so a report over all days keeps growing. At depth 20, one got 507 at 1.4
million varied sessions.

At most two reports run at once, counting both routes, and the others wait their turn. Waiting
counts toward a report's two minutes, after which it gets 504. No other route waits for a turn.

**Give the service 10 GB of memory,** so that two of the largest reports fit. Its limit is the
setting `STET_MEMORY`, as in `STET_MEMORY=10G`, or else what its container or machine has. Two
reports take at most about 4 GiB, but one gets 507 once about half of the limit is in use. On the
million sessions below, six reports at depth 20 all finished within 70 s with a limit of 8G, though
the service never used over 3.5 GB. With 6G, some got 507.

On four cores, the service stored 4,000 sessions of about 20 views a second, and a million of them
took 1 GB of disk. A tree of all of those took 7 to 13 s, by how varied they were, or 12 to 18 s and
up to 1.8 GB of memory at depth 20. With 20 conditions that every session met, that took 19 s in the
same memory, and with 10 screens hidden as well, it took no longer.

## What's proved, and what's only tested

A report finds the stored sessions, works out each one's route from the chosen view, and counts
those routes. Working out a route is proved for every input, and so is making the tree and the lists
from the routes. **No proof covers a whole report, from the query to the reply,** so every number in
a reply also rests on tests.

The numbers below are those of the rules in NOTES.md. A proof covers the calls that return, and
takes the store's word for what its tables do. `stet prove --list-claims` prints the exact claims.

### Proved

- **The counts add up (1, 3).** At every node, the sessions that continue, end or are other add up
  to those that arrived. The tree's root and `beyond` each add up to `matched`.
- **No report crosses a gap or makes up a loop (2).** Some stored session took each direct step,
  loop and backtrack that's shown, with no view missing and only hidden ones in between.
- **A route is what the customer saw (4, 6).** Unfolding it gives back that session's screens and
  gaps as far as the depth, under their common names. Only the hidden screens are left out.
- **The routes that were found are counted correctly (9, 12).** Each node, loop and backtrack has the
  right number of sessions, and so has `gapped`. A comparison has the right rows, percentages and
  changes.
- **Each session is matched, left out or unsure by the rules in "Narrowing a report".**
- **A gap is never evidence (10).** A session that's matched or left out still is, whatever fills
  its gaps, unless that changes which view is the chosen one. Views that are missing from its end
  aren't a gap, so those can change the answer.
- **A screen in `hidden` is in no tree, route, loop, backtrack or `beyond` (11).**
- **`unseen` has just the conditions' screens that no stored session showed (13).**
- **No request loses or changes a stored view (5, 8).** A batch adds just its own views, in whatever
  order they arrive, and each screen's count stays the number of sessions that showed it.
- **No route is left open (7).** All but /healthz ask the caller to sign in, and all that write,
  apart from POST /views, ask for the administrator's role.

Two more rules are checked at every change to the data, which is refused if it breaks one. Only an
administrator changes a mapping, and no common name is itself mapped.

### Only tested

- A report finds just the sessions of its versions and days. It counts each of them once, as
  matched, left out or unsure, and puts a matched one in the right part of `beyond` (3, 9, 12).
- A bad query is refused. A good one reaches the proved code with its screens under their common
  names, and each answer goes in the right field of the reply (6, 11, 13).
- A loop's `laps` are right, no list has a row twice, and branches and ties are in the right order.
- Each token gets just its own role, and no reply to staff depends on a session's ID (7).
- A batch is saved before it's acknowledged, and outlasts races, crashes and disk failures (5).
- The routes /views, /screens, /names and /healthz reply as this page says.
- At most two reports run at once, and those on a million sessions finish within their limits.

The tests also compare both reports with a slow, plain model (src/model.tests), on generated
sessions, mappings, conditions, hidden screens and ranges of days.

## Working on it

NOTES.md lists the rules that must always hold. A change has to pass these two commands:

    stet prove --thorough
    stet test --thorough --scripts

Two more tests are too slow for every change. The first floods the server for about a minute. The
second takes up to a quarter of an hour, and asks for the largest reports on a million sessions.

    stet build && rm -rf tmp/busy tmp/million
    PROGRAM=tmp/main DATA=tmp/busy PORT=8123 URL=http://127.0.0.1:8123 stet run slow/busy.stet
    PROGRAM=tmp/main DATA=tmp/million PORT=8123 URL=http://127.0.0.1:8123 stet run slow/million.stet

To follow a report through the code, start at src/paths.stet or src/compare.stet. Each claim is at
the top of its function, and src/proofs/ has the longer lemmas. src/scenes/ tests the whole server,
with a file for each subject, and the scripts in test/ run the built program.
