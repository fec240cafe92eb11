# App Screen Path Explorer

An HTTP service that merges a mobile app's sessions into a tree of the paths before or after any
screen. It folds repeated screens into loops, gathers rare branches as "other", shows missing views
as gaps, and compares routes and backtracking between versions.

## Running it

    stet build
    APP_TOKENS=app:example-app-token ANALYST_TOKENS=ann:example-analyst-token \
      ADMIN_TOKENS=bo:example-admin-token tmp/main

Each of those settings is a comma-separated list of `name:token`, so use long random tokens of your
own. Callers send theirs as a bearer token. The service listens on `HOST` and `PORT`
(127.0.0.1:8080), and keeps its data in the folder `DATA` (data).

    curl 127.0.0.1:8080/views -H 'Authorization: Bearer example-app-token' --json '{
      "session": "7f3a", "version": "4.1", "views": [
        {"sequence": 1, "screen": "home"},
        {"sequence": 3, "screen": "pay"}, {"sequence": 4, "screen": "error"},
        {"sequence": 5, "screen": "pay"}, {"sequence": 6, "screen": "error"},
        {"sequence": 7, "screen": "HelpVC"}]}'

    curl -X PUT '127.0.0.1:8080/names?screen=HelpVC' \
      -H 'Authorization: Bearer example-admin-token' --json '{"common_name": "help"}'

    curl '127.0.0.1:8080/paths?screen=help&direction=before&depth=2' \
      -H 'Authorization: Bearer example-analyst-token'

```json
{"screen": "help", "direction": "before", "min_sessions": 1,
 "tree": {"kind": "screen", "screens": ["help"],
          "sessions": 1, "continuing": 1, "ending": 0, "other": 0, "branches": [
   {"kind": "loop", "screens": ["pay", "error"], "laps": [{"laps": 2, "sessions": 1}],
    "sessions": 1, "continuing": 1, "ending": 0, "other": 0, "branches": [
     {"kind": "gap", "screens": [],
      "sessions": 1, "continuing": 0, "ending": 0, "other": 1, "branches": []}]}]},
 "looping": 1, "backtracking": 1,
 "loops": [{"screens": ["error", "pay"], "sessions": 1}],
 "backtracks": [{"screen": "error", "via": "pay", "sessions": 1},
                {"screen": "pay", "via": "error", "sessions": 1}]}
```

## Routes

| Route | Who | What it does |
|-|-|-|
| `POST /views` | The app | Stores up to 1,000 views of one session, in any order. A retry is harmless. A batch that contradicts a stored view or version gets 409, and none of it is stored |
| `GET /screens` | Staff | Lists each screen in each version, with its common name and its sessions. Pass `next` as `cursor` for another page |
| `GET /paths` | Staff | The tree, with its loops and backtracks. Pass `version` to see just one |
| `GET /compare` | Staff | Compares the versions `base` and `target` |
| `GET /names` | Staff | Lists the mappings |
| `PUT /names?screen=…` | An administrator | Maps a screen to a common name, in old sessions too |
| `DELETE /names?screen=…` | An administrator | Undoes that |
| `GET /healthz` | Anyone | Says that the service is up |

Staff are analysts, product managers (who get an analyst's token) and administrators. Both reports
take these parameters:

| Parameter | Meaning |
|-|-|
| `screen` | The screen, by its common name or any that's mapped to it. Required |
| `direction` | `before` or `after`. Required |
| `visit` | Whether a session's route starts at its `first` (the default) or `last` view of the screen |
| `depth` | How many steps to follow, from 1 to 20. The default is 5. A loop or a gap is one step |
| `min_percent` | What has under this percentage of the report's sessions is rare. From 0.1 to 100, and 1 by default |
| `first_day`, `last_day` | Only the sessions that first arrived on these days or between them, in UTC, as in 2027-01-31 |

## Reading a report

- **The tree** goes outward from the chosen screen. Of the `sessions` that arrive at a node, those
  `continuing` are in its `branches`, those `ending` have nothing further in that direction, and
  `other` went on by a rare step or past `depth`.
- **A gap** is one or more missing sequence numbers. The route goes on beyond it.
- **A loop** is 1 to 20 screens that came at least twice in a row, with no gap. They're listed in the
  order that the customer saw them. Sessions share a loop's node however many `laps` they did.
- **A backtrack** is going from `screen` to `via`, and straight back.
- `looping`, `backtracking`, `loops` and `backtracks` count sessions, anywhere within `depth`, so
  they include what the tree has put under `other`.
- **A comparison** gives those four, and `routes`, as sessions and a percentage for each version,
  with the `change` in points. `routes` has each path that's in either version's tree. The lists
  start with the largest change.

## Sizes

A session has up to 10,000 views. A session ID takes up to 128 bytes, a version 64 and a screen's
name 200. A report reads every session that it covers, and may take two minutes and 2 GiB. If one
needs more, it's refused, so ask for fewer days or less depth.

On four cores, the service stored 4,000 sessions of about 20 views a second, and a million of them
took 1 GB of disk. A tree of all of those took 7 s, or 12 s and 1.2 GB of memory at depth 20.

## What's proved, and what isn't

Proved, for every input:
- At every node of a tree, the sessions that continue, end or are other add up to those that arrived,
  none of those numbers is negative, and the node's branches add up to those that continue.
- A tree's root has all the sessions that the tree is given, a node's `ending` is just those of its
  sessions whose route ends there, and no branch has fewer sessions than the threshold that it's given.
- Walking a session skips no view, puts two views side by side only if their numbers are consecutive,
  and has a gap only where a number is missing.
- Unfolding a route's loops gives back exactly the screens and gaps that were folded, as far as its
  depth.
- Recording a view in a session keeps the others, and never uses a number twice.

Checked at every change to the data, which is refused otherwise:
- No stored view is lost or changed, only an administrator changes a mapping, and no common name is
  itself mapped.

Only tested:
- Finding the sessions and counting each once, applying common names, passing each walk on to be
  folded, which loops are found, which branch a session joins and how that's labeled, the counts of
  loops and backtracks, and the comparison. Trees, compared routes and the totals of looping and
  backtracking are checked against a plain model on generated sessions, and the rest by examples.
- Who may call each route, racing writes, and that acknowledged views outlast crashes and disk
  failures.
