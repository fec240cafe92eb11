# Notes

## Rules that must always hold
1. At every branch, the sessions that continue, end or are grouped as other add up to the sessions that arrived.
2. A missing sequence number appears as a gap. I'm never shown a direct step, a loop or a backtrack across one, or a loop that no customer went round, though screens that I hid may have come in between.
3. Each session that showed my screen, in the versions and days that I asked about, is counted once, as matched, left out or unsure. That holds however its views were batched, ordered or retried, whatever my conditions are and whatever I hide. `beyond` adds up to those matched.
4. Folding a loop hides nothing: unfold it, and I get the screens that the customer saw, less those that I asked to hide.
5. A view that the service has acknowledged is never lost or changed, not even by mapping its screen to another name.
6. A renamed screen and its common name are one screen in every report.
7. Only the app posts views, only staff read reports, and only an administrator maps names.
8. A screen's count in each version is the number of stored sessions that showed it, so no session drops out of the reports.
9. If a matched session went round a loop twice in the stretch that I asked about, that session is counted for it, once, however the tree draws its route.
10. A gap is never taken as evidence that a customer did or didn't see a screen.
11. A screen that I hid appears nowhere in my report but `hidden`.
12. Every matched session with a gap within the depth that I asked about is counted in `gapped`, once, and no other is.
13. A screen that my conditions name is in `unseen` just when no stored session showed it.

## Other rules

### Sessions and tokens
- A session whose first stored view is number 3 begins with a gap, and a batch that has number 0 is refused.
- Long sessions slow the others down: 20 one-view batches a second to the largest sessions leave room for about 40 others a second, down from 4,000.
- Only the app's token stops made-up views, and anyone can take it out of the app. It can't read a report, but it can skew the reports or fill the disk. Every phone shares it, so there's no quota. Holding back a phone that floods the service is the job of the bank's gateway.
- A token has one role. The server doesn't start if one is in two of its lists.

### Names
- A screen's name, a version and a session ID are compared exactly, so "Help" isn't "help".
- A name means the same screen in every version, so a mapping applies to them all.
- A name can't be both a common name and mapped to one (409). If a screen is renamed again, map each of its names to the one that you want to see, starting with those that are already mapped.

### Loops and backtracks
- Two screens in a row that have the same common name are a loop of one screen.
- Loops are folded from the chosen view outward. That view is never folded, so the tree draws a loop through its screen only if there are two whole laps beyond it. Of the loops that start at one view, the one that covers most views wins, and then the one with fewest screens. An unfinished lap is shown as plain steps.
- In the tree, a loop that's entered by another of its screens is another branch. In `loops` it's the same one, written from the screen that makes it sort first.
- Showing a screen twice running isn't a backtrack, and doesn't interrupt one. Going A, B, A, B is a backtrack each way.

### Conditions and hiding
- Each condition is judged by itself. So with a gap before the chosen view, `earlier=pay&not_earlier=pay` is unsure unless a stored view shows pay. So is `earlier` of the chosen screen at its first visit.
- A condition that's repeated with the same screen counts toward the 20 each time.
- A gap counts even where only a hidden view shows that there is one (2, 10). So after review, with spinner hidden, `later=done` is unsure of the session review, _, spinner, although review, _ alone would count as ending.

### Refusals and overload
- A screen that nobody saw has a tree of 0 sessions. A comparison gets 404 if either version has none matched, since there's no percentage to give. That refusal has no `unseen`, so ask /paths with the same conditions to find a mistyped screen.
- Another route's parameter is unknown, so /compare refuses `version`, /paths refuses `base` and `target`, and GET /names refuses `screen`. A parameter with no `=` is empty. The first that's unknown, or empty in a report, is named ahead of anything else that's wrong with the query or with what the body says. A caller who isn't allowed is refused before that.
- A batch counts against /healthz if the store may not have saved it, or refuses it for want of disk or memory. One that the server stops under load doesn't, and nor does a mapping or a report that fails. A batch that's saved doesn't end the 60 seconds early, but a restart does.
- Reports get their turns in the order that they arrived, except that under overload, one that has waited over a minute may be passed over. A report that fails, or whose caller hangs up, gives up its turn.
