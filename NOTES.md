# Notes

## Open questions
SPEC.md is a short brief. These are the answers that the service gives until the owner says otherwise.

- **Does the app number a session's views from 1?** It's taken to. A session whose first stored view is number 3 begins with a gap, and number 0 is refused.
- **Which visit counts when a session shows the chosen screen twice?** The first, unless the analyst asks for the last. A session is never counted twice.
- **What is backtracking?** Going from a screen to another one, and straight back.
- **Can one name mean different screens in different versions?** It's taken not to, so a mapping applies to every version.
- **How long are sessions kept?** For ever. Nothing deletes them.

## Rules that must always hold
1. At every branch, the sessions that continue, end or are grouped as other add up to the sessions that arrived.
2. A missing sequence number appears as a gap, and I'm never shown a direct step, a loop or a backtrack across it.
3. Each session that showed my screen is counted once, however its views were batched, ordered or retried.
4. Folding a loop hides nothing: unfold it, and I get the screens that the customer saw.
5. A view that the service has acknowledged is never lost or changed, not even by mapping its screen to another name.
6. A renamed screen and its common name are one screen in every report.
7. Only the app posts views, only staff read reports, and only an administrator maps names.
