# Notes

## Open questions about the spec

1. **What does "a shortfall carries forward exactly once" mean for a make-up that is missed again?** We take it to mean that a shortfall is added to the next week once, and never to the week after that. A make-up that isn't read in that week *lapses*, and is shown to the coordinator, who may owe the sponsor a credit.
2. **Does a counted mention go to a make-up first, or to the week's own number?** We pay the older debt first, since that loses the sponsor the fewest mentions. With 10 promised, 3 to make up and 10 counted, all 3 are made up, and the week has a new shortfall of 3.
3. **Does a mention count before its log is accepted?** We say no. But reporters need to know what's left before the coordinator has caught up, so their list goes by every log, and says so.

## Rules that must always hold

### Who may see and do what
- Nobody gets in without an invitation. A visitor sees only the sign-in form.
- A **reporter** sees the week's list and their own logs. They never see another reporter's log, name or notes, only the time of the mention that theirs has to be far enough from.
- A reporter can change only their own logs, and only until those are accepted.
- A **coordinator** sees every log, accepts or returns the ones that are handed in, keeps the sponsors and their promises, closes weeks, and invites reporters.
- A coordinator can't change what a log says, and nobody accepts or returns their own log.
- An **admin** is a coordinator who also gives out roles.

### What counts
- A sponsor's mentions are taken in time order, across all reporters.
- A mention counts only if it's within the promised days and hours, and at least the promised gap after the last one that counted. One that doesn't count never holds up a later one.
- Only mentions in accepted logs count toward a week's result.
- What's accepted is exactly what was handed in, and what the coordinator was looking at.
- Nobody logs a mention at a time that hasn't come yet.

### Shortfalls
- A week's shortfall is added to the next week's list, exactly once.
- Every mention that's owed is counted, carried forward or shown as lapsed. None goes missing.
- Weeks are closed in order, once each, and only after they've ended.
- Nothing about a closed week changes: not its logs, its promises or its results.
