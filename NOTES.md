# Notes

## Rules that must always hold

### Who may see and do what
- Nobody gets in without an invitation. A visitor sees only the sign-in form.
- A **reporter** sees the week's list and their own logs, and changes only their own, until those are accepted. They learn nothing of another's log, name or notes, or of any price or invoice. Of others' mentions they learn only how many counted, and the times that they have to keep clear of.
- A **coordinator** sees every log, accepts or returns the ones that are handed in, keeps the sponsors with their promises and prices, closes weeks, issues and voids invoices, and invites reporters. They can't change what a log says, or decide on their own.
- An **admin** is a coordinator who also gives out roles.
- An invitation or a change of name is refused if someone else has that name, even someone invited or disabled. Names are compared as sponsors' are.
- Every link in the navigation opens its screen, for every role that sees it.

### Logs
- A mention's day and time are what the station's clock showed at its instant, and nobody logs one at a time that hasn't come.
- Every tap is a new reading, and is never logged twice. A tap that the page calls logged has its own mention, which is all that its Undo removes. If a tap isn't logged, or the page can't find out, it says so by the sponsor's name, and offers no Undo.
- What's accepted is exactly what was handed in, and what the coordinator was looking at.
- A log's history has each handing-in and decision, and is never rewritten. Once a log has been accepted or returned, neither it nor its history is ever lost. Its reporter can correct or empty it while it's unaccepted, but can't delete it.
- A handed-in log is *clean* if its own screen says that every one of its mentions should count, it has never been handed in with a note, and it has never been returned. A blank note is no note.
- The button for the clean logs accepts all that its confirmation asked about and no other, just as if they'd been accepted one at a time. If any has meanwhile changed, been decided on or stopped being clean, it accepts none and says so.

### What counts
- A sponsor's mentions are taken in time order, across all reporters. One counts only if it's within the promised days and hours, and at least the promised gap after the last one that counted. One that doesn't count never holds up a later one.
- A week's *result* goes by accepted logs alone. A *forecast* adds handed-in logs and this week's drafts, so it skips returned logs, and drafts of a week that has ended, until they're handed in. The list, the reply to a tap and an unaccepted log are forecasts, and a week or a statement can be. Each says what it goes by, and a download says "forecast" in its name.

### Shortfalls and closing
- A shortfall is on one week's list only, which is the next. So a week that meets its own promise carries nothing forward.
- Counted mentions go to the week's own number first, and only those beyond it are make-ups. A make-up that isn't reached *lapses*, and is shown to the coordinator. So every mention that's owed is counted, carried forward or shown as lapsed.
- Weeks are closed in order, once each, only after they've ended, and with no log awaiting a decision. Today is always in an open week, so a reporter can log what they read.
- Closing *leaves out* the week's drafts and returned logs, which then never count. A week is closed only if its confirmation listed every one of those that has mentions. If that list changes, the confirmation shows the change and refuses one press, and if a log is handed in, the confirmation goes.
- A closed week shows the results of its promises and accepted logs, and hands those on to the next. Its logs, promises and figures never change. So one that was closed while make-ups were paid first goes on showing that, in its lamps too.

### Invoices
- Only closed weeks are billed, by the figures that they were closed with.
- A mention that went to its week's own number is charged at that week's price. A make-up is charged in the week that it was read, at the price of the week that fell short, and is free if that week has none. Nothing else is charged.
- An invoice *stands* until it's voided. Across standing invoices, no mention is charged twice, and none is charged unless it was both owed and counted.
- A price is added, changed or removed only if it starts after every week on its sponsor's standing invoices.
- What's issued is exactly what was previewed, which is all of an invoice but its number, its date and its mentions' times. If any invoice in a step would differ, even in the sponsor's or the station's name, none is issued.
- An issued invoice never changes or disappears, apart from being voided. Only a sponsor's latest standing one can be, and only with a reason.
- Numbers run from 1 across the station, and none is skipped or used twice.
- An invoice has no reporter's name or note.

## Other rules that a user would notice

### The station and its people
- Days and times are the station's own, in whole minutes, and a week runs from Monday to Sunday. A time that the clocks skip is refused.
- A new station can begin up to four weeks back.
- Its time zone can't change to one where it's still a week that isn't open. After a change, a log's history is shown by the present zone. A closed week's mentions keep their real times, so the last can still hold up the next week's.
- A coordinator can change their own name, and correct a reporter's from People. Reporters can't change any. Histories and statements show present names, even in closed weeks.
- People who already share a name keep it until one is renamed. An admin who is added at a start is called "Admin", even if another is.

### Sponsors and promises
- Sponsors are never deleted, and their names differ by more than case, extra spaces or invisible characters.
- A promise is for up to 999 a week, with a gap of 1 minute to 24 hours, and up to four stretches of hours. Hours of 6 to 10 take in 6:00 and 9:59, but not 10:00, and a stretch that runs past midnight is entered as two.
- A promise stands from its week until the sponsor's next one, and its first week is owed in full. It can start up to a year ahead, and is refused if its hours have no room for its number. That goes by one week alone, so it allows for neither make-ups nor a gap that reaches in from Sunday.
- A promise of 0 a week ends or pauses a sponsorship. Make-ups are still owed, and go by the hours and gap of the week that they're read in.
- "Add a sponsor" begins on this week on the station's Monday, and otherwise on next week. If this week is chosen and its number doesn't fit from the present minute, the form warns how much room is left, and that the rest is carried into next week.

### Logging and deciding
- Only reporters start logs. A log is for one day, and a reporter who has handed one in can start another for that day. An empty one can't be handed in, and isn't shown as waiting for anyone.
- One log can't have a sponsor twice in a minute, or more than 300 mentions. A reporter's logs for one day can have 1,000 mentions between them, and be handed in 200 times. Only deleting one that was never decided on makes room for more handings-in.
- Two taps on one button within half a second are one. One that's made during a long outage fails, and isn't sent when that ends.
- Changing a log that's handed in makes it a draft again. A log is returned with a reason of up to 500 characters, and stays "Returned" while it's being corrected. An accepted one can be returned until its week is closed.
- Each card under "Waiting for your decision" says "Clean", or else every reason that it isn't, in this order: "2 won't count", "Has a note", "Was returned". Another log or a changed promise can make a log stop being clean, or become so.
- "Accept 3 clean logs" takes in every open week. It asks first, giving the number of logs and of their mentions, and then says how many it accepted. The button and its question are shown only while some log is clean.

### Counting and closing
- Exactly the gap is far enough. It's measured in real minutes, and reaches across midnight and into the week before. Of two mentions in the same minute, the one that was logged first comes first.
- Mentions beyond what's owed still count, as *extras*, but aren't saved up for a later week. If nothing is owed to a sponsor, none counts.
- A statement lists a mention whose log it skips, without judging it. That log's own screen judges it as if that one log were handed in now, and says that the list leaves it out.
- From Monday, a draft of Sunday night's mentions doesn't hold up the list's "Counts now". Once it's handed in, it can make one of Monday's too soon.
- A shortfall is on the next list from Monday, and may change until its week is closed.
- The logs that closing leaves out are also listed beside "Close the week", with links. Both lists go by day and then reporter's name, whatever its case. Each log has its number of mentions, and is "Never handed in", "Changed since it was handed in" or "Returned".

### Prices and invoices
- A price is per mention, from $0.00 to $99,999.99 in whole cents, and stands from its week until the sponsor's next price. It can start in any week from the station's first to a year ahead, even a closed one. It can be typed with a dollar sign, and commas between thousands. Weeks before a sponsor's first price aren't billed.
- Invoices begins on the latest closed week that has a month's last Sunday, or else on the latest closed week.
- It warns of each sponsor who has no standing invoice and was owed mentions, even just make-ups, in any week through the chosen one that has no price. It gives the dates from the first such week to the last. A price of $0.00 is a price.
- An invoice covers all of a sponsor's priced weeks, through the chosen one, that are on no standing invoice. If they come to $0.00 there's none, and they wait for the next. Those that are issued together are numbered in order of sponsor's name.
- An invoice keeps the station's date and both names from when it was issued. It has a line for each week in which anything was owed, its total, what its last week carried forward, and the day and time of every mention that counted, extras included.
- Invoices are listed newest first, under the names that they were issued with. Choosing a sponsor there goes by their present name, and finds all of theirs. A week's statement links to the standing invoice that covers it.
- A void invoice is marked so on screen, in print and in its download, and its weeks can be priced and billed again. Who voided it, when and why are only on the screen, by their present name and the present time zone. A reason has up to 500 characters.
