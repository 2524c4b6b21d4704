# As Aired

A web app for a radio station that sells sponsor mentions in its traffic reports.

- **Reporters** work from the week's list, which has each sponsor's message, how many are left, and whether one would count right now. They log a mention with one tap or type it in later, and hand in the log.
- **Coordinators** keep the sponsors' promises, accept or return logs, and close each week, after being shown any logs that it would leave out. One button accepts all the *clean* logs, which are those with nothing to question, and each other log's card says why it isn't clean. Every mention that doesn't count is explained, and each sponsor's week can be printed or downloaded.
- **A shortfall** goes on the next week's list, once.
- **Invoices** bill each sponsor for their closed weeks, at the prices on their screen. A coordinator previews and issues them, prints or downloads each, and can void a sponsor's latest.

NOTES.md has the rules.

## Starting it

    stet build
    ADMIN_EMAIL=you@example.com ADMIN_PASSWORD=… SMTP=log tmp/main

Open http://127.0.0.1:8080 and sign in. Set up the station, add a sponsor, and invite a reporter from People. `SMTP=log` prints the invitation's link instead of mailing it. To try closing a week and billing it, have the station begin last week.

The server starts with no settings too, but people only join by invitation, so nobody can sign in until there's an admin. Any admin can demote or disable another.

`stet test` runs the tests, which need Node 22.15 or later, and `stet prove` the proofs. `stet test --browser src/invoices.tests` also tests a printout, in Chromium. slow/recount.py is run by hand, and needs Python 3.9 or later.

## Limits

- A log can be clean though it stops another's accepted mention from counting, since its card goes by its own mentions alone.
- A log can be clean only because of someone else's draft, and then not count once it's accepted.
- Nobody can hand in, accept or remove a disabled reporter's draft, so its mentions come off the list until its week ends, and are then owed again.
- A tap is logged at the minute that it reaches the server, so a bad connection can move it outside the hours, which the reporter is told and can correct.
- Tapping again in a later minute for the same reading logs it twice, so if the page says that a tap may not have been saved, look at the log first.
- On a Logs screen that's left open overnight, "Start a log" stays on the day that it was opened, which it then shows in place of "Today".
- The time zone can't change while an open week has any log, even an empty draft, which only its reporter can delete.
- On the night that clocks go back, a time that's typed in the repeated hour means its first pass, even as a correction to a tap in the second.
- A new sponsor can be given a week that has already ended, with no warning, and that week is owed in full.

## What's proved, and what's only tested

The proofs are about what the server works out and saves. They trust Stet's store, and say nothing of a call that panics. Three jobs around them are only tested:
- Saving just what someone entered, such as a mention's sponsor and time, a note or a price, and logging a tap at the present minute.
- Knowing which week it is now.
- Getting the answers to the screen: that it asks for the right week, sponsor and logs, and that the figures, cards and previews reach it unchanged.

**Proved about the counting:**
- A sponsor's week goes by just their mentions in that week's logs, their latest promise to have begun, and the week before's shortfall and last counted mention. A closed week hands on the ones that it was closed with.
- A result goes by the accepted logs, and so does any closed week. A forecast adds those that are handed in and the drafts of weeks that haven't ended. It can also take one other log as handed in, for that log's own screen.
- Each mention is judged once, in time order. If anything is owed, one counts exactly when it's within the days and hours, and at least the gap after those that counted before it. The reason against any other is true of it.
- No two that count are closer than the gap, within a week or from one week to the next.
- Every mention that's owed in a week is counted, carried forward or lapsed. What's carried in is the previous week's shortfall, and an open week passes on just its own promise less what counted, whatever was carried in.
- A typed time is read as a moment on the station's clock that has already come.
- Going by the mentions that have counted, the list never says "Counts now" outside a sponsor's hours or within the gap, and says that they're done only when enough have counted.

Which of two mentions in the same minute comes first is only tested. So are the wording of the reasons, and the rest of the list's advice.

**Proved about the charges:**
- A preview is worked out with one line for each of its weeks that's closed, has a price and had anything owed, from the figures that the week was closed with. Own mentions are charged at that week's price, and make-ups at the price of the week before, or nothing if that has none. The total is the sum of the lines, and isn't $0.00.
- A line charges for just the mentions that were both owed and counted. A week's own mentions and the next week's make-ups never come to more than it promised. For a week that an earlier release closed, both rely on the check when a changed release starts, below.

That everyone who is due gets a preview, that it reaches back to their first unbilled week, and that what's issued is what was seen, is only tested. So are an invoice's names, date, times and carried-forward figure.

**Proved about the warnings:**
- A coordinator's call closes a week only if it lists each of that week's unaccepted logs that has mentions, with its day and their number.
- The dates that are worked out for a sponsor's unpriced weeks run from the first week that was owed mentions with no price to the last. There are none if there's no such week, or if the sponsor has a standing invoice.

That the confirmation shows the list that it sends is only tested, as are that list's names, reasons and order, and that it has no other log. So is that Invoices names every sponsor who has such weeks, from the station's first week on, and all that "Add a sponsor" says about the week and its room.

**Proved about the clean logs:**
- A waiting log is judged clean exactly when its week's forecast counts every one of its mentions, and its history has no return and no handing-in with a note. A blank note is no note.
- The button succeeds only if every log that it names is clean at that moment, hasn't changed since it was seen, and could be accepted by that coordinator from its own screen.
- It saves for each just what accepting that one would, and changes nothing else. So every week's results are as if they'd been accepted one at a time.

That a log's own screen agrees with that forecast, that every waiting log gets a card with the right reasons and number, that the button names just the logs that it asked about, and that it succeeds when they're all still clean, is only tested.

**Proved of every change to the saved data,** and checked as it's made too:
- A reporter changes only their own unaccepted logs. A coordinator only accepts or returns someone else's, without changing its mentions.
- A log's mentions don't change while it stays handed in or accepted. Every change gives it a new revision number, which shows that a screen is out of date.
- A log's history gains a line for each handing-in and decision, with who did it and when, and changes in no other way.
- A log that a coordinator has ever accepted or returned is never removed. Any other takes its history with it if it's deleted.
- A log is filed in its day's week and stays there, and no mention is logged at a time that hasn't come.
- Weeks close in order, once each, after they've ended, and with no log awaiting a decision. No closing or change of time zone leaves today outside the open weeks.
- A week is closed with just the results that the counting gives for its promises and accepted logs. Its logs, promises and saved results never change after that.
- Only a coordinator changes the station, its sponsors or their promises. Every promise belongs to a sponsor, and no sponsor is removed. The station's first week never changes, nor does its time zone while open weeks have logs.
- Only a coordinator changes a price or an invoice, and a price changes only if it starts after every week on its sponsor's standing invoices.
- An invoice never changes or disappears, apart from being voided once, with who did it and when. Numbers run from 1, and none is skipped or used twice.
- No week is on two of a sponsor's standing invoices, and only their latest is voided.

A server that refused everything would keep those rules too. So it's also proved that accepting, returning or deleting a log succeeds exactly when it's allowed and the log hasn't changed since it was seen, that a week is judged ready exactly when it may be closed, and that voiding succeeds exactly for a sponsor's latest standing invoice. That other valid calls succeed is only tested.

**Checked on every change, but not proved:**
- A mention is of a sponsor and on its log's day, and a new one's instant is when the station's clock showed its time.
- A closed week carried in just the previous one's shortfalls.
- Only a coordinator changes a name, or sets someone else's. Nobody is given a name that another has, apart from an admin who is added at a start.
- A reporter's day stays within its limits.
- A new invoice has each of its closed weeks at most once, charges for no more than was owed and counted in each, adds up, and lists as many times as counted.

**Checked at a closing, and when a changed release starts:** each closed week's screens show the figures that were saved, including how many were made up, lapsed, short and extra. So a release that counts differently won't start if it would alter those, and has to keep the old counting for closed weeks. slow/recount.py tries seven such releases. The verdict on each mention isn't saved, so a change that only swaps which ones count, or rewords a reason, may get past this.

**Privacy.** Logs are private rows, which only three functions can open. One is proved to give a log only to its reporter or a coordinator, and one to give just the mentions' ids and times, by sponsor. The third is the rules. It's proved that a reporter's lists have only their own logs, and that opening another's is refused just as if it weren't there.

Prices and invoices are private rows too. Apart from the rules, only two functions can open them, and each takes a `Staff`, which the server only makes for a coordinator's call.

That no other reply gives anything away is only tested. Scenes are each played twice with a different secret: an email address, who read a mention and what they wrote, when an uncounted one was read and why it was returned, a price, and whether an invoice was issued or voided. A log's owner and week, people's names, the weeks that prices start in, and which invoices exist and stand aren't private, so only those scenes and the access test guard them.

**Only tested:**
- Whole histories. Random months of logs, decisions (singly and by the button), promises, closings, prices, invoices, voidings and restarts are played through the server, and compared at each step with a plain model. Those have two sponsors and go by UTC.
- That a week which an earlier release closed, with make-ups paid first, still shows and hands on what it did, and is billed that way. The tests start on a data folder that such a release wrote.
- Eleven races, each in some 200 orders.
- Clock changes. Tapped and typed times are tried around each of 2027's in every zone, and the gap across Chicago's.
- Everything on the page, including that a forecast says what it goes by, and that each link in the navigation opens its screen for each role.
- That a tap is logged once, and that its Undo removes just that. Random runs of taps are tried on seven kinds of connection.
- Accounts, the limits on one log, on names, on promises and on prices, and what happens with stale screens, lost replies and crashes.

## Finding your way

| | |
|-|-|
| share/ | The plain rules, in terms, counting and tally, and their wording |
| src/state, rules, access | What's saved, how it may change, and who may see it |
| src/standings | Applies the rules to the saved logs |
| src/doubts | Says why a handed-in log isn't clean |
| src/charges | Works out an invoice's lines from closed weeks and prices |
| src/model.tests | A plain model of the counting and the charges, which standings.tests and routes.tests compare with |
| The rest of src/ | What the screens call. The .tests files beside them play scenes through the real page |
| samples/ | An earlier release's data, for the tests |
| site/src/ | The screens, starting from app.stet |

The page uses Stet's look, data tables, dialogs, toasts, menus, tooltips, avatars, icons and combobox. It leaves out:
- A data table for a log's mentions, the people and a sponsor's prices, which are short lists with buttons, and nothing to sort or filter.
- A data table for an invoice's times, which take far less paper as a line for each day.
- The combobox for a mention's sponsor, since a plain select with this week's sponsors first is quicker on a phone.
- Tabs for the switch between accepted logs and the forecast, since that changes figures all over the screen, and not one panel.
- Relative times, since a log goes by the station's clock.

## Putting it online
Stet's pages are experimental, and `stet doc KNOWN.pages` lists their known bugs.

For a hosting service, run `stet release --verify --target x86_64-linux-gnu` and then `stet deploy docker`, which adds a Dockerfile and out/backup. Ship everything in out/, and give it these settings. `stet doc DEPLOY BACKUPS` has the rest.
- HOST=0.0.0.0 serves other machines, and PORT is 8080 by default. HOSTS lists the names that people call it by, separated by commas, such as notes.example.com or a router's nas.lan or nas.fritz.box. The server refuses any other, apart from an address or a local name such as localhost.
- STET_BEHIND_PROXY=https says that a proxy in front of it handles TLS. With no proxy, as on a local network, set it to `none`. Passwords and cookies then travel unencrypted.
- DATA is the folder that it saves in, which has to be on a disk that lasts. After the first start, set DATA_THERE=1, so that it won't start empty if that disk is missing. Back it up with `out/backup --from FOLDER --to NEW_FOLDER`, and never with cp.
- ADMIN_EMAIL and ADMIN_PASSWORD add an admin. Use an address that's yours, since its mail can reset the password. If no admin can sign in, a new address adds another.
- SMTP is the mail relay's HOST:PORT, and SMTP_LOGIN is user:password@HOST if it needs a login. MAIL_FROM is the sender's address, and SITE_URL is where a mail's links lead.

Once a release has upgraded the saved weeks, or saved a price, going back to an earlier one takes a backup.

What a reporter can save is limited, but not how fast they call, so disable an account that floods the server.
