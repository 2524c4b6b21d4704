# As Aired

As Aired is a web app for a radio station that sells sponsor mentions in its traffic reports. The station promises each sponsor a number of mentions a week, within certain hours and a minimum gap apart. The app works out which mentions kept that promise, what has to be made up, and what to charge.

**Reporters** work from the week's list, log each mention with a tap or by typing its time, and hand in their logs. **Coordinators** keep the sponsors' promises and prices, accept or return the logs, close each week and issue invoices. Whatever a week falls short by goes on the next week's list, once. NOTES.md has the rules in full.

## A first week, from a log to an invoice

Build the server and start it from this folder. It saves in data/, so begin without that folder.

    stet build
    ADMIN_EMAIL=admin@example.com ADMIN_PASSWORD=try-it-at-home SMTP=log tmp/main

People only join by invitation, so the first two settings add an admin, who is also a coordinator. `SMTP=log` prints each mail in the terminal instead of sending it. These steps give the same figures on any day.

1. **Set up the station.** Open http://127.0.0.1:8080, and sign in as admin@example.com with the password try-it-at-home. Name the station KTRF, choose your time zone, and set "First week" to "Last week". Press "Set up the station".
2. **Add a sponsor.** Press "Add a sponsor", name them Tires, and set "Starting in" to last week, which is the first choice. Leave the promise as it comes: 10 a week, Monday to Friday, 6–10 am, 30 minutes apart. Press "Add the sponsor".
3. **Give them a price.** Open Tires and press "Add a price". Choose last week again, enter 25.00, and press "Save the price".
4. **Invite a reporter.** Under People, invite Ann at ann@example.com. Open the link that the terminal prints in a private window, choose a password, and sign in there as Ann.
5. **Hand in a log.** As Ann, go to Logs, choose last week's Monday, which is the last choice, and press "Start a log". Add Tires at 7:00, 7:10, 8:00 and 11:00 am. The log says **4 mentions · 2 should count**, since 7:10 is "Too soon" and 11:00 is "Outside hours". Press "Hand in".
6. **Accept it.** As the admin, go to Logs, where Ann's card says **2 won't count**. Open it, and press "Accept".
7. **Close the week.** Go to Weeks, and press "Earlier". Tires were promised 10 and 2 counted, so they have **8 to make up**. Press "Close the week", and then "Close it".
8. **See the shortfall.** On "The list", Tires now have **18 left of 18**, which is this week's 10 and the **8 to make up**.
9. **Issue the invoice.** Go to Invoices, which offers **1 invoice for $50.00**. Press "Issue all", and then "Issue". Invoice 1 charges for **2 at $25.00**, shows **8** mentions carried forward, and can be printed or downloaded.

## Limits

- A log can be clean though it stops another's accepted mention from counting, since its card goes by its own mentions alone.
- A log can be clean only because of someone else's draft, and then not count once it's accepted.
- Nobody can hand in, accept or remove a disabled reporter's draft, so its mentions come off the list until its week ends, and are then owed again.
- A tap is logged at the minute that it reaches the server, so a bad connection can move it outside the hours, which the reporter is told and can correct.
- Tapping again in a later minute for the same reading logs it twice, so if the page says that a tap may not have been saved, look at the log first.
- On a Logs screen that's left open overnight, "Start a log" stays on the day that it was opened, which it then shows in place of "Today".
- The time zone can't change while an open week has any log, even an empty draft, which only its reporter can delete.
- On the night that clocks go back, a time that's typed in the repeated hour means its first pass, even as a correction to a tap in the second.
- A new sponsor can be given a week that has already ended, with no warning, and that week is owed in full.

## What's proved, and what's only tested

`stet prove` checks the proofs, and `stet test` runs the tests, which need Node 22.15 or later. The proofs are about what the server works out and saves. They trust Stet's store, and say nothing of a call that panics.

**These things are proved.**
- **Counting.** Each mention is judged once, in time order. If anything is owed, it counts exactly when it's within the promised days and hours, and at least the gap after those that counted before it, even last week's. A week's result goes by its accepted logs alone.
- **Shortfalls.** Every mention that's owed is counted, carried forward or lapsed, and none is carried twice.
- **Logs.** A reporter changes only their own unaccepted logs. A coordinator only accepts or returns someone else's, as it was handed in. A log's history is only added to, and a log that has been decided on is never removed.
- **Clean logs.** The button for these accepts a log only if its week's forecast counts all its mentions, and it was never returned or handed in with a note. It saves just what accepting each alone would.
- **Closing.** Weeks close in order, once each, after they've ended and with no log waiting. The call has to list every unaccepted log that has mentions. A week is closed with the results of its promises and accepted logs, and none of those changes afterward.
- **Charges.** A preview's lines charge for just the mentions that were owed and counted, at the price of the week that promised them if it has one, and its total is their sum. For a week that an earlier release closed, this relies on the check at a start, below.
- **Invoices.** An invoice never changes or disappears, apart from being voided once. No number is skipped or used twice, and no week is on two of a sponsor's standing invoices.
- **Access.** Only a coordinator changes the station, a sponsor, a promise, a price or an invoice. A reporter's lists have only their own logs, and opening another's is refused just as if it weren't there.

A server that refused everything would keep most of those rules. So it's also proved that accepting, returning or deleting one log succeeds exactly when it's allowed and the log is as it was seen, and that voiding succeeds exactly for a sponsor's latest standing invoice. The `claim` lines in the code give these in full, and some smaller ones.

**These things are checked as the server runs, but not proved.** Every change is checked against the rules on names, on a mention's day and instant, and on a reporter's daily limits. A closing is checked to take on just last week's shortfalls, and a new invoice to charge for no more than aired. A changed release won't start if it would alter a closed week's figures, though it may get past that if it only swaps which mentions count.

**These things are only tested.**
- The server saves just what someone entered, knows which week it is, copes with clock changes, and puts two mentions of one minute in the order that they were logged.
- Each screen asks for the right week and logs, and shows the figures, reasons and warnings that the server gave it. A tap is logged once, even on a bad connection.
- Every sponsor who is due gets a preview that reaches back to their first unbilled week, and what's issued is what was seen.
- No other reply gives away a reporter's log, an email address, a price or an invoice.
- Other valid calls succeed, and accounts, stale screens, races, crashes and an earlier release's data are handled rightly.

The tests also play random months through the server and compare each step with a plain model, and src/readme.tests plays the example above. Two checks are run by hand. `stet test --browser src/invoices.tests` tests a printout in Chromium. slow/recount.py, which needs Python 3.9 or later, makes sure that releases which count differently won't start.

## Finding your way

| Where | What's there |
|-|-|
| share/ | The plain rules, in terms, counting and tally, and their wording |
| src/state, rules, access | What's saved, how it may change, and who may see it |
| src/standings | How the rules apply to the saved logs |
| src/doubts | Why a handed-in log isn't clean |
| src/charges | An invoice's lines, from closed weeks and prices |
| The rest of src/ | What the screens call. The .tests files beside them play scenes through the real page |
| src/helpers.tests | The helpers that those scenes share |
| src/model.tests | A plain model of the counting and the charges, which standings.tests and routes.tests compare with |
| samples/ | An earlier release's data, for the tests |
| site/src/ | The screens, starting from app.stet |

The page uses Stet's look, data tables, dialogs, toasts, menus, tooltips, avatars, icons and combobox. It leaves out:
- A data table for a log's mentions, the people and a sponsor's prices, which are short lists with buttons, and nothing to sort or filter.
- A data table for an invoice's times, which take far less paper as a line for each day.
- The combobox for a mention's sponsor, since a plain select with this week's sponsors first is quicker on a phone.
- Tabs for the switch between accepted logs and the forecast, since that changes figures all over the screen, and not one panel.
- Relative times, since a log goes by the station's clock.

## Putting it online
Stet's pages are experimental, and `stet doc KNOWN.pages` lists their known bugs.

For a hosting service, run `stet release --verify --target x86_64-linux-gnu` and then `stet deploy docker`, which adds a Dockerfile and out/backup. Ship everything in out/, and give it these settings. `stet doc DEPLOY BACKUPS` has the rest.
- HOST=0.0.0.0 serves other machines, and PORT is 8080 by default. HOSTS lists the names that people call it by, separated by commas, such as notes.example.com or a router's nas.lan or nas.fritz.box. The server refuses any other, apart from an address or a local name such as localhost.
- STET_BEHIND_PROXY=https says that a proxy in front of it handles TLS. With no proxy, as on a local network, set it to `none`. Passwords and cookies then travel unencrypted.
- DATA is the folder that it saves in, which has to be on a disk that lasts. After the first start, set DATA_THERE=1, so that it won't start empty if that disk is missing. Back it up with `out/backup --from FOLDER --to NEW_FOLDER`, and never with cp.
- ADMIN_EMAIL and ADMIN_PASSWORD add an admin. Use an address that's yours, since its mail can reset the password. Any admin can demote or disable another, and if none can sign in, a new address adds one.
- SMTP is the mail relay's HOST:PORT, and SMTP_LOGIN is user:password@HOST if it needs a login. MAIL_FROM is the sender's address, and SITE_URL is where a mail's links lead.

Once a release has upgraded the saved weeks, or saved a price, going back to an earlier one takes a backup.

What a reporter can save is limited, but not how fast they call, so disable an account that floods the server.
