# As Aired

A web app for a radio station that sells sponsor mentions in its traffic reports.

- **Reporters** work from the week's list, which has each sponsor's message, how many are left, and whether one would count right now. They log a mention with one tap or type it in later, and hand in the log.
- **Coordinators** keep the sponsors' promises, accept or return logs, and close each week. Every mention that doesn't count is explained, and each sponsor's week can be printed or downloaded.
- **A shortfall** goes on the next week's list, once.

NOTES.md has the rules, and the questions that the spec leaves open.

## Starting it

    stet build
    ADMIN_EMAIL=you@example.com ADMIN_PASSWORD=… SMTP=log tmp/main

Open http://127.0.0.1:8080 and sign in. Set up the station, add a sponsor, and invite a reporter from People. `SMTP=log` prints the invitation's link instead of mailing it. To try closing a week, have the station begin last week.

The server starts with no settings too, but people only join by invitation, so nobody can sign in until there's an admin. Any admin can demote or disable another.

`stet test` runs the tests, which need Node 22.15 or later, and `stet prove` the proofs.

## What's proved, and what's only tested

**Proved, for any input:**
- Given a sponsor's promise and their mentions for a week, each mention is judged once, in time order. If anything is owed, one counts exactly when it's within the days and hours, and at least the gap after those that counted before it. So no two that count in a week are closer than the gap.
- Every mention that's owed in a week is counted, carried forward or lapsed. What's carried in is the previous week's shortfall, and a week passes on no more than its own promise.

Gathering the right mentions, promise and previous week for those is only tested, in part against a plain model. So are working out a mention's weekday and instant, and the reason that's given when one doesn't count.

**Proved for every mutation,** and checked on every change too:
- A reporter changes only their own unaccepted logs. A coordinator only accepts or returns someone else's, without changing its mentions.
- A log's mentions don't change while it stays handed in or accepted.
- Weeks close in order, once each, and a closed week's logs, promises and results never change.
- Only a coordinator changes the station, its sponsors or their promises, and no sponsor is removed.

**Checked on every change, but not proved:** a log is filed in its day's week, a mention isn't in the future, a week has ended before it's closed, a closed week carried in just the previous one's shortfalls, and the time zone stays while open weeks have logs.

**Privacy.** Logs are private rows, which only three functions can open. One is proved to give a log only to its reporter or a coordinator. The others are the rules, and one that gives just the mentions' times. That no reply tells a reporter who else read a mention, or what they wrote, is only tested.

**Only tested:** everything on the page, the list's advice on when to read, accounts, and what happens with stale screens, races, lost replies, crashes and clock changes.

## Finding your way

| | |
|-|-|
| share/ | The plain rules, in terms, counting and tally, and their wording |
| src/state, rules, access | What's saved, how it may change, and who may see it |
| src/standings | Applies the rules to the saved logs |
| The rest of src/ | What the screens call. The .tests files beside them play scenes through the real page |
| site/src/ | The screens, starting from app.stet |

The page uses Stet's look, data tables, dialogs, toasts, menus, tooltips, avatars, icons and combobox. It leaves out:
- A data table for a log's mentions and for the people, which are short lists with buttons, and nothing to sort or filter.
- The combobox for a mention's sponsor, since a plain select with this week's sponsors first is quicker on a phone.
- Tabs for the switch between accepted logs and all logs, since that changes figures all over the screen, and not one panel.
- Relative times, since a log goes by the station's clock.

## Putting it online
Stet's pages are experimental, and `stet doc KNOWN.pages` lists their known bugs.

For a hosting service, run `stet release --verify --target x86_64-linux-gnu` and then `stet deploy docker`, which adds a Dockerfile and out/backup. Ship everything in out/, and give it these settings. `stet doc DEPLOY BACKUPS` has the rest.
- HOST=0.0.0.0 serves other machines, and PORT is 8080 by default. HOSTS lists the names that people call it by, separated by commas, such as notes.example.com or a router's nas.lan or nas.fritz.box. The server refuses any other, apart from an address or a local name such as localhost.
- STET_BEHIND_PROXY=https says that a proxy in front of it handles TLS. With no proxy, as on a local network, set it to `none`. Passwords and cookies then travel unencrypted.
- DATA is the folder that it saves in, which has to be on a disk that lasts. After the first start, set DATA_THERE=1, so that it won't start empty if that disk is missing. Back it up with `out/backup --from FOLDER --to NEW_FOLDER`, and never with cp.
- ADMIN_EMAIL and ADMIN_PASSWORD add an admin. Use an address that's yours, since its mail can reset the password. If no admin can sign in, a new address adds another.
- SMTP is the mail relay's HOST:PORT, and SMTP_LOGIN is user:password@HOST if it needs a login. MAIL_FROM is the sender's address, and SITE_URL is where a mail's links lead.
