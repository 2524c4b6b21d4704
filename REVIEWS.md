# Reviews

## Jan 9, 2027, at 845bc8e

Two bugs, both on the page. I found none in the counting, the clean logs, the invoices or who may see what.

Unless it says otherwise, each case is on Monday, Mar 1, 2027, at 9:00 am. Tires are promised 10 a week, Monday to Friday, 6–10 am and 3–7 pm, 30 minutes apart.

### Bugs

**1. "The list" in the navigation goes nowhere, for everyone.**
- *Input:* Sign in, open Logs, and click "The list".
- *Right answer:* This week's list opens. It's the screen that reporters work from, and one of their two tabs.
- *What it did:* It stayed on Logs with no message, and threw an uncaught error. I saw this with the built server in Chromium, as a reporter at 390 pixels and as an admin at 1,200, and from Weeks, Sponsors, Invoices, People and Station too. In a scene, `tab.click("The list")` panics with "this link has data that doesn't fit in its address". Clicking the station's name does reach the list.

**2. After a tap whose replies were lost, the next real reading of that sponsor isn't logged.**
- *Input:* A reporter taps "I just read this" for Tires at 9:00. The server saves it, but no reply gets back for a minute. In a scene, that's `tab.set_network(:lost_reply(1000))`, the click, `wait(60s)` and `tab.set_network(:ok)`. The page says "This may or may not have been saved", and then shows that it was. At 9:33 the card says "Counts now", so they read the message again and tap.
- *Right answer:* The log has 9:00 and 9:33, and both should count. They're two readings, and NOTES.md says that a tap is logged at the minute that it reaches the server.
- *What it did:* The log has only 9:00. The page says "Logged Tires at 9:00 am. It should count", and "That was the same as your earlier try, so it's been saved only once". The same happened when the second tap was at 7:03 the next morning, and that message's Undo then removed Monday's true mention, leaving neither.
- It didn't happen after one lost reply followed by a plain outage, whether the phone was offline or the server was down.

### For the owner to decide

These follow NOTES.md, so they aren't bugs, but each could hurt someone. I saw each happen.

1. **Should Invoices warn about earlier weeks that have no price?** It only looks at the week that's billed through. With February closed and Tires' first price starting on Feb 15, it offered $500.00 and said nothing of the 19 mentions that counted from Feb 1 to 14. Once that's issued, pricing them takes a voiding. With no price at all and their promise ended on Feb 15, it said only "There's nothing to bill through this week".
2. **Should a log be clean if it stops an accepted mention from counting?** A's 7:00 is accepted, and B hands in 6:45. B's card says "Clean", and after the button A's is "Too soon". If both logged one reading, nobody is prompted to look.
3. **Should a log be clean only because of someone's draft?** A's 6:20 is accepted, A has a draft with 6:00, and B hands in 6:40. B's card says "Clean", but once the button has accepted it, its screen says "0 counted".
4. **What should become of a disabled reporter's draft?** Nobody can hand it in, accept it or remove it. Its three mentions still came off this week's list, so the others aren't asked to read them, though they won't count.
5. **Should a tap keep the minute that it was pressed in?** One at 9:59, with the phone offline for 20 seconds, was logged at 10:00 and didn't count. The reporter is told, and can correct it.

### What I tried

- **The built server, against a model of my own.** That had 60 sponsors with changing promises and prices, six reporters at once, and 17,349 mentions in 336 logs over four weeks. Every card's reasons, every week's figures and each sponsor's billed total agreed, and each card agreed with its log's own screen. The cards, the list, a closing and an issue each took under 0.1 s.
- **Repeats, races and restarts:** four presses of the clean button at once, three of "Issue all", two admins removing each other, and two kills of the server.
- **Strangers and odd input:** calls by a visitor and by a reporter, inviting an address that's taken or outranks the inviter, extreme weeks and dates, notes of unusual spaces, look-alike names, and 17 ways to type a price.
- **The page:** correcting and then removing a mention, returning a log that changes meanwhile, reloading over a typed note, editing a promise's hours, outages during a tap, and a phone's width. In a copy with bug 1's link mended and Sign out disabled, 3,300 random steps in Chromium found nothing more.
- **The proofs.** In a copy, `stet prove` still passed with five slips: ties in any order, a note dropped at handing in, every card sent as clean, a tap logged five minutes early, and a wrong total on every preview. README.md now says that those jobs are only tested.

I didn't try clock changes, a failing disk or an earlier release's data, which have tests of their own.

## Jan 9, 2027, a second review, at 426e5d5

I looked where the review above didn't, and found no new bug. The program hasn't changed since, so its two bugs and five questions are still open.

### For the owner to decide

None of these breaks a rule in NOTES.md, but each could hurt someone. I saw each happen. They're numbered on from the five above.

6. **Should closing say what it leaves out?** A hands in five mentions that meet Tires' promise of five, and then adds a forgotten sixth, which makes the log a draft again. That frees the week to be closed, with "1 draft or returned log will be left out". It doesn't say whose, or that it had been handed in. Once it's closed, none of the six can ever count or be billed, Tires are owed five again, and A's reminder just goes.
7. **Should a new sponsor start this week by default, even if its hours are over?** Bagels were added on Friday at 2 pm, with the form as it comes: this week, 10 a week, Monday to Friday, 6–10 am. It said "These hours have room for 40 a week", though none were left. Monday's list asked for 20, and once those were read, Bagels' first week on air came to $500.00 at $25.00 a mention.
8. **Should "Start a log" follow the day on a screen that's left open?** With Logs opened on Monday and next looked at on Tuesday, the choice had turned from "Today" into "Mon, Mar 1", and the button started Monday's log. The day is shown, but a reporter who misses it types Tuesday's times into Monday.
9. **Should an empty draft hold up correcting the time zone?** One trial tap and its Undo leave one. The zone is then refused, since the open weeks have logs, and only that reporter can delete it. Real logs hold it until their week is closed, so a station that's on air every day has little chance to correct it.
10. **Should a correction stay in its own pass of the repeated hour?** In Chicago on Nov 7, with a gap of 45 minutes, a reporter taps at 1:30, and again at 1:00 once the clocks have gone back. Correcting that 1:00 to 1:20 is really 50 minutes after the first, so both should count. It was moved to the first pass, and made the 1:30 "Too soon". This only affects sponsors with hours at night.

### What I tried

- **Earlier releases' data.** I built 41c5f10, f2ba674, 8c5b5f9 and ea4eb28, and had each save four random weeks and close three. This release showed the same tallies, logs and verdicts for those, closed the fourth, and billed just what was owed and counted. Each earlier build then refused to start, and harmed nothing.
- **The disk.** A journal that was cut short, missing or had one bit changed stopped the start, with a reason. So did a second server on the same folder, and a linked folder worked. When the disk filled, the save was refused, and all 127 before it were there after a restart.
- **Clocks:** taps, corrections and the list through both of Chicago's changes, the server's clock set back into a closed week, and a session that ends under the list. In spring the list can say "Wait until 2:00 am", which never comes.
- **Three years of history,** with 20 sponsors, 56,160 mentions, 26 open weeks and 628 invoices. The server started in 0.2 s, and the list, a tap, the cards, the clean button and an issue each took under 0.02 s. In Chromium, an invoice of 129 weeks and a statement of 2,016 mentions showed every row.
- **Paper and downloads:** invoices and statements of several pages as PDFs, an invoice in dark mode, and sponsors' names with a slash or a leading minus sign.
- **Accounts and mail:** invitations that were repeated, withdrawn, disabled or promoted before use, a relay that was down until after a restart, a bad address ahead of a good one, ADMIN_EMAIL set to a member's address, and demoting or disabling someone whose page is open.
- **The page in Chromium:** twelve screens at 320, 390 and 800 pixels, three taps in a row, a tap before the script has come, a log entered by keyboard, Back after signing out, two coordinators editing one promise, prices that change twice under "Issue selected", and addresses that make no sense.
- **Around bug 2.** After replies were lost for a minute, a tap for another sponsor was logged as usual. The next typed mention was stopped once with a message, and saved at the second press.

I didn't try a browser other than Chromium, a backup and restore, or the Docker release, and I didn't go over what README.md calls proved.
