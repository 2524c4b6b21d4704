# Reviews

## Jan 9, 2027, at 845bc8e

Two bugs, both on the page. I found none in the counting, the clean logs, the invoices or who may see what.

Unless it says otherwise, each case is on Monday, Mar 1, 2027, at 9:00 am. Tires are promised 10 a week, Monday to Friday, 6–10 am and 3–7 pm, 30 minutes apart.

### Bugs

**1. "The list" in the navigation goes nowhere, for everyone.**
- *Input:* Sign in, open Logs, and click "The list".
- *Right answer:* This week's list opens. It's the screen that reporters work from, and one of their two tabs.
- *What it did:* It stayed on Logs with no message, and threw an uncaught error. I saw this with the built server in Chromium, as a reporter at 390 pixels and as an admin at 1,200, and from Weeks, Sponsors, Invoices, People and Station too. In a scene, `tab.click("The list")` panics with "this link has data that doesn't fit in its address". Clicking the station's name does reach the list.

**2. After a tap whose replies were lost, the next real reading of that sponsor isn't logged.**
- *Input:* A reporter taps "I just read this" for Tires at 9:00. The server saves it, but no reply gets back for a minute. In a scene, that's `tab.set_network(:lost_reply(1000))`, the click, `wait(60s)` and `tab.set_network(:ok)`. The page says "This may or may not have been saved", and then shows that it was. At 9:33 the card says "Counts now", so they read the message again and tap.
- *Right answer:* The log has 9:00 and 9:33, and both should count. They're two readings, and NOTES.md says that a tap is logged at the minute that it reaches the server.
- *What it did:* The log has only 9:00. The page says "Logged Tires at 9:00 am. It should count", and "That was the same as your earlier try, so it's been saved only once". The same happened when the second tap was at 7:03 the next morning, and that message's Undo then removed Monday's true mention, leaving neither.
- It didn't happen after one lost reply followed by a plain outage, whether the phone was offline or the server was down.

### For the owner to decide

These follow NOTES.md, so they aren't bugs, but each could hurt someone. I saw each happen.

1. **Should Invoices warn about earlier weeks that have no price?** It only looks at the week that's billed through. With February closed and Tires' first price starting on Feb 15, it offered $500.00 and said nothing of the 19 mentions that counted from Feb 1 to 14. Once that's issued, pricing them takes a voiding. With no price at all and their promise ended on Feb 15, it said only "There's nothing to bill through this week".
2. **Should a log be clean if it stops an accepted mention from counting?** A's 7:00 is accepted, and B hands in 6:45. B's card says "Clean", and after the button A's is "Too soon". If both logged one reading, nobody is prompted to look.
3. **Should a log be clean only because of someone's draft?** A's 6:20 is accepted, A has a draft with 6:00, and B hands in 6:40. B's card says "Clean", but once the button has accepted it, its screen says "0 counted".
4. **What should become of a disabled reporter's draft?** Nobody can hand it in, accept it or remove it. Its three mentions still came off this week's list, so the others aren't asked to read them, though they won't count.
5. **Should a tap keep the minute that it was pressed in?** One at 9:59, with the phone offline for 20 seconds, was logged at 10:00 and didn't count. The reporter is told, and can correct it.

### What I tried

- **The built server, against a model of my own.** That had 60 sponsors with changing promises and prices, six reporters at once, and 17,349 mentions in 336 logs over four weeks. Every card's reasons, every week's figures and each sponsor's billed total agreed, and each card agreed with its log's own screen. The cards, the list, a closing and an issue each took under 0.1 s.
- **Repeats, races and restarts:** four presses of the clean button at once, three of "Issue all", two admins removing each other, and two kills of the server.
- **Strangers and odd input:** calls by a visitor and by a reporter, inviting an address that's taken or outranks the inviter, extreme weeks and dates, notes of unusual spaces, look-alike names, and 17 ways to type a price.
- **The page:** correcting and then removing a mention, returning a log that changes meanwhile, reloading over a typed note, editing a promise's hours, outages during a tap, and a phone's width. In a copy with bug 1's link mended and Sign out disabled, 3,300 random steps in Chromium found nothing more.
- **The proofs.** In a copy, `stet prove` still passed with five slips: ties in any order, a note dropped at handing in, every card sent as clean, a tap logged five minutes early, and a wrong total on every preview. README.md now says that those jobs are only tested.

I didn't try clock changes, a failing disk or an earlier release's data, which have tests of their own.
