import random
import test_tabs { BrowserTab, css }
import server/scenarios { kill, move_clock, start, TestClient, wait }
import ../share/calendar { clock_at }
import ../share/sample_terms { drive_time }
import ./helpers {
  accepted, add_sponsor, add_tires, at_station, close_week, day, Delay, detail, drafted, feb_15,
  feb_22, hand_in, handed_in, invited, joined, march_1, race, reading, ready, refusal_of,
  refusals_to_change, returned, rows, seen, signed_in,
}
import ./logs
import ./people
import ./review
import ./sponsors { Promise }
import ./station
import ./weeks

// Calls the server without asking whether the week is ready.
fn force_close(coordinator: TestClient, week: Week) {
  coordinator.send(Server.closing.close(Seen.of(Closing { week, tallies: [], left_out: [] })))
}

test "a shortfall goes to the next week, and what's missed again goes no further" with scenarios {
  at_station(() => {
    (ann, admin, tires) = (joined("ann"), signed_in("admin"), add_tires())
    _ = accepted(ann, "02-15", tires, ["07:00", "07:10", "08:00"])
    _ = accepted(ann, "02-22", tires, ["07:00"])
    close_week(admin, feb_15)
    expect ready(admin, feb_22).tallies == [Tally { promised: 5, carried_in: 3, counted: 1 }]
    close_week(admin, feb_22)

    kill()
    start([])
    wait(7 * 24h)
    expect ready(admin, march_1).tallies == [Tally { promised: 5, carried_in: 4, counted: 0 }]
  })
}

test "a week can't be closed early, out of order, twice, or with a log waiting" with scenarios {
  at_station(() => {
    admin = signed_in("admin")
    id = handed_in(joined("ann"), "02-21", add_tires(), ["07:00"])
    expect force_close(admin, each(march_1, Int.max_value())) fails e
      and e.message.contains("once its Sunday is over")
    expect force_close(admin, feb_22) fails e
      and e.message.contains("close Feb 15 – Feb 21, 2027 first")
    expect force_close(admin, feb_15) fails e
      and e.message.starts_with("Accept or return the 1 log")
    admin.send(Server.review.accept(seen(admin, id)))
    expect force_close(signed_in("ann"), feb_15) fails e and e.kind is :forbidden
    close_week(admin, feb_15)
    expect force_close(admin, feb_15) fails e and e.message == "This week has already been closed."
  })
}

test "a week isn't closed if its figures or its unfinished logs have changed since" with scenarios {
  at_station(() => {
    (ann, admin, tires) = (joined("ann"), signed_in("admin"), add_tires())
    as_it_was = Seen.of(ready(admin, feb_15))
    _ = if each(true, false) {
      accepted(ann, "02-15", tires, ["07:00"])
    } else {
      drafted(ann, "02-15", tires, ["07:00"])
    }

    expect admin.send(Server.closing.close(as_it_was)) fails e and e.code == "changed_elsewhere"
  })
}

test "nothing about a closed week can be changed" with scenarios {
  at_station(() => {
    (ann, admin, tires) = (joined("ann"), signed_in("admin"), add_tires())
    (final, draft) =
      (accepted(ann, "02-15", tires, ["07:00"]), drafted(ann, "02-16", tires, ["07:00"]))
    admin.send(Server.sponsors.add_promise(tires, Promise { week: march_1, terms: drive_time(1) }))
    close_week(admin, feb_15)

    closed = "That week has been closed, so it can't be changed."
    expect refusals_to_change(ann, detail(ann, draft)).all(it => it == closed)
    expect detail(ann, draft).allowed.is_empty() and detail(ann, draft).lines[0].ruling is none
    expect drafted(ann, "02-21", tires, []) fails e and e.message == closed
    expect admin.send(Server.review.send_back(seen(admin, final), "No")) fails e
      and e.message == closed

    lowering =
      Server.sponsors.change_promise(tires, feb_15, calls.Edit.of(drive_time(5), drive_time(1)))
    expect admin.send(lowering) fails e and e.message == closed
    first = Seen.of(Promise { week: feb_15, terms: drive_time(5) })
    expect admin.send(Server.sponsors.remove_promise(tires, first)) fails e and e.message == closed
  })
}

test "two coordinators close a week at once, and its shortfall is carried once" (delays: [Delay; 2])
    with scenarios {
  at_station(() => {
    (admin, (cleo, _), _) = (signed_in("admin"), invited("cleo", :coordinator), add_tires())
    closing = Server.closing.close(Seen.of(ready(admin, feb_15)))
    racers = [admin.new_call(closing), cleo.new_call(closing)]
    simulate(only: [], () => {
      expect race(racers, delays).count(worked => worked) == 1
      expect ready(admin, feb_22).tallies == [Tally { promised: 5, carried_in: 5, counted: 0 }]
    })
  })
}

test "if closing races changes to its week, it's closed as it was seen, or not at all" (
  delays: [Delay; 4],
) with scenarios {
  at_station(() => {
    (ann, admin, (cleo, _), tires) =
      (joined("ann"), signed_in("admin"), invited("cleo", :coordinator), add_tires())
    (final, draft) =
      (accepted(ann, "02-15", tires, ["07:00"]), drafted(ann, "02-16", tires, ["07:00"]))
    lowering = calls.Edit.of(drive_time(5), drive_time(2))
    racers = [
      admin.new_call(Server.closing.close(Seen.of(ready(admin, feb_15)))),
      ann.new_call(Server.logs.hand_in(seen(ann, draft), "")),
      cleo.new_call(Server.review.send_back(seen(cleo, final), "Check the time.")),
      cleo.new_call(Server.sponsors.change_promise(tires, feb_15, lowering)),
    ]

    simulate(only: [], () => {
      worked = race(racers, delays)
      first = admin.send(Server.weeks.report(day("02-15"), :accepted))
      second = admin.send(Server.weeks.report(day("02-22"), :accepted))
      if first.period.stage is :closed(_) {
        expect worked == [true, false, false, false]
        expect first.results[0].tally == Tally { promised: 5, carried_in: 0, counted: 1 }
        expect second.results[0].tally == Tally { promised: 5, carried_in: 4, counted: 0 }
      } else {
        expect worked == [false, true, true, true]
        expect first.results[0].tally == Tally { promised: 2, carried_in: 0, counted: 0 }
        expect second.results[0].tally == Tally { promised: 2, carried_in: 2, counted: 0 }
      }
    })
  })
}

test "a week is closed once, even if the server crashes or its disk fails" with scenarios {
  at_station(() => {
    (admin, _) = (signed_in("admin"), add_tires())
    closing = Server.closing.close(Seen.of(ready(admin, feb_15)))
    same_call = admin.with_header("idempotency-key", "closing")
    _ = simulate(() => same_call.post_call(closing))
    same_call.send(closing)
    expect ready(admin, feb_22).tallies == [Tally { promised: 5, carried_in: 5, counted: 0 }]
  })
}

test "a closed week's logs and promises are still shown, with nothing to change them by"
    with scenarios, test_tabs {
  at_station(() => {
    (ann, admin, tires) = (joined("ann"), signed_in("admin"), add_tires())
    (_, draft) = (accepted(ann, "02-15", tires, ["07:00"]), drafted(ann, "02-16", tires, ["07:00"]))
    close_week(admin, feb_15)

    booth = ann.open_tab("/logs/{draft}")
    expect booth.has_text(css(".alert"), "nothing in it counts") and not booth.is_visible("Hand in")

    office = admin.open_tab("/logs")
    office.click("Mon, Feb 15")
    expect office.has_text(css(".alert"), "this log is final") and not office.is_visible("Return…")
    office.visit("/sponsors/{tires}")
    expect office.is_visible("From Feb 15: 5 a week")
      and not office.is_visible("Edit the promise from Feb 15")
  })
}

// ## The logs that are left out

const three_left_out: List<Text> = [
  "Tue, Feb 23 | bo | 2 | Never handed in",
  "Fri, Feb 26 | ann | 6 | Changed since it was handed in",
  "Fri, Feb 26 | bo | 1 | Returned",
]

// Feb 22 is the next week to close, and Bo also has an empty draft for Feb 24. The scene is given
// the ids of Tires and of Ann's log.
fn with_three_left_out(scene: fn(Str, Str)) {
  at_station(() => {
    (ann, bo, tires) = (joined("ann"), joined("bo"), add_tires())
    close_week(signed_in("admin"), feb_15)
    _ = returned(bo, "02-26", tires, ["05:00"])
    anns = handed_in(ann, "02-26", tires, ["06:00", "06:30", "07:00", "07:30", "08:00"])
    ann.send(Server.logs.add_mention(anns, reading(tires, "08:30")))
    _ = drafted(bo, "02-23", tires, ["07:00", "08:00"])
    _ = drafted(bo, "02-24", tires, [])
    scene(tires, anns)
  })
}

test "the week's screen and its confirmation list the logs that closing would leave out"
    with scenarios, test_tabs {
  with_three_left_out((_, anns) => {
    (ann, admin) = (signed_in("ann"), signed_in("admin"))
    tab = admin.open_tab("/weeks?of=2027-02-22")
    expect rows(tab, "closing") == three_left_out
    expect tab.has_text(css(".closing"), "will never count or be billed")
    tab.click("Close the week")
    expect rows(tab, "last-question") == three_left_out
    expect tab.has_text(css("dialog"), "will never count or be billed")
    tab.click("Cancel")

    tab.click(css(".closing tbody tr:nth-child(2) a"))
    expect tab.address() == "/logs/{anns}"
    hand_in(ann, anns)
    admin.send(Server.review.accept(seen(admin, anns)))
    tab.visit("/weeks?of=2027-02-22")
    bos = [three_left_out[0], three_left_out[2]]
    expect rows(tab, "closing") == bos
    tab.click("Close the week")
    expect rows(tab, "last-question") == bos
    tab.click("Close it")
    expect tab.is_visible("Closed by Admin. These results are final.")
    expect admin.send(Server.weeks.report(day("02-22"), :accepted)).results[0].tally.counted == 6
  })
}

test "a disabled reporter's draft comes off the list until its week ends, and is then left out"
    with scenarios, test_tabs {
  at_station(() => {
    (admin, ann, (bo, bo_id)) = (signed_in("admin"), joined("ann"), invited("bo"))
    tires = add_sponsor(admin, "Tires", drive_time(10), week: march_1)
    _ = drafted(bo, "03-01", tires, ["06:00", "07:00", "08:00"])
    admin.send(Server.people.set_disabled(bo_id, true))
    booth = ann.open_tab("/")
    expect booth.is_visible("7 left of 10")

    move_clock(7 * 24h)
    for week in [feb_15, feb_22] { close_week(admin, week) }
    booth.reload()
    expect booth.is_visible("20 left of 20") and booth.is_visible("10 to make up")
    office = admin.open_tab("/weeks?of=2027-03-01")
    office.click("Close the week")
    expect rows(office, "last-question") == ["Mon, Mar 1 | bo | 3 | Never handed in"]
  })
}

// What the scene does next reaches the server first.
fn confirm_slowly(tab: BrowserTab) {
  tab.set_network(:late_request(1s))
  tab.click("Close it")
}

test "a draft that gains its first mention under the confirmation is listed before the week closes"
    with scenarios, test_tabs {
  with_three_left_out((tires, _) => {
    tab = signed_in("admin").open_tab("/weeks?of=2027-02-22")
    tab.click("Close the week")
    is_on_its_way = each(false, true)
    if is_on_its_way { confirm_slowly(tab) }
    _ = drafted(signed_in("bo"), "02-24", tires, ["07:00"])
    wait(3s)
    if not is_on_its_way { tab.click("Close it") }
    expect tab.is_visible(css("dialog .form-error")) and tab.is_visible("Not closed yet")
    expect rows(tab, "last-question")[1] == "Wed, Feb 24 | bo | 1 | Never handed in"
    wait(1s)
    tab.click("Close it")
    expect tab.is_visible("Closed by Admin. These results are final.")
  })
}

// That's more than a data table's usual page.
test "on a phone, 30 logs that are left out can all be read, and both buttons reached"
    with scenarios, test_tabs {
  at_station(() => {
    tires = add_tires()
    for name in ["ann", "bo", "cy", "di", "wolfeschlegelsteinhausenbergerdorff-featherstonehaugh"] {
      reporter = joined(name)
      for date in 15..=20 {
        id = handed_in(reporter, "02-{date}", tires, ["07:00"])
        reporter.send(Server.logs.add_mention(id, reading(tires, "08:00")))
      }
    }

    tab = signed_in("admin").open_tab("/weeks?of=2027-02-15")
    tab.resize(390, 800)
    expect rows(tab, "closing").size == 30 and not tab.overflows_horizontally(css("html"))
    tab.click("Close the week")
    expect rows(tab, "last-question").size == 30
    expect tab.bounding_boxes(css("dialog td")).all(it => 0 <= it.x and it.x + it.width <= 390)
    expect tab.bounding_box(css("dialog h2")).y >= 0

    tab.scroll_by(css("dialog h2"), 0, 100_000)
    for target in [css("dialog tbody tr:last-child"), "Close it", "Cancel"] {
      box = tab.bounding_box(target)
      expect 0 <= box.y and box.y + box.height <= 800
    }

    tab.click("Cancel")
    tab.click("Close the week")
    tab.click("Close it")
    expect tab.is_visible("Closed by Admin. These results are final.")
  })
}

type Move = add | remove | hand_in | accept | send_back

// A log as the test knows it, from just the moves that weren't refused.
data Kept {
  id: Text,
  reporter: Text,
  day: Text,
  mentions: Int = 0,
  state: Text = "Never handed in",
}

// `minute` is later than any that's logged.
fn Kept.try_move(
  edit self,
  move: Move,
  who: TestClient,
  admin: TestClient,
  sponsor_id: Str,
  minute: Int,
) {
  shown = detail(who, @id)
  (id, stamp) = (copy @id, Seen.of(shown.stamp))
  refusal = refusal_of(() => match move {
    :add => who.send(Server.logs.add_mention(id, reading(sponsor_id, "{clock_at(minute)}")))
    :remove => {
      entry = shown.lines.last()?.entry else fail calls.not_found()
      who.send(Server.logs.remove_mention(id, Seen.of(entry)))
    }
    :hand_in => who.send(Server.logs.hand_in(stamp, ""))
    :accept => admin.send(Server.review.accept(stamp))
    :send_back => admin.send(Server.review.send_back(stamp, "No"))
  })

  if refusal is not none { return }
  if move is :add { @mentions += 1 }
  if move is :remove { @mentions -= 1 }
  match move {
    :add | :remove => if @state == "Waiting" { @state = "Changed since it was handed in" }
    :hand_in => @state = "Waiting"
    :accept => @state = "Accepted"
    :send_back => @state = "Returned"
  }
}

fn rows_for(logs: [Kept]) -> List<Text> {
  logs
    .filter(it => it.state != "Accepted" and it.mentions > 0)
    .sorted_by(it => (day(it.day), it.reporter.lower_ascii()))
    .map(it => "{wording.short_day(day(it.day))} | {it.reporter} | {it.mentions} | {it.state}")
}

test "whatever becomes of its logs, a week is closed only once all that it leaves out is listed" (
  seed: u32,
  late_move: Move,
  is_on_its_way: Bool,
) with scenarios, test_tabs {
  at_station(() => {
    (admin, tires) = (signed_in("admin"), add_tires())
    ((cy, _), (bo, bo_id), ann) = (invited("cy"), invited("bo"), joined("ann"))
    _ = admin.send(Server.people.rename_reporter(bo_id, calls.Edit.of("bo", "Bo")))
    reporters = Map.of([("cy", cy), ("Bo", bo), ("ann", ann)], it => copy it)
    var rng = random.new(seed), logs = List<Kept>(), minute = 0
    for _ in 0..8 {
      (reporter, on) = (copy reporters.keys()[rng.below(3)], ["02-15", "02-21"][rng.below(2)])
      id = drafted(reporters[reporter], on, tires, [])
      if not logs.any(it => it.id == id) { logs.push(Kept { id, reporter, day: on }) }
      edit log = logs[logs.find_where(it => it.id == id) else never]
      for usual in [Move.add, :hand_in, :send_back, :hand_in, :add][..rng.below(6)] {
        minute += 1
        move = if rng.below(4) == 0 { Move.all[rng.below(Move.all.size)] } else { usual }
        log.try_move(move, reporters[reporter], admin, tires, minute)
      }
    }

    for edit log in logs {
      log.try_move(:accept, reporters[log.reporter], admin, tires, 0)
    }

    tab = admin.open_tab("/weeks?of=2027-02-15")
    expect rows(tab, "closing") == rows_for(logs)
    tab.click("Close the week")
    var listed = rows(tab, "last-question")
    expect listed == rows_for(logs)

    if is_on_its_way { confirm_slowly(tab) }
    edit changed = logs[rng.below(logs.size)]
    changed.try_move(late_move, reporters[changed.reporter], admin, tires, minute + 1)
    wait(3s)

    // A change can stop one press. A log that's handed in holds the week open.
    for _ in 0..2 {
      if not tab.is_visible("Close it") { break }
      listed = rows(tab, "last-question")
      tab.click("Close it")
      wait(1s)
    }

    is_closed = admin.send(Server.station.today()).first_open_week > feb_15
    expect is_closed == logs.all(it => it.state != "Waiting")
    if is_closed { expect listed == rows_for(logs) }
  })
}
