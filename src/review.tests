import test_tabs { BrowserTab, css }
import server/scenarios { becomes_true, kill, start, TestClient, wait }
import ../share/sample_terms { drive_time, span }
import ../share/terms { Terms }
import ./closing
import ./helpers {
  accepted, add_sponsor, add_tires, at_station, cards, Cast, clean_logs, close_week, day, Delay,
  detail, drafted, feb_15, five_histories, hand_in, handed_in, invited, joined, march_1, race,
  reading, seen, signed_in, verdicts, with_cast,
}
import ./log_lists
import ./logs
import ./people
import ./sponsors { Promise }
import ./station
import ./weeks

test "only a log that's handed in can be accepted, and only by a coordinator" with scenarios {
  at_station(() => {
    (ann, admin, tires) = (joined("ann"), signed_in("admin"), add_tires())
    id = drafted(ann, "02-22", tires, ["07:00"])
    expect admin.send(Server.review.accept(seen(admin, id))) fails e
      and e.message.contains("isn't handed in")
    expect admin.send(Server.review.send_back(seen(admin, id), "No")) fails e
      and e.message.contains("isn't handed in")

    hand_in(ann, id)
    reporter = if each(true, false) { copy ann } else { joined("bo") }
    expect reporter.send(Server.review.accept(seen(ann, id))) fails e and e.kind is :forbidden
    expect reporter.send(Server.review.send_back(seen(ann, id), "No")) fails e
      and e.kind is :forbidden

    admin.send(Server.review.send_back(seen(admin, id), "Check the time."))
    expect admin.send(Server.review.accept(seen(admin, id))) fails e
      and e.message.contains("already been returned")
  })
}

test "a reporter who becomes a coordinator can't accept their own log" with scenarios {
  at_station(() => {
    (ann, ann_id) = invited("ann")
    id = handed_in(ann, "02-22", add_tires(), ["07:00"])
    signed_in("admin").send(Server.people.set_role(ann_id, :coordinator))
    promoted = signed_in("ann")
    expect detail(promoted, id).allowed == [:change, :delete]
    expect promoted.send(Server.review.accept(seen(promoted, id))) fails e
      and e.message == "Another coordinator has to decide on your own log."
  })
}

test "a log isn't accepted if it has changed since the coordinator saw it" with scenarios {
  at_station(() => {
    (ann, admin, tires) = (joined("ann"), signed_in("admin"), add_tires())
    id = handed_in(ann, "02-22", tires, ["07:00"])
    as_it_was = seen(admin, id)
    ann.send(Server.logs.add_mention(id, reading(tires, "08:00")))
    hand_in(ann, id)
    expect admin.send(Server.review.accept(as_it_was)) fails e and e.code == "changed_elsewhere"
  })
}

test "a log that was accepted by mistake can be returned and corrected" with scenarios {
  at_station(() => {
    (ann, admin, tires) = (joined("ann"), signed_in("admin"), add_tires())
    id = accepted(ann, "02-22", tires, ["07:00"])
    admin.send(Server.review.send_back(seen(admin, id), "The 8:00 is missing."))
    ann.send(Server.logs.add_mention(id, reading(tires, "08:00")))
    expect detail(ann, id).history.map(step => step.status) == [:handed_in, :accepted, :returned]
    expect detail(ann, id).status is :returned
  })
}

test "a log that was accepted and then returned can't be deleted" with scenarios {
  at_station(() => {
    (ann, admin) = (joined("ann"), signed_in("admin"))
    id = accepted(ann, "02-22", add_tires(), ["07:00"])
    admin.send(Server.review.send_back(seen(admin, id), "That never aired."))
    expect ann.send(Server.logs.delete(seen(ann, id))) fails e
      and e.message == "A coordinator has decided on this log, so it can't be deleted."
    expect detail(admin, id).history.map(step => step.status) == [:handed_in, :accepted, :returned]
  })
}

test "if an acceptance, a return and an edit race, what's accepted is what was seen" (
  delays: [Delay; 3],
) with scenarios {
  at_station(() => {
    (ann, admin, (cleo, _), tires) =
      (joined("ann"), signed_in("admin"), invited("cleo", :coordinator), add_tires())
    id = handed_in(ann, "02-22", tires, ["07:00"])
    stamp = seen(admin, id)
    racers = [
      admin.new_call(Server.review.accept(stamp)),
      cleo.new_call(Server.review.send_back(stamp, "Check the time.")),
      ann.new_call(Server.logs.add_mention(id, reading(tires, "08:00"))),
    ]

    simulate(only: [], () => {
      worked = race(racers, delays)
      log = detail(ann, id)
      expect worked[0] == (log.status is :accepted) and worked[1] == (log.status is :returned)
      expect worked[2] == not worked[0]
      expect log.lines.size == if worked[2] { 2 } else { 1 }
    })
  })
}

test "if a return races a deletion, a log that's returned is kept" (delays: [Delay; 2])
    with scenarios {
  at_station(() => {
    (ann, admin) = (joined("ann"), signed_in("admin"))
    id = handed_in(ann, "02-22", add_tires(), ["07:00"])
    stamp = seen(ann, id)
    racers = [
      admin.new_call(Server.review.send_back(stamp, "That never aired.")),
      ann.new_call(Server.logs.delete(stamp)),
    ]

    simulate(only: [], () => {
      worked = race(racers, delays)
      expect worked[0] != worked[1]
      expect admin.send(Server.log_lists.recent()).map(it => it.status)
        == if worked[0] { [Status.returned] } else { [] }
    })
  })
}

// ## Accepting the clean logs

fn three_clean_logs(cast: Cast) -> List<Text> {
  [
    handed_in(cast.ann, "02-22", cast.tires, ["06:00", "06:30", "07:00"]),
    handed_in(cast.ann, "03-01", cast.tires, ["06:00"]),
    handed_in(cast.bo, "02-23", cast.tires, ["15:00", "16:00"]),
  ]
}

fn confirm(tab: BrowserTab) { tab.click(css("dialog button", text: "Accept")) }

fn accept_by(tab: BrowserTab, button: Str) {
  tab.click(button)
  confirm(tab)
}

fn Cast.statuses(self, ids: [Text]) -> List<Status> { ids.map(id => detail(@admin, id).status) }

// How many of Tires' mentions count in that day's week, by accepted logs.
fn Cast.counted(self, on: Str) -> Int? {
  results = @admin.send(Server.weeks.report(day(on), :accepted)).results
  results.first_where(it => it.name == "Tires")?.tally.counted
}

test "one button accepts the clean logs of every open week, once it's confirmed"
    with scenarios, test_tabs {
  with_cast(cast => {
    (ids, cleo) = (three_clean_logs(cast), invited("cleo", :coordinator).0)
    before = ids.map(id => detail(cleo, id))
    tab = cleo.open_tab("/logs")
    expect cards(tab)
      == ["Mon, Feb 22, ann: Clean", "Tue, Feb 23, bo: Clean", "Mon, Mar 1, ann: Clean"]
    tab.click("Accept 3 clean logs")
    expect tab.is_visible("Accept 3 logs with 6 mentions?")
    tab.click("Cancel")
    expect ids.map(id => detail(cleo, id)) == before and tab.count(css(".toast")) == 0

    accept_by(tab, "Accept 3 clean logs")
    expect tab.is_visible("Accepted 3 logs") and tab.is_visible("Nothing is waiting for you.")
    expect not tab.screen().contains("clean log") and tab.count(css("nav .count")) == 0
    for id in ids {
      tab.visit("/logs/{id}")
      expect tab.texts(css(".history span"))
        == ["Accepted by cleo", "Handed in by {detail(cleo, id).reporter}"]
    }

    expect cast.counted("02-22") == 5 and cast.counted("03-01") == 1
    expect cleo.send(Server.station.today()).first_open_week == feb_15

    kill()
    start([])
    expect cast.statuses(ids) == [:accepted, :accepted, :accepted]
    cleo.send(Server.review.send_back(seen(cleo, ids[2]), "Check the time"))
    expect cast.statuses(ids) == [:accepted, :accepted, :returned]
  })
}

test "a log that isn't clean stays waiting, and can be accepted from its own screen"
    with scenarios, test_tabs {
  with_cast(cast => {
    _ = handed_in(cast.ann, "02-22", cast.tires, ["07:00", "08:00"])
    _ = handed_in(cast.bo, "02-22", cast.tires, ["05:59", "07:29", "08:30"])
    tab = cast.admin.open_tab("/logs")
    expect cards(tab) == ["Mon, Feb 22, bo: 2 won't count", "Mon, Feb 22, ann: Clean"]
    accept_by(tab, "Accept 1 clean log")
    expect tab.is_visible("Accepted 1 log") and not tab.screen().contains("clean log")
    expect cards(tab) == ["Mon, Feb 22, bo: 2 won't count"] and cast.counted("02-22") == 2
    tab.click(css(".log-cards a"))
    tab.click("Accept")
    expect cast.counted("02-22") == 3
  })
}

test "a log that ever had a note or was returned isn't accepted with the clean ones"
    with scenarios, test_tabs {
  with_cast(cast => {
    five_histories(cast)
    tab = cast.admin.open_tab("/logs")
    tab.click("Accept 1 clean log")
    expect tab.is_visible("Accept 1 log with 1 mention?")
    confirm(tab)
    logs = cast.admin.send(Server.log_lists.recent())
    expect logs.filter(it => it.status is not :handed_in).map(it => (it.day, it.status))
      == [(day("02-23"), Status.accepted)]

    // Nor is one that a call names.
    for log in logs.filter(it => it.status is :handed_in) {
      named = Seen<List<Stamp>>.of([detail(cast.admin, log.id).stamp])
      expect cast.admin.send(Server.review.accept_clean(named)) fails e
        and e.message == no_longer_clean
    }
  })
}

test "a draft can spoil a log of this week, but not of one that has ended"
    with scenarios, test_tabs {
  with_cast(cast => {
    ids = ["02-22", "03-01"].map(on => handed_in(cast.ann, on, cast.tires, ["07:00"]))
      + ["02-22", "03-01"].map(on => drafted(cast.bo, on, cast.tires, ["06:45"]))
    tab = cast.admin.open_tab("/logs")
    expect cards(tab) == ["Mon, Feb 22, ann: Clean", "Mon, Mar 1, ann: 1 won't count"]
    accept_by(tab, "Accept 1 clean log")
    expect cast.statuses(ids) == [:accepted, :handed_in, :draft, :draft]
  })
}

test "a log is clean though it stops an accepted mention from counting" with scenarios, test_tabs {
  with_cast(cast => {
    anns = accepted(cast.ann, "03-01", cast.tires, ["07:00"])
    bos = handed_in(cast.bo, "03-01", cast.tires, ["06:45"])
    tab = cast.admin.open_tab("/logs")
    expect cards(tab) == ["Mon, Mar 1, bo: Clean"]
    accept_by(tab, "Accept 1 clean log")
    tab.visit("/logs/{bos}")
    expect verdicts(tab) == ["6:45 am", "Counts"]
    tab.visit("/logs/{anns}")
    expect verdicts(tab) == [
      "7:00 am",
      "Too soon",
      "Only 15 min after the one that counted at 6:45 am. They need 30 min between mentions.",
    ]
  })
}

test "a log that's clean only because of someone's draft doesn't count once it's accepted"
    with scenarios, test_tabs {
  with_cast(cast => {
    _ = accepted(cast.ann, "03-01", cast.tires, ["06:20"])
    _ = drafted(cast.ann, "03-01", cast.tires, ["06:00"])
    bos = handed_in(cast.bo, "03-01", cast.tires, ["06:40"])
    tab = cast.admin.open_tab("/logs")
    expect cards(tab) == ["Mon, Mar 1, bo: Clean"]
    accept_by(tab, "Accept 1 clean log")
    tab.visit("/logs/{bos}")
    expect tab.is_visible("bo · 1 mention · 0 counted")
    expect verdicts(tab) == [
      "6:40 am",
      "Too soon",
      "Only 20 min after the one that counted at 6:20 am. They need 30 min between mentions.",
    ]
  })
}

test "extras are clean, and a log that's left waiting still holds up its week"
    with scenarios, test_tabs {
  with_cast(cast => {
    bagels = add_sponsor(cast.admin, "Bagels", drive_time(3), week: march_1)
    _ = handed_in(cast.ann, "02-15", cast.tires, [
      "06:00", "06:30", "07:00", "07:30", "08:00", "08:30", "09:00", "09:30", "15:00", "15:30",
      "16:00", "16:30",
    ])
    not_owed = handed_in(cast.bo, "02-16", bagels, ["07:00"])
    tab = cast.admin.open_tab("/logs")
    expect cards(tab) == ["Mon, Feb 15, ann: Clean", "Tue, Feb 16, bo: 1 won't count"]
    accept_by(tab, "Accept 1 clean log")
    expect cast.admin.send(Server.closing.readiness(feb_15)) is :blocked(reason)
      and reason.starts_with("Accept or return the 1 log")
    cast.admin.send(Server.review.accept(seen(cast.admin, not_owed)))
    close_week(cast.admin, feb_15)
    expect cast.counted("02-15") == 12
  })
}

test "a reporter is told nothing about clean logs, and can't accept them"
    with scenarios, test_tabs {
  with_cast(cast => {
    ids = three_clean_logs(cast)
    _ = drafted(cast.ann, "02-24", cast.tires, ["05:00"])
    screen = cast.ann.open_tab("/logs").screen().lower_ascii()
    expect screen.contains("wed, feb 24")
    expect ["clean", "won't count", "has a note", "was returned"].all(it => not screen.contains(it))
    expect cast.ann.send(Server.log_lists.cards()).to_decide.is_empty()
    expect cast.ann.send(Server.review.accept_clean(clean_logs(cast.admin))) fails e
      and e.kind is :forbidden
    expect cast.statuses(ids) == [:handed_in, :handed_in, :handed_in]
  })
}

test "a reporter who becomes a coordinator can't accept their own clean log with the others"
    with scenarios, test_tabs {
  with_cast(cast => {
    (cy, cy_id) = invited("cy")
    ids = [
      handed_in(cy, "02-22", cast.tires, ["07:00"]),
      handed_in(cast.bo, "02-22", cast.tires, ["08:00"]),
    ]

    cast.admin.send(Server.people.set_role(cy_id, :coordinator))
    expect cy.send(Server.review.accept_clean(clean_logs(cast.admin))) fails e
      and e.message == no_longer_clean
    accept_by(cy.open_tab("/logs"), "Accept 1 clean log")
    expect cast.statuses(ids) == [:handed_in, :accepted]
  })
}

// What can happen to a clean log of Ann's, for Mar 1 at 6:30, while the question is being answered.
type Mishap = crowded_out | hours_moved | added_to | noted | returned | accepted | deleted

fn Cast.suffer(self, mishap: Mishap, id: Str) {
  match mishap {
    :crowded_out => { _ = drafted(@bo, "03-01", @tires, ["06:15"]) }
    :hours_moved => {
      terms = Terms { ..drive_time(10), hours: [span("15:00", "19:00")] }
      @admin.send(Server.sponsors.add_promise(@tires, Promise { week: march_1, terms }))
    }
    :added_to | :noted => {
      @ann.send(Server.logs.add_mention(id, reading(@tires, "08:00")))
      hand_in(@ann, id, if mishap is :noted { "One more" } else { "" })
    }
    :returned => @admin.send(Server.review.send_back(seen(@admin, id), "Check the time"))
    :accepted => @admin.send(Server.review.accept(seen(@admin, id)))
    :deleted => @ann.send(Server.logs.delete(seen(@ann, id)))
  }
}

test "if a log that was asked about has changed or been spoiled, none is accepted, and it says so"
    with scenarios, test_tabs {
  set_time_limit(2m)
  with_cast(cast => {
    id = handed_in(cast.ann, "03-01", cast.tires, ["06:30"])
    has_other = each(false, true)
    if has_other { _ = handed_in(cast.bo, "02-22", cast.tires, ["07:00"]) }
    tab = invited("cleo", :coordinator).0.open_tab("/logs")
    tab.click(if has_other { "Accept 2 clean logs" } else { "Accept 1 clean log" })
    is_on_its_way = each(false, true)
    if is_on_its_way {
      tab.set_network(:late_request(3s), only: "/_calls/review/accept_clean")
      confirm(tab)
    }

    mishap = Mishap.all[each(0..Mishap.all.size)]
    cast.suffer(mishap, id)
    before = cast.admin.send(Server.log_lists.recent())
    wait(4s)

    // If none is clean any more, the button goes, and takes an unanswered question with it.
    if is_on_its_way or has_other or mishap is :added_to {
      if not is_on_its_way { confirm(tab) }
      expect tab.screen().contains(no_longer_clean)
    } else {
      expect tab.screen().contains("This page changed before you could answer")
    }

    expect tab.count(css("dialog")) == 0 and not tab.screen().contains("Accepted 1 log")
    expect cast.admin.send(Server.log_lists.recent()) == before
  })
}

test "a log that's handed in after the question was asked stays waiting" with scenarios, test_tabs {
  with_cast(cast => {
    tab = cast.admin.open_tab("/logs")
    _ = three_clean_logs(cast)
    expect becomes_true(5s, () => tab.is_visible("Accept 3 clean logs"))
    tab.click("Accept 3 clean logs")
    _ = handed_in(cast.bo, "02-24", cast.tires, ["07:00"])
    expect becomes_true(5s, () => cards(tab).size == 4)
    confirm(tab)
    expect tab.is_visible("Accepted 3 logs") and cards(tab) == ["Wed, Feb 24, bo: Clean"]
    accept_by(tab, "Accept 1 clean log")
    expect tab.is_visible("Nothing is waiting for you.")
  })
}

test "if the reply is lost, each log is accepted once, and the screen says how many"
    with scenarios, test_tabs {
  with_cast(cast => {
    ids = three_clean_logs(cast)
    tab = cast.admin.open_tab("/logs")
    tab.set_network(:lost_reply(1), only: "/_calls/review/accept_clean")
    accept_by(tab, "Accept 3 clean logs")
    expect becomes_true(30s, () => tab.is_visible("Accepted 3 logs"))
    expect ids.map(id => detail(cast.admin, id).history.size) == [2, 2, 2]
  })
}

test "a call that names a clean log twice accepts nothing" with scenarios {
  with_cast(cast => {
    ids = three_clean_logs(cast)
    stamps = clean_logs(cast.admin).value
    expect cast.admin.send(Server.review.accept_clean(Seen.of(stamps + stamps[..1]))) fails e
      and e.kind is :forbidden
    expect cast.statuses(ids) == [:handed_in, :handed_in, :handed_in]
  })
}

test "if two coordinators' buttons and an edit race, all the logs are accepted once, or none is" (
  delays: [Delay; 3],
) with scenarios {
  with_cast(cast => {
    (ids, cleo) = (three_clean_logs(cast), invited("cleo", :coordinator).0)
    accepting = Server.review.accept_clean(clean_logs(cleo))
    racers = [
      cast.admin.new_call(accepting),
      cleo.new_call(accepting),
      cast.ann.new_call(Server.logs.add_mention(ids[1], reading(cast.tires, "06:10"))),
    ]

    simulate(only: [], () => {
      worked = race(racers, delays)
      expect worked.count(it => it) == 1
      expect cast.statuses(ids)
        == if worked[2] { [Status.handed_in, :draft, :handed_in] } else { [Status.accepted; 3] }
      expect ids.all(id => detail(cleo, id).history.size == if worked[2] { 1 } else { 2 })
    })
  })
}
