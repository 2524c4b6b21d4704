// The screens for logs, as a reporter and a coordinator use them.
import test_tabs { BrowserTab, css }
import server/scenarios { becomes_true, wait }
import ./helpers {
  accepted, add_tires, at_station, detail, drafted, hand_in, handed_in, joined, reading, seen,
  signed_in,
}
import ./logs
import ./review

fn add_by_form(tab: BrowserTab, time: Str) {
  tab.type("Time read", time)
  tab.type("Sponsor", "Tires")
  tab.click("Add")
}

test "a reporter fills in a log, and is told why some mentions won't count"
    with scenarios, test_tabs {
  at_station(() => {
    ann = joined("ann")
    tab = ann.open_tab("/logs/{drafted(ann, "02-22", add_tires(), [])}")
    expect tab.is_visible("There are no mentions in this log.") and tab.is_disabled("Hand in")
    for time in ["15:00", "07:20", "10:00", "07:00"] { add_by_form(tab, time) }
    expect tab.texts(css(".mentions time")) == ["7:00 am", "7:20 am", "10:00 am", "3:00 pm"]
    expect tab.texts(css(".mentions .badge"))
      == ["Should count", "Too soon", "Outside hours", "Should count"]
    expect tab.texts(css(".mentions small")) == [
      "Only 20 min after the one that counted at 7:00 am. They need 30 min between mentions.",
      "Their hours are 6–10 am, 3–7 pm.",
    ]
    expect tab.is_visible("ann · 4 mentions · 2 should count")

    add_by_form(tab, "07:00")
    expect tab.is_visible("Tires is already in this log at 7:00 am.")
    tab.click("Remove Tires at 7:00 am")
    tab.click("Remove")
    expect tab.texts(css(".mentions .badge")) == ["Should count", "Outside hours", "Should count"]
  })
}

test "a log is handed in, returned, corrected and accepted" with scenarios, test_tabs {
  at_station(() => {
    ann = joined("ann")
    address = "/logs/{drafted(ann, "02-22", add_tires(), ["07:00", "07:14"])}"
    booth = ann.open_tab(address)
    booth.type("Note (optional)", "Busy morning.")
    booth.click("Hand in")

    office = signed_in("admin").open_tab(address)
    expect office.is_visible("Busy morning.") and not office.is_visible("Add")
    office.click("Return…")
    office.click("Return the log")
    expect office.is_visible("Say what needs fixing, in up to 500 characters.")
    office.type("What needs fixing?", "Wasn't that 7:41?")
    office.click("Return the log")

    expect becomes_true(2s, () => booth.is_visible("Admin returned this log: “Wasn't that 7:41?”"))
    wait(1s)
    booth.click("Correct Tires at 7:14 am")
    booth.type("Right time", "07:41")
    booth.click("Save")
    booth.click("Hand in")

    expect becomes_true(2s, () => office.is_visible("Accept"))
    wait(1s)
    office.click("Accept")
    expect becomes_true(2s, () => booth.is_visible("ann · 2 mentions · 2 counted"))
    expect booth.texts(css(".history span"))
      == ["Accepted by Admin", "Handed in by ann", "Returned by Admin", "Handed in by ann"]
    expect not booth.is_visible("Add") and not booth.is_visible("Delete this log")
  })
}

test "a log's screen says that it has changed since it was handed in, until it's handed in again"
    with scenarios, test_tabs {
  at_station(() => {
    ann = joined("ann")
    tab = ann.open_tab("/logs/{drafted(ann, "02-22", add_tires(), ["07:00"])}")
    notice = "This log has changed since it was handed in, so it has to be handed in again."
    expect not tab.is_visible(notice)
    tab.click("Hand in")
    add_by_form(tab, "08:00")
    expect tab.is_visible(notice)
    tab.click("Hand in")
    expect not tab.is_visible(notice)
  })
}

test "Accept is stopped once if the log changed while the coordinator was away"
    with scenarios, test_tabs {
  at_station(() => {
    (ann, tires) = (joined("ann"), add_tires())
    id = handed_in(ann, "02-22", tires, ["07:00"])
    office = signed_in("admin").open_tab("/logs/{id}")
    office.hide()
    ann.send(Server.logs.add_mention(id, reading(tires, "08:00")))
    hand_in(ann, id)
    office.show()
    wait(2s)
    office.click("Accept")
    expect office.has_text(css("body"), "has changed since")
      and detail(ann, id).status is :handed_in
    office.click("Accept")
    expect detail(ann, id).status is :accepted
  })
}

test "a reporter whose mention arrives after the log was accepted is told so"
    with scenarios, test_tabs {
  at_station(() => {
    (ann, admin) = (joined("ann"), signed_in("admin"))
    id = handed_in(ann, "02-22", add_tires(), ["07:00"])
    booth = ann.open_tab("/logs/{id}")
    booth.set_network(:late_request(3s))
    add_by_form(booth, "08:00")
    admin.send(Server.review.accept(seen(admin, id)))
    expect becomes_true(10s, () => booth.has_text(css("body"), "This log has been accepted"))
    wait(10s)
    expect detail(ann, id).lines.size == 1
  })
}

test "a reporter can't open someone else's log" with scenarios, test_tabs {
  at_station(() => {
    tab = joined("bo").open_tab("/logs/{accepted(joined("ann"), "02-22", add_tires(), ["07:00"])}")
    expect tab.texts(css("h1")) == ["That log has been deleted, or isn't yours."]
  })
}

test "a log that's only been handed in can be deleted, unless it's returned first"
    with scenarios, test_tabs {
  at_station(() => {
    (ann, admin) = (joined("ann"), signed_in("admin"))
    id = handed_in(ann, "02-22", add_tires(), ["07:00"])
    tab = ann.open_tab("/logs/{id}")
    tab.click("Delete this log")
    if each(false, true) {
      tab.set_network(:late_request(3s))
      tab.click("Delete")
      admin.send(Server.review.send_back(seen(admin, id), "No"))
      expect becomes_true(10s, () => tab.has_text(css("body"), "so it can't be deleted."))
      wait(10s)
      expect not tab.is_visible("Delete this log") and detail(ann, id).status is :returned
    } else {
      tab.click("Delete")
      expect tab.is_visible("There are no logs yet.")
    }
  })
}
