import test_tabs { css }
import server/scenarios { TestClient, wait }
import ./helpers {
  accepted, add_tires, at_station, drafted, hand_in, handed_in, invited, joined, reading, returned,
  seen, signed_in,
}
import ./logs
import ./people
import ./review

// Ann has a log of each status, and an empty draft. Bo has handed one in.
fn ann_with_logs() -> TestClient {
  (ann, admin, tires) = (joined("ann"), signed_in("admin"), add_tires())
  _ = handed_in(ann, "02-25", tires, ["08:00"])
  _ = drafted(ann, "02-24", tires, ["16:00", "07:00"])
  admin.send(Server.review.send_back(seen(admin, handed_in(ann, "02-23", tires, ["07:00"])), "No"))
  _ = accepted(ann, "02-22", tires, ["07:00"])
  _ = drafted(ann, "02-26", tires, [])
  _ = handed_in(joined("bo"), "02-22", tires, ["09:00"])
  ann
}

test "a reporter sees their own logs, and which are still to hand in" with scenarios, test_tabs {
  at_station(() => {
    tab = ann_with_logs().open_tab("/logs")
    expect tab.texts(css(".log-cards strong")) == ["Tue, Feb 23", "Wed, Feb 24"]
    expect tab.texts(css(".log-cards small"))
      == ["1 mention · 7:00 am", "2 mentions · 7:00 am – 4:00 pm"]
    expect tab.texts(css("nav .count")) == ["2"]
    expect tab.texts(css("tbody .badge")) == ["Draft", "Handed in", "Draft", "Returned", "Accepted"]
  })
}

test "a coordinator works through the logs that are waiting, oldest first"
    with scenarios, test_tabs {
  at_station(() => {
    _ = ann_with_logs()
    tab = signed_in("admin").open_tab("/logs")
    expect tab.texts(css(".log-cards strong")) == ["Mon, Feb 22", "Thu, Feb 25"]
    expect tab.count(css("tbody tr")) == 6 and not tab.is_visible("Start a log")
    tab.click(css(".log-cards a", showing: "bo"))
    tab.click("Accept")
    tab.click("Next log (1 waiting)")
    tab.click("Accept")
    tab.visit("/logs")
    expect tab.is_visible("Nothing is waiting for you.") and tab.count(css("nav .count")) == 0
  })
}

test "a reporter starts a log for an earlier day, and deletes it" with scenarios, test_tabs {
  at_station(() => {
    tab = joined("ann").open_tab("/logs")
    expect tab.is_visible("There are no logs yet.") and tab.value("Day of the log") == "2027-03-01"
    tab.type("Day of the log", "Fri, Feb 26")
    tab.click("Start a log")
    expect tab.texts(css("h1")) == ["Friday, Feb 26 Draft"]
    tab.click("Delete this log")
    tab.click("Delete")
    expect tab.address() == "/logs" and tab.is_visible("There are no logs yet.")
  })
}

test "on a screen that's left open overnight, a log is still started for the day that it shows"
    with scenarios, test_tabs {
  at_station(() => {
    ann = joined("ann")
    wait(14h + 58m)
    tab = ann.open_tab("/logs")
    wait(3m)
    expect tab.texts(css("select[name=day] option"))[..2] == ["Today", "Mon, Mar 1"]
    expect tab.value("Day of the log") == "2027-03-01"
    tab.click("Start a log")
    expect tab.texts(css("h1")) == ["Monday, Mar 1 Draft"]
  })
}

test "a log that was decided on can be emptied, and then keeps its history and waits for nobody"
    with scenarios, test_tabs {
  at_station(() => {
    (ann, admin, tires) = (joined("ann"), signed_in("admin"), add_tires())
    id = returned(ann, "02-22", tires, ["07:00"])
    is_draft = each(false, true)
    if is_draft {
      hand_in(ann, id)
      ann.send(Server.logs.add_mention(id, reading(tires, "08:00")))
    }

    expect ann.send(Server.logs.delete(seen(ann, id))) fails e and e.kind is :forbidden
    tab = ann.open_tab("/logs/{id}")
    expect tab.texts(css("nav .count")) == ["1"] and not tab.is_visible("Delete this log")
    for time in tab.texts(css(".mentions time")) {
      tab.click("Remove Tires at {time}")
      tab.click("Remove")
    }

    expect tab.count(css(".history li")) == if is_draft { 3 } else { 2 }
    expect tab.count(css("nav .count")) == 0 and not tab.screen().contains("has to be handed in")
    expect [ann, admin].all(who => who.send(Server.log_lists.to_do()).is_empty())
    expect ann.send(Server.logs.delete(seen(ann, id))) fails e and e.kind is :forbidden
  })
}

test "a reporter who becomes a coordinator is told to hand in their draft, not to decide on it"
    with scenarios, test_tabs {
  at_station(() => {
    (ann, ann_id) = invited("ann")
    _ = drafted(ann, "02-22", add_tires(), ["07:00"])
    signed_in("admin").send(Server.people.set_role(ann_id, :coordinator))
    expect signed_in("ann").open_tab("/").texts(css(".to-do a"))
      == ["Hand in 1 mention for Mon, Feb 22", "Close Feb 15 – Feb 21, 2027"]
  })
}

test "whatever someone's role has become, they're asked to do just what each log's screen offers"
    with scenarios, test_tabs {
  at_station(() => {
    (ann, admin) = (ann_with_logs(), signed_in("admin"))
    ann_id = (admin.send(Server.people.list()).first_where(it => it.name == "ann") else never).id
    admin.send(Server.people.set_role(ann_id, each(Role.reporter, Role.coordinator, Role.admin)))
    tab = ann.open_tab("/")
    var to_hand_in = 0, to_decide = 0
    for log in ann.send(Server.log_lists.recent()) {
      tab.visit("/logs/{log.id}")
      if tab.is_visible("Hand in") and not tab.is_disabled("Hand in") { to_hand_in += 1 }
      if tab.is_visible("Accept") { to_decide += 1 }
    }

    tab.visit("/")
    expect tab.count(css(".to-do a[href^='/logs/']")) == to_hand_in
    expect tab.count(css(".to-do a"), showing: "Decide on {to_decide} log") == min(1, to_decide)
    tab.visit("/logs")
    for (heading, count) in [("Still to hand in", to_hand_in), ("for your decision", to_decide)] {
      section = tab.texts(css("section")).first_where(it => it.contains(heading)) else ""
      expect section.split_text(" · ").list().size - 1 == count
    }
  })
}
