import calls { Edit }
import test_tabs { BrowserTab, css }
import server/scenarios { move_clock, TestClient }
import ../share/calendar { monday_of }
import ../share/sample_terms { drive_time }
import ./helpers {
  add_price, add_sponsor, after_february, close_february, close_week, day, Delay, feb_1, feb_15,
  feb_22, feb_8, in_february, invited, issue_all, issued, march_1, on_earlier_data, previews, race,
  rows, signed_in, tires_february, with_four_sponsors,
}
import ./prices { Price }
import ./sponsors { Details, Promise }
import ./station { Settings }

test "a make-up is charged at the price of the week that fell short, and an extra is free"
    with scenarios, test_tabs {
  after_february((admin, _) => {
    tab = admin.open_tab("/")
    tab.click("Invoices")
    expect rows(tab, "previews") == ["Tires | Feb 1 – Feb 28, 2027 | 0 | $1,125.00"]
    tab.click("Tires")
    expect rows(tab, "charges") == tires_february
    tab.click("Close")
    tab.type("Bill through", "Feb 1 – Feb 7, 2027")
    expect rows(tab, "previews") == ["Tires | Feb 1 – Feb 7, 2027 | 3 | $175.00"]
    expect previews(admin, each(march_1, feb_1 - 1)) fails e
      and e.message == "Only a closed week can be billed."
  })
}

test "weeks before the first price aren't billed, and their make-ups are free"
    with scenarios, test_tabs {
  in_february((admin, tires) => {
    admin.send(Server.sponsors.add_promise(tires, Promise { week: feb_22, terms: drive_time(0) }))
    close_february(admin)
    add_price(admin, tires, feb_8, 30)
    tab = admin.open_tab("/invoices")
    expect rows(tab, "previews") == ["Tires | Feb 8 – Feb 28, 2027 | 0 | $600.00"]
    expect named(tab) == ["Tires, Feb 1 – Feb 7, 2027"]
    tab.click(css(".previews button", text: "Tires"))
    expect rows(tab, "charges") == [
      "Feb 8, 2027 | 10 | 10 at $30.00 | 2 free | 0 | 1 | $300.00",
      "Feb 15, 2027 | 10 | 8 at $30.00 | 0 | 0 | 0 | $240.00",
      "Feb 22, 2027 | 0 | 0 | 2 at $30.00 | 12 | 0 | $60.00",
    ]

    tab.visit("/invoices?through=2027-02-01")
    expect tab.is_visible("There's nothing to bill through this week.")
    expect tab.texts(css(".unpriced a")) == ["Tires"]
  })
}

test "the screen begins at the month's end, sums its previews, and names who has no price"
    with scenarios, test_tabs {
  with_four_sponsors((admin, _) => {
    tab = admin.open_tab("/invoices")
    expect tab.value("Bill through") == "{feb_22}"
    expect rows(tab, "previews") == [
      "Bagels | Feb 1 – Feb 28, 2027 | 0 | $239.88",
      "Tires | Feb 1 – Feb 28, 2027 | 0 | $1,125.00",
    ]
    expect tab.is_visible("2 invoices for $1,364.88")
    expect tab.texts(css(".unpriced a")) == ["Cars"]
  })
}

test "until a month has ended, the screen begins on the latest closed week"
    with scenarios, test_tabs {
  in_february((admin, _) => {
    tab = admin.open_tab("/invoices")
    expect tab.is_visible("There's nothing to bill until a week has been closed.")
    for week in [feb_1, feb_8] { close_week(admin, week) }
    tab.reload()
    expect tab.value("Bill through") == "{feb_8}"
  })
}

// The week of Jan 25 ends on the 31st, Mar 22's on the 28th, and Mar 29's in April.
test "a week has a month's last Sunday if the next Sunday is in another month" {
  (first, last_closed, expected) = each(
    ("01-04", "02-15", "01-25"),
    ("01-04", "02-22", "02-22"),
    ("01-04", "03-29", "03-22"),
    ("03-29", "04-12", "04-12"),
  )
  settings = Station {
    name: "KTRF",
    zone: "UTC",
    first_week: week_of(day(first)),
    first_open_week: week_of(day(last_closed)) + 1,
  }

  expect usual_week(settings) == week_of(day(expected))
}

test "a week that was closed with make-ups paid first is billed that way"
    with scenarios, test_tabs {
  on_earlier_data(() => {
    admin = signed_in("admin")
    (tires, first) =
      (admin.send(Server.sponsors.list())[0].id, admin.send(Server.station.today()).first_week)
    add_price(admin, tires, first, 25)
    add_price(admin, tires, first + 1, 30)
    tab = admin.open_tab("/invoices")
    expect rows(tab, "previews") == ["Tires | Dec 14 – Dec 27, 2026 | 3 | $460.00"]
    tab.click("Tires")
    expect rows(tab, "charges") == [
      "Dec 14, 2026 | 10 | 7 at $25.00 | 0 | 0 | 0 | $175.00",
      "Dec 21, 2026 | 10 | 7 at $30.00 | 3 at $25.00 | 0 | 0 | $285.00",
    ]
  })
}

// ## Weeks that have no price

fn named(tab: BrowserTab) -> List<Text> { tab.texts(css(".unpriced li")) }

test "a sponsor is named for the weeks before their first price, until they're priced or invoiced"
    with scenarios, test_tabs {
  in_february((admin, tires) => {
    close_february(admin)
    add_price(admin, tires, feb_15, 25)
    tab = admin.open_tab("/invoices")
    fortnight: List<Text> = ["Tires, Feb 1 – Feb 14, 2027"]
    expect tab.is_visible("1 invoice for $500.00") and named(tab) == fortnight
    expect tab.attribute(css(".unpriced a"), "href") == "/sponsors/{tires}"
    tab.type("Bill through", "Feb 1 – Feb 7, 2027")
    expect named(tab) == ["Tires, Feb 1 – Feb 7, 2027"]

    (step, offered) = each(
      (0, "1 invoice for $975.00"),
      (1, "1 invoice for $500.00"),
      (2, "0 invoices for $0.00"),
      (3, "1 invoice for $500.00"),
    )
    if step < 2 {
      add_price(admin, tires, feb_1, if step == 0 { 25 } else { 0 })
    } else {
      issue_all(admin, feb_22)
    }

    if step == 3 { admin.send(Server.invoices.void(1, "Too little")) }
    tab.visit("/invoices?through=2027-02-22")
    expect tab.is_visible(offered)
    if step == 3 { expect named(tab) == fortnight } else { expect tab.count(css(".unpriced")) == 0 }
  })
}

test "a sponsor who never had a price is still named after their promise has ended"
    with scenarios, test_tabs {
  in_february((admin, tires) => {
    admin.send(Server.sponsors.add_promise(tires, Promise { week: feb_15, terms: drive_time(0) }))
    close_february(admin)
    tab = admin.open_tab("/invoices")
    expect tab.is_visible("There's nothing to bill through this week.")
    expect named(tab) == ["Tires, Feb 1 – Feb 14, 2027"]
  })
}

test "a week in which just make-ups were owed is named too, and one before the promise isn't"
    with scenarios, test_tabs {
  in_february((admin, tires) => {
    add_price(admin, tires, feb_1, 25)
    bagels = add_sponsor(admin, "Bagels", drive_time(3), week: feb_8)
    admin.send(Server.sponsors.add_promise(bagels, Promise { week: feb_15, terms: drive_time(0) }))
    close_february(admin)
    expect named(admin.open_tab("/invoices")) == ["Bagels, Feb 8 – Feb 21, 2027"]
  })
}

// ## Issuing

test "a week is billed once, and a later invoice has its make-ups" with scenarios {
  after_february((admin, _) => {
    first = Seen.of(previews(admin, feb_1))
    admin.send(Server.billing.issue(feb_1, first))
    later = previews(admin, feb_22)
    expect later[0].bill.lines[0].make_ups == 2 and later[0].bill.lines[0].make_up_rate == 25
    issue_all(admin, feb_22)
    for week in feb_1..=feb_22 { expect previews(admin, week).is_empty() }
    expect admin.send(Server.billing.issue(feb_1, first)) fails e and e.code == "changed_elsewhere"
    expect admin.send(Server.billing.issue(march_1, Seen.of(later))) fails e
      and e.message == "Only a closed week can be billed."
    expect issue_all(admin, feb_22) fails e and e.message == "Choose an invoice to issue."
    expect issued(admin) == ["2 Tires 950.00", "1 Tires 175.00"]
  })
}

test "weeks that come to $0.00 wait for the next invoice" with scenarios {
  in_february((admin, tires) => {
    close_february(admin)
    add_price(admin, tires, feb_1, 0)
    add_price(admin, tires, feb_8, 30)
    expect previews(admin, feb_1).is_empty()
    bill = previews(admin, feb_8)[0].bill
    expect bill.from == feb_1 and bill.lines.map(it => it.amount) == [0, 300]
  })
}

test "a price can't be added, changed or removed once its week is invoiced" with scenarios {
  in_february((admin, tires) => {
    close_february(admin)
    add_price(admin, tires, feb_8, 30)
    issue_all(admin, feb_22)
    why = "They're invoiced through the week of Feb 22, 2027, so only a later price can change."
    expect add_price(admin, tires, each(feb_1, feb_15, feb_22), 28) fails e and e.message == why
    expect admin.send(Server.prices.change(tires, feb_8, Edit.of(30, 28))) fails e
      and e.message == why
    removing = Server.prices.remove(tires, Seen.of(Price { week: feb_8, rate: 30 }))
    expect admin.send(removing) fails e and e.message == why
    add_price(admin, tires, march_1, 28)
    expect admin.send(Server.prices.list(tires)).first_free_week == march_1
  })
}

test "if one of the chosen invoices would differ from its preview, none is issued" with scenarios {
  with_four_sponsors((admin, bagels) => {
    var seen = previews(admin, feb_22)
    was = admin.send(Server.sponsors.one(bagels)).details
    station = Settings { name: "KTRF", zone: "UTC" }
    match each(0, 1, 2, 3, 4, 5) {
      0 => _ = admin.send(Server.prices.change(bagels, feb_1, Edit.of(19.99, 20)))
      1 => admin.send(Server.prices.remove(bagels, Seen.of(Price { week: feb_1, rate: 19.99 })))
      2 => _ =
        admin.send(Server.sponsors.change(bagels, Edit.of(was, Details { ..was, name: "Buns" })))
      3 => _ =
        admin.send(Server.station.change(Edit.of(station, Settings { ..station, name: "WXYZ" })))
      4 => seen[1].bill.total = 1
      else => seen.push(copy seen[1])
    }

    expect admin.send(Server.billing.issue(feb_22, Seen.of(seen))) fails e
      and e.message.starts_with("Nothing was issued.")
    expect issued(admin).is_empty()
  })
}

test "two coordinators issue the same previews at once, and each is issued once" (
  delays: [Delay; 2],
) with scenarios {
  set_time_limit(2m)
  with_four_sponsors((admin, bagels) => {
    (cleo, _) = invited("cleo", :coordinator)
    _ = cleo.send(Server.prices.change(bagels, feb_1, Edit.of(19.99, 20)))
    issuing = Server.billing.issue(feb_22, Seen.of(previews(admin, feb_22)))
    racers = [admin.new_call(issuing), cleo.new_call(issuing)]
    simulate(only: [], () => {
      expect race(racers, delays).count(worked => worked) == 1
      expect issued(admin) == ["2 Tires 1125.00", "1 Bagels 240.00"]
    })
  })
}

test "if issuing races a change of price, just one of them happens" (delays: [Delay; 2])
    with scenarios {
  set_time_limit(2m)
  after_february((admin, tires) => {
    racers = [
      admin.new_call(Server.billing.issue(feb_22, Seen.of(previews(admin, feb_22)))),
      invited("cleo", :coordinator).0.new_call(Server.prices.change(tires, feb_8, Edit.of(30, 28))),
    ]
    simulate(only: [], () => {
      worked = race(racers, delays)
      expect worked[0] != worked[1]
      expect issued(admin).join("") == if worked[0] { "1 Tires 1125.00" } else { "" }
      expect admin.send(Server.prices.list(tires)).prices[1].rate == if worked[0] { 30 } else { 28 }
    })
  })
}

test "a step's invoices are issued once, even if the server crashes or its disk fails"
    with scenarios {
  with_four_sponsors((admin, _) => {
    issuing = Server.billing.issue(feb_22, Seen.of(previews(admin, feb_22)))
    same_call = admin.with_header("idempotency-key", "issuing")
    _ = simulate(() => same_call.post_call(issuing))
    same_call.send(issuing)
    expect issued(admin) == ["2 Tires 1125.00", "1 Bagels 239.88"]
  })
}
