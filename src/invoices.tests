import calls { Edit, Seen }
import test_tabs { BrowserTab, css }
import server/scenarios { becomes_true, kill, start, wait }
import ../share/sample_terms { drive_time }
import ./billing
import ./helpers {
  accepted, add_price, add_sponsor, at_station, joined, after_february, close_week, Delay, feb_1,
  feb_15, feb_22, feb_8, in_february, invited, issue_all, issued, march_1, previews, price_tires,
  race, rows, signed_in, tires_february, with_cast, with_four_sponsors,
}
import ./sponsors { Details }
import ./station { Settings }
import ./prices

// The page ignores a click on a button that a change has only just moved.
fn issue_by(tab: BrowserTab, button: Str) {
  wait(1s)
  tab.click(button)
  tab.click(css("dialog button", text: "Issue"))
}

test "issuing all numbers them by name, and lists them newest first" with scenarios, test_tabs {
  with_four_sponsors((admin, _) => {
    tab = admin.open_tab("/invoices")
    expect tab.is_visible("No invoice has been issued yet.")
    issue_by(tab, "Issue all")
    expect rows(tab, "invoices") == [
      "Invoice 2 | Tires | Mar 8, 2027 | Feb 1 – Feb 28, 2027 | $1,125.00",
      "Invoice 1 | Bagels | Mar 8, 2027 | Feb 1 – Feb 28, 2027 | $239.88",
    ]
    expect tab.is_visible("There's nothing to bill through this week.")
  })
}

test "a coordinator issues just those that they select, and then the rest"
    with scenarios, test_tabs {
  with_four_sponsors((admin, bagels) => {
    tab = admin.open_tab("/invoices")
    expect tab.is_disabled("Issue selected")
    tab.click(css(".previews tbody tr:nth-child(2) input"))

    // A change to one that isn't selected holds nothing up.
    is_changed = each(false, true)
    if is_changed {
      _ = admin.send(Server.prices.change(bagels, feb_1, Edit.of(19.99, 20)))
      expect becomes_true(5s, () => tab.is_visible("2 invoices for $1,365.00"))
    }

    issue_by(tab, "Issue selected")
    expect issued(admin) == ["1 Tires 1125.00"]
    issue_by(tab, "Issue all")
    expect issued(admin)
      == ["2 Bagels {if is_changed { "240.00" } else { "239.88" }}", "1 Tires 1125.00"]
  })
}

test "choosing another week isn't taken for someone else's change" with scenarios, test_tabs {
  after_february((admin, _) => {
    tab = admin.open_tab("/invoices")
    tab.type("Bill through", "Feb 1 – Feb 7, 2027")
    issue_by(tab, "Issue all")
    tab.type("Bill through", "Feb 22 – Feb 28, 2027")
    issue_by(tab, "Issue all")
    expect issued(admin) == ["2 Tires 950.00", "1 Tires 175.00"]
  })
}

test "if a price changes under a preview, the screen says so and shows the new figures"
    with scenarios, test_tabs {
  with_four_sponsors((admin, bagels) => {
    (cleo, _) = invited("cleo", :coordinator)
    tab = admin.open_tab("/invoices")
    button = each("Issue all", "Issue selected")
    if button == "Issue selected" { tab.click(css(".previews thead input")) }

    // If the change comes while the call is on its way, it's the server that notices.
    is_on_its_way = each(false, true)
    tab.click(button)
    if is_on_its_way {
      tab.set_network(:late_request(5s), only: "/_calls/billing/issue")
      tab.click(css("dialog button", text: "Issue"))
    }

    _ = cleo.send(Server.prices.change(bagels, feb_1, Edit.of(19.99, 20)))
    wait(6s)
    tab.set_network(:ok)
    if not is_on_its_way { tab.click(css("dialog button", text: "Issue")) }
    expect issued(admin).is_empty()
    expect tab.has_text(css(".refusal"), "Nothing was issued. Since you saw these previews")
    expect tab.is_visible("2 invoices for $1,365.00")

    issue_by(tab, button)
    expect issued(admin) == ["2 Tires 1125.00", "1 Bagels 240.00"]
      and tab.count(css(".refusal")) == 0
  })
}

test "if another coordinator issues them first, the screen says why nothing more was"
    with scenarios, test_tabs {
  after_february((admin, _) => {
    tab = admin.open_tab("/invoices")
    tab.click("Issue all")
    issue_all(invited("cleo", :coordinator).0, feb_22)
    expect becomes_true(5s, () => rows(tab, "invoices").size == 1)
    tab.click(css("dialog button", text: "Issue"))
    expect tab.has_text(css(".refusal"), "Nothing was issued.")
    expect issued(admin) == ["1 Tires 1125.00"]
  })
}

test "if a closing moves the week that the screen began on, its previews aren't issued unseen"
    with scenarios, test_tabs {
  in_february((admin, tires) => {
    price_tires(admin, tires)
    close_week(admin, feb_1)
    tab = admin.open_tab("/invoices")
    tab.click("Issue all")
    close_week(admin, feb_8)
    expect becomes_true(5s, () => tab.is_visible("1 invoice for $525.00"))
    tab.click(css("dialog button", text: "Issue"))
    expect tab.has_text(css(".refusal"), "closed a week") and issued(admin).is_empty()
  })
}

test "the list shows one sponsor's invoices, whatever they were called" with scenarios, test_tabs {
  with_four_sponsors((admin, bagels) => {
    issue_all(admin, feb_1)
    was = admin.send(Server.sponsors.one(bagels)).details
    _ = admin.send(Server.sponsors.change(bagels, Edit.of(was, Details { ..was, name: "Wraps" })))
    issue_all(admin, feb_22)
    tab = admin.open_tab("/invoices")
    tab.click(css("button", showing: "Sponsor"))
    tab.click(css("label", showing: "Wraps"))
    expect rows(tab, "invoices") == [
      "Invoice 4 | Wraps | Mar 8, 2027 | Feb 8 – Feb 28, 2027 | $179.91",
      "Invoice 1 | Bagels | Mar 8, 2027 | Feb 1 – Feb 7, 2027 | $59.97",
    ]
  })
}

test "there's a checkbox only while there's something to bill" with scenarios, test_tabs {
  with_cast(cast => {
    _ = accepted(cast.ann, "02-15", cast.tires, ["07:00"])
    close_week(cast.admin, feb_15)
    (tab, checkboxes) = (cast.admin.open_tab("/invoices"), css("input[type=checkbox]"))
    tab.resize(390, 800)
    expect tab.is_visible("There's nothing to bill through this week.")
    expect tab.count(checkboxes) == 0

    add_price(cast.admin, cast.tires, feb_15, 25)
    expect becomes_true(5s, () => tab.count(checkboxes) == 2)
    tab.reload()
    issue_by(tab, "Issue all")
    expect issued(cast.admin) == ["1 Tires 25.00"] and tab.count(checkboxes) == 0
  })
}

test "a reporter's page has no way to the invoices" with scenarios, test_tabs {
  after_february((admin, _) => {
    issue_all(admin, feb_22)
    tab = signed_in("ann").open_tab("/")
    expect tab.is_visible("The list") and not tab.is_visible("Invoices")
    tab.visit(each("/invoices", "/invoices/1"))
    expect tab.is_visible("Go to this week's list") and not tab.received_text().contains("1125")
  })
}

// ## An invoice

fn times_on(tab: BrowserTab) -> List<Text> {
  tab.texts(css(".invoice-times dd")).map(times => times.replace("\u{a0}", " "))
}

// The lines of the latest download.
fn downloaded(tab: BrowserTab) -> List<Text> {
  tab.click("Download")
  file = tab.downloads().last() else panic("nothing was downloaded")
  [copy file.name] + file.text().replace("\u{feff}", "").lines().map(line => Text(line))
}

test "an invoice has its weeks, its total and each mention that counted, but no reporter"
    with scenarios, test_tabs {
  after_february((admin, _) => {
    tab = admin.open_tab("/invoices")
    issue_by(tab, "Issue all")
    wait(1s)
    tab.click("Invoice 1")
    expect tab.texts(css(".invoice-heading dd"))
      == ["KTRF", "Tires", "Mar 1, 2027", "Feb 1 – Feb 28, 2027"]
    expect rows(tab, "charges") == tires_february
    expect tab.texts(css(".bill-totals dd")) == ["$1,125.00", "0"]
    expect tab.is_visible("41 mentions counted")
    expect tab.texts(css(".invoice-times dt")) == [1, 8, 15, 22].map(it => "Mon, Feb {it}, 2027")
    expect times_on(tab).map(times => times.split(',').list().size) == [7, 12, 8, 14]
    expect times_on(tab)[0] == "6:00 am, 6:30 am, 7:00 am, 7:30 am, 8:00 am, 8:30 am, 9:00 am"

    sent = admin.post_call(Server.invoices.one(1))
    expect not sent.contains("ann") and not sent.contains("never aired")
    tab.visit("/invoices/2")
    expect tab.is_visible("There's no such invoice.")
  })
}

test "an invoice downloads as a spreadsheet" with scenarios, test_tabs {
  after_february((admin, _) => {
    issue_all(admin, feb_15)
    lines = downloaded(admin.open_tab("/invoices/1"))
    expect lines[..11] == [
      "Invoice 1 Tires.csv",
      "Station,Sponsor,Invoice,Status,Issued,From,Through,Total,Carried forward",
      "KTRF,Tires,1,Issued,2027-03-01,2027-02-01,2027-02-21,765.00,2",
      "",
      "Week of,Promised,Own,Own price,Make-ups,Make-up price,Extra,Lapsed,Amount",
      "2027-02-01,10,7,25.00,0,,0,0,175.00",
      "2027-02-08,10,10,30.00,2,25.00,0,1,350.00",
      "2027-02-15,10,8,30.00,0,,0,0,240.00",
      "",
      "Day,Time",
      "2027-02-01,6:00 am",
    ]
    expect lines[10..].size == 7 + 12 + 8 and lines.last() == "2027-02-15,9:30 am"
  })
}

test "both downloads have one byte-order mark, CR LF, and a name's accents"
    with scenarios, test_tabs {
  at_station(() => {
    admin = signed_in("admin")
    cafe = add_sponsor(admin, "Café Olé", drive_time(10))
    add_price(admin, cafe, feb_15, 25)
    _ = accepted(joined("ann"), "02-15", cafe, ["07:00"])
    close_week(admin, feb_15)
    issue_all(admin, feb_15)

    tab = admin.open_tab("/weeks/2027-02-15/{cafe}")
    tab.click("Download")
    tab.click("Invoice 1")
    tab.click("Download")
    [statement, invoice] = tab.downloads() else panic("there should be two")
    expect statement.name == "Café Olé 2027-02-15.csv" and invoice.name == "Invoice 1 Café Olé.csv"
    expect statement.body == as_excel_needs([
      "Sponsor,Day,Time,Reporter,Log,Result,Why",
      "Café Olé,2027-02-15,7:00 am,ann,Accepted,Counts,",
    ])
    expect invoice.body == as_excel_needs([
      "Station,Sponsor,Invoice,Status,Issued,From,Through,Total,Carried forward",
      "KTRF 98.5,Café Olé,1,Issued,2027-03-01,2027-02-15,2027-02-21,25.00,9",
      "",
      "Week of,Promised,Own,Own price,Make-ups,Make-up price,Extra,Lapsed,Amount",
      "2027-02-15,10,1,25.00,0,,0,0,25.00",
      "",
      "Day,Time",
      "2027-02-15,7:00 am",
    ])
  })
}

fn as_excel_needs(lines: [Str]) -> List<u8> { concat(["\u{feff}", lines.join("\r\n"), "\r\n"]) }

test "a week's statement links to the standing invoice that covers it" with scenarios, test_tabs {
  after_february((admin, tires) => {
    for week in [feb_1, feb_15] { issue_all(admin, week) }
    tab = admin.open_tab("/")
    links = ["01", "08", "15", "22"].map(monday => {
      tab.visit("/weeks/2027-02-{monday}/{tires}")
      tab.texts(css("main a[href^='/invoices/']")).join("")
    })

    expect links == ["Invoice 1", "Invoice 2", "Invoice 2", ""]
    tab.visit("/weeks/2027-02-01/{tires}")
    tab.click("Invoice 1")
    expect tab.texts(css(".bill-totals dd")) == ["$175.00", "3"]
  })
}

test "an invoice is dated by the station's clock, and reads the same after renames and a restart"
    with scenarios, test_tabs {
  with_four_sponsors((admin, bagels) => {
    // In an hour it's Tuesday there, and still Monday in UTC.
    (utc, far_east) = (
      Settings { name: "KTRF", zone: "UTC" },
      Settings { name: "KTRF", zone: "Pacific/Kiritimati" },
    )
    _ = admin.send(Server.station.change(Edit.of(utc, far_east)))
    wait(1h)
    issue_all(admin, feb_22)
    tab = admin.open_tab("/invoices/1")
    (shown, sheet) = (tab.texts(css("main")), downloaded(tab))
    expect tab.texts(css(".invoice-heading dd"))[..3] == ["KTRF", "Bagels", "Mar 9, 2027"]

    was = admin.send(Server.sponsors.one(bagels)).details
    _ = admin.send(Server.sponsors.change(bagels, Edit.of(was, Details { ..was, name: "Wraps" })))
    _ = admin.send(Server.station.change(Edit.of(far_east, Settings { ..utc, name: "WXYZ" })))
    kill()
    start([])
    tab.reload()
    expect tab.texts(css("main")) == shown and downloaded(tab) == sheet
  })
}

// ## Voiding

test "the latest invoice is voided with a reason, and its weeks are priced and billed again"
    with scenarios, test_tabs {
  after_february((admin, tires) => {
    for week in [feb_1, feb_22] { issue_all(admin, week) }
    expect add_price(admin, tires, feb_15, 28) fails e and e.message.contains("only a later price")
    add_price(admin, tires, march_1, 35)
    expect admin.send(Server.invoices.void(1, "wrong rate")) fails e
      and e.message == "Only a sponsor's latest standing invoice can be voided."

    tab = invited("cleo", :coordinator).0.open_tab("/invoices/1")
    expect not tab.is_visible("Void…")
    tab.visit("/invoices/2")
    times = times_on(tab)
    tab.click("Void…")
    tab.type("Reason", " ")
    tab.click("Void the invoice")
    expect tab.is_visible("Say why it's void, in up to 500 characters.")
    tab.type("Reason", "wrong rate")
    tab.click("Void the invoice")
    expect not tab.is_visible("Void…")
    expect admin.send(Server.invoices.void(2, "again")) fails e
      and e.message == "This invoice has already been voided."

    tab.visit("/sponsors/{tires}")
    expect tab.texts(css(".prices li:first-child .badge")) == ["Invoiced"]
    expect not tab.is_visible("Edit the price from Feb 1, 2027")
    expect admin.send(Server.prices.change(tires, feb_1, Edit.of(25, 28))) fails e
      and e.message.contains("only a later price")
    tab.click("Edit the price from Feb 8, 2027")
    tab.type("Price per mention", "28")
    tab.click("Save the price")
    tab.visit("/weeks/2027-02-08/{tires}")
    expect not tab.screen().contains("Invoice 2")

    tab.click("Invoices")
    issue_by(tab, "Issue all")
    expect rows(tab, "invoices") == [
      "Invoice 3 | Tires | Mar 1, 2027 | Feb 8 – Feb 28, 2027 | $890.00",
      "Invoice 2 Void | Tires | Mar 1, 2027 | Feb 8 – Feb 28, 2027 | $950.00",
      "Invoice 1 | Tires | Mar 1, 2027 | Feb 1 – Feb 7, 2027 | $175.00",
    ]

    tab.visit("/weeks/2027-02-08/{tires}")
    expect tab.is_visible("Invoice 3")
    tab.visit("/invoices/2")
    expect rows(tab, "charges") == tires_february[1..] and times_on(tab) == times
    expect tab.texts(css(".bill-totals dd")) == ["$950.00", "0"]
  })
}

test "a void invoice is marked everywhere, and only the screen says who, when and why"
    with scenarios, test_tabs {
  after_february((admin, _) => {
    issue_all(admin, feb_22)
    wait(90m)
    invited("cleo", :coordinator).0.send(Server.invoices.void(1, "wrong rate"))
    tab = admin.open_tab("/invoices/1")
    expect tab.count(css("h1 .void:not(.screen-only)")) == 1
    expect tab.texts(css(".alert.screen-only"))
      == ["cleo voided this invoice on Mar 1, 2027, at 10:30 am: “wrong rate”"]
    lines = downloaded(tab)
    expect lines[0] == "Invoice 1 Tires void.csv"
    expect lines[2] == "KTRF,Tires,1,VOID,2027-03-01,2027-02-01,2027-02-28,1125.00,0"
    expect not lines.any(line => line.contains("cleo") or line.contains("wrong rate"))
  })
}

test "if voiding an invoice races issuing the next, no week is left out or billed twice" (
  delays: [Delay; 2],
) with scenarios {
  set_time_limit(2m)
  after_february((admin, _) => {
    issue_all(admin, feb_1)
    racers = [
      admin.new_call(Server.billing.issue(feb_22, Seen.of(previews(admin, feb_22)))),
      invited("cleo", :coordinator).0.new_call(Server.invoices.void(1, "wrong rate")),
    ]
    simulate(only: [], () => {
      worked = race(racers, delays)
      expect worked[0] != worked[1]
      standing = admin.send(Server.invoices.list()).filter(it => not it.is_void)
      expect standing.sum(it => it.total) + previews(admin, feb_22).sum(it => it.bill.total)
        == 1_125
    })
  })
}

test "a printed invoice is marked void, and has nothing that's meant for the station"
    with scenarios, test_tabs {
  test_tabs.browser_only()
  set_time_limit(2m)
  with_four_sponsors((admin, _) => {
    tab = admin.open_tab("/invoices")
    issue_by(tab, "Issue all")
    admin.send(Server.invoices.void(1, "wrong rate"))
    wait(1s)
    tab.click(css("a[href='/invoices/1']"))
    expect tab.is_visible(css(".toast"))
    tab.set_printing(true)
    tab.screenshot("printed_invoice")
    expect tab.is_visible(css(".void")) and tab.is_visible("$239.88")
    for hidden in [".brand", ".alert", ".toast", ".back a", "header button"] {
      expect not tab.is_visible(css(hidden))
    }
  })
}
