import test_tabs { BrowserTab, css }
import server/scenarios { TestClient }
import ./helpers {
  add_price, add_tires, at_station, close_week, feb_15, feb_22, joined, march_1, signed_in,
}

fn enter_price(tab: BrowserTab, week: Str, typed: Str) {
  tab.click("Add a price")
  tab.type("Starting in", week)
  tab.type("Price per mention", typed)
  tab.click("Save the price")
}

test "a coordinator adds, changes and removes prices, even in a closed week"
    with scenarios, test_tabs {
  at_station(() => {
    (admin, tires) = (signed_in("admin"), add_tires())
    close_week(admin, feb_15)
    tab = admin.open_tab("/sponsors/{tires}")
    expect tab.is_visible("This sponsor has no price yet.")
    enter_price(tab, "Mar 8 – Mar 14, 2027", "30")
    enter_price(tab, "Feb 15 – Feb 21, 2027", "25.5")
    expect tab.texts(css(".prices strong"))
      == ["From Feb 15, 2027: $25.50 a mention", "From Mar 8, 2027: $30.00 a mention"]
    expect tab.texts(css(".prices li:first-child .badge")) == ["This week"]

    tab.click("Edit the price from Feb 15, 2027")
    tab.type("Price per mention", "19.99")
    tab.click("Save the price")
    tab.click("Remove the price from Mar 8, 2027")
    tab.click(css("dialog button", text: "Remove"))
    expect tab.texts(css(".prices strong")) == ["From Feb 15, 2027: $19.99 a mention"]
    expect admin.send(Server.sponsors.one(tires)).promises.size == 1
  })
}

test "a price is from $0.00 to $99,999.99, in whole cents" with scenarios, test_tabs {
  at_station(() => {
    tab = signed_in("admin").open_tab("/sponsors/{add_tires()}")
    range = "Enter a price from $0.00 to $99,999.99."
    not_plain = "Enter a plain number such as 1.50, with at most 2 decimal places."
    (typed, shown) = each(
      ("-1", range),
      ("12.345", not_plain),
      ("25,50", not_plain),
      ("100,000", range),
      ("100000", range),
      ("0", "From Feb 22, 2027: $0.00 a mention"),
      ("99,999.99", "From Feb 22, 2027: $99,999.99 a mention"),
      ("99999.99", "From Feb 22, 2027: $99,999.99 a mention"),
      ("$25", "From Feb 22, 2027: $25.00 a mention"),
    )
    enter_price(tab, "Feb 22 – Feb 28, 2027", typed)
    expect tab.texts(css(".field-error, .prices strong")) == [shown]
  })
}

test "a price starts between the first week and a year ahead, and once in a week" with scenarios {
  at_station(() => {
    (admin, tires) = (signed_in("admin"), add_tires())
    for week in [feb_15, feb_22, march_1 + 52] { add_price(admin, tires, week, 30) }
    expect add_price(admin, tires, each(feb_15 - 1, Int.min_value()), 30) fails e
      and e.message == "That's before the station's first week."
    expect add_price(admin, tires, march_1 + 53, 30) fails e
      and e.message == "A price can start at most a year ahead."
    expect add_price(admin, tires, feb_22, 28) fails e
      and e.message.starts_with("A price already starts in that week")
    expect add_price(admin, "nobody", feb_22, 28) fails e and e.kind is :not_found
    expect add_price(joined("ann"), tires, march_1, 28) fails e and e.kind is :forbidden
  })
}

test "a price isn't changed or removed from a screen that's out of date" with scenarios {
  at_station(() => {
    (admin, tires) = (signed_in("admin"), add_tires())
    add_price(admin, tires, feb_15, 25)
    _ = admin.send(Server.prices.change(tires, feb_15, Edit.of(25, 26)))
    expect admin.send(Server.prices.change(tires, feb_15, Edit.of(25, 27))) fails e
      and e.code == "changed_elsewhere"
    expect admin.send(Server.prices.remove(tires, Seen.of(Price {
      week: feb_15,
      rate: 25,
    }))) fails e and e.code == "changed_elsewhere"

    expect admin.send(Server.prices.list(tires)).prices == [Price { week: feb_15, rate: 26 }]
  })
}
