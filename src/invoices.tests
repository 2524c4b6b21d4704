import calls { Edit }
import test_tabs { BrowserTab, css }
import server/scenarios { becomes_true, wait }
import ./billing { after_february, feb_1, issue_all, issued, rows, with_four_sponsors }
import ./closing { feb_22 }
import ./people { invited }
import ./sponsors { Details }
import ./prices

// The page ignores a click on a button that a change has only just moved.
fn issue_by(tab: BrowserTab, button: Str) {
  wait(1s)
  tab.click(button)
  tab.click(css("dialog button", text: "Issue"))
}

test "issuing all numbers them by name, and lists them newest first" with scenarios, test_tabs {
  with_four_sponsors((admin, _) => {
    tab = admin.open_tab("/invoices")
    expect tab.is_visible("No invoice has been issued yet.")
    issue_by(tab, "Issue all")
    expect rows(tab, "invoices") == [
      "Invoice 2 | Tires | Mar 8, 2027 | Feb 1 – Feb 28, 2027 | $1,125.00",
      "Invoice 1 | Bagels | Mar 8, 2027 | Feb 1 – Feb 28, 2027 | $239.88",
    ]
    expect tab.is_visible("There's nothing to bill through this week.")
  })
}

test "a coordinator issues just those that they select, and then the rest"
    with scenarios, test_tabs {
  with_four_sponsors((admin, bagels) => {
    tab = admin.open_tab("/invoices")
    expect tab.is_disabled("Issue selected")
    tab.click(css(".previews tbody tr:nth-child(2) input"))

    // A change to one that isn't selected holds nothing up.
    is_changed = each(false, true)
    if is_changed {
      _ = admin.send(Server.prices.change(bagels, feb_1, Edit.of(19.99, 20)))
      expect becomes_true(5s, () => tab.is_visible("2 invoices for $1,365.00"))
    }

    issue_by(tab, "Issue selected")
    expect issued(admin) == ["1 Tires 1125.00"]
    issue_by(tab, "Issue all")
    expect issued(admin)
      == ["2 Bagels {if is_changed { "240.00" } else { "239.88" }}", "1 Tires 1125.00"]
  })
}

test "choosing another week isn't taken for someone else's change" with scenarios, test_tabs {
  after_february((admin, _) => {
    tab = admin.open_tab("/invoices")
    tab.type("Bill through", "Feb 1 – Feb 7, 2027")
    issue_by(tab, "Issue all")
    tab.type("Bill through", "Feb 22 – Feb 28, 2027")
    issue_by(tab, "Issue all")
    expect issued(admin) == ["2 Tires 950.00", "1 Tires 175.00"]
  })
}

test "if a price changes under a preview, the screen says so and shows the new figures"
    with scenarios, test_tabs {
  with_four_sponsors((admin, bagels) => {
    (cleo, _) = invited("cleo", :coordinator)
    tab = admin.open_tab("/invoices")
    button = each("Issue all", "Issue selected")
    if button == "Issue selected" { tab.click(css(".previews thead input")) }

    // If the change comes while the call is on its way, it's the server that notices.
    is_on_its_way = each(false, true)
    tab.click(button)
    if is_on_its_way {
      tab.set_network(:late_request(5s), only: "/_calls/billing/issue")
      tab.click(css("dialog button", text: "Issue"))
    }

    _ = cleo.send(Server.prices.change(bagels, feb_1, Edit.of(19.99, 20)))
    wait(6s)
    tab.set_network(:ok)
    if not is_on_its_way { tab.click(css("dialog button", text: "Issue")) }
    expect issued(admin).is_empty()
    expect tab.has_text(css(".refusal"), "Nothing was issued. Since you saw these previews")
    expect tab.is_visible("2 invoices for $1,365.00")

    issue_by(tab, button)
    expect issued(admin) == ["2 Tires 1125.00", "1 Bagels 240.00"]
      and tab.count(css(".refusal")) == 0
  })
}

test "if another coordinator issues them first, the screen says why nothing more was"
    with scenarios, test_tabs {
  after_february((admin, _) => {
    tab = admin.open_tab("/invoices")
    tab.click("Issue all")
    issue_all(invited("cleo", :coordinator).0, feb_22)
    expect becomes_true(5s, () => rows(tab, "invoices").size == 1)
    tab.click(css("dialog button", text: "Issue"))
    expect tab.has_text(css(".refusal"), "Nothing was issued.")
    expect issued(admin) == ["1 Tires 1125.00"]
  })
}

test "the list shows one sponsor's invoices, whatever they were called" with scenarios, test_tabs {
  with_four_sponsors((admin, bagels) => {
    issue_all(admin, feb_1)
    was = admin.send(Server.sponsors.one(bagels)).details
    _ = admin.send(Server.sponsors.change(bagels, Edit.of(was, Details { ..was, name: "Wraps" })))
    issue_all(admin, feb_22)
    tab = admin.open_tab("/invoices")
    tab.click(css("button", showing: "Sponsor"))
    tab.click(css("label", showing: "Wraps"))
    expect rows(tab, "invoices") == [
      "Invoice 4 | Wraps | Mar 8, 2027 | Feb 8 – Feb 28, 2027 | $179.91",
      "Invoice 1 | Bagels | Mar 8, 2027 | Feb 1 – Feb 7, 2027 | $59.97",
    ]
  })
}
