// The links that go around every screen.
import test_tabs { css }
import server/scenarios
import ./helpers { at_station, invited, joined, set_up_station, signed_in }
import ./main { play }
import ./roles { Role }

test "a reporter gets from Logs to the list on a phone" with scenarios, test_tabs {
  at_station(() => {
    tab = joined("ann").open_tab("/logs")
    tab.resize(390, 800)
    tab.click("The list")
    expect tab.address() == "/" and tab.texts(css("h1")) == ["This week's list"]
    expect tab.texts(css("nav [aria-current]")) == ["The list"]
    expect not tab.is_visible(css("#notices"))
  })
}

// The links are read from the page, so one that's added later fails here until it has a row.
table heading_under(link: Str, role: Role, is_set_up: Bool) -> Str? {
  "The list" | _         | true  => "This week's list"
  "The list" | :reporter | false => "A coordinator has to set up the station first."
  "The list" | _         | false => "Set up your station"
  "Logs"     | :reporter | _     => "Your logs"
  "Logs"     | _         | _     => "Logs"
  "Weeks"    | _         | _     => "Mar 1 – Mar 7, 2027 In progress"
  "Sponsors" | _         | _     => "Sponsors"
  "Invoices" | _         | _     => "Invoices"
  "People"   | _         | _     => "People"
  "Station"  | _         | true  => "Station"
  "Station"  | _         | false => "Set up your station"
  _          | _         | _     => none
}

test "every link in the navigation opens its screen from every other, for every role"
    with scenarios, test_tabs {
  play(() => {
    (role, is_set_up) = (Role.all[each(0..Role.all.size)], each(true, false))
    if is_set_up { set_up_station(signed_in("admin")) }
    tab = invited("cleo", role).0.open_tab("/account")
    links = tab.texts(css("nav[aria-label=Screens] a"))
    expect not links.is_empty()
    for from in links {
      for link in links.flat_map(to => [from, to]) {
        tab.click(css("nav[aria-label=Screens] a", text: link))
        expect tab.texts(css("h1, main > .empty")).first() == heading_under(link, role, is_set_up)
        expect tab.texts(css("nav [aria-current]")) == [link]
          and not tab.is_visible(css("#notices"))
      }
    }
  })
}
