// The links that go around every screen.
import test_tabs { css }
import server/scenarios
import ./account { joined }
import ./station { at_station }

test "a reporter gets from Logs to the list on a phone" with scenarios, test_tabs {
  at_station(() => {
    tab = joined("ann").open_tab("/logs")
    tab.resize(390, 800)
    tab.click("The list")
    expect tab.address() == "/" and tab.texts(css("h1")) == ["This week's list"]
    expect tab.texts(css("nav [aria-current]")) == ["The list"]
    expect not tab.is_visible(css("#notices"))
  })
}
