// README.md's example, step by step.
import test_tabs { css, open_tab }
import server/scenarios { checkpoint, move_clock, wait }
import ./helpers { cards, mailed_code, rows, sign_in_by_form }
import ./main { play }

test "the README's example gives its figures, on any day of the week" with scenarios, test_tabs {
  set_time_limit(2m)
  play(() => {
    move_clock(24h * each(0, 4, 6))
    last_week = "Feb 22 – Feb 28, 2027"
    office = open_tab("/")
    sign_in_by_form(office, "admin", "a-password")
    office.type("Station name", "KTRF")
    office.type("Time zone", "chica")
    office.click("America/Chicago")
    office.type("First week", "Last week")
    office.click("Set up the station")

    office.click("Add a sponsor")
    office.type("Name", "Tires")
    expect office.texts(css("select option")).first() == last_week
    office.type("Starting in", last_week)
    office.click("Add the sponsor")

    office.click("Tires")
    office.click("Add a price")
    office.type("Starting in", last_week)
    office.type("Price per mention", "25.00")
    office.click("Save the price")

    since = checkpoint()
    office.click("People")
    office.type("Their name", "Ann")
    office.type("Their email", "ann@example.com")
    office.click("Invite")
    booth = open_tab("/reset#{mailed_code("ann", since)}", browser: "private")
    booth.type("Password", "anns-password")
    booth.click("Set password")
    booth.click("Sign in with it")
    sign_in_by_form(booth, "ann", "anns-password")

    booth.click("Logs")
    expect booth.texts(css("select[name=day] option")).last() == "Mon, Feb 22"
    booth.type("Day of the log", "Mon, Feb 22")
    booth.click("Start a log")
    for time in ["07:00", "07:10", "08:00", "11:00"] {
      booth.type("Time read", time)
      booth.type("Sponsor", "Tires")
      booth.click("Add")
    }

    expect booth.is_visible("Ann · 4 mentions · 2 should count")
    expect booth.texts(css(".mentions .badge"))
      == ["Should count", "Too soon", "Should count", "Outside hours"]
    booth.click("Hand in")

    wait(3s)
    office.click(css("nav a[href='/logs']"))
    expect cards(office) == ["Mon, Feb 22, Ann: 2 won't count"]
    office.click(css(".log-cards a"))
    office.click("Accept")

    office.click("Weeks")
    office.click("Earlier")
    expect rows(office, "results") == ["Tires | 10 | 0 | 2 | 2 | 8 to make up"]
    office.click("Close the week")
    office.click("Close it")

    office.click("The list")
    expect office.is_visible("18 left of 18") and office.is_visible("8 to make up")

    office.click("Invoices")
    expect office.is_visible("1 invoice for $50.00")
    office.click("Issue all")
    office.click(css("dialog button", text: "Issue"))
    wait(1s)
    office.click("Invoice 1")
    expect rows(office, "charges") == ["Feb 22, 2027 | 10 | 2 at $25.00 | 0 | 0 | 0 | $50.00"]
    expect office.texts(css(".bill-totals dd")) == ["$50.00", "8"]
  })
}
