import test_tabs { BrowserTab, css }
import server/scenarios { TestClient, kill, start, wait }
import ../share/sample_terms { drive_time }
import ./helpers {
  accepted, add_sponsor, at_station, close_week, day, drafted, feb_15, handed_in, joined,
  log_first_week, on_earlier_data, rows, seen, signed_in,
}
import ./review

test "a coordinator reads a week's results, and closes it" with scenarios, test_tabs {
  at_station(() => {
    (ann, tires) = log_first_week()
    _ = drafted(ann, "02-17", tires, ["07:00"])
    tab = signed_in("admin").open_tab("/")
    tab.click("Close Feb 15 – Feb 21, 2027")
    expect tab.texts(css(".stats dd")) == ["6", "0", "4", "1 more than owed", "3"]
    expect rows(tab, "results")[0] == "Bagels | 1 | 0 | 2 | 0 | Met"
    expect rows(tab, "results")[1] == "Tires | 5 | 0 | 2 | 2 | 3 to make up"
    expect not tab.is_visible("Earlier")

    // The week has ended, so its forecast leaves out the draft too.
    tab.click("Forecast")
    expect rows(tab, "results")[1] == "Tires | 5 | 0 | 2 | 2 | 3 to make up"
    expect tab.is_visible("Closing carries 3 mentions into the next week.")
    expect tab.is_visible("1 log will be left out. These mentions will never count or be billed.")

    tab.click("Close the week")
    tab.click("Close it")
    expect tab.is_visible("Closed by Admin. These results are final.")
    expect rows(tab, "results")[1] == "Tires | 5 | 0 | 2 | 2 | 3 to make up"
    expect not tab.is_visible("Close the week") and not tab.is_visible("Forecast")
    expect tab.count(css(".forecast")) == 0
  })
}

test "the next week shows what was made up and what lapsed" with scenarios, test_tabs {
  at_station(() => {
    ((ann, tires), admin) = (log_first_week(), signed_in("admin"))
    close_week(admin, feb_15)
    waiting = handed_in(ann, "02-22", tires, ["06:00", "07:00", "08:00", "09:00", "15:00", "16:00"])
    tab = admin.open_tab("/weeks?of=2027-02-24")
    expect tab.has_text(css(".alert"), "Accept or return the 1 log")
      and not tab.is_visible("Close the week")
    expect rows(tab, "results")[1] == "Tires | 5 | 3 | 0 | 0 | 3 lapsed 5 to make up"
    tab.click("Forecast")
    expect rows(tab, "results")[1] == "Tires | 5 | 3 | 6 | 0 | 2 lapsed"
    tab.click("Accepted logs")

    admin.send(Server.review.accept(seen(admin, waiting)))
    tab.reload()
    expect tab.texts(css(".stats dd")) == ["6", "3", "1 made up", "6", "1", "2 make-ups lapsed"]
    expect rows(tab, "results")[0] == "Bagels | 1 | 0 | 0 | 0 | 1 to make up"
    expect rows(tab, "results")[1] == "Tires | 5 | 3 | 6 | 0 | 2 lapsed"
    expect lamps(tab, row: 2) == "OOOOOMmm"
    expect tab.is_visible("Closing carries 1 mention into the next week. 2 make-ups will lapse.")

    tab.click("Later")
    expect tab.texts(css(".stats dd"))
      == ["6", "1", "Until last week is closed, this may change", "0", "7"]
    expect rows(tab, "results")[0] == "Bagels | 1 | 1 | 0 | 0 | 2 left"
      and not tab.is_visible("Later")
  })
}

test "a week can lapse its make-ups and fall short itself" with scenarios, test_tabs {
  at_station(() => {
    (ann, tires) = log_first_week()
    _ = accepted(ann, "02-22", tires, ["07:00"])
    tab = signed_in("admin").open_tab("/weeks?of=2027-02-22")
    expect rows(tab, "results")[1] == "Tires | 5 | 3 | 1 | 0 | 3 lapsed 4 to make up"
    expect lamps(tab, row: 2) == "Ooooommm"
  })
}

test "a week with no sponsors says so, and one out of range isn't there" with scenarios, test_tabs {
  at_station(() => {
    admin = signed_in("admin")
    expect admin.open_tab("/weeks").is_visible("No sponsor was owed a mention in this week.")
    expect admin.send(Server.weeks.report(day(each("02-14", "03-08")), :accepted)) fails e
      and e.kind is :not_found
  })
}

// A row of lamps, with o for the week's own and m for a make-up. Those that are lit are capitals.
fn lamps(tab: BrowserTab, row: Int = 1) -> Text {
  lamp = ".results tbody tr:nth-child({row}) .lamps i"
  letters = List.filled_by(tab.count(css(lamp)), i => {
    classes = tab.attribute(css("{lamp}:nth-child({i + 1})"), "class") else ""
    letter = if classes.contains("make-up") { "m" } else { "o" }
    if classes.contains("lit") { letter.upper_ascii() } else { letter }
  })

  letters.join("")
}

// Ann's accepted logs count that many of a sponsor's mentions in the week of that Monday.
fn count_in_week(monday: Str, sponsor_id: Str, count: Int) {
  for i in 0..count.ceil_div(8) {
    on = "{day(monday).plus_days(i) else never}"
    times = List.filled_by(min(8, count - i * 8), at => "{calendar.clock_at(6 * 60 + at * 30)}")
    _ = accepted(signed_in("ann"), on[5..], sponsor_id, times.map(time => time[..]))
  }
}

// What the week owes its one sponsor, and how many are made up, lapsed and short.
fn figures(monday: Date) -> [Int; 4] {
  tally = copy signed_in("admin").send(Server.weeks.report(monday, :accepted)).results[0].tally
  [tally.owed(), tally.made_up(), tally.lapsed(), tally.shortfall()]
}

test "a station that falls short once, and then keeps its promise, has it on one list"
    with scenarios, test_tabs {
  at_station(() => {
    (ann, admin) = (joined("ann"), signed_in("admin"))
    tires = add_sponsor(admin, "Tires", drive_time(10))
    wait(2 * 24h + 3h)
    mondays: [Str] = ["02-15", "02-22", "03-01"]
    for i, count in [7, 10, 10] { count_in_week(mondays[i], tires, count) }
    expected = [[10, 0, 0, 3], [13, 0, 3, 0], [10, 0, 0, 0]]
    expect mondays.map(it => figures(day(it))) == expected
    booth = ann.open_tab("/")
    expect booth.is_visible("0 left of 10")
    booth.close()  // The simulated browser gives up on a tab that's open through a week's wait.

    wait(7 * 24h)
    for week in feb_15..feb_15 + 3 { close_week(signed_in("admin"), week) }
    expect mondays.map(it => figures(day(it))) == expected
    tab = signed_in("admin").open_tab("/weeks?of=2027-02-22")
    expect tab.texts(css(".stats dd")) == ["10", "3", "0 made up", "10", "0", "3 make-ups lapsed"]
    expect rows(tab, "results")[0] == "Tires | 10 | 3 | 10 | 0 | 3 lapsed"
    expect lamps(tab) == "OOOOOOOOOOmmm"
  })
}

test "a week that an earlier release closed shows what it showed then" with scenarios, test_tabs {
  on_earlier_data(() => {
    tab = signed_in("admin").open_tab("/weeks?of=2026-12-21")
    expect tab.texts(css(".stats dd")) == ["10", "3", "3 made up", "10", "3"]
    expect rows(tab, "results")[0] == "Tires | 10 | 3 | 10 | 0 | 3 to make up"
    expect lamps(tab) == "MMMOOOOOOOooo"
    tab.click("Tires")
    expect tab.texts(css(".stats dd")) == ["10", "3", "3 made up", "10", "3"]
    tab.visit("/weeks?of=2026-12-28")
    expect tab.texts(css(".stats dd"))[1] == "3"
  })
}

test "an earlier release's shortfall is handed on once, and its open week goes by the present rule"
    with scenarios, test_tabs {
  on_earlier_data(() => {
    mondays = [14, 21, 28].map(it => Date.parse("2026-12-{it}") else never)
    expected = [[10, 0, 0, 3], [13, 3, 0, 3], [13, 0, 3, 0]]
    expect mondays.map(figures) == expected
    close_week(signed_in("admin"), week_of(mondays[2]))
    if each(false, true) {
      kill()
      start([])
    }

    expect mondays.map(figures) == expected
    tab = signed_in("admin").open_tab("/")
    expect tab.is_visible("10 left of 10")
    tab.visit("/weeks?of=2026-12-21")
    expect lamps(tab) == "MMMOOOOOOOooo"
    tab.click("Later")
    expect lamps(tab) == "OOOOOOOOOOmmm"
  })
}
