import test_tabs { css }
import server/scenarios { TestClient, becomes_true, wait }
import ../share/sample_terms { drive_time }
import ./helpers {
  add_sponsor, add_tires, at_station, close_week, drafted, joined, march_1, set_up_station,
  signed_in,
}
import ./main { play }
import ./on_air

test "a coordinator sets up the station, and reporters wait for that" with scenarios, test_tabs {
  play(() => {
    (booth, office) = (joined("ann").open_tab("/"), signed_in("admin").open_tab("/"))
    expect booth.is_visible("A coordinator has to set up the station first.")
    office.type("Station name", "KTRF 98.5")
    office.type("Time zone", "chica")
    office.click("America/Chicago")
    office.click("Set up the station")
    expect becomes_true(5s, () => booth.has_text(css(".brand"), "KTRF 98.5"))

    office.click("Station")
    office.type("Station name", "KTRF Drive")
    office.type("Time zone", "new york")
    office.click("America/New York")
    office.click("Save")
    expect office.has_text(css(".brand"), "KTRF Drive")
    expect signed_in("admin").send(Server.station.settings())?.zone == "America/New_York"
  })
}

test "the week goes by the station's clock, and setting up happens once" with scenarios {
  play(() => {
    admin = signed_in("admin")
    expect set_up_station(admin, "Mars/Olympus") fails e and e.message.contains("time zone")

    // It's still Sunday night in Honolulu.
    set_up_station(admin, "Pacific/Honolulu")
    today = admin.send(Server.station.today())
    expect "{today.date}" == "2027-02-28"
    expect today.this_week == march_1 - 1 and today.first_week == march_1 - 3
    expect set_up_station(admin) fails e and e.message == "The station has already been set up."
  })
}

test "the time zone can be corrected, but not under a log that's still open" with scenarios {
  at_station(() => {
    admin = signed_in("admin")
    (utc, chicago) = (
      Settings { name: "KTRF 98.5", zone: "UTC" },
      Settings { name: "KTRF", zone: "America/Chicago" },
    )
    _ = admin.send(Server.station.change(Edit.of(utc, chicago)))
    _ = drafted(joined("ann"), "02-15", add_tires(), ["07:00"])
    moving_back = Server.station.change(Edit.of(chicago, utc))
    expect admin.send(moving_back) fails e and e.message.contains("open weeks have no logs")
    close_week(admin, march_1 - 2)
    expect admin.send(moving_back) == utc
  })
}

test "the empty draft that an Undo leaves holds up the time zone, until it's deleted"
    with scenarios, test_tabs {
  at_station(() => {
    admin = signed_in("admin")
    _ = add_sponsor(admin, "Tires", drive_time(10), week: march_1)
    (booth, office) = (joined("ann").open_tab("/"), admin.open_tab("/station"))
    booth.click("I just read Tires")
    booth.click("Undo")
    office.type("Time zone", "chica")
    office.click("America/Chicago")
    office.click("Save")
    expect office.is_visible("The time zone can only change while the open weeks have no logs.")

    booth.visit("/logs")
    booth.click("Mon, Mar 1")
    booth.click("Delete this log")
    booth.click("Delete")
    office.click("Save")
    expect admin.send(Server.station.settings())?.zone == "America/Chicago"
  })
}

test "the time zone can't go back to a Sunday that's closed, or from before the first week"
    with scenarios {
  play(() => {
    (ann, admin) = (joined("ann"), signed_in("admin"))
    utc = Settings { name: "KTRF", zone: "UTC" }
    weeks_ago = each(0, 1)
    admin.send(Server.station.set_up(utc, weeks_ago))
    tires = add_sponsor(admin, "Tires", drive_time(5), week: march_1)
    if weeks_ago == 1 { close_week(admin, march_1 - 1) }

    // Monday begins in Honolulu an hour from now.
    honolulu = Settings { ..utc, zone: "Pacific/Honolulu" }
    moving = Server.station.change(Edit.of(utc, honolulu))
    expect admin.send(moving) fails e and e.message.starts_with("It's still last week there")
    wait(1h)
    expect admin.send(moving) == honolulu
    expect ann.send(Server.on_air.read_now(tires)).entry.reading.time.hour == 0
  })
}
