import test_tabs { BrowserTab, css }
import server/scenarios { Call, move_clock, TestClient, wait }
import ../share/calendar { Weekday }
import ../share/sample_terms { drive_time }
import ./helpers {
  add_price, add_sponsor, add_tires, at_station, joined, march_1, set_up_station, signed_in,
}
import ./main { play }
import ./on_air
import ./prices

test "a promise that can't be kept, or that starts out of range, is refused" with scenarios {
  at_station(() => {
    admin = signed_in("admin")
    _ = add_sponsor(admin, "Full House", drive_time(80))
    expect add_sponsor(admin, "Tires", drive_time(81)) fails e
      and e.message == "Those hours only have room for 80 a week, 30 min apart."
    expect add_sponsor(
      admin,
      "Tires",
      drive_time(5),
      week: each(march_1 - 3, Int.min_value()),
    ) fails e and e.message == "That's before the station's first week."
    expect add_sponsor(admin, "Tires", drive_time(5), week: march_1 + 53) fails e
      and e.message == "A promise can start at most a year ahead."
  })
}

test "two sponsors can't share a name, however it's written" with scenarios {
  at_station(() => {
    admin = signed_in("admin")
    (_, bagels) =
      (add_sponsor(admin, "Tires", drive_time(5)), add_sponsor(admin, "Bagels", drive_time(5)))
    expect add_sponsor(admin, "TIRES ", drive_time(5)) fails e and e.message.contains("already")
    was = admin.send(Server.sponsors.one(bagels)).details
    renaming = Server.sponsors.change(bagels, Edit.of(was, Details { ..was, name: "tires" }))
    expect admin.send(renaming) fails e and e.message.contains("already")
  })
}

test "a second space doesn't make a sponsor's name a new one" with scenarios {
  at_station(() => {
    admin = signed_in("admin")
    _ = add_sponsor(admin, "Tire Barn", drive_time(5))
    expect add_sponsor(admin, "Tire  Barn", drive_time(5)) fails e and e.message.contains("already")
  })
}

table Unseen       | text: Str {
  space            | " "
  tab              | "\t"
  no_break_space   | "\u{a0}"
  zero_width_space | "\u{200b}"
  soft_hyphen      | "\u{ad}"
  direction_mark   | "\u{200e}"
}

test "a name is taken whatever unseen characters are around its words" (unseen: [List<Unseen>; 3]) {
  var db = State {}
  db.sponsors.insert("barn", Sponsor { name: "Tire Barn", script: "" })
  [start, middle, end] = unseen.map(it => it.map(char => char.text).join("")) else never
  expect check_name_is_free(db, "new", "{start}tire {middle}BARN{end}") fails _
  check_name_is_free(db, "new", "{start}Tire {middle}Yarn{end}")
  check_name_is_free(db, "barn", "{start}Tire {middle}Barn{end}")
}

test "a sponsor has one promise for a week, and always keeps one" with scenarios {
  at_station(() => {
    admin = signed_in("admin")
    tires = add_sponsor(admin, "Tires", drive_time(5), week: march_1)
    expect admin.send(Server.sponsors.add_promise(tires, Promise {
      week: march_1,
      terms: drive_time(6),
    })) fails e and e.message.contains("already starts in that week")

    first = Seen.of(Promise { week: march_1, terms: drive_time(5) })
    expect admin.send(Server.sponsors.remove_promise(tires, first)) fails e
      and e.message.contains("only promise")
    admin.send(Server.sponsors.add_promise(tires, Promise {
      week: march_1 + 1,
      terms: drive_time(6),
    }))

    admin.send(Server.sponsors.remove_promise(tires, first))
    expect admin.send(Server.sponsors.one(tires)).promises.map(it => it.week) == [march_1 + 1]
  })
}

test "a promise isn't changed or removed from a screen that's out of date" with scenarios {
  at_station(() => {
    admin = signed_in("admin")
    tires = add_sponsor(admin, "Tires", drive_time(5), week: march_1)
    admin.send(Server.sponsors.add_promise(tires, Promise {
      week: march_1 + 1,
      terms: drive_time(0),
    }))

    _ = admin.send(
      Server.sponsors.change_promise(tires, march_1, Edit.of(drive_time(5), drive_time(8)))
    )

    stale_edit =
      Server.sponsors.change_promise(tires, march_1, Edit.of(drive_time(5), drive_time(6)))
    expect admin.send(stale_edit) fails e and e.code == "changed_elsewhere"
    stale = Seen.of(Promise { week: march_1, terms: drive_time(5) })
    expect admin.send(Server.sponsors.remove_promise(tires, stale)) fails e
      and e.code == "changed_elsewhere"
  })
}

test "a reporter can't add a sponsor" with scenarios {
  at_station(() => {
    expect add_sponsor(joined("ann"), "Tires", drive_time(5)) fails e and e.kind is :forbidden
  })
}

// ## Through the page

test "a coordinator adds a sponsor, and is told what's wrong on the way" with scenarios, test_tabs {
  at_station(() => {
    tab = signed_in("admin").open_tab("/sponsors")
    expect tab.is_visible("There are no sponsors yet.")
    tab.click("Add a sponsor")
    tab.type("Name", "Tires")
    tab.click("Fri")
    tab.click("Add more hours")
    tab.type("End 2", "14:00")
    tab.click("Add the sponsor")
    expect tab.has_text(css("form"), "Hours have to end after they begin.")

    tab.type("End 2", "16:00")
    tab.type("Mentions a week", "41")
    expect tab.is_visible("These hours have room for 40 a week.")
    tab.click("Add the sponsor")
    expect tab.is_visible("Those hours only have room for 40 a week, 30 min apart.")

    tab.type("Mentions a week", "12")
    tab.click("Add the sponsor")
    expect tab.texts(css("tbody td"))
      == ["Tires", "Running", "Mon–Thu", "6–10 am, 3–4 pm", "30 min", "12"]
  })
}

test "a coordinator plans a change, edits it and takes it back" with scenarios, test_tabs {
  at_station(() => {
    admin = signed_in("admin")
    tab = admin.open_tab("/sponsors/{add_sponsor(admin, "Tires", drive_time(5))}")
    tab.click("Plan a change")
    tab.type("Mentions a week", "0")
    tab.click("Save the promise")
    expect tab.texts(css("li strong")) == ["From Feb 15: 5 a week", "From Mar 8: 0 a week"]
    expect tab.has_text(css("li", showing: "From Feb 15"), "This week")

    tab.click("Edit the promise from Mar 8")
    tab.type("Minimum gap", "90")
    tab.click("Save the promise")
    expect tab.is_visible("Mon–Fri · 6–10 am, 3–7 pm · 1 h 30 min apart")

    tab.click("Remove the promise from Mar 8")
    tab.click("Remove")
    expect tab.texts(css("li strong")) == ["From Feb 15: 5 a week"]

    tab.type("Name", "Tire Barn")
    tab.click("Save")
    expect tab.texts(css("h1")) == ["Tire Barn"]
  })
}

// Opens Tires' screen, where they have a promise and a price that start on Mar 8. The scene is also
// given a call by which someone else changes one of those, and how its buttons name it.
fn with_a_row_to_change(scene: fn(BrowserTab, Call, Str)) {
  at_station(() => {
    (admin, tires, week) = (signed_in("admin"), add_tires(), march_1 + 1)
    admin.send(Server.sponsors.add_promise(tires, Promise { week, terms: drive_time(6) }))
    add_price(admin, tires, week, 25)
    tab = admin.open_tab("/sponsors/{tires}")
    if each(true, false) {
      raising = Server.sponsors.change_promise(tires, week, Edit.of(drive_time(6), drive_time(7)))
      scene(tab, admin.new_call(raising), "the promise from Mar 8")
    } else {
      raising = Server.prices.change(tires, week, Edit.of(25, 26))
      scene(tab, admin.new_call(raising), "the price from Mar 8, 2027")
    }
  })
}

test "a promise or a price that changes under the question isn't removed until it's asked again"
    with scenarios, test_tabs {
  with_a_row_to_change((tab, their_change, row) => {
    tab.click("Remove {row}")
    expect tab.is_visible("Remove {row}?")
    tab.click("Cancel")
    tab.click("Remove {row}")
    expect their_change.send().status() == 200
    wait(3s)
    tab.click(css("dialog button", text: "Remove"))
    expect tab.has_text(css("#notices"), "has changed") and tab.count(css("li strong")) == 3

    tab.click("Remove {row}")
    tab.click(css("dialog button", text: "Remove"))
    expect tab.count(css("li strong")) == 2 and not tab.is_visible("Edit {row}")
  })
}

test "a promise or a price that changes while it's being edited stops a save, which can be canceled"
    with scenarios, test_tabs {
  with_a_row_to_change((tab, their_change, row) => {
    tab.click("Edit {row}")
    expect tab.texts(css("dialog h2")) == ["T{row[1..]}"]
    tab.type(if row.contains("price") { "Price per mention" } else { "Mentions a week" }, "9")
    expect their_change.send().status() == 200
    wait(3s)
    theirs = tab.texts(css("li strong"))
    tab.click(css("dialog .primary"))
    expect tab.is_visible(css("dialog h2")) and tab.texts(css("li strong")) == theirs
    if each(true, false) { tab.click("Cancel") } else { tab.press("escape") }
    expect tab.count(css("dialog")) == 0 and tab.texts(css("li strong")) == theirs
  })
}

test "the list has the promise that stands this week" with scenarios, test_tabs {
  at_station(() => {
    admin = signed_in("admin")
    tires = add_sponsor(admin, "Tires", drive_time(5))
    admin.send(Server.sponsors.add_promise(tires, Promise { week: march_1, terms: drive_time(0) }))
    admin.send(Server.sponsors.add_promise(tires, Promise {
      week: march_1 + 1,
      terms: drive_time(9),
    }))

    _ = add_sponsor(admin, "bagels", drive_time(3), week: march_1 + 2)
    tab = admin.open_tab("/sponsors")
    expect tab.texts(css("tbody .status")) == ["Starts Mar 15", "Paused"]
    expect tab.texts(css("tbody td:last-child")) == ["3", "0"]
  })
}

// ## A new sponsor's first week

const carry_warning = "What isn't read is carried into next week."

fn warnings(tab: BrowserTab) -> List<Text> { tab.texts(css("form .warning")) }

test "a sponsor who is added on Friday afternoon begins next week, unless this one is chosen"
    with scenarios, test_tabs {
  at_station(() => {
    (ann, chooses_this_week) = (joined("ann"), each(false, true))
    wait(4 * 24h + 5h)
    tab = signed_in("admin").open_tab("/sponsors/new")
    expect tab.value("Starting in") == "{march_1 + 1}" and warnings(tab).is_empty()
    tab.type("Name", "Bagels")
    if chooses_this_week {
      tab.type("Starting in", "Mar 1 – Mar 7, 2027 (this week)")
      expect warnings(tab) == ["There's no room left this week. {carry_warning}"]
    }

    tab.click("Add the sponsor")
    tab.close()
    expect ann.send(Server.on_air.list())?.items.size == if chooses_this_week { 1 } else { 0 }
    wait(2 * 24h + 19h)
    figures = ann.open_tab("/").texts(css(".figures :is(strong, .badge)")).join(", ")
    expect figures
      == if chooses_this_week { "20 left of 20, 10 to make up" } else { "10 left of 10" }
  })
}

test "a new sponsor can be given a week that has ended, with no warning, and is owed it in full"
    with scenarios, test_tabs {
  at_station(() => {
    tab = signed_in("admin").open_tab("/sponsors/new")
    tab.type("Name", "Bagels")
    tab.type("Starting in", "Feb 22 – Feb 28, 2027")
    expect warnings(tab).is_empty()
    tab.click("Add the sponsor")
    tab.click("The list")
    expect tab.texts(css(".figures :is(strong, .badge)")) == ["20 left of 20", "10 to make up"]
  })
}

test "the form says how much room is left this week, if that's less than the number"
    with scenarios, test_tabs {
  at_station(() => {
    wait(4 * 24h)
    tab = signed_in("admin").open_tab("/sponsors/new")
    tab.type("Starting in", "Mar 1 – Mar 7, 2027 (this week)")
    expect warnings(tab) == ["There's only room for 2 more this week. {carry_warning}"]
    tab.type("Mentions a week", "2")
    expect warnings(tab).is_empty()

    // It follows the clock while it's open.
    wait(30m + 5s)
    expect warnings(tab) == ["There's only room for 1 more this week. {carry_warning}"]
  })
}

test "the form begins on this week all through the station's own Monday" with scenarios, test_tabs {
  play(() => {
    (zone, pause) = each(("UTC", 0s), ("America/Chicago", 20h + 30m))
    set_up_station(signed_in("admin"), zone)
    wait(pause)
    tab = signed_in("admin").open_tab("/sponsors/new")
    expect tab.value("Starting in") == "{march_1}" and warnings(tab).is_empty()
  })
}

table Place | zone: Str          | hours_ahead: Int {
  london    | "Europe/London"    | 0
  honolulu  | "Pacific/Honolulu" | -10
  tokyo     | "Asia/Tokyo"       | 9
}

// These are around midnight, and around the form's hours of 6 to 10.
type Hour = Int where it is 0 | 5..=10 | 23
type MinutePast = Int where 0 <= it < 60

test "whenever a sponsor is added, they're owed no more than there's time for, or the form says so" (
  place: Place,
  weekday: Weekday,
  hour: Hour,
  minute: MinutePast,
) with scenarios, test_tabs {
  play(() => {
    admin = signed_in("admin")
    set_up_station(admin, place.zone)
    move_clock(1h * ((7 + Int(weekday)) * 24 + hour - 9 - place.hours_ahead) + 1m * minute)
    tab = admin.open_tab("/sponsors/new")
    expect tab.value("Starting in") == "{march_1 + if weekday is :monday { 1 } else { 2 }}"
    if weekday is not :monday { expect warnings(tab).is_empty() }

    // A whole weekday has room for eight, and the rest of one for each half hour that's begun.
    minutes_left = (10 * 60 - (hour * 60 + minute)).clamp(0, 4 * 60)
    days_after = 4 - Int(weekday)
    room = if days_after < 0 { 0 } else { minutes_left.ceil_div(30) + 8 * days_after }
    tab.type("Starting in", "Mar 8 – Mar 14, 2027 (this week)")
    tab.type("Mentions a week", "{room}")
    expect warnings(tab).is_empty()
    tab.type("Mentions a week", "{room + 1}")
    left = if room == 0 { "no room left" } else { "only room for {room} more" }
    expect warnings(tab) == ["There's {left} this week. {carry_warning}"]
  })
}
