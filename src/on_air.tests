import tasks
import test_server { NetworkMode }
import test_tabs { BrowserTab, css }
import server/scenarios { becomes_true, TestClient, wait }
import ../share/calendar { minute_of }
import ../share/sample_terms { around_the_clock, drive_time, span }
import ../share/wording
import ./helpers {
  accepted, add_sponsor, add_tires, at_station, close_week, day, Delay, detail, drafted, feb_15,
  feb_22, hand_in, handed_in, joined, march_1, race, reading, returned, seen, set_up_station,
  signed_in,
}
import ./logs
import ./main { play }
import ./sponsors { Promise }
import ./log_lists

fn first_item(viewer: TestClient) -> Item {
  (viewer.send(Server.on_air.list()) else never).items[0]
}

fn add_this_week(name: Str, terms: Terms) -> Text {
  add_sponsor(signed_in("admin"), name, terms, week: march_1)
}

test "last week's shortfall is on the list, and is settled when that week is closed"
    with scenarios, test_tabs {
  at_station(() => {
    (ann, admin) = (joined("ann"), signed_in("admin"))
    tires = add_sponsor(admin, "Tires", drive_time(5), week: feb_22)
    _ = accepted(ann, "02-22", tires, ["07:00", "07:10", "08:00"])
    waiting = handed_in(ann, "02-23", tires, ["07:00"])
    _ = handed_in(joined("bo"), "03-01", tires, ["07:00"])
    tab = ann.open_tab("/")
    expect tab.texts(css(".figures > *")) == ["6 left of 7", "2 to make up", "Aim for 1 more today"]
    expect tab.is_visible("Mar 1 – Mar 7, 2027 · 6 left to read, including 2 make-ups")
    expect [".lamps i", "i.make-up", "i.lit"].map(it => tab.count(css(it))) == [7, 2, 1]
    expect tab.has_text(css(".footnote"), "may change until last week is closed")

    // Tuesday's log is a draft again and stays one, so its mention has to be made up after all.
    ann.send(Server.logs.add_mention(waiting, reading(tires, "08:00")))
    expect becomes_true(5s, () => tab.is_visible("7 left of 8") and tab.is_visible("3 to make up"))
    expect tab.texts(css(".to-do a")) == ["Hand in 2 mentions for Tue, Feb 23"]
    for week in [feb_15, feb_22] { close_week(admin, week) }
    expect becomes_true(5s, () => not tab.has_text(css(".footnote"), "may change"))
    expect tab.is_visible("7 left of 8") and tab.count(css(".to-do a")) == 0
  })
}

test "a returned log hides nothing from the list" with scenarios, test_tabs {
  at_station(() => {
    ann = joined("ann")
    _ = returned(ann, "03-01", add_this_week("Tires", drive_time(2)), ["07:00", "08:00"])
    expect ann.open_tab("/").texts(css(".cue, .figures strong")) == ["Counts now", "2 left of 2"]
  })
}

test "last week's draft is left out until it's handed in, and this week's isn't"
    with scenarios, test_tabs {
  at_station(() => {
    ann = joined("ann")
    tires = add_sponsor(signed_in("admin"), "Tires", drive_time(2), week: feb_22)
    wait(2 * 24h + 3h)
    id = drafted(ann, "02-26", tires, ["07:00", "08:00"])
    tab = ann.open_tab("/")
    expect tab.has_text(css("hgroup"), "4 left to read, including 2 make-ups")
    own_screen = ann.open_tab("/logs/{id}")
    expect own_screen.texts(css(".mentions .badge")) == ["Should count", "Should count"]
    expect own_screen.has_text(css(".forecast"), "The list leaves these mentions out")

    hand_in(ann, id)
    expect becomes_true(5s, () => tab.is_visible("2 left of 2"))
    _ = drafted(ann, "03-01", tires, ["07:00"])
    expect becomes_true(5s, () => tab.is_visible("1 left of 2"))
  })
}

test "an open page stops going by a draft once its week has ended" with scenarios, test_tabs {
  at_station(() => {
    (ann, tires) = (joined("ann"), add_this_week("Tires", drive_time(2)))
    id = drafted(ann, "03-01", tires, ["07:00", "08:00"])
    wait(6 * 24h + 14h + 58m)
    (list, log) = (ann.open_tab("/"), ann.open_tab("/logs/{id}"))
    expect list.is_visible("0 left of 2") and not log.has_text(css(".forecast"), "leaves these")
    wait(3m)
    expect list.is_visible("4 left of 4") and log.has_text(css(".forecast"), "leaves these")
  })
}

test "each sponsor's card says when a mention would count" with scenarios, test_tabs {
  at_station(() => {
    bo = joined("bo")
    _ = drafted(bo, "03-01", add_this_week("A clear", drive_time(5)), ["08:30", "08:50"])
    _ = drafted(bo, "03-01", add_this_week("B just read", drive_time(5)), ["08:45"])
    _ = add_this_week("C midweek", Terms { ..drive_time(5), days: [:wednesday] })
    _ = drafted(bo, "03-01", add_this_week("D done", drive_time(1)), ["06:00", "07:00"])
    early = Terms { ..drive_time(4), days: [:monday], hours: [span("06:00", "09:00")] }
    _ = add_this_week("E missed", early)
    _ = add_this_week("F tight", Terms { ..early, hours: [span("06:00", "10:00")] })
    _ = add_this_week("G paused", drive_time(0))

    tab = joined("ann").open_tab("/")
    expect tab.texts(css(".cue")) == [
      "Counts now",
      "Wait until 9:15 am",
      "Wait until Wed 6:00 am",
      "Done for the week",
      "No hours left",
      "Counts now",
    ]
    expect tab.texts(css(".figures strong"))
      == ["4 left of 5", "4 left of 5", "5 left of 5", "0 left of 1", "4 left of 4", "4 left of 4"]
    expect tab.texts(css(".figures .end")) == ["Aim for 2 more today"]
    expect tab.texts(css("small.danger")) == ["There's only room for 2 more this week."]
  })
}

test "one reporter's tap shows on another's list, and can be undone" with scenarios, test_tabs {
  at_station(() => {
    _ = add_this_week("Tires", drive_time(5))
    (ann, bo) = (joined("ann").open_tab("/"), joined("bo").open_tab("/"))
    ann.click("I just read Tires")
    expect ann.has_text(css(".toast"), "Logged Tires at 9:00 am. It should count.")
    expect ann.has_text(css(".toast"), "accepted logs, handed-in logs and this week's drafts")
    expect becomes_true(
      3s,
      () => bo.is_visible("Wait until 9:30 am") and bo.is_visible("4 left of 5"),
    )
    ann.click("Undo")
    expect becomes_true(3s, () => bo.is_visible("Counts now") and bo.is_visible("5 left of 5"))
  })
}

test "a mention that's read too soon is still logged, and the list follows the clock"
    with scenarios, test_tabs {
  at_station(() => {
    _ = drafted(joined("bo"), "03-01", add_this_week("Tires", drive_time(5)), ["08:32"])
    tab = joined("ann").open_tab("/")
    tab.click("I just read Tires")
    expect tab.has_text(
      css(".toast"),
      "It won't count. Only 28 min after the one that counted at 8:32 am.",
    )
    expect tab.is_visible("Hand in 1 mention for Mon, Mar 1")
      and tab.is_visible("Wait until 9:02 am")
    wait(2m)
    expect tab.is_visible("Counts now") and tab.texts(css(".studio-clock strong")) == ["9:02 am"]
  })
}

test "a tap is logged once, whatever the network does" with scenarios, test_tabs {
  at_station(() => {
    (ann, _) = (joined("ann"), add_tires())
    tab = ann.open_tab("/")
    tab.set_network(each(:lost_request(1), :lost_reply(1), :repeat(5s)), only: "read_now")
    tab.click("I just read Tires")
    wait(45s)
    expect ann.send(Server.log_lists.recent()).map(log => log.mention_count) == [1]
  })
}

test "three reporters tap at once, and one mention counts" (delays: [Delay; 3]) with scenarios {
  at_station(() => {
    tires = add_this_week("Tires", drive_time(5))
    reporters = ["ann", "bo", "cy"].map(name => joined(name))
    simulate(only: [], () => {
      logged = tasks.map_index(3, i => {
        wait(1ms * delays[i])
        reporters[i].send(Server.on_air.read_now(tires))
      })

      expect logged.count(it => it.ruling.counts) == 1
      expect first_item(reporters[0]).tally.counted == 1
    })
  })
}

test "a tap that races its log's handing in is never lost, or handed in unseen" (delays: [Delay; 3])
    with scenarios {
  at_station(() => {
    (ann, tires, bagels) = (joined("ann"), add_tires(), add_this_week("Bagels", drive_time(5)))
    id = drafted(ann, "03-01", tires, ["07:00"])
    racers = [
      ann.new_call(Server.logs.hand_in(seen(ann, id), "")),
      ann.new_call(Server.on_air.read_now(tires)),
      ann.new_call(Server.on_air.read_now(bagels)),
    ]

    simulate(only: [], () => {
      worked = race(racers, delays)
      logs = ann.send(Server.log_lists.recent()).map(it => (it.status, it.mention_count))
      expect worked[1] and worked[2]
      if worked[0] {
        expect logs == [(:draft, 2), (:handed_in, 1)]
      } else {
        expect logs == [(:draft, 3)]
      }
    })
  })
}

test "a tap goes by the station's clock" with scenarios {
  play(() => {
    set_up_station(signed_in("admin"), "Pacific/Honolulu")
    (ann, tires) = (joined("ann"), add_tires())
    logged = ann.send(Server.on_air.read_now(tires))
    expect "{detail(ann, logged.log_id).day}" == "2027-02-28"
      and logged.entry.reading.time.hour == 23
    expect logged.ruling.label == "Wrong day" and logged.ruling.reason == "Their days are Mon–Fri."
  })
}

test "a gap that runs past Sunday's midnight ends one list, and delays the next" with scenarios {
  at_station(() => {
    (ann, tires) = (joined("ann"), add_this_week("Tires", around_the_clock(60)))
    wait(6 * 24h + 14h + 50m)
    id = ann.send(Server.on_air.read_now(tires)).log_id
    expect first_item(ann).cue is :no_time_left
    wait(15m)

    // Its week has ended, so the list leaves it out until it's handed in.
    expect first_item(ann).cue is :read_now
    hand_in(ann, id)
    expect first_item(ann).cue == :wait_until(Slot { weekday: :monday, minute: 50 })
    expect first_item(ann).tally == Tally { promised: 2, carried_in: 1, counted: 0 }
  })
}

test "a sponsor whose promise has ended is still owed their make-ups" with scenarios {
  at_station(() => {
    (ann, admin, tires) = (joined("ann"), signed_in("admin"), add_tires())
    admin.send(Server.sponsors.add_promise(tires, Promise { week: march_1, terms: drive_time(0) }))
    expect ann.send(Server.on_air.read_now(tires)).ruling.counts
    expect first_item(ann).tally == Tally { promised: 0, carried_in: 5, counted: 1 }
    wait(7 * 24h)
    expect ann.send(Server.on_air.list())?.items.size == 0
  })
}

test "a coordinator sees the list, but can't log a mention" with scenarios, test_tabs {
  at_station(() => {
    (admin, tires) = (signed_in("admin"), add_tires())
    tab = admin.open_tab("/")
    expect tab.is_visible("Counts now") and not tab.is_visible("I just read Tires")
    expect admin.send(Server.on_air.read_now(tires)) fails e
      and e.message == "Only reporters keep logs."
  })
}

// ## Taps on a bad connection

// The reporter's mentions, oldest first, as in "Mon, Mar 1: 9:00 am Tires".
fn logged_by(reporter: TestClient) -> List<Text> {
  reporter.send(Server.log_lists.recent()).reversed().flat_map(log => {
    detail(reporter, log.id).lines.map(line => {
      time = wording.clock(minute_of(line.entry.reading.time))
      "{wording.short_day(log.day)}: {time} {line.sponsor}"
    })
  })
}

test "after a tap whose replies were lost, the next is a new reading, with its own Undo"
    with scenarios, test_tabs {
  at_station(() => {
    (ann, _) = (joined("ann"), add_this_week("Tires", drive_time(10)))
    (pause, date, time) = each((32m, "Mon, Mar 1", "9:33 am"), (22h + 2m, "Tue, Mar 2", "7:03 am"))
    (tab, first) = (ann.open_tab("/"), "Mon, Mar 1: 9:00 am Tires")
    tab.set_network(:lost_reply(1000))
    tab.click("I just read Tires")
    wait(1m)
    tab.set_network(:ok)
    expect logged_by(ann) == [first]

    wait(pause)
    tab.click("I just read Tires")
    expect tab.has_text(css(".toast"), "Logged Tires at {time}. It should count.")
    expect logged_by(ann) == [first, "{date}: {time} Tires"]
    expect first_item(ann).tally.counted == 2
    tab.click("Undo")
    expect logged_by(ann) == [first]
  })
}

test "after an Undo whose replies were lost, the next tap's Undo still works"
    with scenarios, test_tabs {
  at_station(() => {
    (ann, _) = (joined("ann"), add_this_week("Tires", drive_time(10)))
    tab = ann.open_tab("/")
    tab.click("I just read Tires")
    tab.set_network(:lost_reply(1000))
    tab.click("Undo")
    wait(1m)
    tab.set_network(:ok)
    tab.click("I just read Tires")
    expect logged_by(ann) == ["Mon, Mar 1: 9:01 am Tires"]
    tab.click("Undo")
    expect logged_by(ann).is_empty()
  })
}

test "a double tap is one reading, and another tap in that minute is refused, with no Undo"
    with scenarios, test_tabs {
  at_station(() => {
    (ann, _) = (joined("ann"), add_this_week("Tires", drive_time(10)))
    tab = ann.open_tab("/")
    tab.double_click("I just read Tires")
    expect tab.count(css(".toast")) == 1 and not tab.is_visible(css("#notices"))
    wait(10s)
    tab.click("I just read Tires")
    expect tab.has_text(
      css("#notices"),
      "That tap for Tires wasn't logged. Tires is already in this log at 9:00 am.",
    )
    expect not tab.is_visible("Undo") and logged_by(ann) == ["Mon, Mar 1: 9:00 am Tires"]
  })
}

test "a double tap is one reading even if the minute turns in the middle of it"
    with scenarios, test_tabs {
  at_station(() => {
    (ann, _) = (joined("ann"), add_this_week("Tires", drive_time(10)))
    tab = ann.open_tab("/")
    wait(Duration.from_ms(59_850 - Clock.now().ms() % 60_000))
    tab.tap("I just read Tires")
    wait(300ms)
    tab.tap("I just read Tires")
    wait(5s)
    expect logged_by(ann) == ["Mon, Mar 1: 9:00 am Tires"]
  })
}

test "a tap is a new reading while the one before still waits for its reply"
    with scenarios, test_tabs {
  at_station(() => {
    (ann, _) = (joined("ann"), add_this_week("Tires", drive_time(10)))
    tab = ann.open_tab("/")
    wait(50s)
    tab.set_network(:lost_reply(1000))
    tab.click("I just read Tires")
    wait(15s)
    tab.click("I just read Tires")
    tab.set_network(:ok)
    expect becomes_true(20s, () => tab.count(css(".toast")) == 2)
    expect logged_by(ann) == ["Mon, Mar 1: 9:00 am Tires", "Mon, Mar 1: 9:01 am Tires"]
  })
}

test "a tap that's held up by a long outage is reported, and isn't logged when that ends"
    with scenarios, test_tabs {
  at_station(() => {
    (ann, _) = (joined("ann"), add_this_week("Tires", drive_time(10)))
    tab = ann.open_tab("/")
    tab.set_network(:lost_reply(1000))
    tab.click("I just read Tires")
    tab.set_network(:offline)
    wait(33m)
    tab.click("I just read Tires")
    wait(20m)
    tab.set_network(:ok)
    expect becomes_true(1m, () => tab.has_text(css(".toast"), "Logged Tires at 9:00 am."))
    expect tab.has_text(css("#notices"), "That tap for Tires wasn't logged.")
    expect tab.count(css(".toast")) == 1 and logged_by(ann) == ["Mon, Mar 1: 9:00 am Tires"]
  })
}

test "a tap that a short outage holds up is logged when it arrives, even if that's after hours"
    with scenarios, test_tabs {
  at_station(() => {
    (ann, _) = (joined("ann"), add_this_week("Tires", drive_time(10)))
    wait(day("03-01").start_of_day() + 10h - 1m - Clock.now())
    tab = ann.open_tab("/")
    wait(day("03-01").start_of_day() + 10h - 10s - Clock.now())
    tab.set_network(:offline)
    tab.click("I just read Tires")
    wait(20s)
    tab.set_network(:ok)
    news = "Logged Tires at 10:00 am. It won't count. Their hours are 6–10 am, 3–7 pm."
    expect becomes_true(20s, () => tab.is_visible("Undo")) and tab.has_text(css(".toast"), news)
    expect logged_by(ann) == ["Mon, Mar 1: 10:00 am Tires"]
  })
}

// A tap `arrives` if any try of it reaches the server, and `is_answered` if a reply then gets back.
table Connection | mode: NetworkMode   | arrives: Bool | is_answered: Bool {
  good           | :ok                 | true          | true
  one_lost_reply | :lost_reply(1)      | true          | true
  one_lost_try   | :lost_request(1)    | true          | true
  echoing        | :repeat(3s)         | true          | true
  no_replies     | :lost_reply(1000)   | true          | false
  no_tries       | :lost_request(1000) | false         | false
  offline        | :offline            | false         | false
}

data Tap {
  is_after_a_pause: Bool,
  is_for_tires: Bool,
  connection: Connection,
  is_double: Bool,
  is_undone: Bool,
}

test "whatever came before it, a tap logs its own minute once, or the page says that it may not have" (
  taps: [Tap; 6],
) with scenarios, test_tabs {
  set_time_limit(2m)
  at_station(() => {
    for name in ["Bagels", "Tires"] { _ = add_this_week(name, drive_time(10)) }
    ann = joined("ann")
    tab = ann.open_tab("/")
    var expected = List<Text>()
    for tap in taps {
      if tap.is_after_a_pause { wait(1m) }

      // A tap may wait while the page asks about the last, so it's given half a minute to arrive.
      if Clock.now().ms() % 60_000 >= 30_000 { wait(30s) }
      name = if tap.is_for_tires { "Tires" } else { "Bagels" }
      time = wording.clock(ann.send(Server.on_air.list())?.now.minute else never)
      mention = "Mon, Mar 1: {time} {name}"
      is_logged = tap.connection.arrives and not expected.has(mention)
      if is_logged { expected.push(mention) }

      tab.set_network(tap.connection.mode, optional: true)
      button = "I just read {name}"
      if tap.is_double { tab.double_click(button) } else { tab.click(button) }
      wait(if tap.connection.is_answered { 5s } else { 50s })
      tab.set_network(:ok)
      if is_logged and tap.connection.is_answered {
        expect tab.count(css(".toast")) == 1 and tab.count(css("#notices"), showing: name) == 0
        expect tab.has_text(css(".toast"), "Logged {name} at {time}.")
        if tap.is_undone {
          tab.click("Undo")
          _ = expected.pop()
        }
      } else {
        is_known = tap.connection.is_answered or tap.connection is :offline
        fate = if is_known { "wasn't logged" } else { "may or may not have been saved" }
        expect tab.has_text(css("#notices"), "That tap for {name} {fate}.")
        expect not tab.is_visible(css(".toast"))
      }

      expect logged_by(ann) == expected
      wait(10s)  // The toast goes, and the next tap is on a quarter of a minute.
    }
  })
}
