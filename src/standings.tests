import calls { Edit }
import test_tabs
import server/private_rows { Private }
import server/scenarios { TestClient, wait }
import ../share/log_status { Status }
import ../share/sample_terms { around_the_clock, drive_time }
import ./helpers {
  accepted, add_sponsor, add_tires, at_station, close_week, detail, drafted, feb_15, feb_22,
  handed_in, joined, march_1, reading, seen, set_up_station, signed_in, verdicts,
}
import ./logs
import ./main { play }
import ./model { Brand, Figures, Heard, Pledge, Spot, week_count, WeekNumber }
import ./on_air
import ./state { ClosedWeek, Log, Mention, Promise, Sponsor, Station }
import ./station
import ./review

fn labels(viewer: TestClient, log_id: Str) -> List<Text> {
  detail(viewer, log_id).lines.map(line => line.ruling?.label else "Left out")
}

test "mentions are judged in time order across reporters, whoever logged theirs first"
    with scenarios {
  at_station(() => {
    (ann, bo, tires) = (joined("ann"), joined("bo"), add_tires())
    anns = accepted(ann, "02-22", tires, ["07:40", "07:10"])
    expect labels(ann, anns) == ["Counts", "Counts"]

    // Bo's earlier mention only displaces Ann's once it's accepted.
    bos = handed_in(bo, "02-22", tires, ["07:00", "07:50"])
    expect labels(bo, bos) == ["Counts", "Too soon"] and labels(ann, anns) == ["Counts", "Counts"]
    admin = signed_in("admin")
    admin.send(Server.review.accept(seen(admin, bos)))
    expect labels(ann, anns) == ["Too soon", "Counts"]
    expect detail(ann, anns).lines[0].ruling?.reason
      == "Only 10 min after the one that counted at 7:00 am. They need 30 min between mentions."
  })
}

test "one sponsor's mention doesn't hold up another's, and one with no promise isn't owed"
    with scenarios {
  at_station(() => {
    (ann, admin) = (joined("ann"), signed_in("admin"))
    _ = drafted(ann, "02-22", add_tires(), ["07:00"])
    _ = drafted(ann, "02-22", add_sponsor(admin, "Bagels", drive_time(1)), ["07:01"])
    _ = drafted(ann, "02-22", add_sponsor(admin, "Paused", drive_time(0)), ["07:02"])
    id = drafted(ann, "02-22", add_sponsor(admin, "Later", drive_time(1), week: march_1), ["07:03"])
    expect labels(ann, id) == ["Counts", "Counts", "Not owed", "Not owed"]
  })
}

test "the gap is in real minutes on the night that the clocks go forward" with scenarios {
  play(() => {
    set_up_station(signed_in("admin"), "America/Chicago")
    tires = add_sponsor(signed_in("admin"), "Tires", around_the_clock(60))
    ann = joined("ann")
    wait(14 * 24h)
    id = drafted(ann, "03-14", tires, ["01:50", "03:10", "03:50"])
    expect labels(ann, id) == ["Counts", "Too soon", "Counts"]
  })
}

test "the hour that the clocks repeat keeps its two passes apart" with scenarios {
  play(() => {
    admin = signed_in("admin")
    set_up_station(admin, "America/Chicago")
    (tires, bagels) = (
      add_sponsor(admin, "Tires", around_the_clock(60)),
      add_sponsor(admin, "Bagels", around_the_clock(60)),
    )
    _ = joined("ann")

    // That's the second 1:30 am of November 7. A time that's typed means the first.
    wait(250 * 24h + 22h + 30m)
    ann = signed_in("ann")
    id = drafted(ann, "11-07", tires, ["01:30"])
    tapped = ann.send(Server.on_air.read_now(bagels)).entry
    _ = ann.send(
      Server.logs.change_mention(id, tapped.id, Edit.of(tapped.reading, reading(tires, "01:30")))
    )
    expect labels(ann, id) == ["Counts", "Counts"]
  })
}

test "a tap in the repeated hour's second pass moves to the first if it's corrected"
    with scenarios, test_tabs {
  play(() => {
    set_up_station(signed_in("admin"), "America/Chicago")
    terms = Terms { ..around_the_clock(45), per_week: 10 }
    tires = add_sponsor(signed_in("admin"), "Tires", terms, week: march_1)
    _ = joined("ann")

    // That's the first 1:30 am of November 7.
    wait(250 * 24h + 21h + 30m)
    ann = signed_in("ann")
    id = ann.send(Server.on_air.read_now(tires)).log_id
    wait(30m)
    expect ann.send(Server.on_air.read_now(tires)).ruling.label == "Too soon"

    wait(25m)
    tab = ann.open_tab("/logs/{id}")
    tab.click("Correct Tires at 1:00 am")
    tab.type("Right time", "01:20")
    tab.click("Save")
    expect verdicts(tab) == [
      "1:20 am",
      "Should count",
      "1:30 am",
      "Too soon",
      "Only 10 min after the one that counted at 1:20 am. They need 45 min between mentions.",
    ]
  })
}

test "Sunday night's mention holds up Monday's" with scenarios {
  at_station(() => {
    (ann, tires) = (joined("ann"), add_sponsor(signed_in("admin"), "Tires", around_the_clock(60)))
    _ = handed_in(ann, "02-28", tires, ["23:45"])
    expect detail(ann, drafted(ann, "03-01", tires, ["00:15"])).lines[0].ruling?.reason
      == "Only 30 min after the one that counted at 11:45 pm on Sunday. They need 1 h between mentions."
  })
}

test "a closed Sunday's mention still holds up Monday's, even if the time zone has changed"
    with scenarios {
  play(() => {
    admin = signed_in("admin")
    set_up_station(admin, "America/Chicago")
    (ann, tires) = (joined("ann"), add_sponsor(admin, "Tires", around_the_clock(60)))
    _ = accepted(ann, "02-28", tires, ["19:00"])  // That's 1:00 am on Monday in UTC.
    for week in [feb_15, feb_22] { close_week(admin, week) }
    chicago = admin.send(Server.station.settings()) else never
    _ = admin.send(Server.station.change(Edit.of(chicago, station.Settings {
      ..chicago,
      zone: "UTC",
    })))

    id = drafted(ann, "03-01", tires, ["00:30", "01:00", "01:59", "02:00"])
    expect detail(ann, id).lines.map(line => line.ruling?.reason else never) == [
      "One of last week's counted later than this, before the time zone was changed. They need 1 h between mentions.",
      "Another counted in the same minute. They need 1 h between mentions.",
      "Only 59 min after the one that counted at 7:00 pm on Sunday. They need 1 h between mentions.",
      "",
    ]
  })
}

// ## Against a plain model

type ThirdOfAnHour = Int where 0 <= it < 9
type DayOfThreeWeeks = Int where 0 <= it < 21
type SmallNumber = Int where 1 <= it <= 6

// A mention from 8:00 to 10:40, so that many are close together, and some are after hours.
data Read { day: DayOfThreeWeeks, step: ThirdOfAnHour, is_accepted: Bool }

fn Read.minute(self) -> Int { 8 * 60 + @step * 20 }

fn station_with(reads: [Read], per_week: Int) -> State {
  var db = State {
    station: Station { name: "KTRF", zone: "UTC", first_week: march_1, first_open_week: march_1 },
  }

  db.sponsors.insert("tires", Sponsor { name: "Tires", script: "" })
  db.promises.insert(("tires", march_1), Promise { terms: drive_time(per_week) })
  for i, read in reads {
    day = calendar.monday_of(march_1).plus_days(read.day) else never
    time = AirTime { day, minute: read.minute(), instant: day.day_number() * 1440 + read.minute() }
    status = if read.is_accepted { Status.accepted } else { Status.handed_in }
    mentions: List<Mention> = [Mention { id: "{i}", sponsor_id: "tires", time }]
    db.logs.insert("{i}", Private("reporter {i % 3}", Log { ..Log(day), status, mentions }))
  }

  db
}

// Lives through the three weeks, with a queue of the mentions that are owed, each marked with the
// week that promised it. The newest is paid first. Returns how many counted in each week, and how
// many it was handed.
fn lived_through(reads: [Read], per_week: Int) -> List<(Int, Int)> {
  var owed = List<Int>(), weeks = List<(Int, Int)>()
  for week in 0..3 {
    owed.retain(promised_in => promised_in == week - 1)
    carried_in = owed.size
    owed.grow_by(per_week, week)
    var counted = 0
    for day in week * 7..week * 7 + 5 {
      var clear_at = 0
      for minute in 6 * 60..10 * 60 {
        if minute < clear_at or not reads.any(it => it.day == day and it.minute() == minute) {
          continue
        }

        (counted, clear_at) = (counted + 1, minute + 30)
        _ = owed.pop()
      }
    }

    weeks.push((counted, carried_in))
  }

  weeks
}

test "three weeks' figures match a plain model" (
  reads: List<Read>,
  per_week: SmallNumber,
  basis: Basis,
) {
  db = station_with(reads, per_week)
  figures = [0, 1, 2].map(week => {
    tally = in_week(db, march_1 + week, scope_of(basis, march_1 + 2)).get("tires")?.tally else never
    (Int(tally.counted), Int(tally.carried_in))
  })

  expect figures
    == lived_through(reads.filter(it => it.is_accepted or basis is :forecast), per_week)
}

// ## Against a fuller model, with two sponsors, changing promises and closed weeks

data Logged { brand: Brand, week: WeekNumber, spot: Spot, status: Status }

// Mentions with the same day and status share a log. The first `closed` weeks have been closed.
fn station_after(pledges: [Pledge], logged: [Logged], closed: Int) -> State {
  var settings = Station {
    name: "KTRF",
    zone: "UTC",
    first_week: march_1,
    first_open_week: march_1,
  }

  var db = State { station: settings }
  for brand in Brand.all {
    db.sponsors.insert(brand.name, Sponsor { name: brand.name, script: "" })
  }

  for pledge in pledges {
    db.promises.put((pledge.brand.name, march_1 + pledge.from), Promise { terms: pledge.terms() })
  }

  var logs = Map<Text, Log>()
  for i, it in logged {
    day = calendar.monday_of(march_1 + it.week).plus_days(it.spot.day) else never
    time = AirTime {
      day,
      minute: it.spot.minute,
      instant: first_instant + it.spot.in_week(it.week),
    }

    logs.get_or_insert("{it.status.name} {day}", Log { ..Log(day), status: it.status }).mentions
      .push(Mention { id: "{i}", sponsor_id: it.brand.name, time })
  }

  for id, log in logs { db.logs.insert(id, Private("reporter {id.size % 3}", log)) }
  for week in march_1..march_1 + closed {
    outcomes = outcomes_of(in_week(db, week, :accepted))
    db.closed_weeks.insert(week, ClosedWeek { by: "cleo", at: Moment.epoch(), outcomes })
    settings.first_open_week += 1
    db.station = settings
  }

  db
}

const first_instant = calendar.monday_of(march_1).day_number() * 1440

fn figures_of(standing: Standing?) -> Figures {
  tally = standing?.tally else Tally { promised: 0, carried_in: 0, counted: 0 }
  counted = (standing?.judged else []).filter(it => it.verdict is :counted)
  expect counted.size == tally.counted
  Figures {
    promised: tally.promised,
    carried_in: tally.carried_in,
    counted: counted.map(it => it.airing.time.instant - first_instant),
    lapsed: tally.lapsed(),
    shortfall: tally.shortfall(),
  }
}

test "four weeks match the model, however many of them are closed" (
  pledges: [Pledge; 4],
  logged: [Logged; 32],
  this_week: WeekNumber,
) {
  for closed in 0..=week_count {
    db = station_after(pledges, logged, closed)
    for basis in Basis.all {
      heard = logged
        .filter(it => {
          is_hoped_for = it.status is :handed_in or (it.status is :draft and it.week >= this_week)
          it.status is :accepted or (basis is :forecast and it.week >= closed and is_hoped_for)
        })
        .map(it => Heard { brand: it.brand, minute: it.spot.in_week(it.week) })
      scope = scope_of(basis, march_1 + this_week)
      weeks = List.filled_by(week_count, week => in_week(db, march_1 + week, scope))
      for brand in Brand.all {
        expect weeks.map(it => figures_of(it.get(brand.name)))
          == model.lived_through(brand, pledges, heard)
      }
    }
  }
}
