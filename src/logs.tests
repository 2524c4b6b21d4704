import test_tabs { css }
import tzdata
import server/scenarios { anonymous, kill, move_clock, start, TestClient, wait }
import ../share/sample_terms { drive_time }
import ./helpers {
  accepted, add_sponsor, add_tires, at_station, day, detail, drafted, hand_in, handed_in, joined,
  reading, refusals_to_change, seen, set_up_station, signed_in,
}
import ./log_views { LogDetail }
import ./main { play }
import ./on_air
import ./state { Station }
import ./station
import ./review

test "nobody but its reporter can change a log, and not even they can once it's accepted"
    with scenarios {
  at_station(() => {
    (ann, admin) = (joined("ann"), signed_in("admin"))
    id = handed_in(ann, "02-22", add_tires(), ["07:00"])
    log = detail(ann, id)
    expect refusals_to_change(joined("bo"), log)
      .all(it => it == "That log has been deleted, or isn't yours.")
    expect refusals_to_change(admin, log).all(it => it?.starts_with("Only its reporter") == true)
    expect anonymous().send(Server.log_views.one(id)) fails e and e.kind is :signed_out

    admin.send(Server.review.accept(seen(admin, id)))
    expect refusals_to_change(ann, detail(ann, id))
      .all(it => it == "This log has been accepted, so it can't be changed.")
    expect detail(ann, id).lines.map(it => it.entry) == log.lines.map(it => it.entry)
    expect detail(ann, id).allowed.is_empty()
  })
}

test "a log that's changed after it was handed in has to be handed in again" with scenarios {
  at_station(() => {
    (ann, tires) = (joined("ann"), add_tires())
    id = handed_in(ann, "02-22", tires, ["07:00", "08:00"])
    entry = detail(ann, id).lines[0].entry
    _ = ann.send(Server.logs.change_mention(id, entry.id, Edit.of(entry.reading, entry.reading)))
    expect detail(ann, id).status is :handed_in

    match each(0, 1, 2) {
      0 => ann.send(Server.logs.add_mention(id, reading(tires, "09:00")))
      1 => ann.send(Server.logs.remove_mention(id, Seen.of(entry)))
      else => {
        _ = ann.send(
          Server.logs.change_mention(id, entry.id, Edit.of(entry.reading, reading(tires, "07:10")))
        )
      }
    }

    expect detail(ann, id).status is :draft
  })
}

test "a reporter has one draft for a day, and a new one once that's handed in" with scenarios {
  at_station(() => {
    (ann, tires) = (joined("ann"), add_tires())
    morning = drafted(ann, "02-22", tires, ["07:00"])
    expect handed_in(ann, "02-22", tires, ["08:00"]) == morning
    expect drafted(ann, "02-22", tires, ["16:00"]) != morning
  })
}

test "a reporter's mistakes are refused, with a reason" with scenarios {
  at_station(() => {
    (ann, tires) = (joined("ann"), add_tires())
    expect drafted(ann, each("03-02", "12-31"), tires, []) fails e
      and e.message == "That day hasn't come yet."
    expect drafted(ann, "02-14", tires, []) fails e
      and e.message.contains("before the station's first week")
    expect drafted(ann, "03-01", tires, ["09:30"]) fails e
      and e.message.starts_with("It isn't 9:30 am yet.")
    expect handed_in(ann, "03-01", tires, []) fails e
      and e.message == "Add a mention before you hand this in."
    expect drafted(ann, "03-01", "nobody", ["07:00"]) fails e
      and e.message == "There's no such sponsor."
    expect drafted(ann, "03-01", tires, ["07:00", "07:00:30"]) fails e
      and e.message == "Tires is already in this log at 7:00 am."
    expect drafted(signed_in("admin"), "03-01", tires, []) fails e and e.kind is :forbidden
  })
}

test "a log takes 300 mentions and no more, and a full one can still be corrected" with scenarios {
  at_station(() => {
    (ann, tires) = (joined("ann"), add_tires())
    times = minutes_from(6 * 60, 300)
    id = drafted(ann, "02-22", tires, times.map(time => time[..]))
    expect drafted(ann, "02-22", tires, ["12:00"]) fails e
      and e.message.starts_with("This log is full.")

    first = detail(ann, id).lines[0].entry
    _ = ann.send(
      Server.logs.change_mention(id, first.id, Edit.of(first.reading, reading(tires, "12:00")))
    )
    expect detail(ann, accepted(ann, "02-22", tires, [])).lines.size == 300
  })
}

// A report every ten minutes around the clock, each with six sponsors and handed in at once, is
// more than anyone reads.
test "a reporter's day has room for the busiest shift, and stops at 1,000 mentions" with scenarios {
  set_time_limit(2m)
  at_station(() => {
    (ann, admin, tires) = (joined("ann"), signed_in("admin"), add_tires())
    for report in 0..144 {
      _ = handed_in(ann, "02-22", tires, minutes_from(report * 10, 6).map(it => it[..]))
    }

    id = drafted(ann, "02-22", tires, minutes_from(0, 1000 - 144 * 6).map(it => it[..]))
    expect drafted(ann, "02-22", tires, ["12:00"]) fails e
      and e.message.starts_with("Your logs for that day have 1,000 mentions")

    // What's there can still be corrected and decided on, and nobody else's day is held up.
    first = detail(ann, id).lines[0].entry
    _ = ann.send(
      Server.logs.change_mention(id, first.id, Edit.of(first.reading, reading(tires, "12:00")))
    )
    hand_in(ann, id)
    admin.send(Server.review.accept(seen(admin, id)))
    _ = drafted(ann, "02-23", tires, ["12:00"])
    _ = drafted(joined("bo"), "02-22", tires, ["12:00"])
  })
}

fn minutes_from(first: Int, count: Int) -> List<Text> {
  List.filled_by(count, i => "{clock_at(first + i)}")
}

test "a day's logs are handed in at most 200 times, and the last can still be decided on"
    with scenarios, test_tabs {
  set_time_limit(2m)
  at_station(() => {
    (ann, admin, tires) = (joined("ann"), signed_in("admin"), add_tires())
    id = drafted(ann, "02-22", tires, [])
    for time in minutes_from(0, 200) {
      ann.send(Server.logs.add_mention(id, reading(tires, time)))
      hand_in(ann, id)
    }

    admin.send(Server.review.accept(seen(admin, id)))
    admin.send(Server.review.send_back(seen(admin, id), "No"))
    tab = ann.open_tab("/logs/{id}")
    tab.click("Hand in")
    expect tab.has_text(css(".log aside"), "handed in 200 times")
    expect not tab.screen().lower_ascii().contains("delete")
    _ = handed_in(ann, "02-23", tires, ["07:00"])
  })
}

test "a time that the clocks skipped is refused" with scenarios {
  play(() => {
    set_up_station(signed_in("admin"), "America/Chicago")
    (ann, tires) = (joined("ann"), add_tires())
    wait(14 * 24h)
    expect drafted(ann, "03-14", tires, ["02:30"]) fails e and e.message.contains("skipped 2:30 am")
  })
}

test "if the server's clock is set back, a tap can be corrected once its time has come again"
    with scenarios {
  at_station(() => {
    (ann, tires) = (joined("ann"), add_tires())
    bagels = add_sponsor(signed_in("admin"), "Bagels", drive_time(5))
    wait(5m)
    tapped = ann.send(Server.on_air.read_now(tires))
    move_clock(-2m)
    corrected = Reading { ..tapped.entry.reading, sponsor_id: bagels }
    typed = Edit.of(tapped.entry.reading, corrected)
    correcting = Server.logs.change_mention(tapped.log_id, tapped.entry.id, typed)
    expect ann.send(correcting) fails e and e.message.starts_with("It isn't 9:05 am yet.")
    wait(2m)
    expect ann.send(correcting) == corrected
  })
}

// The rules refuse a mention whose instant is wrong, so this is what shows that none is.
test "around each of a year's clock changes, in every zone, a tap and a typed time agree" {
  var changes = 0
  for name in tzdata.names() {
    settings = Station { name: "KTRF", zone: name, first_week: 0, first_open_week: 0 }
    (db, clocks) = (State { station: settings }, station.zone_of(settings))
    var change = day("01-01").start_of_day()
    while change < day("12-31").start_of_day() {
      for quarter_hours in -5..=5 {
        moment = change + 15m * quarter_hours + 59s
        tapped = station.air_time_at(settings, moment)
        typed = air_time(db, moment, tapped.day, clock_at(tapped.minute))
        expect typed.instant <= tapped.instant and tapped.instant == instant_of(moment)
        expect state.is_a_true_time(clocks, tapped) and state.is_a_true_time(clocks, typed)
      }

      changes += 1
      change = clocks.next_change(change) else break
    }
  }

  expect changes > tzdata.names().size
}

test "a mention is saved once, even if it's sent again after the server is killed" with scenarios {
  at_station(() => {
    (ann, tires) = (joined("ann"), add_tires())
    id = drafted(ann, "02-22", tires, [])
    same_call = ann.with_header("idempotency-key", "k1")
    same_call.send(Server.logs.add_mention(id, reading(tires, "07:00")))
    kill()
    start([])
    same_call.send(Server.logs.add_mention(id, reading(tires, "07:00")))
    expect detail(ann, id).lines.size == 1
  })
}
