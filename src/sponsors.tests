import server/scenarios { TestClient }
import ../share/terms { drive_time }
import ./account { joined, signed_in }
import ./station { at_station, march_1 }

// Adds a sponsor whose promise begins in the station's first week, unless `week` says otherwise.
pub fn add_sponsor(
  coordinator: TestClient,
  name: Str,
  terms: Terms,
  week: Week = march_1 - 2,
) -> Text {
  details = Details { name, script: "Traffic is brought to you by {name}." }
  coordinator.send(Server.sponsors.add(details, week, terms))
}

test "a promise that can't be kept, or that starts out of range, is refused" with scenarios {
  at_station(() => {
    admin = signed_in("admin")
    _ = add_sponsor(admin, "Full House", drive_time(80))
    expect add_sponsor(admin, "Tires", drive_time(81)) fails e
      and e.message == "Those hours only have room for 80 a week, 30 min apart."
    expect add_sponsor(
      admin,
      "Tires",
      drive_time(5),
      week: each(march_1 - 3, Int.min_value()),
    ) fails e and e.message == "That's before the station's first week."
    expect add_sponsor(admin, "Tires", drive_time(5), week: march_1 + 53) fails e
      and e.message == "A promise can start at most a year ahead."
  })
}

test "two sponsors can't share a name, however it's written" with scenarios {
  at_station(() => {
    admin = signed_in("admin")
    (_, bagels) =
      (add_sponsor(admin, "Tires", drive_time(5)), add_sponsor(admin, "Bagels", drive_time(5)))
    expect add_sponsor(admin, "TIRES ", drive_time(5)) fails e and e.message.contains("already")
    was = admin.send(Server.sponsors.one(bagels)).details
    renaming = Server.sponsors.change(bagels, Edit.of(was, Details { ..was, name: "tires" }))
    expect admin.send(renaming) fails e and e.message.contains("already")
  })
}

test "a sponsor has one promise for a week, and always keeps one" with scenarios {
  at_station(() => {
    admin = signed_in("admin")
    tires = add_sponsor(admin, "Tires", drive_time(5), week: march_1)
    expect admin.send(Server.sponsors.add_promise(tires, march_1, drive_time(6))) fails e
      and e.message.contains("already starts in that week")

    first = Seen.of(Promise { week: march_1, terms: drive_time(5) })
    expect admin.send(Server.sponsors.remove_promise(tires, first)) fails e
      and e.message.contains("only promise")
    admin.send(Server.sponsors.add_promise(tires, march_1 + 1, drive_time(6)))
    admin.send(Server.sponsors.remove_promise(tires, first))
    expect admin.send(Server.sponsors.one(tires)).promises.map(it => it.week) == [march_1 + 1]
  })
}

test "a promise isn't changed or removed from a screen that's out of date" with scenarios {
  at_station(() => {
    admin = signed_in("admin")
    tires = add_sponsor(admin, "Tires", drive_time(5), week: march_1)
    admin.send(Server.sponsors.add_promise(tires, march_1 + 1, drive_time(0)))
    _ = admin.send(
      Server.sponsors.change_promise(tires, march_1, Edit.of(drive_time(5), drive_time(8)))
    )

    stale_edit =
      Server.sponsors.change_promise(tires, march_1, Edit.of(drive_time(5), drive_time(6)))
    expect admin.send(stale_edit) fails e and e.code == "changed_elsewhere"
    stale = Seen.of(Promise { week: march_1, terms: drive_time(5) })
    expect admin.send(Server.sponsors.remove_promise(tires, stale)) fails e
      and e.code == "changed_elsewhere"
  })
}

test "a reporter can't add a sponsor" with scenarios {
  at_station(() => {
    expect add_sponsor(joined("ann"), "Tires", drive_time(5)) fails e and e.kind is :forbidden
  })
}
