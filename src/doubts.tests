import calls { Edit }
import test_tabs { BrowserTab, css }
import server/scenarios { move_clock, TestClient }
import ../share/terms { drive_time }
import ./account { joined, signed_in }
import ./logs { accepted, detail, drafted, handed_in, reading, returned, seen }
import ./sponsors { add_sponsor }
import ./station { at_station, march_1 }

// Ann and Bo are reporters, and `tires` is the id of a sponsor who is promised 10 a week.
pub data Cast { admin: TestClient, ann: TestClient, bo: TestClient, tires: Text }

pub fn with_cast(scene: fn(Cast)) {
  at_station(() => {
    admin = signed_in("admin")
    tires = add_sponsor(admin, "Tires", drive_time(10))
    scene(Cast { admin, ann: joined("ann"), bo: joined("bo"), tires })
  })
}

// What each waiting log's card says, as in "Mon, Feb 22, ann: Clean".
pub fn cards(tab: BrowserTab) -> List<Text> {
  List.filled_by(tab.count(css(".log-cards .doubts")), i => {
    card = ".log-cards li:nth-child({i + 1})"
    which = tab.texts(css("{card} strong, {card} a > span:not(.badge)")).join(", ")
    "{which}: {tab.texts(css("{card} .doubts .badge")).join(", ")}"
  })
}

pub fn hand_in(reporter: TestClient, id: Str, note: Str) {
  reporter.send(Server.logs.hand_in(seen(reporter, id), note))
}

// Ann's logs for Feb 22 to 26, of which only the second is clean.
pub fn five_histories(cast: Cast) {
  (ann, tires) = (cast.ann, cast.tires)
  hand_in(ann, drafted(ann, "02-22", tires, ["07:00"]), "Read the old copy")
  hand_in(ann, drafted(ann, "02-23", tires, ["07:00"]), "   ")
  hand_in(ann, returned(ann, "02-24", tires, ["07:00"]), "")

  changed = drafted(ann, "02-25", tires, ["07:00"])
  hand_in(ann, changed, "About seven")
  entry = detail(ann, changed).lines[0].entry
  correction = Edit.of(entry.reading, reading(tires, "07:05"))
  _ = ann.send(Server.logs.change_mention(changed, entry.id, correction))
  hand_in(ann, changed, "")

  hand_in(ann, returned(ann, "02-26", tires, ["10:00"]), "It did air")
}

test "a card says Clean, or every reason that it isn't, however long ago"
    with scenarios, test_tabs {
  with_cast(cast => {
    five_histories(cast)
    expect cards(cast.admin.open_tab("/logs")) == [
      "Mon, Feb 22, ann: Has a note",
      "Tue, Feb 23, ann: Clean",
      "Wed, Feb 24, ann: Was returned",
      "Thu, Feb 25, ann: Has a note",
      "Fri, Feb 26, ann: 1 won't count, Has a note, Was returned",
    ]
  })
}

test "a card goes by others' logs as its own screen does, and follows them"
    with scenarios, test_tabs {
  with_cast(cast => {
    id = handed_in(cast.ann, "03-01", cast.tires, ["07:00", "08:00"])
    _ = returned(cast.bo, "03-01", cast.tires, ["06:50"])
    tab = cast.admin.open_tab("/logs")
    expect cards(tab) == ["Mon, Mar 1, ann: Clean"]

    _ = drafted(cast.bo, "03-01", cast.tires, ["06:45"])
    expect scenarios.becomes_true(5s, () => cards(tab) == ["Mon, Mar 1, ann: 1 won't count"])
    _ = accepted(joined("cy"), "03-01", cast.tires, ["07:45"])
    expect scenarios.becomes_true(5s, () => cards(tab) == ["Mon, Mar 1, ann: 2 won't count"])

    // Bo's draft is left out once its week has ended.
    move_clock(7 * 24h)
    tab.reload()
    expect cards(tab) == ["Mon, Mar 1, ann: 1 won't count"]
    tab.visit("/logs/{id}")
    expect tab.is_visible("ann · 2 mentions · 1 should count")
  })
}

test "of two logs with a sponsor in the same minute, just the first logged is clean"
    with scenarios, test_tabs {
  with_cast(cast => {
    bagels = add_sponsor(cast.admin, "Bagels", drive_time(1))
    first = drafted(cast.bo, "02-22", cast.tires, ["07:00"])
    _ = handed_in(cast.ann, "02-22", cast.tires, ["07:00"])
    hand_in(cast.bo, first, "")
    _ = handed_in(cast.ann, "02-22", bagels, ["07:00"])
    expect cards(cast.admin.open_tab("/logs"))
      == ["Mon, Feb 22, bo: Clean", "Mon, Feb 22, ann: 1 won't count", "Mon, Feb 22, ann: Clean"]
  })
}
