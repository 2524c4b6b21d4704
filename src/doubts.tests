import test_tabs { BrowserTab, css }
import server/scenarios { move_clock, TestClient }
import ../share/sample_terms { drive_time }
import ./helpers {
  accepted, add_sponsor, cards, drafted, five_histories, hand_in, handed_in, joined, returned,
  with_cast,
}

test "a card says Clean, or every reason that it isn't, however long ago"
    with scenarios, test_tabs {
  with_cast(cast => {
    five_histories(cast)
    expect cards(cast.admin.open_tab("/logs")) == [
      "Mon, Feb 22, ann: Has a note",
      "Tue, Feb 23, ann: Clean",
      "Wed, Feb 24, ann: Was returned",
      "Thu, Feb 25, ann: Has a note",
      "Fri, Feb 26, ann: 1 won't count, Has a note, Was returned",
    ]
  })
}

test "a card goes by others' logs as its own screen does, and follows them"
    with scenarios, test_tabs {
  with_cast(cast => {
    id = handed_in(cast.ann, "03-01", cast.tires, ["07:00", "08:00"])
    _ = returned(cast.bo, "03-01", cast.tires, ["06:50"])
    tab = cast.admin.open_tab("/logs")
    expect cards(tab) == ["Mon, Mar 1, ann: Clean"]

    _ = drafted(cast.bo, "03-01", cast.tires, ["06:45"])
    expect scenarios.becomes_true(5s, () => cards(tab) == ["Mon, Mar 1, ann: 1 won't count"])
    _ = accepted(joined("cy"), "03-01", cast.tires, ["07:45"])
    expect scenarios.becomes_true(5s, () => cards(tab) == ["Mon, Mar 1, ann: 2 won't count"])

    // Bo's draft is left out once its week has ended.
    move_clock(7 * 24h)
    tab.reload()
    expect cards(tab) == ["Mon, Mar 1, ann: 1 won't count"]
    tab.visit("/logs/{id}")
    expect tab.is_visible("ann · 2 mentions · 1 should count")
  })
}

test "of two logs with a sponsor in the same minute, just the first logged is clean"
    with scenarios, test_tabs {
  with_cast(cast => {
    bagels = add_sponsor(cast.admin, "Bagels", drive_time(1))
    first = drafted(cast.bo, "02-22", cast.tires, ["07:00"])
    _ = handed_in(cast.ann, "02-22", cast.tires, ["07:00"])
    hand_in(cast.bo, first)
    _ = handed_in(cast.ann, "02-22", bagels, ["07:00"])
    expect cards(cast.admin.open_tab("/logs"))
      == ["Mon, Feb 22, bo: Clean", "Mon, Feb 22, ann: 1 won't count", "Mon, Feb 22, ann: Clean"]
  })
}
