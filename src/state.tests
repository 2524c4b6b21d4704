// These tests break each rule in `State.rules` on purpose. The mutations never do, so nothing else
// would notice if a rule were weakened or removed.
import ../share/terms { drive_time }

const this_week = 2983

// Cleo is a coordinator, and everyone else is a reporter.
fn is_allowed(user_id: Str, make_edit: fn(edit State)) -> Bool {
  before = sample_state()
  role = if user_id == "cleo" { Role.coordinator } else { Role.reporter }
  var after = copy before, tx = saved_state.fake_tx(user_id, Moment.epoch(), role.rank())
  make_edit(edit after)
  saved_state.run_rules(before, after, edit tx)
  tx.broken_rule is none
}

fn sample_state() -> State {
  var sample = State { station: sample_station() }
  sample.sponsors.insert("tires", Sponsor { name: "Tires", script: "" })
  sample.promises.insert(("tires", this_week - 1), Promise { terms: drive_time(5) })
  sample
}

fn sample_station() -> Station {
  Station { name: "KTRF", zone: "UTC", first_week: this_week - 1, first_open_week: this_week }
}

test "only a coordinator sets someone else's name" {
  expect is_allowed(each("ann", "cleo"), current => current.names.put("ann", "Ann"))
  expect not is_allowed("bo", current => current.names.put("ann", "Ann"))
}

test "only a coordinator changes the station, its sponsors or their promises" {
  renamed = Station { ..sample_station(), name: "WXYZ" }
  expect is_allowed("cleo", current => { current.station = renamed })
  expect not is_allowed("ann", current => { current.station = renamed })

  who = each("cleo", "ann")
  bagels = Sponsor { name: "Bagels", script: "" }
  expect is_allowed(who, current => current.sponsors.put("bagels", bagels)) == (who == "cleo")
  expect is_allowed(who, current => current.promises.put(("tires", this_week), Promise {
    terms: drive_time(1),
  })) == (who == "cleo")
}

test "a sponsor is never removed" {
  expect not is_allowed("cleo", current => current.sponsors.remove("tires"))
}

test "a closed week's promises never change" {
  last_week = ("tires", this_week - 1)
  expect not is_allowed("cleo", current => current.promises.put(last_week, Promise {
    terms: drive_time(1),
  }))

  expect not is_allowed("cleo", current => current.promises.remove(last_week))
}
