// Sponsors, and what each has been promised from week to week.
import calls { Edit, Seen }
import unicode
import server/backend { Now, Staff, Tx }
import ../share/calendar { Week }
import ../share/terms { max_weeks_ahead, Terms }
import ../share/wording
import ./names { key_of }
import ./state { Name, Script, Sponsor, State }
import ./station

pub data Details { name: Name, script: Script }

// A promise stands from its `week` until the sponsor's next one.
pub data Promise { week: Week, terms: Terms }

// A sponsor with their `promises`, which are in order of week. There's always one.
pub data Sponsorship { key id: Text, details: Details, promises: List<Promise> }

pub data NewSponsor { details: Details, promise: Promise }

// The promise that stands in a week, if one has begun by then.
pub fn terms_in(db: State, sponsor_id: Str, week: Week) -> Terms? {
  claim is_standing_promise(db, sponsor_id, week, result)

  promises_of(db, sponsor_id).last_where(promise => promise.week <= week)?.terms
}

// True if `terms` is the sponsor's latest promise to have begun by that week, or none if none has.
spec fn is_standing_promise(db: State, sponsor_id: Text, week: Week, terms: Terms?) -> Bool {
  if terms is none {
    every start: Week { start > week or db.promises.row((sponsor_id, start)) is none }
  } else {
    any start: Week {
      start <= week and db.promises.row((sponsor_id, start))?.terms == terms and every later: Week {
        if start < later <= week { db.promises.row((sponsor_id, later)) is none }
      }
    }
  }
}

// Every sponsor's id and row, in order of name.
pub fn by_name(db: State) -> List<(Text, Sponsor)> {
  claim every i in 0..result.size {
    every j in 0..i { result[i].0 != result[j].0 }
  }

  db.sponsors.all().to_list().sorted_by(((_, sponsor)) => unicode.name_key(sponsor.name))
}

pub fn saved(db: State, id: Str) -> Sponsor {
  db.sponsors.get(id) else fail calls.not_found("There's no such sponsor.")
}

export query list(_: Staff, db: State) -> List<Sponsorship> {
  by_name(db).map(((id, _)) => sponsorship_of(db, id))
}

export query one(_: Staff, db: State, id: Text) -> Sponsorship { sponsorship_of(db, id) }

export mutation add(_: Staff, edit db: State, edit tx: Tx, sponsor: NewSponsor) -> Text {
  NewSponsor { details, promise } = sponsor
  Promise { week, terms } = promise
  id = tx.new_id()
  check_name_is_free(db, id, details.name)
  check_promise(db, tx.now, week, terms)
  db.sponsors.insert(id, Sponsor { name: details.name, script: details.script })
  db.promises.put((id, week), state.Promise { terms })
  id
}

export mutation change(_: Staff, edit db: State, id: Text, details: Edit<Details>) -> Details {
  changed = details.over(details_of(saved(db, id)))
  check_name_is_free(db, id, changed.name)
  db.sponsors.put(id, Sponsor { name: changed.name, script: changed.script })
  changed
}

export mutation add_promise(_: Staff, edit db: State, now: Now, id: Text, promise: Promise) {
  Promise { week, terms } = promise
  _ = saved(db, id)
  check_promise(db, now, week, terms)
  if db.promises.has((id, week)) {
    fail calls.invalid("A promise already starts in that week. Edit that one instead.")
  }

  db.promises.put((id, week), state.Promise { terms })
}

export mutation change_promise(
  _: Staff,
  edit db: State,
  now: Now,
  id: Text,
  week: Week,
  terms: Edit<Terms>,
) -> Terms {
  changed = terms.over(saved_terms(db, id, week))
  check_promise(db, now, week, changed)
  db.promises.put((id, week), state.Promise { terms: changed })
  changed
}

export mutation remove_promise(_: Staff, edit db: State, id: Text, seen: Seen<Promise>) {
  week = seen.value.week
  seen.check_unchanged(Promise { week, terms: saved_terms(db, id, week) })
  station.check_is_open(db, week)
  if db.promises.count_under(id) == 1 {
    fail calls.invalid("That's their only promise. To end it, set it to 0 a week.")
  }

  db.promises.remove((id, week))
}

fn sponsorship_of(db: State, id: Str) -> Sponsorship {
  Sponsorship { id, details: details_of(saved(db, id)), promises: promises_of(db, id) }
}

fn details_of(sponsor: Sponsor) -> Details {
  Details { name: sponsor.name, script: sponsor.script }
}

fn promises_of(db: State, id: Str) -> List<Promise> {
  claim every promise in result { db.promises.row((id, promise.week))?.terms == promise.terms }
  claim every week: Week {
    db.promises.row((id, week)) is none or any promise in result { promise.week == week }
  }

  claim every i in 0..result.size {
    every j in i + 1..result.size { result[i].week < result[j].week }
  }

  db.promises.all()
    .under(id)
    .to_list()
    .map((((_, week), row)) => Promise { week, terms: row.terms })
}

fn saved_terms(db: State, id: Str, week: Week) -> Terms {
  db.promises.get((id, week))?.terms else fail calls.not_found("That promise has been removed.")
}

// Reporters pick a sponsor by name, so two can't share one.
fn check_name_is_free(db: State, id: Str, name: Str) {
  for other_id, other in db.sponsors.all().to_map() {
    if other_id != id and key_of(other.name) == key_of(name) {
      fail calls.invalid("There's already a sponsor with that name.")
    }
  }
}

fn check_promise(db: State, now: Moment, week: Week, terms: Terms) {
  if week > station.this_week(station.saved(db), now) + max_weeks_ahead {
    fail calls.invalid("A promise can start at most a year ahead.")
  }

  station.check_is_open(db, week)
  room = terms.room()
  if terms.per_week > room {
    fail calls.invalid(
      "Those hours only have room for {room} a week, {wording.gap(terms.gap)} apart."
    )
  }
}
