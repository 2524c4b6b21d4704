// Closing a week, which makes its results final, and with them what it carries into the next.
import calls { Seen }
import time { Date }
import unicode
import server/backend { Now, Staff, Tx, User }
import ../share/calendar { Week }
import ../share/tally { Tally }
import ../share/wording
import ./access { FiledLog }
import ./account
import ./logs { has_changed_since_handed_in, Stamp, stamp_of }
import ./standings
import ./state { ClosedWeek, Log, State }
import ./station

pub type Cause = never_handed_in | changed | returned

// A log that has mentions, but isn't accepted.
pub data LeftOut { stamp: Stamp, day: Date, reporter: Text, mentions: Int, cause: Cause }

// All that closing a week would settle. `left_out` is in order of day, and then of reporter's name.
pub data Closing { week: Week, tallies: List<Tally>, left_out: List<LeftOut> }

pub type Readiness = ready(Closing) | blocked(reason: Text)

export query readiness(staff: Staff, db: State, now: Now, week: Week) -> Readiness {
  readiness_of(db, User.of_staff(staff), now, week)
}

export mutation close(staff: Staff, edit db: State, edit tx: Tx, seen: Seen<Closing>) {
  claim if succeeds and access.is_coordinator(User.of_staff(staff)) {
    lists_all_that_it_loses(old db, seen.value)
  }

  var settings = station.saved(db)
  week = seen.value.week
  match readiness_of(db, User.of_staff(staff), tx.now, week) {
    :blocked(reason) => fail calls.invalid(reason)
    :ready(closing) => seen.check_unchanged(closing)
  }

  outcomes = standings.outcomes_of(standings.in_week(db, week, :accepted))
  db.closed_weeks.insert(week, ClosedWeek { by: staff.id, at: tx.now, outcomes })
  settings.first_open_week += 1
  db.station = settings
}

spec fn lists_all_that_it_loses(db: State, closing: Closing) -> Bool {
  every id in db.log_ids_in(closing.week) {
    if db.log_under(id) is some(log) { is_accounted_for(id, log, closing.left_out) }
  }
}

// True if the log has nothing to lose, or else is listed with its day and its number of mentions.
spec fn is_accounted_for(id: Text, log: Log, left_out: [LeftOut]) -> Bool {
  log.status == :accepted or log.mentions.size == 0 or any listed in left_out {
    listed.stamp.id == id and listed.day == log.day and listed.mentions == log.mentions.size
  }
}

fn readiness_of(db: State, user: User, now: Moment, week: Week) -> Readiness {
  // A coordinator can close a week exactly when it's the next, has ended, and has no log waiting.
  claim if db.station is some(settings) and access.is_coordinator(user) {
    succeeds
      and (result is :ready(_))
        == (week == settings.first_open_week
          and week < station.this_week(settings, now)
          and every id in db.log_ids_in(week) { db.log_under(id)?.status != :handed_in })
  }

  claim if succeeds and access.is_coordinator(user) and result is :ready(closing) {
    closing.week == week and lists_all_that_it_loses(db, closing)
  }

  today = station.today_at(station.saved(db), now)
  if week < today.first_open_week { return :blocked("This week has already been closed.") }
  if week >= today.this_week {
    return :blocked("A week can be closed once its Sunday is over.")
  }

  if week > today.first_open_week {
    return :blocked(
      "Weeks close in order, so close {wording.week_dates(today.first_open_week)} first."
    )
  }

  logs = access.logs_in_week(db, user, week)
  waiting = logs.count(filed => filed.log.status is :handed_in)
  if waiting > 0 {
    return :blocked(
      "Accept or return the {waiting.with_noun("log", "logs")} handed in for this week before you close it."
    )
  }

  tallies = standings.in_week(db, week, :accepted).values().map(standing => standing.tally)
  :ready(Closing { week, tallies, left_out: left_out_among(db, logs) })
}

fn left_out_among(db: State, logs: [FiledLog]) -> List<LeftOut> {
  claim every filed in logs { is_accounted_for(filed.id, filed.log, result) }

  logs
    .filter(filed => filed.log.status is not :accepted and not filed.log.mentions.is_empty())
    .map(filed => left_out_of(db, filed))
    .sorted_by(it => (it.day, unicode.name_key(it.reporter)))
}

fn left_out_of(db: State, filed: FiledLog) -> LeftOut {
  LeftOut {
    stamp: stamp_of(filed),
    day: filed.log.day,
    reporter: account.name_of(db, filed.reporter_id),
    mentions: filed.log.mentions.size,
    cause: cause_for(filed.log),
  }
}

fn cause_for(log: Log) -> Cause {
  if log.status is :returned { return :returned }
  if has_changed_since_handed_in(log) { :changed } else { :never_handed_in }
}
