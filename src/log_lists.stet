// Lists of logs. A reporter gets their own, and a coordinator gets everyone's.
import time { Date }
import server/backend { Now, User }
import ../share/calendar { Minute }
import ../share/log_status { Status }
import ./access { FiledLog }
import ./account
import ./doubts { Doubt }
import ./logs { Stamp, stamp_of }
import ./roles { Role }
import ./state { State }
import ./station

pub data Summary {
  key id: Text,
  day: Date,
  reporter: Text,
  status: Status,
  mention_count: Int,
  first_minute: Minute?,
  last_minute: Minute?,
}

// A log that awaits a decision. It's clean if it has no `doubts`.
pub data Waiting { summary: Summary, stamp: Stamp, doubts: List<Doubt> }

pub data Cards { to_decide: List<Waiting>, to_hand_in: List<Summary> }

// A coordinator reaches older logs from their weeks.
const closed_weeks_listed = 8

// The newest is first.
export query recent(user: User, db: State) -> List<Summary> {
  claim if succeeds { may_list(db, user, result) }

  since = station.saved(db).first_open_week - closed_weeks_listed
  logs = if access.is_coordinator(user) {
    access.logs_since(db, user, since)
  } else {
    access.own_logs(db, user)
  }

  summaries(db, logs).reversed()
}

// The logs that are waiting for this person to hand them in or to decide on them, oldest first.
export query to_do(user: User, db: State) -> List<Summary> {
  claim if succeeds { may_list(db, user, result) }

  summaries(db, waiting_for(db, user))
}

// The same logs, for the Logs screen. Every screen asks for `to_do`, so that doesn't judge them.
export query cards(user: User, db: State, now: Now) -> Cards {
  claim if succeeds {
    may_list(db, user, result.to_hand_in)
      and (user.role >= Role.coordinator.rank() or result.to_decide.is_empty())
  }

  to_hand_in = to_do(user, db).filter(log => log.status is not :handed_in)
  Cards { to_decide: to_decide(db, user, now), to_hand_in }
}

pub fn to_decide(db: State, user: User, now: Moment) -> List<Waiting> {
  claim if succeeds and db.station is some(settings) {
    every it in result {
      db.log_under(it.stamp.id) is some(log)
        and log.revision == it.stamp.revision
        and it.doubts.is_empty() == doubts.is_clean(db, station.this_week(settings, now), log)
    }
  }

  claim if succeeds and user.role < Role.coordinator.rank() { result.is_empty() }

  handed_in = waiting_for(db, user).filter(filed => filed.log.status is :handed_in)
  vetted = doubts.about(db, station.this_week(station.saved(db), now), handed_in)
  vetted
    .map(it => Waiting {
      summary: summary_of(db, it.filed),
      stamp: stamp_of(it.filed),
      doubts: it.doubts,
    })
    .sorted_by(it => place_of(it.summary))
}

spec fn may_list(db: State, user: User, listed: [Summary]) -> Bool {
  user.role >= Role.coordinator.rank()
    or every summary in listed { db.logs.row(summary.id)?.owner == user.id }
}

fn waiting_for(db: State, user: User) -> List<FiledLog> {
  claim every filed in result {
    identical(db.log_under(filed.id), some(filed.log))
      and (user.role >= Role.coordinator.rank()
        or (db.logs.row(filed.id)?.owner == user.id and filed.log.status != :handed_in))
  }

  first_open_week = db.station?.first_open_week else return []
  access.logs_since(db, user, first_open_week).filter(filed => is_waiting_for(db, user, filed))
}

fn is_waiting_for(db: State, user: User, filed: FiledLog) -> Bool {
  // An empty log has nothing in it to lose, and can't be handed in.
  if filed.log.mentions.is_empty() { return false }
  allowed = access.allowed(db, user, filed)
  match filed.log.status {
    :draft | :returned => allowed.has(:change)
    :handed_in => allowed.has(:accept)
    :accepted => false
  }
}

// The oldest is first.
pub fn summaries(db: State, logs: [FiledLog]) -> List<Summary> {
  logs.map(filed => summary_of(db, filed)).sorted_by(it => place_of(it))
}

fn place_of(log: Summary) -> (Date, Minute, Str) { (log.day, log.first_minute else 0, log.id[..]) }

fn summary_of(db: State, filed: FiledLog) -> Summary {
  minutes = filed.log.mentions.map(mention => mention.time.minute)
  Summary {
    id: filed.id,
    day: filed.log.day,
    reporter: account.name_of(db, filed.reporter_id),
    status: filed.log.status,
    mention_count: minutes.size,
    first_minute: minutes.min(),
    last_minute: minutes.max(),
  }
}
