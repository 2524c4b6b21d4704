// Lists of logs. A reporter gets their own, and a coordinator gets everyone's.
import time { Date }
import server/backend { User }
import ../share/calendar { Minute, Week, week_of }
import ../share/log_status { Status }
import ./access { FiledLog }
import ./account
import ./state { State }
import ./station

pub data Summary {
  key id: Text,
  day: Date,
  reporter: Text,
  status: Status,
  mention_count: Int,
  first_minute: Minute?,
  last_minute: Minute?,
}

// A coordinator reaches older logs from their weeks.
const closed_weeks_listed = 8

// The newest is first.
export query recent(user: User, db: State) -> List<Summary> {
  since: Week = station.saved(db).first_open_week - closed_weeks_listed
  logs = if access.is_coordinator(user) {
    access.logs(db, user, db.logs.all_by(it => it.week).from(since).keys())
  } else {
    access.own_logs(db, user)
  }

  summaries(db, logs).reversed()
}

// The logs that are waiting for this person to hand them in or to decide on them, oldest first.
export query to_do(user: User, db: State) -> List<Summary> {
  unfinished = access.own_logs(db, user).filter(filed => is_unfinished(db, filed))
  if not access.is_coordinator(user) { return summaries(db, unfinished) }
  handed_in =
    access.logs(db, user, db.logs.all_with_key(it => it.status, Int(Status.handed_in)).keys())
  summaries(
    db,
    unfinished + handed_in.filter(filed => access.allowed(db, user, filed).has(:accept)),
  )
}

// An empty draft has nothing in it to lose.
fn is_unfinished(db: State, filed: FiledLog) -> Bool {
  db.is_open(week_of(filed.log.day))
    and (filed.log.status is :returned
      or (filed.log.status is :draft and not filed.log.mentions.is_empty()))
}

// The oldest is first.
pub fn summaries(db: State, logs: [FiledLog]) -> List<Summary> {
  logs
    .map(filed => summary_of(db, filed))
    .sorted_by(it => (it.day, it.first_minute else 0, it.id[..]))
}

fn summary_of(db: State, filed: FiledLog) -> Summary {
  minutes = filed.log.mentions.map(mention => mention.time.minute)
  Summary {
    id: filed.id,
    day: filed.log.day,
    reporter: account.name_of(db, filed.reporter_id),
    status: filed.log.status,
    mention_count: minutes.size,
    first_minute: minutes.min(),
    last_minute: minutes.max(),
  }
}
