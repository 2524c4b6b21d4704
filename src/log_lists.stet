// Lists of logs. A reporter gets their own, and a coordinator gets everyone's.
import time { Date }
import server/backend { User }
import ../share/calendar { Minute }
import ../share/log_status { Status }
import ./access { FiledLog }
import ./account
import ./roles { Role }
import ./state { State }
import ./station

pub data Summary {
  key id: Text,
  day: Date,
  reporter: Text,
  status: Status,
  mention_count: Int,
  first_minute: Minute?,
  last_minute: Minute?,
}

// A coordinator reaches older logs from their weeks.
const closed_weeks_listed = 8

// The newest is first.
export query recent(user: User, db: State) -> List<Summary> {
  claim if succeeds { may_list(db, user, result) }

  since = station.saved(db).first_open_week - closed_weeks_listed
  logs = if access.is_coordinator(user) {
    access.logs_since(db, user, since)
  } else {
    access.own_logs(db, user)
  }

  summaries(db, logs).reversed()
}

// The logs that are waiting for this person to hand them in or to decide on them, oldest first.
export query to_do(user: User, db: State) -> List<Summary> {
  claim if succeeds { may_list(db, user, result) }

  first_open_week = db.station?.first_open_week else return []
  open_logs = access.logs_since(db, user, first_open_week)
  summaries(db, open_logs.filter(filed => is_waiting_for(db, user, filed)))
}

spec fn may_list(db: State, user: User, listed: [Summary]) -> Bool {
  user.role >= Role.coordinator.rank()
    or every summary in listed { db.logs.row(summary.id)?.owner == user.id }
}

fn is_waiting_for(db: State, user: User, filed: FiledLog) -> Bool {
  // An empty log has nothing in it to lose, and can't be handed in.
  if filed.log.mentions.is_empty() { return false }
  allowed = access.allowed(db, user, filed)
  match filed.log.status {
    :draft | :returned => allowed.has(:change)
    :handed_in => allowed.has(:accept)
    :accepted => false
  }
}

// The oldest is first.
pub fn summaries(db: State, logs: [FiledLog]) -> List<Summary> {
  logs
    .map(filed => summary_of(db, filed))
    .sorted_by(it => (it.day, it.first_minute else 0, it.id[..]))
}

fn summary_of(db: State, filed: FiledLog) -> Summary {
  minutes = filed.log.mentions.map(mention => mention.time.minute)
  Summary {
    id: filed.id,
    day: filed.log.day,
    reporter: account.name_of(db, filed.reporter_id),
    status: filed.log.status,
    mention_count: minutes.size,
    first_minute: minutes.min(),
    last_minute: minutes.max(),
  }
}
