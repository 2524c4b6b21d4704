// A coordinator's decisions on the logs that are handed in.
import calls { Seen }
import server/backend { Now, Staff, Tx, User }
import ../share/log_status { Status }
import ./access { FiledLog }
import ./log_lists
import ./logs { Stamp, stamp_of }
import ./roles { Role }
import ./state { State, Step }

pub type Reason = Text
  where not it.is_blank() and it.char_count() <= 500,
    "Say what needs fixing, in up to 500 characters."

export mutation accept(user: User, edit db: State, edit tx: Tx, seen: Seen<Stamp>) {
  claim succeeds == may_decide(old db, user, seen.value, from: [:handed_in])
  claim if succeeds { db.log_under(seen.value.id)?.status == :accepted }

  filed = access.log_to(db, user, seen.value.id, :accept)
  seen.check_unchanged(stamp_of(filed))
  save_accepted(edit db, filed, user, tx.now)
}

// Accepts all the logs that the coordinator was asked about, or none. Another log or a promise can
// spoil one without changing its revision, so each is judged again.
export mutation accept_clean(staff: Staff, edit db: State, now: Now, seen: Seen<List<Stamp>>) {
  user = User.of_staff(staff)
  waiting = log_lists.to_decide(db, user, now)
  clean = Set.of(waiting.filter(it => it.doubts.is_empty()).map(it => it.stamp))
  seen.check_unchanged(seen.value.filter(stamp => clean.has(stamp)), message: no_longer_clean)

  for stamp in seen.value {
    save_accepted(edit db, access.log_to(db, user, stamp.id, :accept), user, now)
  }
}

const no_longer_clean = "Nothing was accepted. One of those logs has changed, been decided on or stopped being clean. Check the cards again."

fn save_accepted(edit db: State, take filed: FiledLog, user: User, now: Moment) {
  filed.log.status = :accepted
  filed.log.history.push(Step { status: :accepted, by: user.id, at: now, note: "" })
  logs.save(edit db, filed)
}

export mutation send_back(
  user: User,
  edit db: State,
  edit tx: Tx,
  seen: Seen<Stamp>,
  reason: Reason,
) {
  claim succeeds == may_decide(old db, user, seen.value, from: [:handed_in, :accepted])
  claim if succeeds { db.log_under(seen.value.id)?.status == :returned }

  var filed = access.log_to(db, user, seen.value.id, :send_back)
  seen.check_unchanged(stamp_of(filed))
  filed.log.status = :returned
  filed.log.history.push(Step { status: :returned, by: user.id, at: tx.now, note: reason })
  logs.save(edit db, filed)
}

// A coordinator decides on someone else's log in an open week, if it's still the revision they saw.
spec fn may_decide(db: State, user: User, seen: Stamp, from: [Status]) -> Bool {
  (some(log), some(station)) = (db.log_under(seen.id), db.station) else return false
  user.role >= Role.coordinator.rank()
    and db.logs.row(seen.id)?.owner != user.id
    and from.has(log.status)
    and log.week >= max(station.first_week, station.first_open_week)
    and log.revision == seen.revision
}
