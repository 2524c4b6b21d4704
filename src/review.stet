// A coordinator's decisions on the logs that are handed in.
import calls { Seen }
import server/backend { Tx, User }
import ../share/log_status { Status }
import ./access
import ./logs { Stamp, stamp_of }
import ./roles { Role }
import ./state { State, Step }

pub type Reason = Text
  where not it.is_blank() and it.char_count() <= 500,
    "Say what needs fixing, in up to 500 characters."

export mutation accept(user: User, edit db: State, edit tx: Tx, seen: Seen<Stamp>) {
  claim succeeds == may_decide(old db, user, seen.value, from: [:handed_in])
  claim if succeeds { db.log_under(seen.value.id)?.status == :accepted }

  var filed = access.log_to(db, user, seen.value.id, :accept)
  seen.check_unchanged(stamp_of(filed))
  filed.log.status = :accepted
  filed.log.history.push(Step { status: :accepted, by: user.id, at: tx.now, note: "" })
  logs.save(edit db, filed)
}

export mutation send_back(
  user: User,
  edit db: State,
  edit tx: Tx,
  seen: Seen<Stamp>,
  reason: Reason,
) {
  claim succeeds == may_decide(old db, user, seen.value, from: [:handed_in, :accepted])
  claim if succeeds { db.log_under(seen.value.id)?.status == :returned }

  var filed = access.log_to(db, user, seen.value.id, :send_back)
  seen.check_unchanged(stamp_of(filed))
  filed.log.status = :returned
  filed.log.history.push(Step { status: :returned, by: user.id, at: tx.now, note: reason })
  logs.save(edit db, filed)
}

// A coordinator decides on someone else's log in an open week, if it's still the revision they saw.
spec fn may_decide(db: State, user: User, seen: Stamp, from: [Status]) -> Bool {
  (some(log), some(station)) = (db.log_under(seen.id), db.station) else return false
  user.role >= Role.coordinator.rank()
    and db.logs.row(seen.id)?.owner != user.id
    and from.has(log.status)
    and log.week >= max(station.first_week, station.first_open_week)
    and log.revision == seen.revision
}
