// A coordinator's decisions on the logs that are handed in.
import calls { Seen }
import server/backend { Tx, User }
import ../share/log_status { Status }
import ./access { FiledLog }
import ./doubts
import ./log_lists
import ./logs { Stamp, stamp_of }
import ./roles { Role }
import ./state { Log, State, Step }
import ./station

pub type Reason = Text
  where not it.is_blank() and it.char_count() <= 500,
    "Say what needs fixing, in up to 500 characters."

export mutation accept(user: User, edit db: State, edit tx: Tx, seen: Seen<Stamp>) {
  claim succeeds == may_decide(old db, user, seen.value, from: [:handed_in])
  claim if succeeds { accepts_just(old db, db, [seen.value], user, tx.now) }

  filed = access.log_to(db, user, seen.value.id, :accept)
  seen.check_unchanged(stamp_of(filed))
  save_accepted(edit db, filed, user, tx.now)
}

// Accepts all the logs that the coordinator was asked about, or none. Another log or a promise can
// spoil one without changing its revision, so each is judged again.
export mutation accept_clean(user: User, edit db: State, edit tx: Tx, seen: Seen<List<Stamp>>) {
  claim if succeeds { accepts_just(old db, db, seen.value, user, tx.now) }

  claim if succeeds {
    (old db).station is some(settings) and every stamp in seen.value {
      (old db).log_under(stamp.id) is some(log)
        and log.revision == stamp.revision
        and doubts.is_clean(old db, station.this_week(settings, tx.now), log)
    }
  }

  access.check_may_decide(user)
  waiting = log_lists.to_decide(db, user, tx.now)
  clean = Set.of(waiting.filter(it => it.doubts.is_empty()).map(it => it.stamp))
  seen.check_unchanged(seen.value.filter(stamp => clean.has(stamp)), message: no_longer_clean)

  accept_each(edit db, seen.value, user, tx.now)
}

fn accept_each(edit db: State, stamps: [Stamp], user: User, now: Moment) {
  claim if succeeds { accepts_just(old db, db, stamps, user, now) }

  for done, stamp in stamps {
    invariant accepts_just(old db, db, stamps[..done], user, now)

    save_accepted(edit db, access.log_to(db, user, stamp.id, :accept), user, now)
  }
}

const no_longer_clean = "Nothing was accepted. One of those logs has changed, been decided on or stopped being clean. Check the cards again."

fn save_accepted(edit db: State, take filed: FiledLog, user: User, now: Moment) {
  filed.log.status = :accepted
  filed.log.history.push(Step { status: :accepted, by: user.id, at: now, note: "" })
  logs.save(edit db, filed)
}

export mutation send_back(
  user: User,
  edit db: State,
  edit tx: Tx,
  seen: Seen<Stamp>,
  reason: Reason,
) {
  claim succeeds == may_decide(old db, user, seen.value, from: [:handed_in, :accepted])
  claim if succeeds { db.log_under(seen.value.id)?.status == :returned }

  var filed = access.log_to(db, user, seen.value.id, :send_back)
  seen.check_unchanged(stamp_of(filed))
  filed.log.status = :returned
  filed.log.history.push(Step { status: :returned, by: user.id, at: tx.now, note: reason })
  logs.save(edit db, filed)
}

// A coordinator decides on someone else's log in an open week, if it's still the revision they saw.
spec fn may_decide(db: State, user: User, seen: Stamp, from: [Status]) -> Bool {
  (some(log), some(station)) = (db.log_under(seen.id), db.station) else return false
  user.role >= Role.coordinator.rank()
    and db.logs.row(seen.id)?.owner != user.id
    and from.has(log.status)
    and log.week >= max(station.first_week, station.first_open_week)
    and log.revision == seen.revision
}

// True if those logs have been accepted, and nothing else has changed. Both ways of accepting claim
// this, so they save the same rows, and every week's results are worked out from those.
spec fn accepts_just(
  before: State,
  after: State,
  stamps: [Stamp],
  user: User,
  now: Moment,
) -> Bool {
  identical(after, State { ..before, logs: after.logs }) and every id: Text {
    if stamps.any(stamp => stamp.id == id) {
      is_accepted(before, after, id, user, now)
    } else {
      identical(after.logs.row(id), before.logs.row(id))
    }
  }
}

spec fn is_accepted(before: State, after: State, id: Text, user: User, now: Moment) -> Bool {
  (some(was), some(log)) = (before.log_under(id), after.log_under(id)) else return false
  may_decide(before, user, Stamp { id, revision: was.revision }, from: [:handed_in])
    and after.logs.row(id)?.owner == before.logs.row(id)?.owner
    and (log.day, log.week, log.mentions) == (was.day, was.week, was.mentions)
    and log.status is :accepted
    and log.history == was.history + [Step { status: :accepted, by: user.id, at: now, note: "" }]
    and log.revision == was.revision + 1
}
