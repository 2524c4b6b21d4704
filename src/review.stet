// A coordinator's decisions on the logs that are handed in.
import calls { Seen }
import server/backend { Tx, User }
import ./access
import ./logs { Stamp, stamp_of }
import ./state { State, Step }

pub type Reason = Text
  where not it.is_blank() and it.char_count() <= 500,
    "Say what needs fixing, in up to 500 characters."

export mutation accept(user: User, edit db: State, edit tx: Tx, seen: Seen<Stamp>) {
  var filed = access.log_to(db, user, seen.value.id, :accept)
  seen.check_unchanged(stamp_of(filed))
  filed.log.status = :accepted
  filed.log.history.push(Step { status: :accepted, by: user.id, at: tx.now, note: "" })
  logs.save(edit db, filed)
}

export mutation send_back(
  user: User,
  edit db: State,
  edit tx: Tx,
  seen: Seen<Stamp>,
  reason: Reason,
) {
  var filed = access.log_to(db, user, seen.value.id, :send_back)
  seen.check_unchanged(stamp_of(filed))
  filed.log.status = :returned
  filed.log.history.push(Step { status: :returned, by: user.id, at: tx.now, note: reason })
  logs.save(edit db, filed)
}
