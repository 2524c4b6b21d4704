// Proves that asking for another reporter's log gives nothing away. Nothing calls this code.
import server/backend { Now, User }
import ./log_views
import ./roles { Role }
import ./state { State }

type Answer<T, E> = shown(T) | refused(E)

fn answer_to<T, E>(ask: fn() -> T fails E) -> Answer<T, E> {
  :shown(ask() catch refusal { return :refused(refusal) })
}

// A reporter gets the same refusal as if that log had never been there.
pub fn anothers_log_looks_missing(edit db: State, user: User, now: Now, id: Text) -> ProofOnly<Bool>
    fails nothing {
  claim result

  if user.role >= Role.coordinator.rank() or db.logs.get(id)?.owner == user.id {
    return proof_only(true)
  }

  before = answer_to(() => log_views.one(user, db, now, id))
  db.logs.remove(id)
  after = answer_to(() => log_views.one(user, db, now, id))
  proof_only(before is :refused(_) and identical(before, after))
}
