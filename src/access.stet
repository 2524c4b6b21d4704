// Who may see and do what. An export that takes `Staff` is for coordinators, and every export gets
// its logs, prices and invoices from here.
import calls
import server/backend { Staff, User }
import server/private_rows { Private }
import ../share/calendar { Week, week_of }
import ../share/counting { Airing }
import ../share/log_status { Status }
import ./roles { Role }
import ./state { Invoice, Log, Mention, Price, State }
import ./station

pub fn is_coordinator(user: User) -> Bool { user.role >= Role.coordinator.rank() }

pub fn check_may_start_logs(user: User) {
  if is_coordinator(user) { fail calls.forbidden("Only reporters keep logs.") }
}

pub fn check_may_decide(user: User) {
  if not is_coordinator(user) {
    fail calls.forbidden("Only a coordinator can accept or return a log.")
  }
}

// A coordinator's name is only for them to change.
pub fn may_correct_name(user: User, their_rank: Int) -> Bool {
  is_coordinator(user) and their_rank < Role.coordinator.rank()
}

// ## Seeing prices and invoices
// Only the server can make a `Staff`, and only for a coordinator's call.

pub fn price(_: Staff, stored: Private<Price>) -> Price {
  stored.read(private_rows.read_as(stored.owner)) else panic("that's its owner")
}

pub fn invoice(_: Staff, stored: Private<Invoice>) -> read Invoice {
  from stored

  stored.read(private_rows.read_as(stored.owner)) else panic("that's its owner")
}

// ## Seeing logs

// A log, with what's kept outside it.
pub data FiledLog { id: Text, reporter_id: Text, log: Log }

// Returns none if the user may not see this log.
pub fn read_log(user: User, stored: Private<Log>) -> Log? {
  claim (result is not none) == (stored.owner == user.id or user.role >= Role.coordinator.rank())

  stored.read(private_rows.read_as(if is_coordinator(user) { stored.owner } else { user.id }))
}

// Leaves out the logs that the user may not see.
fn logs(db: State, user: User, ids: [Text]) -> List<FiledLog> {
  claim every filed in result { ids.has(filed.id) and is_shown_to(db, user, filed) }
  claim every id in ids {
    if db.logs.row(id) is some(stored) and may_see(user, stored.owner) {
      any filed in result { filed.id == id }
    }
  }

  ids.filter_map(id => find_log(db, user, id))
}

pub fn own_logs(db: State, user: User) -> List<FiledLog> {
  logs(db, user, db.logs.all_with_key(it => it.reporter, user.id).keys())
}

pub fn logs_in_week(db: State, user: User, week: Week) -> List<FiledLog> {
  logs(db, user, db.log_ids_in(week))
}

pub fn logs_since(db: State, user: User, week: Week) -> List<FiledLog> {
  logs(db, user, db.logs.all_by(it => it.week).from(week).keys())
}

// Someone else's log gets the same answer as one that doesn't exist.
pub fn log(db: State, user: User, id: Str) -> FiledLog {
  find_log(db, user, id) else fail calls.not_found("That log has been deleted, or isn't yours.")
}

fn find_log(db: State, user: User, id: Str) -> FiledLog? {
  claim (result is not none) == (db.logs.row(id) is some(stored) and may_see(user, stored.owner))
  claim if result is some(filed) { filed.id == id and is_shown_to(db, user, filed) }

  stored = try db.logs.get(id)
  FiledLog { id, reporter_id: stored.owner, log: try read_log(user, stored) }
}

spec fn may_see(user: User, reporter_id: Str) -> Bool {
  reporter_id == user.id or user.role >= Role.coordinator.rank()
}

// True if this is the log as it's saved, and the user may see it.
spec fn is_shown_to(db: State, user: User, filed: FiledLog) -> Bool {
  db.logs.row(filed.id)?.owner == filed.reporter_id
    and identical(db.log_under(filed.id), some(filed.log))
    and may_see(user, filed.reporter_id)
}

// The logs that some figures go by. A forecast takes the log `also` as if it were handed in.
pub type Scope = accepted | forecast(this_week: Week, also: Text?)

pub fn Scope.takes(self, id: Str, log: Log) -> Bool {
  :forecast(this_week, also) = self else return log.status is :accepted
  if also == id { return true }
  match log.status {
    :accepted | :handed_in => true
    :draft => log.week >= this_week
    :returned => false
  }
}

// The times in a week's logs that are in `scope`, by sponsor. What counts depends on everyone's, so
// this reads every log, but it leaves out who read each one and all that they wrote.
pub fn airings(db: State, week: Week, scope: Scope) -> Map<Text, List<Airing>> {
  claim every sponsor_id: Text {
    (result.get(sponsor_id) else []) == aired(db, db.log_ids_in(week), scope, sponsor_id)
  }

  var by_sponsor = Map<Text, List<Airing>>()
  ids = db.log_ids_in(week)
  for done, id in ids {
    invariant every sponsor_id: Text {
      (by_sponsor.get(sponsor_id) else []) == aired(db, ids[..done], scope, sponsor_id)
    }

    stored = db.logs.get(id) else panic("the index has only saved logs")
    contents = stored.read(private_rows.read_as(stored.owner)) else panic("that's its owner")
    if not scope.takes(id, contents) { continue }
    for at, mention in contents.mentions {
      invariant every sponsor_id: Text {
        (by_sponsor.get(sponsor_id) else [])
          == aired(db, ids[..done], scope, sponsor_id)
            + airings_of(contents.mentions[..at], sponsor_id)
      }

      by_sponsor.get_or_insert(mention.sponsor_id, [])
        .push(Airing { id: mention.id, time: mention.time })
    }
  }

  by_sponsor
}

// A sponsor's mentions in those logs.
spec fn aired(db: State, log_ids: [Text], scope: Scope, sponsor_id: Str) -> [Airing] {
  log_ids.flat_map(id => aired_in(id, db.log_under(id), scope, sponsor_id))
}

spec fn aired_in(id: Text, saved: Log?, scope: Scope, sponsor_id: Str) -> [Airing] {
  contents = saved else return []
  is_skipped = match scope {
    :accepted => contents.status != :accepted
    :forecast(this_week, also) => also != id
      and (contents.status == :returned
        or (contents.status == :draft and contents.week < this_week))
  }

  if is_skipped { [] } else { airings_of(contents.mentions, sponsor_id) }
}

spec fn airings_of(mentions: [Mention], sponsor_id: Str) -> [Airing] {
  mentions.filter(it => it.sponsor_id == sponsor_id).map(it => Airing { id: it.id, time: it.time })
}

// ## Changing logs

pub type Action = change | delete | accept | send_back

// Returns the log if the user may do `action` to it, and otherwise tells them why not.
pub fn log_to(db: State, user: User, id: Str, action: Action) -> FiledLog {
  if action is :accept | :send_back { check_may_decide(user) }
  filed = log(db, user, id)
  if refusal_to(user, filed, action) is some(reason) { fail calls.forbidden(reason) }
  station.check_is_open(db, filed.log.week)
  filed
}

// The page offers just these.
pub fn allowed(db: State, user: User, filed: FiledLog) -> List<Action> {
  if not db.is_open(filed.log.week) { return [] }
  Action.all.filter(action => refusal_to(user, filed, action) is none)
}

fn refusal_to(user: User, filed: FiledLog, action: Action) -> Text? {
  is_own = filed.reporter_id == user.id
  if refusal(action, is_own, filed.log.status) is some(reason) { return reason }
  if action is :delete and filed.log.history.any(step => step.status is :accepted | :returned) {
    return "A coordinator has decided on this log, so it can't be deleted."
  }

  none
}

// Whoever can see a log that isn't their own is a coordinator. The first row that matches wins.
table refusal(action: Action, is_own: Bool, status: Status) -> Str? {
  :change or :delete | false | _         => "Only its reporter can change a log. Return it to them instead."
  :change or :delete | true  | :accepted => "This log has been accepted, so it can't be changed."
  :change or :delete | true  | _         => none
  _                  | true  | _         => "Another coordinator has to decide on your own log."
  _                  | false | :draft    => "This log isn't handed in. Its reporter is still working on it."
  _                  | false | :returned => "This log has already been returned."
  :accept            | false | :accepted => "This log has already been accepted."
  _                  | false | _         => none
}
