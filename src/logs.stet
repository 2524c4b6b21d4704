// What a reporter does with their own logs.
import calls { Edit, Seen }
import time { Date, TimeOfDay }
import zone { LocalTime }
import server/backend { Tx, User }
import server/private_rows { Private }
import ../share/calendar { AirTime, clock_at, instant_of, Minute, minute_of, week_of }
import ../share/wording
import ./access { FiledLog }
import ./sponsors
import ./state { Log, Mention, Note, State, Step }
import ./station

// A log as someone saw it when they chose to hand it in, delete it or decide on it.
pub data Stamp { id: Text, revision: Int }

// What a reporter enters for a mention.
pub data Reading { sponsor_id: Text, time: TimeOfDay }
pub data Entry { key id: Text, reading: Reading }

// Far more than anyone reads in a shift. rules.stet limits a reporter's whole day.
const max_mentions = 300

pub fn stamp_of(filed: FiledLog) -> Stamp { Stamp { id: filed.id, revision: filed.log.revision } }

pub fn entry_of(mention: Mention) -> Entry {
  reading = Reading { sponsor_id: mention.sponsor_id, time: clock_at(mention.time.minute) }
  Entry { id: mention.id, reading }
}

pub fn save(edit db: State, filed: FiledLog) {
  db.logs.put(filed.id, Private(filed.reporter_id, Log {
    ..filed.log,
    revision: filed.log.revision + 1,
  }))
}

// Returns the id of the reporter's draft for that day, which is begun if there isn't one.
export mutation start(user: User, edit db: State, edit tx: Tx, day: Date) -> Text {
  if day > station.today_at(station.saved(db), tx.now).date {
    fail calls.invalid("That day hasn't come yet.", field: "day")
  }

  station.check_is_open(db, week_of(day))
  find_draft(db, user, day) else file_new(edit db, edit tx, user, Log(day))
}

export mutation add_mention(user: User, edit db: State, edit tx: Tx, id: Text, reading: Reading) {
  var filed = access.log_to(db, user, id, :change)
  time = air_time(db, tx.now, filed.log.day, reading.time)
  add(db, edit filed.log, Mention { id: tx.new_id(), sponsor_id: reading.sponsor_id, time })
  save(edit db, filed)
}

export mutation change_mention(
  user: User,
  edit db: State,
  edit tx: Tx,
  id: Text,
  mention_id: Text,
  typed: Edit<Reading>,
) -> Reading {
  var filed = access.log_to(db, user, id, :change)
  previous = take_out(edit filed.log, mention_id)
  reading = typed.over(entry_of(previous).reading)

  // A time that wasn't changed is kept, since on one night a year the clock shows it twice.
  time = if minute_of(reading.time) == previous.time.minute {
    previous.time
  } else {
    air_time(db, tx.now, filed.log.day, reading.time)
  }

  changed = Mention { id: mention_id, sponsor_id: reading.sponsor_id, time }
  if changed != previous {
    // A time that's kept is ahead of the server's clock if that has been set back.
    if time.instant > instant_of(tx.now) { fail not_yet(time.minute) }
    add(db, edit filed.log, changed)
    save(edit db, filed)
  }

  entry_of(changed).reading
}

export mutation remove_mention(user: User, edit db: State, id: Text, seen: Seen<Entry>) {
  var filed = access.log_to(db, user, id, :change)
  seen.check_unchanged(entry_of(take_out(edit filed.log, seen.value.id)))
  save(edit db, filed)
}

export mutation hand_in(user: User, edit db: State, edit tx: Tx, seen: Seen<Stamp>, note: Note) {
  var filed = access.log_to(db, user, seen.value.id, :change)
  if filed.log.status is :handed_in { fail calls.invalid("This log is already handed in.") }
  seen.check_unchanged(stamp_of(filed))
  if filed.log.mentions.is_empty() { fail calls.invalid("Add a mention before you hand this in.") }
  filed.log.status = :handed_in
  filed.log.history.push(Step { status: :handed_in, by: user.id, at: tx.now, note })
  save(edit db, filed)
}

export mutation delete(user: User, edit db: State, seen: Seen<Stamp>) {
  claim succeeds == may_delete(old db, user, seen.value)

  filed = access.log_to(db, user, seen.value.id, :delete)
  seen.check_unchanged(stamp_of(filed))
  db.logs.remove(filed.id)
}

// A reporter deletes their own log in an open week, if nobody has ever decided on it and it's still
// the revision that they saw.
spec fn may_delete(db: State, user: User, seen: Stamp) -> Bool {
  (some(log), some(settings)) = (db.log_under(seen.id), db.station) else return false
  db.logs.row(seen.id)?.owner == user.id
    and log.status != :accepted
    and log.history.all(step => step.status is :draft | :handed_in)
    and log.week >= max(settings.first_week, settings.first_open_week)
    and log.revision == seen.revision
}

// Returns the id of the log that the mention went into, and its entry there.
pub fn add_to_draft(
  edit db: State,
  edit tx: Tx,
  user: User,
  sponsor_id: Str,
  time: AirTime,
) -> (Text, Entry) {
  mention = Mention { id: tx.new_id(), sponsor_id, time }
  if find_draft(db, user, time.day) is some(id) {
    var filed = access.log_to(db, user, id, :change)
    add(db, edit filed.log, mention)
    save(edit db, filed)

    // The rule about revisions needs this.
    prove (db.log_under(id)?.revision else 0) > ((old db).log_under(id)?.revision else 0)
    return (id, entry_of(mention))
  }

  var log = Log(time.day)
  add(db, edit log, mention)
  (file_new(edit db, edit tx, user, log), entry_of(mention))
}

// A reporter who has handed in the morning's log has no draft, and gets a new one for the
// afternoon.
fn find_draft(db: State, user: User, day: Date) -> Text? {
  access.check_may_start_logs(user)
  access.logs_in_week(db, user, week_of(day))
    .last_where(it => it.log.day == day and it.log.status is :draft)?.id
}

fn file_new(edit db: State, edit tx: Tx, user: User, log: Log) -> Text {
  station.check_is_open(db, log.week)
  id = tx.new_id()
  db.logs.insert(id, Private(user.id, log))
  id
}

fn air_time(db: State, now: Moment, day: Date, clock: TimeOfDay) -> AirTime {
  claim if succeeds {
    result.day == day and result.minute == clock.hour * 60 + clock.minute
  }

  // A typed time is just what a tap would have logged, at some moment that has come.
  claim if succeeds and 0 < day.year < 9999 {
    db.station is some(settings) and any moment: Moment {
      moment <= now and result == station.air_time_at(settings, moment)
    }
  }

  minute = minute_of(clock)
  moment = match station.zone_of(station.saved(db))
      .to_moment(LocalTime { date: day, time: clock_at(minute) }) {
    :unique(only) => only
    :ambiguous(first, _) => first
    :skipped(_, _) =>
      fail calls.invalid("The clocks went forward that night, and skipped {wording.clock(minute)}.")
  }

  if moment > now { fail not_yet(minute) }
  AirTime { day, minute, instant: instant_of(moment) }
}

fn not_yet(minute: Minute) -> calls.CallError {
  calls.invalid("It isn't {wording.clock(minute)} yet. Log a mention after you've read it.")
}

fn add(db: State, edit log: Log, mention: Mention) {
  claim if succeeds {
    log.mentions == (old log.mentions) + [mention]
      and identical(log, Log { ..old log, mentions: log.mentions, status: log.status })
      and log.status == if old log.status is :handed_in { :draft } else { old log.status }
  }

  sponsor = sponsors.saved(db, mention.sponsor_id)
  if log.mentions.any(
    other => other.sponsor_id == mention.sponsor_id and other.time == mention.time
  ) {
    fail calls.invalid(
      "{sponsor.name} is already in this log at {wording.clock(mention.time.minute)}."
    )
  }

  if log.mentions.size >= max_mentions {
    fail calls.invalid("This log is full. Hand it in, and start another.")
  }

  log.mentions.push(mention)
  take_back(edit log)
}

fn take_out(edit log: Log, mention_id: Str) -> Mention {
  position = log.mentions.find_where(mention => mention.id == mention_id)
    else fail calls.not_found("That mention has been removed.")
  take_back(edit log)
  log.mentions.remove(position)
}

// A log that's changed has to be handed in again, so that it's never accepted half corrected.
fn take_back(edit log: Log) {
  if log.status is :handed_in { log.status = :draft }
}

// A log's history begins when it's first handed in, and only `take_back` makes it a draft again.
pub fn has_changed_since_handed_in(log: Log) -> Bool {
  log.status is :draft and not log.history.is_empty()
}
