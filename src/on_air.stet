// This week's list for reporters: what's left to read, and when a mention would count. It's a
// forecast, since reporters need to know what's left before the coordinator has caught up.
import time { Date }
import server/backend { Now, Tx, User }
import ../share/calendar { AirTime, Week, week_of, weekday_of }
import ../share/rulings { Ruling }
import ../share/tally { Tally }
import ../share/terms { Slot, slot_of, Terms }
import ./logs { Entry }
import ./sponsors
import ./standings { Standing }
import ./state { Sponsor, State, Station }
import ./station
import ./access

pub type Cue = read_now | wait_until(Slot) | no_time_left | done

// `room` is how many more could still count this week, and `due_today` how many would keep pace.
pub data Item {
  key sponsor_id: Text,
  name: Text,
  script: Text,
  terms: Terms,
  tally: Tally,
  cue: Cue,
  room: Int,
  due_today: Int,
}

// `week_to_close` is the oldest that has ended but is still open. While there is one, what's
// carried in may change.
pub data WeekList { week: Week, now: AirTime, items: List<Item>, week_to_close: Week? }

pub data Logged { log_id: Text, entry: Entry, ruling: Ruling }

// This is none until the station has been set up.
export query list(_user: User, db: State, now: Now) -> WeekList? {
  // So all that it has from inside a log is what `access.airings` gives.
  claim never uses access.read_log

  settings = try db.station
  time = station.air_time_at(settings, now)
  week = week_of(time.day)
  by_sponsor = standings.in_week(db, week, :forecast(week, none))
  items = sponsors.by_name(db)
    .filter_map(((id, sponsor)) => item_for(settings, time, id, sponsor, try by_sponsor.get(id)))
  week_to_close = if settings.first_open_week < week {
    some(settings.first_open_week)
  } else {
    none
  }

  WeekList { week, now: time, items, week_to_close }
}

// Logs a mention at this minute by the server's clock, so a reporter's own can't be wrong.
export mutation read_now(user: User, edit db: State, edit tx: Tx, sponsor_id: Text) -> Logged {
  time = station.air_time_at(station.saved(db), tx.now)
  (log_id, entry) = logs.add_to_draft(edit db, edit tx, user, sponsor_id, time)
  week = week_of(time.day)
  ruling = standings.in_week(db, week, :forecast(week, none)).get(sponsor_id)?.ruling_on(entry.id)
  Logged { log_id, entry, ruling: ruling else panic("a forecast judges this week's drafts") }
}

fn item_for(
  settings: Station,
  now: AirTime,
  id: Str,
  sponsor: Sponsor,
  standing: Standing,
) -> Item? {
  // Every sponsor who is owed a mention is listed, and is done only when enough have counted.
  claim (result is not none) == (standing.terms is not none and standing.tally.owed() > 0)
  claim if result is some(item) {
    item.tally == standing.tally
      and (item.cue is :done) == (standing.tally.counted >= standing.tally.owed())
  }

  // A reporter is never told to read a mention outside the hours, or too soon after the last.
  claim if result?.cue is some(:read_now) {
    standing.terms is some(promise)
      and promise.covers(weekday_of(now.day), now.minute)
      and (if standing.last_counted is some(last) { now.instant - last.instant >= promise.gap })
  }

  terms = try standing.terms
  if standing.tally.owed() == 0 { return none }
  clear_at = standing.last_counted.map(last => last.instant + terms.gap) else now.instant
  slots = slots_left(settings, terms, now, clear_at)
  Item {
    sponsor_id: id,
    name: sponsor.name,
    script: sponsor.script,
    terms,
    tally: standing.tally,
    cue: if standing.tally.left() == 0 { :done } else { cue_for(slots, now, clear_at) },
    room: slots.size,
    due_today: due_today(standing, slots, now.day),
  }
}

// `clear_at` is the instant at which the gap after the last counted mention ends.
fn slots_left(settings: Station, terms: Terms, now: AirTime, clear_at: Int) -> List<Slot> {
  earliest = station.air_time_at(settings, Moment.from_ms(max(now.instant, clear_at) * 60_000))
  if week_of(earliest.day) != week_of(now.day) { return [] }
  terms.slots_from(slot_of(earliest))
}

fn cue_for(slots: [Slot], now: AirTime, clear_at: Int) -> Cue {
  next = slots.first() else return :no_time_left
  if next == slot_of(now) and clear_at <= now.instant { :read_now } else { :wait_until(next) }
}

// Shares what was left this morning among the days that still have room.
fn due_today(standing: Standing, slots: [Slot], today: Date) -> Int {
  room_today = slots.count(slot => slot.weekday == weekday_of(today))
  if room_today == 0 { return 0 }
  counted_today =
    standing.judged.count(it => it.verdict is :counted and it.airing.time.day == today)
  days_left = Set.of(slots.map(slot => slot.weekday)).size
  left = standing.tally.left()
  share = (left + counted_today).ceil_div(days_left)
  (share - counted_today).clamp(0, min(left, room_today))
}
