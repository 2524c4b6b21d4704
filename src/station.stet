// The station's name and its clock. Every day and time in the app is the station's own, wherever
// the person who is reading may be.
import calls { Edit }
import time { Date }
import tzdata
import zone { Zone }
import server/backend { Now, Staff, User }
import ../share/calendar { AirTime, instant_of, minute_of, Week, week_of }
import ./state { Name, State, Station }

// `zone` is none if its field was left blank, which is refused.
pub data Settings { name: Name, zone: Text? }

// How far back a new station may begin, to enter logs that it has on paper.
pub type WeeksAgo = Int where 0 <= it <= 4, "Begin at most four weeks ago."

pub data Today { date: Date, this_week: Week, first_week: Week, first_open_week: Week }

pub fn saved(db: State) -> Station {
  db.station else fail calls.invalid("A coordinator has to set up the station first.")
}

pub fn zone_of(station: Station) -> Zone {
  tzdata.load(station.zone) else panic("a zone is looked up before it's saved")
}

pub fn air_time_at(station: Station, moment: Moment) -> AirTime {
  claim result.instant * 60_000 <= moment.ms() < (result.instant + 1) * 60_000
  claim tzdata.load(station.zone)?.to_local(moment) is some(shown)
    and result.day == shown.date
    and result.minute == shown.time.hour * 60 + shown.time.minute

  local = zone_of(station).to_local(moment)
  AirTime { day: local.date, minute: minute_of(local.time), instant: instant_of(moment) }
}

pub fn this_week(station: Station, now: Moment) -> Week { week_of(air_time_at(station, now).day) }

pub fn today_at(station: Station, now: Moment) -> Today {
  date = air_time_at(station, now).day
  Today {
    date,
    this_week: week_of(date),
    first_week: station.first_week,
    first_open_week: station.first_open_week,
  }
}

export query today(_user: User, db: State, now: Now) -> Today { today_at(saved(db), now) }

// This changes every minute, so it's kept out of `today`, which most screens follow.
export query clock(_: Staff, db: State, now: Now) -> AirTime { air_time_at(saved(db), now) }

// This is none until the station has been set up.
export query settings(_user: User, db: State) -> Settings? { db.station.map(settings_of) }

// Taking the store keeps an open page from asking for these again every few seconds.
export query zone_names(_: Staff, _db: State) -> List<Text> { tzdata.names() }

export mutation set_up(_: Staff, edit db: State, now: Now, chosen: Settings, weeks_ago: WeeksAgo) {
  if db.station is not none { fail calls.invalid("The station has already been set up.") }
  (zone_name, clock) = find_zone(chosen.zone)
  first_week = week_of(clock.to_local(now).date) - weeks_ago
  db.station = Station {
    name: chosen.name,
    zone: zone_name,
    first_week,
    first_open_week: first_week,
  }
}

export mutation change(_: Staff, edit db: State, now: Now, typed: Edit<Settings>) -> Settings {
  station = saved(db)
  changed = typed.over(settings_of(station))
  (zone_name, clock) = find_zone(changed.zone)
  if zone_name != station.zone { check_may_move(db, now, clock) }
  db.station = Station { ..station, name: changed.name, zone: zone_name }
  changed
}

fn check_may_move(db: State, now: Moment, clock: Zone) {
  if db.has_open_logs() {
    fail calls.invalid(
      "The time zone can only change while the open weeks have no logs.",
      field: "zone",
    )
  }

  if not db.is_open(week_of(clock.to_local(now).date)) {
    fail calls.invalid(
      "It's still last week there, and that week isn't open. Change this once it's Monday there.",
      field: "zone",
    )
  }
}

fn settings_of(station: Station) -> Settings { Settings { name: station.name, zone: station.zone } }

fn find_zone(chosen: Text?) -> (Text, Zone) {
  if chosen is some(name) and tzdata.load(name) is some(found) { return (name, found) }
  fail calls.invalid("Choose a time zone from the list.", field: "zone")
}

pub fn check_is_open(db: State, week: Week) {
  if week < saved(db).first_week {
    fail calls.invalid("That's before the station's first week.")
  }

  if not db.is_open(week) {
    fail calls.invalid("That week has been closed, so it can't be changed.")
  }
}
