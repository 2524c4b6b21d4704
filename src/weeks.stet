// A week's results, for coordinators.
import calls
import time { Date }
import server/backend { Now, Staff, User }
import ../share/basis { Basis }
import ../share/calendar { Week, week_of }
import ../share/tally { Tally }
import ./access
import ./account
import ./log_lists { Summary }
import ./sponsors
import ./standings
import ./state { State }
import ./station { Today }

pub type Stage = running | ended | closed(by: Text)

// What's carried in may still change while `is_last_week_open`.
pub data Period { week: Week, stage: Stage, is_last_week_open: Bool }

pub data SponsorResult { id: Text, name: Text, tally: Tally, not_counted: Int }
pub data Report { period: Period, results: List<SponsorResult>, logs: List<Summary> }

// `day` is any day in the week, or none for this week.
export query report(staff: Staff, db: State, now: Now, day: Date?, basis: Basis) -> Report {
  today = station.today_at(station.saved(db), now)
  period = period_of(db, today, day else today.date)
  by_sponsor = standings.in_week(db, period.week, standings.scope_of(basis, today.this_week))
  results = sponsors.by_name(db).filter_map(((id, sponsor)) => {
    standing = try by_sponsor.get(id)
    SponsorResult {
      id,
      name: sponsor.name,
      tally: standing.tally,
      not_counted: standing.judged.size - standing.tally.counted,
    }
  })

  logs = access.logs_in_week(db, User.of_staff(staff), period.week)
  Report { period, results, logs: log_lists.summaries(db, logs) }
}

pub fn period_of(db: State, today: Today, day: Date) -> Period {
  week = week_of(day)
  if week < today.first_week {
    fail calls.not_found("That's before the station's first week.")
  }

  if week > today.this_week { fail calls.not_found("That week hasn't begun yet.") }
  stage: Stage = match db.closed_weeks.get(week) {
    some(closed) => :closed(account.name_of(db, closed.by))
    none => if week == today.this_week { :running } else { :ended }
  }

  Period { week, stage, is_last_week_open: db.is_open(week - 1) }
}
