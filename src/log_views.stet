// Logs as the page shows them, to their reporters and to coordinators.
import time { Date }
import server/backend { Now, User }
import ../share/calendar { AirTime, week_of }
import ../share/log_status { Status }
import ../share/rulings { Ruling }
import ./access { Action, FiledLog, Scope }
import ./account
import ./logs { Entry, entry_of, Stamp, stamp_of }
import ./sponsors
import ./standings { Standing }
import ./state { State, Step }
import ./station

// `ruling` is none if the week was closed without this log.
pub data Line { entry: Entry, sponsor: Text, ruling: Ruling? }

// A sponsor that a mention could be for.
pub data Choice { key id: Text, name: Text, is_owed: Bool }

pub data HistoryLine { status: Status, by: Text, time: AirTime, note: Text }

// `lines` is in time order, and `history` has the oldest first. `is_skipped_by_forecast` is true if
// no other screen's figures go by this log.
pub data LogDetail {
  stamp: Stamp,
  day: Date,
  reporter: Text,
  status: Status,
  lines: List<Line>,
  choices: List<Choice>,
  history: List<HistoryLine>,
  allowed: List<Action>,
  has_changed_since_handed_in: Bool,
  is_week_closed: Bool,
  is_skipped_by_forecast: Bool,
}

export query one(user: User, db: State, now: Now, id: Text) -> LogDetail {
  filed = access.log(db, user, id)
  this_week = station.this_week(station.saved(db), now)
  scope: Scope = if filed.log.status is :accepted { :accepted } else { :forecast(this_week, id) }
  by_sponsor = standings.in_week(db, filed.log.week, scope)
  LogDetail {
    stamp: stamp_of(filed),
    day: filed.log.day,
    reporter: account.name_of(db, filed.reporter_id),
    status: filed.log.status,
    lines: lines_of(db, filed, by_sponsor),
    choices: sponsors.by_name(db).map(((sponsor_id, sponsor)) => Choice {
      id: sponsor_id,
      name: sponsor.name,
      is_owed: (by_sponsor.get(sponsor_id)?.tally.owed() else 0) > 0,
    }),
    history: filed.log.history.map(step => history_line(db, step)),
    allowed: access.allowed(db, user, filed),
    has_changed_since_handed_in: logs.has_changed_since_handed_in(filed.log),
    is_week_closed: not db.is_open(filed.log.week),
    is_skipped_by_forecast: not Scope.forecast(this_week, none).takes(id, filed.log),
  }
}

fn lines_of(db: State, filed: FiledLog, by_sponsor: Map<Text, Standing>) -> List<Line> {
  in_order = filed.log.mentions.sorted_by(mention => (mention.time.instant, mention.id[..]))
  in_order.map(mention => Line {
    entry: entry_of(mention),
    sponsor: sponsors.saved(db, mention.sponsor_id).name,
    ruling: by_sponsor.get(mention.sponsor_id)?.ruling_on(mention.id),
  })
}

fn history_line(db: State, step: Step) -> HistoryLine {
  time = station.air_time_at(station.saved(db), step.at)
  HistoryLine { status: step.status, by: account.name_of(db, step.by), time, note: step.note }
}
