// One sponsor's week, mention by mention: the record that a coordinator can show them.
import time { Date }
import server/backend { Now, Staff, User }
import ../share/basis { Basis }
import ../share/calendar { AirTime }
import ../share/log_status { Status }
import ../share/rulings { Ruling }
import ../share/tally { Tally }
import ../share/terms { Terms }
import ./access { FiledLog }
import ./account
import ./invoices
import ./sponsors
import ./standings { Standing }
import ./state { State }
import ./station
import ./weeks { Period }

// `ruling` is none if the basis leaves out the mention's log.
pub data Aired {
  key id: Text,
  time: AirTime,
  reporter: Text,
  log_id: Text,
  status: Status,
  ruling: Ruling?,
}

// `mentions` is in time order. `invoice` is the number of the standing one that covers this week.
pub data Statement {
  sponsor: Text,
  period: Period,
  terms: Terms?,
  tally: Tally,
  mentions: List<Aired>,
  invoice: Int?,
}

export query one(
  staff: Staff,
  db: State,
  now: Now,
  day: Date,
  sponsor_id: Text,
  basis: Basis,
) -> Statement {
  today = station.today_at(station.saved(db), now)
  period = weeks.period_of(db, today, day)
  var by_sponsor = standings.in_week(db, period.week, standings.scope_of(basis, today.this_week))
  standing = by_sponsor.swap_remove(sponsor_id)
  mentions = access.logs_in_week(db, User.of_staff(staff), period.week)
    .flat_map(filed => aired_in(db, filed, sponsor_id, standing))
  Statement {
    sponsor: sponsors.saved(db, sponsor_id).name,
    period,
    terms: sponsors.terms_in(db, sponsor_id, period.week),
    tally: standing?.tally else Tally { promised: 0, carried_in: 0, counted: 0 },
    mentions: mentions.sorted_by(aired => (aired.time.instant, aired.id[..])),
    invoice: invoices.covering(staff, db, sponsor_id, period.week),
  }
}

fn aired_in(db: State, filed: FiledLog, sponsor_id: Str, standing: Standing?) -> List<Aired> {
  filed.log.mentions.filter(mention => mention.sponsor_id == sponsor_id).map(mention => Aired {
    id: mention.id,
    time: mention.time,
    reporter: account.name_of(db, filed.reporter_id),
    log_id: filed.id,
    status: filed.log.status,
    ruling: standing?.ruling_on(mention.id),
  })
}
