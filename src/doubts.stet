// What a coordinator might question in a log that's handed in. A log with no doubts is clean.
import ../share/calendar { Week }
import ./access { FiledLog }
import ./standings { Standing }
import ./state { Log, State }

pub type Doubt = wont_count(mentions: Int) | has_note | was_returned

pub data Vetted { filed: FiledLog, doubts: List<Doubt> }

// The doubts about each of these logs. A log's own screen takes it as handed in, which these
// already are, so one forecast serves all of a week's.
pub fn about(db: State, this_week: Week, logs: [FiledLog]) -> List<Vetted> {
  claim if succeeds { are_vetted(db, this_week, logs, result) }

  var vetted = List<Vetted>()
  for week in Set.of(logs.map(filed => filed.log.week)) {
    invariant are_vetted(db, this_week, logs, vetted)

    by_sponsor = standings.in_week(db, week, :forecast(this_week, none))
    forecast = forecast_of(by_sponsor)
    for filed in logs {
      if filed.log.week != week { continue }
      doubts = doubts_in(filed.log, forecast)
      prove doubts.is_empty() == is_clean_by(filed.log, by_sponsor)
      vetted.push(Vetted { filed, doubts })
    }
  }

  vetted
}

fn doubts_in(log: Log, forecast: Forecast) -> List<Doubt> {
  claim result.is_empty()
    == (has_plain_history(log)
      and every it in log.mentions { forecast.get(it.sponsor_id)?.get(it.id) == true })

  var doubts = List<Doubt>()
  wont_count = log.mentions.count(it => forecast.get(it.sponsor_id)?.get(it.id) != true)
  if wont_count > 0 { doubts.push(:wont_count(wont_count)) }

  // The reason for a return is saved as a note too.
  if log.history.any(step => step.status is :handed_in and not step.note.is_blank()) {
    doubts.push(:has_note)
  }

  if log.history.any(step => step.status is :returned) { doubts.push(:was_returned) }
  doubts
}

// Whether each of a week's mentions should count, by sponsor and then by id.
type Forecast = Map<Text, Map<Text, Bool>>

fn forecast_of(by_sponsor: Map<Text, Standing>) -> Forecast {
  claim agrees_with(result, by_sponsor)

  var forecast = Map<Text, Map<Text, Bool>>()
  for sponsor_id, standing in by_sponsor {
    invariant every other: Text {
      every id: Text {
        forecast.get(other)?.get(id)
          == if _rest.has(other) { none } else { counts_in(by_sponsor, other, id) }
      }
    }

    forecast[sponsor_id] = standing.which_count()
  }

  forecast
}

spec fn agrees_with(forecast: Forecast, by_sponsor: Map<Text, Standing>) -> Bool {
  every sponsor_id: Text {
    every id: Text {
      forecast.get(sponsor_id)?.get(id) == counts_in(by_sponsor, sponsor_id, id)
    }
  }
}

// ## What clean means

pub spec fn is_clean(db: State, this_week: Week, log: Log) -> Bool {
  opaque

  by_sponsor = standings.in_week(db, log.week, :forecast(this_week, none)) catch _ { return false }
  is_clean_by(log, by_sponsor)
}

spec fn is_clean_by(log: Log, by_sponsor: Map<Text, Standing>) -> Bool {
  has_plain_history(log)
    and every it in log.mentions { counts_in(by_sponsor, it.sponsor_id, it.id) == true }
}

spec fn counts_in(by_sponsor: Map<Text, Standing>, sponsor_id: Text, id: Text) -> Bool? {
  standings.counts_among(try by_sponsor.get(sponsor_id)?.judged, id)
}

spec fn has_plain_history(log: Log) -> Bool {
  opaque

  log.history.all(step => step.status != :handed_in or step.note.is_blank())
    and log.history.all(step => step.status != :returned)
}

// True if each is one of the logs, and has no doubts just when it's clean.
spec fn are_vetted(db: State, this_week: Week, logs: [FiledLog], vetted: [Vetted]) -> Bool {
  every it in vetted {
    (any filed in logs { identical(filed, it.filed) })
      and it.doubts.is_empty() == is_clean(db, this_week, it.filed.log)
  }
}
