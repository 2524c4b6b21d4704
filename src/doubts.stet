// What a coordinator might question in a log that's handed in. A log with no doubts is clean.
import ../share/calendar { Week }
import ./access { FiledLog }
import ./standings { Standing }
import ./state { Log, State }

pub type Doubt = wont_count(mentions: Int) | has_note | was_returned

// The doubts about each of these logs, in turn. A log's own screen takes it as handed in, which
// these already are, so one forecast serves all of a week's.
pub fn about(db: State, this_week: Week, logs: [FiledLog]) -> List<List<Doubt>> {
  var forecasts = Map<Week, Forecast>(), found = List<List<Doubt>>()
  for filed in logs {
    week = filed.log.week
    if not forecasts.has(week) {
      forecasts[week] = forecast_of(standings.in_week(db, week, :forecast(this_week, none)))
    }

    found.push(doubts_in(filed.log, forecasts[week]))
  }

  found
}

fn doubts_in(log: Log, forecast: Forecast) -> List<Doubt> {
  var doubts = List<Doubt>()
  wont_count = log.mentions.count(it => forecast.get(it.sponsor_id)?.get(it.id) != true)
  if wont_count > 0 { doubts.push(:wont_count(wont_count)) }

  // The reason for a return is saved as a note too.
  if log.history.any(step => step.status is :handed_in and not step.note.is_blank()) {
    doubts.push(:has_note)
  }

  if log.history.any(step => step.status is :returned) { doubts.push(:was_returned) }
  doubts
}

// Whether each of a week's mentions should count, by sponsor and then by id.
type Forecast = Map<Text, Map<Text, Bool>>

fn forecast_of(by_sponsor: Map<Text, Standing>) -> Forecast {
  var forecast = Map<Text, Map<Text, Bool>>()
  for id, standing in by_sponsor { forecast[id] = standing.which_count() }

  forecast
}
