// What the week's screen and a sponsor's statement share.
import ../../share/basis { Basis }
import ../../share/tally { Tally }
import ../../share/wording
import ../../src/weeks { Period }

pub view StageBadge(period: Period) {
  match period.stage {
    :running => <span class="badge primary">"In progress"</span>
    :ended => <span class="badge warning">"Not closed yet"</span>
    :closed(_) => <span class="badge success">"Closed"</span>
  }
}

pub view BasisSwitch(edit basis: Basis) {
  <div class="segmented screen-only" role="group" aria-label="Which logs to count">
    <button aria-pressed={@basis is :accepted} on.click={@basis = :accepted}>
      "Accepted logs"
    </button>
    <button aria-pressed={@basis is :forecast} on.click={@basis = :forecast}>"Forecast"</button>
  </div>
}

// A closed week goes by its accepted logs, whatever the basis.
pub fn is_forecast(period: Period, basis: Basis) -> Bool {
  basis is :forecast and period.stage is not :closed(_)
}

pub view ForecastNotice(period: Period, basis: Basis) {
  if is_forecast(period, basis) {
    <p class="alert forecast">
      "This is a forecast. It goes by {wording.forecast_logs}. {wording.forecast_skips}"
    </p>
  }
}

// The sums of some sponsors' tallies. One sponsor's extra never makes up for another's shortfall.
pub view Totals(tallies: List<Tally>, period: Period) {
  live carried_in = tallies.sum(tally => Int(tally.carried_in))
  live extra = tallies.sum(tally => tally.extra())
  live lapsed = tallies.sum(tally => tally.lapsed())

  <dl class="stats">
    <div>
      <dt>"Promised"</dt>
      <dd>{tallies.sum(tally => Int(tally.promised))}</dd>
    </div>
    <div>
      <dt>"Carried in"</dt>
      <dd>{@carried_in}</dd>
      if period.is_last_week_open {
        <dd>"Until last week is closed, this may change"</dd>
      } else if @carried_in > 0 {
        <dd>"{@carried_in - @lapsed} made up"</dd>
      }
    </div>
    <div>
      <dt>"Counted"</dt>
      <dd>{tallies.sum(tally => Int(tally.counted))}</dd>
      if @extra > 0 { <dd>"{@extra} more than owed"</dd> }
    </div>
    if period.stage is :running {
      <div><dt>"Left to read"</dt><dd>{tallies.sum(tally => tally.left())}</dd></div>
    } else {
      <div>
        <dt>"Carried forward"</dt>
        <dd>{tallies.sum(tally => Int(tally.shortfall()))}</dd>
        if @lapsed > 0 {
          <dd class="danger">"{@lapsed.with_noun("make-up", "make-ups")} lapsed"</dd>
        }
      </div>
    }
  </dl>
}
