// The fields of a promise, and how one reads as a sentence.
import editing { Draft }
import icons { Icon }
import ../../share/calendar { clock_at, Week, Weekday }
import ../../share/terms { max_spans, max_weeks_ahead, Span, Terms }
import ../../share/wording
import ../../src/station { Today }
import ./layout { Hinted }

// What a new sponsor's form starts with: the weekday morning drive.
pub const usual_terms = Terms {
  per_week: 10,
  days: [:monday, :tuesday, :wednesday, :thursday, :friday],
  hours: [Span { from: clock_at(6 * 60), until: clock_at(10 * 60) }],
  gap: 30,
}

const afternoon_drive = Span { from: clock_at(15 * 60), until: clock_at(19 * 60) }

// As in "Mon–Fri · 6–10 am · 30 min apart".
pub fn conditions(terms: Terms) -> Text {
  "{wording.days(terms)} · {wording.hours(terms)} · {wording.gap(terms.gap)} apart"
}

pub view StartingWeek(earliest: Week, today: Today, edit week: Draft<Week>) {
  <label>
    "Starting in"
    <select value={edit @week}>
      for choice in earliest..=today.this_week + max_weeks_ahead {
        <option value={choice}>
          {wording.week_dates(choice)}
          if choice == today.this_week { " (this week)" }
        </option>
      }
    </select>
  </label>
}

pub view TermsFields(edit terms: Draft<Terms>) {
  <div class="pair">
    <Hinted label="Mentions a week" hint="0 ends or pauses the promise.">
      <input inputmode="numeric" value={edit @terms.per_week} required/>
    </Hinted>
    <Hinted label="Minimum gap" hint="Minutes between two that count.">
      <input inputmode="numeric" value={edit @terms.gap} required/>
    </Hinted>
  </div>
  <fieldset class="days">
    <legend>"Days"</legend>
    for weekday in Weekday.all {
      <label>
        <input type="checkbox" value={weekday.name} checked={edit @terms.days}/>
        {weekday.short}
      </label>
    }
  </fieldset>
  <HoursFields terms={edit @terms}/>
  if @terms.value() is some(typed) {
    <p class="muted" role="status">"These hours have room for {typed.room()} a week."</p>
  }
}

view HoursFields(edit terms: Draft<Terms>) {
  <fieldset class="hours">
    <legend>"Hours"</legend>
    for i, _ in @terms.hours key i {
      <div class="row">
        <input type="time" aria-label="Start {i + 1}" value={edit @terms.hours[i].from} required/>
        "until"
        <input type="time" aria-label="End {i + 1}" value={edit @terms.hours[i].until} required/>
        if @terms.hours.size > 1 {
          <button
            type="button"
            class="ghost icon"
            aria-label="Remove hours {i + 1}"
            on.click={_ = @terms.hours.remove(i)}
          >
            <Icon name={icons.x}/>
          </button>
        }
      </div>
    }
    if @terms.hours.size < max_spans {
      <button type="button" class="link" on.click={@terms.hours.push(Draft.of(afternoon_drive))}>
        "Add more hours"
      </button>
    }
  </fieldset>
}
