// The list of sponsors, and the form that adds one.
import editing { Draft }
import fields
import icons { Icon }
import router
import extra/data_table
import widgets/toasts
import ../../share/calendar { AirTime, monday_of, Week, week_of, weekday_of }
import ../../share/terms { slot_of }
import ../../share/wording
import ../../src/sponsors { NewSponsor, Promise, Sponsorship }
import ../../src/station
import ./layout { Field, Shell }
import ./terms_fields { StartingWeek, TermsFields, usual_terms }

data SponsorRow {
  id: Text,
  name: Text,
  per_week: Int,
  days: Text,
  hours: Text,
  gap: Int,
  status: Text,
}

SponsorRow is fields.Fields

const columns = [
  data_table.column("name", "Sponsor"),
  data_table.column("status", "Status"),
  data_table.column("days", "Days", sortable: false),
  data_table.column("hours", "Hours", sortable: false),
  data_table.column("gap", "Gap"),
  data_table.column("per_week", "A week"),
]

// A sponsor who hasn't begun is listed with the promise that they'll begin with.
fn row_for(sponsorship: Sponsorship, this_week: Week) -> SponsorRow {
  promise = sponsorship.promises.last_where(it => it.week <= this_week) else sponsorship.promises[0]
  terms = promise.terms
  SponsorRow {
    id: sponsorship.id,
    name: sponsorship.details.name,
    per_week: terms.per_week,
    days: wording.days(terms),
    hours: wording.hours(terms),
    gap: terms.gap,
    status: if terms.per_week == 0 {
      "Paused"
    } else if promise.week > this_week {
      "Starts {wording.month_and_day(monday_of(promise.week))}"
    } else {
      "Running"
    },
  }
}

view SponsorsScreen() at "/sponsors" in Shell {
  live sponsorships = await Server.sponsors.list()
  live today = await Server.station.today()
  live rows = @sponsorships.map(sponsorship => row_for(sponsorship, @today.this_week))
  live table = data_table.table(@rows, row => row.id, columns)

  <title>"Sponsors"</title>
  <header>
    <hgroup><h1>"Sponsors"</h1><p>"What each one is promised this week."</p></hgroup>
    <a class="button primary" href="/sponsors/new"><Icon name={icons.plus}/>"Add a sponsor"</a>
  </header>
  <data_table.Search table={@table} class="search"/>
  <data_table.Table table={@table} label="Sponsors" empty="There are no sponsors yet.">
    view cell(row, field) {
      match field {
        "name" => <a class="row-link" href="/sponsors/{row.id}">{row.name}</a>
        "status" => <span class="status" class.success={row.status == "Running"}>{row.status}</span>
        "gap" => "{wording.gap(row.gap)}"
        else => "{@table.cell_text(row, field)}"
      }
    }
  </data_table.Table>
  if @table.page_count > 1 { <data_table.Footer table={@table}/> }
}

view NewSponsorScreen() at "/sponsors/new" in Shell {
  live today = await Server.station.today()
  live now = await Server.station.clock()

  // A first week is owed in full, so one that's past its Monday has to be chosen.
  live usual_week = week_of(@now.day) + if weekday_of(@now.day) is :monday { 0 } else { 1 }
  var draft = Draft<NewSponsor>.blank().preset((edit new) => {
    new.promise.set(Promise { week: @usual_week, terms: usual_terms })
  })

  <title>"Add a sponsor"</title>
  <h1>"Add a sponsor"</h1>
  <form
    class="card long-form"
    edits={edit @draft}
    key={1}
    on.submit={
      _ = await Server.sponsors.add(form)
      form.reset()
      toasts.show("Sponsor added", kind: :success)
      router.push("/sponsors")
    }
  >
    <Field label="Name" value={edit @draft.details.name} required autocomplete="off" autofocus/>
    <label>
      "Message to read" <textarea value={edit @draft.details.script} rows="3"></textarea>
    </label>
    <StartingWeek earliest={@today.first_open_week} today={@today} week={edit @draft.promise.week}/>
    <TermsFields terms={edit @draft.promise.terms}/>
    if @draft.promise.value() is some(promise) and room_warning(promise, @now) is some(warning) {
      <p class="alert warning" role="status">
        "{warning} What isn't read is carried into next week."
      </p>
    }
    <footer>
      <button class="primary">"Add the sponsor"</button>
      <button type="button" on.click={router.push("/sponsors")}>"Cancel"</button>
    </footer>
  </form>
}

// This is none unless the promise starts this week, and no longer fits in what's left of it.
fn room_warning(promise: Promise, now: AirTime) -> Text? {
  if promise.week != week_of(now.day) { return none }
  room = promise.terms.slots_from(slot_of(now)).size
  if promise.terms.per_week <= room { return none }
  if room == 0 {
    "There's no room left this week."
  } else {
    "There's only room for {room} more this week."
  }
}
