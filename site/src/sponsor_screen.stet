// One sponsor: their message, and their promises and prices from week to week.
import calls
import editing { Draft }
import icons { Icon }
import widgets/toasts
import ../../share/calendar { monday_of }
import ../../share/wording
import ../../src/prices
import ../../src/sponsors { Promise, Sponsorship }
import ../../src/station { Today }
import ./layout { BackLink, Field, Shell }
import ./price_list { Prices }
import ./sponsor_parts { EditAndRemove, FormDialog }
import ./terms_fields { conditions, StartingWeek, TermsFields }

view SponsorScreen(id: Text) at "/sponsors/{id}" in Shell {
  live sponsorship = await Server.sponsors.one(id)
  live price_list = await Server.prices.list(id)
  live today = await Server.station.today()
  live current = @sponsorship.promises.last_where(promise => promise.week <= @today.this_week)
  var is_planning = false

  <title>{@sponsorship.details.name}</title>
  <BackLink href="/sponsors">"Sponsors"</BackLink>
  <h1>{@sponsorship.details.name}</h1>
  <section>
    <header>
      <hgroup>
        <h2>"Promises"</h2>
        <p>"Each stands until the next begins, so a change leaves earlier weeks as they were."</p>
      </hgroup>
      <button on.click={@is_planning = true}>
        <Icon name={icons.calendar_plus}/>"Plan a change"
      </button>
    </header>
    <ul class="list">
      for promise in @sponsorship.promises key promise.week {
        <PromiseRow
          sponsor_id={id}
          promise={promise}
          is_current={promise == @current}
          may_edit={promise.week >= @today.first_open_week}
          may_remove={@sponsorship.promises.size > 1}
        />
      }
    </ul>
  </section>
  <Prices sponsor_id={id} list={@price_list} today={@today}/>
  <section><h2>"Name and message"</h2><DetailsForm sponsorship={@sponsorship}/></section>
  if @is_planning {
    <PlanDialog sponsorship={@sponsorship} today={@today} on.close={@is_planning = false}/>
  }
}

view PromiseRow(
  sponsor_id: Str,
  promise: Promise,
  is_current: Bool,
  may_edit: Bool,
  may_remove: Bool,
) {
  live decision = calls.deciding_on(promise)
  live start = wording.month_and_day(monday_of(promise.week))
  var is_editing = false

  <li>
    <div>
      <strong>"From {@start}: {promise.terms.per_week} a week"</strong>
      <small>{conditions(promise.terms)}</small>
    </div>
    if is_current { <span class="badge primary">"This week"</span> }
    if may_edit {
      <EditAndRemove
        name="the promise from {@start}"
        may_remove={may_remove}
        on.edit={@is_editing = true}
        on.remove={await Server.sponsors.remove_promise(sponsor_id, @decision.seen)}
      />
    }
    if @is_editing {
      <EditDialog sponsor_id={sponsor_id} promise={promise} on.close={@is_editing = false}/>
    }
  </li>
}

view EditDialog(sponsor_id: Str, promise: Promise, on.close) {
  var draft = Draft.of(promise.terms)

  <FormDialog
    label="Edit the promise"
    heading="The promise from {wording.month_and_day(monday_of(promise.week))}"
    save="Save the promise"
    is_long
    edits={edit @draft}
    key={promise.week}
    on.submit={
      await Server.sponsors.change_promise(sponsor_id, promise.week, form)
      on.close()
    }
    on.close={on.close()}
  >
    <p class="muted">"Mentions that are already logged under it will be judged again."</p>
    <TermsFields terms={edit @draft}/>
  </FormDialog>
}

view PlanDialog(sponsorship: Sponsorship, today: Today, on.close) {
  live latest = sponsorship.promises[sponsorship.promises.size - 1]
  var draft = Draft<Promise>.blank().preset((edit new) => {
    new.set(Promise { week: today.this_week + 1, terms: @latest.terms })
  })

  <FormDialog
    label="Plan a change"
    heading="Plan a change"
    save="Save the promise"
    is_long
    edits={edit @draft}
    key={sponsorship.id}
    on.submit={
      await Server.sponsors.add_promise(sponsorship.id, form)
      on.close()
    }
    on.close={on.close()}
  >
    <StartingWeek earliest={today.first_open_week} today={today} week={edit @draft.week}/>
    <TermsFields terms={edit @draft.terms}/>
  </FormDialog>
}

view DetailsForm(sponsorship: Sponsorship) {
  var draft = Draft.of(sponsorship.details)

  <form
    class="long-form"
    edits={edit @draft}
    key={sponsorship.id}
    on.submit={
      await Server.sponsors.change(sponsorship.id, form)
      toasts.show("Saved", kind: :success)
    }
  >
    <Field label="Name" value={edit @draft.name} required autocomplete="off"/>
    <label>"Message to read" <textarea rows="3" value={edit @draft.script}></textarea></label>
    <footer><button class="primary">"Save"</button></footer>
  </form>
}
