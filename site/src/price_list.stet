// A sponsor's prices, on their screen.
import calls
import editing { Draft }
import icons { Icon }
import ../../share/calendar { Week }
import ../../share/money { dollars, Rate }
import ../../share/wording
import ../../src/prices { Price, PriceList }
import ../../src/station { Today }
import ./layout { Hinted }
import ./sponsor_parts { EditAndRemove, FormDialog }
import ./terms_fields { StartingWeek }

pub view Prices(sponsor_id: Str, list: PriceList, today: Today) {
  live current = list.prices.last_where(price => price.week <= today.this_week)
  var is_adding = false

  <section class="prices">
    <header>
      <hgroup>
        <h2>"Prices"</h2>
        <p>"Each stands until the next begins. Weeks before the first aren't billed."</p>
      </hgroup>
      <button on.click={@is_adding = true}><Icon name={icons.plus}/>"Add a price"</button>
    </header>
    if list.prices.is_empty() { <p class="muted">"This sponsor has no price yet."</p> }
    <ul class="list">
      for price in list.prices key price.week {
        <PriceRow
          sponsor_id={sponsor_id}
          price={price}
          is_current={price == @current}
          may_change={price.week >= list.first_free_week}
        />
      }
    </ul>
  </section>
  if @is_adding {
    <AddDialog
      sponsor_id={sponsor_id}
      earliest={list.first_free_week}
      today={today}
      on.close={@is_adding = false}
    />
  }
}

view PriceRow(sponsor_id: Str, price: Price, is_current: Bool, may_change: Bool) {
  live decision = calls.deciding_on(price)
  live start = wording.first_day(price.week)
  var is_editing = false

  <li>
    <div><strong>"From {@start}: {dollars(price.rate)} a mention"</strong></div>
    if is_current { <span class="badge primary">"This week"</span> }
    if may_change {
      <EditAndRemove
        name="the price from {@start}"
        on.edit={@is_editing = true}
        on.remove={await Server.prices.remove(sponsor_id, @decision.seen)}
      />
    } else {
      <span class="badge">"Invoiced"</span>
    }
    if @is_editing {
      <EditDialog sponsor_id={sponsor_id} price={price} on.close={@is_editing = false}/>
    }
  </li>
}

view AddDialog(sponsor_id: Str, earliest: Week, today: Today, on.close) {
  var draft = Draft<Price>.blank().preset((edit new) => new.week.set(today.this_week))

  <FormDialog
    label="Add a price"
    heading="Add a price"
    save="Save the price"
    edits={edit @draft}
    key={sponsor_id}
    on.submit={
      await Server.prices.add(sponsor_id, form)
      on.close()
    }
    on.close={on.close()}
  >
    <StartingWeek earliest={earliest} today={today} week={edit @draft.week}/>
    <RateField rate={edit @draft.rate}/>
  </FormDialog>
}

view EditDialog(sponsor_id: Str, price: Price, on.close) {
  var draft = Draft.of(price.rate)

  <FormDialog
    label="Edit the price"
    heading="The price from {wording.first_day(price.week)}"
    save="Save the price"
    edits={edit @draft}
    key={price.week}
    on.submit={
      await Server.prices.change(sponsor_id, price.week, form)
      on.close()
    }
    on.close={on.close()}
  >
    <RateField rate={edit @draft}/>
  </FormDialog>
}

view RateField(edit rate: Draft<Rate>) {
  <Hinted label="Price per mention" hint="In dollars, as in 25.00.">
    <input
      inputmode="decimal"
      value={edit @rate}
      on.change={editing.enter(edit @rate, money.plain_number(@rate.text()))}
      required
    />
  </Hinted>
}
