// A sponsor's prices, on their screen.
import calls
import editing { Draft }
import icons { Icon }
import widgets/dialog
import ../../share/calendar { Week }
import ../../share/money { dollars, Rate }
import ../../share/wording
import ../../src/prices { Price, PriceList }
import ../../src/station { Today }
import ./layout { Hinted }
import ./terms_fields { StartingWeek }

pub view Prices(sponsor_id: Str, list: PriceList, today: Today) {
  live current = list.prices.last_where(price => price.week <= today.this_week)
  var is_adding = false

  <section class="prices">
    <header>
      <hgroup>
        <h2>"Prices"</h2>
        <p>"Each stands until the next begins. Weeks before the first aren't billed."</p>
      </hgroup>
      <button on.click={@is_adding = true}><Icon name={icons.plus}/>"Add a price"</button>
    </header>
    if list.prices.is_empty() { <p class="muted">"This sponsor has no price yet."</p> }
    <ul class="list">
      for price in list.prices key price.week {
        <PriceRow
          sponsor_id={sponsor_id}
          price={price}
          is_current={price == @current}
          may_change={price.week >= list.first_free_week}
        />
      }
    </ul>
  </section>
  if @is_adding {
    <AddDialog
      sponsor_id={sponsor_id}
      earliest={list.first_free_week}
      today={today}
      on.close={@is_adding = false}
    />
  }
}

view PriceRow(sponsor_id: Str, price: Price, is_current: Bool, may_change: Bool) {
  live decision = calls.deciding_on(price)
  live start = wording.first_day(price.week)
  var is_editing = false

  <li>
    <div><strong>"From {@start}: {dollars(price.rate)} a mention"</strong></div>
    if is_current { <span class="badge primary">"This week"</span> }
    if may_change {
      <button class="ghost" aria-label="Edit the price from {@start}" on.click={@is_editing = true}>
        "Edit"
      </button>
      <button
        class="ghost"
        aria-label="Remove the price from {@start}"
        on.click={
          if await dialog.confirm(
            "Remove the price from {@start}?",
            accept: "Remove",
            is_destructive: true,
          ) {
            await Server.prices.remove(sponsor_id, @decision.seen)
          }
        }
      >
        "Remove"
      </button>
    } else {
      <span class="badge">"Invoiced"</span>
    }
    if @is_editing {
      <EditDialog sponsor_id={sponsor_id} price={price} on.close={@is_editing = false}/>
    }
  </li>
}

view AddDialog(sponsor_id: Str, earliest: Week, today: Today, on.close) {
  var draft = Draft<Price>.blank().preset((edit new) => new.week.set(today.this_week))

  <dialog.AlertDialog aria-label="Add a price" on.close={on.close()}>
    <form
      edits={edit @draft}
      key={sponsor_id}
      on.submit={
        await Server.prices.add(sponsor_id, form)
        on.close()
      }
    >
      <h2>"Add a price"</h2>
      <StartingWeek earliest={earliest} today={today} week={edit @draft.week}/>
      <RateField rate={edit @draft.rate}/>
      <footer>
        <button class="primary">"Save the price"</button>
        <button type="button" on.click={on.close()}>"Cancel"</button>
      </footer>
    </form>
  </dialog.AlertDialog>
}

view EditDialog(sponsor_id: Str, price: Price, on.close) {
  var draft = Draft.of(price.rate)

  <dialog.AlertDialog aria-label="Edit the price" on.close={on.close()}>
    <form
      edits={edit @draft}
      key={price.week}
      on.submit={
        await Server.prices.change(sponsor_id, price.week, form)
        on.close()
      }
    >
      <h2>"The price from {wording.first_day(price.week)}"</h2>
      <RateField rate={edit @draft}/>
      <footer>
        <button class="primary">"Save the price"</button>
        <button type="button" on.click={on.close()}>"Cancel"</button>
      </footer>
    </form>
  </dialog.AlertDialog>
}

view RateField(edit rate: Draft<Rate>) {
  <Hinted label="Price per mention" hint="In dollars, as in 25.00.">
    <input
      inputmode="decimal"
      value={edit @rate}
      on.change={editing.enter(edit @rate, money.plain_number(@rate.text()))}
      required
    />
  </Hinted>
}
