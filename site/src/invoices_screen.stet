// The invoices that are due, and those that have been issued.
import calls { Seen }
import fields
import router
import time { Date }
import extra/data_table
import widgets/dialog
import widgets/toasts
import ../../share/calendar { monday_of }
import ../../share/money { dollars, Usd }
import ../../share/wording
import ../../src/billing { Due, Preview }
import ../../src/charges { Bill }
import ../../src/invoices
import ../../src/sponsors
import ./bill_parts { Charges }
import ./invoice_list { InvoiceList }
import ./layout { Shell }
import ./tables { on_one_page }

view InvoicesScreen(through: Date? = none) at "/invoices" in Shell {
  live due = await Server.billing.due(through)
  live issued = await Server.invoices.list()
  live sponsorships = await Server.sponsors.list()
  var steps = 0

  <title>"Invoices"</title>
  <header>
    <h1>"Invoices"</h1>
    if @due is some(due) { <WeekChoice due={due}/> }
  </header>
  <section>
    <h2>"To issue"</h2>
    if @due is some(due) {
      <Unpriced due={due}/>

      // Starting over keeps one's own step from being taken for someone else's change.
      <Previews due={due} key={(through, @steps)} on.issue={@steps += 1}/>
    } else {
      <p class="empty">"There's nothing to bill until a week has been closed."</p>
    }
  </section>
  <section><h2>"Issued"</h2><InvoiceList invoices={@issued} sponsorships={@sponsorships}/></section>
}

view WeekChoice(due: Due) {
  <label>
    "Bill through"
    <select value={due.through} on.change={router.replace("/invoices?through={monday_of(value)}")}>
      for week in reverse due.first_week..=due.last_closed {
        <option value={week}>{wording.week_dates(week)}</option>
      }
    </select>
  </label>
}

view Unpriced(due: Due) {
  if not due.unpriced.is_empty() {
    <div class="alert warning unpriced">
      <div>
        "These sponsors were owed mentions in weeks that have no price. Once a sponsor is invoiced, billing those weeks takes a voiding."
        <ul>
          for sponsor in due.unpriced {
            <li>
              <a href="/sponsors/{sponsor.sponsor_id}">{sponsor.name}</a>
              ", {wording.billing_period(sponsor.from, sponsor.through)}"
            </li>
          }
        </ul>
      </div>
    </div>
  }
}

data PreviewRow { id: Text, sponsor: Text, weeks: Text, carried_forward: Int, total: Usd }

PreviewRow is fields.Fields

// The rows stay in the order that they'd be numbered in.
const preview_columns = [
  data_table.column("sponsor", "Sponsor", sortable: false),
  data_table.column("weeks", "Weeks", sortable: false),
  data_table.column("carried_forward", "Carried forward", sortable: false),
  data_table.column("total", "Total", sortable: false, cell_class: "card-top"),
]

view Previews(due: Due, on.issue) {
  var opened: Text? = none
  var is_refused = false
  live rows = due.previews.map(it => PreviewRow {
    id: it.sponsor_id,
    sponsor: it.bill.sponsor,
    weeks: wording.billing_period(it.bill.from, it.bill.through),
    carried_forward: it.bill.carried_forward,
    total: it.bill.total,
  })

  live table = data_table.table(
    @rows,
    row => row.id,
    preview_columns,
    on_one_page(due.previews.size),
    selectable: not due.previews.is_empty(),
  )

  live selected = due.previews.filter(it => @table.selected.has(it.sponsor_id))
  live on_selected = calls.deciding_on(@selected)
  live on_all = calls.deciding_on(due.previews)

  fn issue(seen: Seen<List<Preview>>) {
    await Server.billing.issue(due.through, seen) catch error {
      if error.code != "changed_elsewhere" { fail error }
      @is_refused = true
      return
    }

    toasts.show("Issued {sum_of(seen.value)}", kind: :success)
    await on.issue()
  }

  if @is_refused {
    <p class="alert danger refusal" role="alert">{wording.previews_changed}</p>
  }
  <data_table.Table
    table={@table}
    label="Previews"
    class="previews"
    empty="There's nothing to bill through this week."
  >
    view cell(row, field) {
      match field {
        "sponsor" => <button class="link" on.click={@opened = row.id}>{row.sponsor}</button>
        "total" => "{dollars(row.total)}"
        else => "{@table.cell_text(row, field)}"
      }
    }
  </data_table.Table>

  // The buttons stay when there's nothing to issue, or a press would end with no word of why.
  <div class="row issuing">
    <strong>{sum_of(due.previews)}</strong>
    <div class="row">
      <button
        disabled={@selected.is_empty()}
        on.click={if await is_confirmed(@selected) { await issue(@on_selected.seen) }}
      >
        "Issue selected"
      </button>
      <button
        class="primary"
        disabled={due.previews.is_empty()}
        on.click={if await is_confirmed(due.previews) { await issue(@on_all.seen) }}
      >
        "Issue all"
      </button>
    </div>
  </div>
  if due.previews.first_where(it => it.sponsor_id == @opened) is some(preview) {
    <PreviewDialog bill={preview.bill} on.close={@opened = none}/>
  }
}

fn is_confirmed(previews: [Preview]) -> Bool {
  await dialog.confirm(
    "Issue {sum_of(previews)}?",
    detail: "An invoice can't be changed once it's issued.",
    accept: "Issue",
  )
}

// As in "2 invoices for $1,364.88".
fn sum_of(previews: [Preview]) -> Text {
  total = previews.sum(preview => preview.bill.total)
  "{previews.size.with_noun("invoice", "invoices")} for {dollars(total)}"
}

view PreviewDialog(bill: Bill, on.close) {
  <dialog.Dialog aria-label="Preview" class="preview" on.close={on.close()}>
    <div class="stack">
      <hgroup>
        <h2>"Preview for {bill.sponsor}"</h2>
        <p>"From {bill.station}, for {wording.billing_period(bill.from, bill.through)}"</p>
      </hgroup>
      <Charges bill={bill}/>
      <div class="row"><button type="button" on.click={on.close()}>"Close"</button></div>
    </div>
  </dialog.Dialog>
}
