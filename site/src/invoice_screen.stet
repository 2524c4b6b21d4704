// One invoice, to read, print or download, or to void.
import csv
import time { Date }
import widgets/dialog
import ../../share/calendar { AirTime, day_in, monday_of, weekday_of }
import ../../share/wording
import ../../src/invoices { Detail }
import ./bill_parts { Charges }
import ./layout { BackLink, Shell }
import ./print_and_download { PrintAndDownload }

view InvoiceScreen(number: Int) at "/invoices/{number}" in Shell {
  live invoice = await Server.invoices.one(number)
  live bill = @invoice.bill
  var is_voiding = false

  <title>{name_of(@invoice)}</title>
  <BackLink href="/invoices">"Invoices"</BackLink>
  <header>
    <h1>
      "Invoice {number}" if @invoice.voided is not none { " " <span class="void">"Void"</span> }
    </h1>
    <div class="row screen-only">
      if @invoice.may_void {
        <button class="ghost" on.click={@is_voiding = true}>"Void…"</button>
      }
      <PrintAndDownload name={name_of(@invoice)} make_csv={() => spreadsheet(@invoice)}/>
    </div>
  </header>
  if @invoice.voided is some(voided) {
    <p class="alert danger screen-only">
      "{voided.by} voided this invoice on {wording.full_day(voided.time.day)}, at {wording.clock(voided.time.minute)}: “{voided.reason}”"
    </p>
  }
  <dl class="invoice-heading">
    <div><dt>"From"</dt><dd>{@bill.station}</dd></div>
    <div><dt>"To"</dt><dd>{@bill.sponsor}</dd></div>
    <div><dt>"Issued"</dt><dd>{wording.full_day(@invoice.issued)}</dd></div>
    <div><dt>"Weeks"</dt><dd>{wording.billing_period(@bill.from, @bill.through)}</dd></div>
  </dl>
  <Charges bill={@bill}/>
  <p class="muted footnote">
    "Own mentions went to that week's promise. A make-up is for the week before, at that week's price. Extras are free, and a lapsed make-up isn't charged."
  </p>
  <section>
    <h2>"{@invoice.times.size.with_noun("mention", "mentions")} counted"</h2>
    <Times times={@invoice.times}/>
  </section>
  if @is_voiding {
    <VoidDialog number={number} on.close={@is_voiding = false}/>
  }
}

view VoidDialog(number: Int, on.close) {
  <dialog.AlertDialog aria-label="Void the invoice" on.close={on.close()}>
    <form
      on.submit={
        await Server.invoices.void(number, form)
        on.close()
      }
    >
      <h2>"Void invoice {number}?"</h2>
      <p class="muted">"This can't be undone. Its weeks can then be priced and billed again."</p>
      <label>"Reason" <textarea name="reason" rows="2" autofocus></textarea></label>
      <footer>
        <button class="danger">"Void the invoice"</button>
        <button type="button" on.click={on.close()}>"Cancel"</button>
      </footer>
    </form>
  </dialog.AlertDialog>
}

view Times(times: List<AirTime>) {
  <dl class="invoice-times">
    for day, minutes in by_day(times) {
      <div>
        <dt>"{weekday_of(day).short}, {wording.full_day(day)}"</dt>
        <dd>{minutes.map(minute => wording.clock(minute).replace(" ", "\u{a0}")).join(", ")}</dd>
      </div>
    }
  </dl>
}

fn by_day(times: [AirTime]) -> Map<Date, List<Int>> {
  var days = Map<Date, List<Int>>()
  for aired in times { days.get_or_insert(aired.day, []).push(aired.minute) }

  days
}

fn name_of(invoice: Detail) -> Text {
  "Invoice {invoice.number} {invoice.bill.sponsor}{if invoice.voided is none { "" } else { " void" }}"
}

// Three tables, one below another: the invoice, its weeks, and its mentions.
fn spreadsheet(invoice: Detail) -> Text {
  bill = invoice.bill
  var heading = csv.Writer.for_people(',', [:words, :words])
  heading.write_row([
    "Station", "Sponsor", "Invoice", "Status", "Issued", "From", "Through", "Total",
    "Carried forward",
  ])
  heading.write_row([
    bill.station,
    bill.sponsor,
    "{invoice.number}",
    if invoice.voided is none { "Issued" } else { "VOID" },
    "{invoice.issued}",
    "{monday_of(bill.from)}",
    "{day_in(bill.through, :sunday)}",
    "{bill.total}",
    "{bill.carried_forward}",
  ])

  var weeks = csv.Writer.for_people(',')
  weeks.write_row([
    "Week of", "Promised", "Own", "Own price", "Make-ups", "Make-up price", "Extra", "Lapsed",
    "Amount",
  ])
  for line in bill.lines {
    weeks.write_row([
      "{monday_of(line.week)}",
      "{line.promised}",
      "{line.own}",
      "{line.rate}",
      "{line.make_ups}",
      if line.make_ups == 0 { "" } else { "{line.make_up_rate else 0}" },
      "{line.extra}",
      "{line.lapsed}",
      "{line.amount}",
    ])
  }

  var mentions = csv.Writer.for_people(',')
  mentions.write_row(["Day", "Time"])
  for aired in invoice.times {
    mentions.write_row(["{aired.day}", wording.clock(aired.minute)])
  }

  "{heading.take_text()}\r\n{weeks.take_text()}\r\n{mentions.take_text()}"
}
