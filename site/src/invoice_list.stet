// The table of the invoices that have been issued.
import fields
import extra/data_table { FilterOption }
import ../../share/money { dollars }
import ../../share/wording
import ../../src/invoices { Summary }
import ../../src/sponsors { Sponsorship }

data InvoiceRow { number: Text, invoice: Summary }

InvoiceRow is fields.Fields

pub view InvoiceList(invoices: List<Summary>, sponsorships: List<Sponsorship>) {
  live rows = invoices.map(invoice => InvoiceRow { number: "Invoice {invoice.number}", invoice })

  // The filter goes by id, so that it finds a sponsor's invoices from before they were renamed.
  live columns = [
    data_table.column("number", "Number", sortable: false),
    data_table.column(
      "invoice.sponsor_id",
      "Sponsor",
      sortable: false,
      options: sponsorships.map(it => FilterOption { value: it.id, label: it.details.name }),
    ),
    data_table.column("invoice.issued", "Issued", sortable: false),
    data_table.column("weeks", "Weeks", has_data: false),
    data_table.column("invoice.total", "Total", sortable: false, cell_class: "card-top"),
  ]
  live table = data_table.table(@rows, row => row.number, @columns)

  <div class="stack">
    if not invoices.is_empty() {
      <div class="row"><data_table.Filter table={@table} field="invoice.sponsor_id"/></div>
    }
    <data_table.Table
      table={@table}
      label="Invoices"
      class="invoices"
      empty="No invoice has been issued yet."
    >
      view cell(row, field) {
        match field {
          "number" => <a class="row-link" href="/invoices/{row.invoice.number}">
            {row.number} if row.invoice.is_void { " " <span class="badge danger">"Void"</span> }
          </a>
          "invoice.sponsor_id" => "{row.invoice.sponsor}"
          "invoice.issued" => "{wording.full_day(row.invoice.issued)}"
          "weeks" => "{wording.billing_period(row.invoice.from, row.invoice.through)}"
          else => "{dollars(row.invoice.total)}"
        }
      }
    </data_table.Table>
    if @table.page_count > 1 { <data_table.Footer table={@table}/> }
  </div>
}
