// What a preview and an issued invoice both show.
import fields
import extra/data_table
import ../../share/money { dollars, Rate }
import ../../share/wording
import ../../src/charges { Bill }
import ./tables { on_one_page }

data WeekRow {
  week: Text,
  promised: Int,
  own: Text,
  make_ups: Text,
  extra: Int,
  lapsed: Int,
  amount: Text,
}

WeekRow is fields.Fields

const columns = [
  data_table.column("week", "Week of", sortable: false),
  data_table.column("promised", "Promised", sortable: false),
  data_table.column("own", "Own", sortable: false, numeric: true),
  data_table.column("make_ups", "Make-ups", sortable: false, numeric: true),
  data_table.column("extra", "Extra", sortable: false),
  data_table.column("lapsed", "Lapsed", sortable: false),
  data_table.column("amount", "Amount", sortable: false, numeric: true, cell_class: "card-top"),
]

pub view Charges(bill: Bill) {
  live rows = bill.lines.map(line => WeekRow {
    week: wording.first_day(line.week),
    promised: line.promised,
    own: priced(line.own, line.rate),
    make_ups: priced(line.make_ups, line.make_up_rate),
    extra: line.extra,
    lapsed: line.lapsed,
    amount: dollars(line.amount),
  })

  live table = data_table.table(@rows, row => row.week, columns, on_one_page(bill.lines.size))

  <data_table.Table table={@table} label="Charges" class="charges"/>
  <dl class="bill-totals">
    <div><dt>"Total"</dt><dd>{dollars(bill.total)}</dd></div>
    <div><dt>"Mentions carried forward"</dt><dd>{bill.carried_forward}</dd></div>
  </dl>
}

fn priced(count: Int, rate: Rate?) -> Text {
  if count == 0 { return "0" }
  if rate is some(price) { "{count} at {dollars(price)}" } else { "{count} free" }
}
