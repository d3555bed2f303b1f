// A round's schedule: its line, its totals, and each creditor's payment and reserve.
import fields
import extra/data_table { Query, column }
import ../rules/ledger { Payment, Round }
import ../rules/money { Usd }
import ../words/figures { dollars }
import ../words/rounds { line_text, numbers_text }

pub data Row { creditor: Text, claims: Text, payment: Usd, total: Usd, reserve: Usd }
pub Row is fields.Fields

fn row_for(payment: Payment) -> Row {
  Payment { name, amount, total, reserve, .. } = payment
  Row { creditor: name, claims: numbers_text(payment), payment: amount, total, reserve }
}

// One that's to be printed is whole, since only the rows that are drawn reach the paper.
pub view Schedule(round: Round, is_whole: Bool = false) {
  var query = Query {}
  live rows = round.payments.map(it => row_for(it))
  live columns = [
    column("creditor", "Creditor", cell_class: "wrap"),
    column("claims", "Claims", sortable: false, cell_class: "wrap"),
    column("payment", "Payment"),
    column("total", "Total paid so far"),
    column("reserve", "Reserve"),
  ]
  live table = data_table.table(
    @rows,
    row => row.creditor,
    @columns,
    if is_whole { Query { ..@query, page_size: @rows.size } } else { @query },
    default_sort: "creditor",
    on.query: @query = value,
  )

  <div class="stack schedule">
    <p>"This round reaches " <strong class="reach">{line_text(round.line)}</strong> "."</p>
    <dl class="stats">
      <div><dt>"Amount"</dt><dd>{dollars(round.amount)}</dd></div>
      <div><dt>"Payments"</dt><dd>{dollars(round.paid())}</dd></div>
      <div><dt>"Reserve"</dt><dd>{dollars(round.reserve())}</dd></div>
      <div><dt>"Remainder"</dt><dd>{dollars(round.remainder())}</dd></div>
    </dl>
    <data_table.Table table={@table} label="Schedule">
      view cell(row, field) {
        match field {
          "creditor" => "{row.creditor}"
          "claims" => "{row.claims}"
          "payment" => <strong>{dollars(row.payment)}</strong>
          "total" => "{dollars(row.total)}"
          else => "{dollars(row.reserve)}"
        }
      }
    </data_table.Table>
    if @table.page_count > 1 {
      <data_table.Footer table={@table} label="Pages of the schedule"/>
    }
  </div>
}
