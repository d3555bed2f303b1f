// A round's schedule: its line, its totals, and what each creditor is paid, has held or waits for.
import fields
import extra/data_table { Query, column }
import ../rules/ledger { Payment, Round }
import ../rules/money { Usd }
import ../words/figures { dollars }
import ../words/rounds { line_text, numbers_text }

pub data Row { creditor: Text, claims: Text, payment: Usd, total: Usd, reserve: Usd, waiting: Usd }
pub Row is fields.Fields

fn row_for(payment: Payment) -> Row {
  Payment { name, amount, total, reserve, waiting, .. } = payment
  Row { creditor: name, claims: numbers_text(payment), payment: amount, total, reserve, waiting }
}

// One that's to be printed is whole, since only the rows that are drawn reach the paper.
pub view Schedule(round: Round, is_whole: Bool = false) {
  var query = Query {}
  live rows = round.payments.map(it => row_for(it))
  live columns = [
    column("creditor", "Creditor", cell_class: "wrap"),
    column("claims", "Claims", sortable: false, cell_class: "wrap"),
    column("payment", "Payment"),
    column("total", "Total paid so far"),
    column("reserve", "Reserve"),
    column("waiting", "Waiting"),
  ].filter(it => it.field != "waiting" or round.least_payment > 0)
  live table = data_table.table(
    @rows,
    row => row.creditor,
    @columns,
    if is_whole { Query { ..@query, page_size: @rows.size } } else { @query },
    default_sort: "creditor",
    on.query: @query = value,
  )

  <div class="stack schedule">
    <p>"This round reaches " <strong class="reach">{line_text(round.line)}</strong> "."</p>
    <dl class="stats">
      <div><dt>"Amount"</dt><dd>{dollars(round.amount)}</dd></div>
      <div><dt>"Payments"</dt><dd>{dollars(round.paid())}</dd></div>
      <div><dt>"Reserve"</dt><dd>{dollars(round.reserve())}</dd></div>
      <div><dt>"Remainder"</dt><dd>{dollars(round.remainder())}</dd></div>
    </dl>
    if round.least_payment > 0 {
      <p class="waiting">
        "The least payment is "
        <strong>{dollars(round.least_payment)}</strong>
        ". Of the remainder, "
        <strong>{dollars(round.waiting())}</strong> " is waiting for a later round."
      </p>
    }
    <data_table.Table table={@table} label="Schedule">
      view cell(row, field) {
        match field {
          "creditor" => "{row.creditor}"
          "claims" => "{row.claims}"
          "payment" => <strong>{dollars(row.payment)}</strong>
          "total" => "{dollars(row.total)}"
          "reserve" => "{dollars(row.reserve)}"
          else => "{dollars(row.waiting)}"
        }
      }
    </data_table.Table>
    if @table.page_count > 1 {
      <data_table.Footer table={@table} label="Pages of the schedule"/>
    }
  </div>
}
