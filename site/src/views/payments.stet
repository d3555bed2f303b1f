// The screen for rounds of payments from the general fund.
import fields
import extra/data_table { column }
import ../app { Layout }
import ../desk
import ../rules/ledger { total_paid }
import ../rules/money { Usd }
import ../rules/proposal { round_limit }
import ../rules/standing { Standing, standings }
import ../words/figures { dollars }
import ./next_round { NextRound }
import ./round_screen { PastRounds }

view PaymentsScreen() at "/payments" in Layout {
  live limit = round_limit(desk.case)
  live rows = standings(desk.case, desk.estimate).map(it => row_for(it))
  live overpaid = @rows.filter(it => it.overpaid > 0)

  <title>"Payments"</title>
  <main class="flow payments">
    <header>
      <hgroup>
        <h1>"Payments"</h1>
        <p>
          "Rounds pay out the general fund. Secured parts are paid from sales, outside any round."
        </p>
      </hgroup>
    </header>
    if not @overpaid.is_empty() {
      <div class="alert warning overpaid">
        <p>"What’s still to come may depend on getting money back."</p>
        <ul>
          for row in @overpaid key row.creditor {
            <li>"{row.creditor} is overpaid by {dollars(row.overpaid)}."</li>
          }
        </ul>
      </div>
    }
    <dl class="stats totals">
      <div><dt>"General fund"</dt><dd>{dollars(desk.estimate.fund)}</dd></div>
      <div><dt>"Paid so far"</dt><dd>{dollars(total_paid(desk.case.rounds))}</dd></div>
      <div><dt>"Limit for the next round"</dt><dd>{dollars(@limit)}</dd></div>
    </dl>
    <NextRound/>
    <PastRounds/>
    <Creditors rows={@rows}/>
  </main>
}

pub data Row { creditor: Text, estimate: Usd, paid: Usd, to_come: Usd, overpaid: Usd }
pub Row is fields.Fields

fn row_for(standing: Standing) -> Row {
  Row {
    creditor: desk.case.creditors[standing.creditor].name,
    estimate: standing.estimate,
    paid: standing.paid,
    to_come: standing.to_come(),
    overpaid: standing.overpaid(),
  }
}

view Creditors(rows: List<Row>) {
  live columns = [
    column("creditor", "Creditor", cell_class: "wrap"),
    column("estimate", "Estimate from the fund"),
    column("paid", "Paid so far"),
    column("to_come", "Still to come"),
    column("overpaid", "Overpaid by"),
  ]
  live table = data_table.table(rows, row => row.creditor, @columns, default_sort: "creditor")

  <section class="creditors">
    <header>
      <h2>"What each creditor has been paid"</h2>
      <div><data_table.Search table={@table} label="Search the creditors"/></div>
    </header>
    <data_table.Table table={@table} label="Creditors" empty="Nobody is in line yet.">
      view cell(row, field) {
        match field {
          "creditor" => "{row.creditor}"
          "estimate" => "{dollars(row.estimate)}"
          "paid" => "{dollars(row.paid)}"
          "to_come" => "{dollars(row.to_come)}"
          else => if row.overpaid > 0 {
            <strong class="danger">{dollars(row.overpaid)}</strong>
          } else {
            "—"
          }
        }
      }
    </data_table.Table>
    <data_table.Footer table={@table}/>
  </section>
}
