// The table of all the claims.
import fields
import extra/data_table { column }
import ../desk
import ../rules/estimate { Outcome }
import ../rules/money { Usd }
import ../words/figures { dollars }
import ./drawing { scaled, tone }

pub data Row { number: Int, creditor: Text, title: Text, claimed: Usd, paid: Usd }
pub Row is fields.Fields

fn row_for(outcome: Outcome) -> Row {
  (number, debt) = (outcome.ranked.number, outcome.ranked.debt)
  creditor = desk.case.creditor_of(debt).name
  Row { number, creditor, title: debt.title(), claimed: debt.amount, paid: outcome.paid() }
}

pub view Register() {
  live rows = desk.estimate.outcomes.map(it => row_for(it))
  live columns = [
    column("creditor", "Creditor", cell_class: "wrap"),
    column("title", "For", cell_class: "wrap"),
    column("claimed", "Claimed"),
    column("slices", "Where it ranks", has_data: false),
    column("paid", "Estimated payment"),
  ]
  live table = data_table.table(@rows, row => "{row.number}", @columns, default_sort: "creditor")

  <section class="register">
    <header>
      <h2>{@rows.size.with_noun("claim", "claims")}</h2>
      <div><data_table.Search table={@table} label="Search the claims"/></div>
    </header>
    <data_table.Table table={@table} label="Claims">
      view cell(row, field) {
        match field {
          "creditor" => <a class="row-link" href="/claims/{row.number}">{row.creditor}</a>
          "claimed" => "{dollars(row.claimed)}"
          "slices" => <Slices number={row.number}/>
          "paid" => <strong>{dollars(row.paid)}</strong>
          else => "{row.title}"
        }
      }
    </data_table.Table>
    <data_table.Footer table={@table}/>
  </section>
}

view Slices(number: Int) {
  outcome = desk.estimate.outcome(number) else return
  slices = outcome.slices()
  summary = slices.map(slice => "{slice.place.title()} {dollars(slice.amount)}").join(", ")

  <div class="slices" role="img" aria-label={summary}>
    for slice in slices {
      <div
        class={tone(slice.place)}
        class.unpaid={slice.place.is_payable()}
        style.width="{scaled(slice.amount, outcome.ranked.debt.amount)}%"
      >
        <div class="paid" style.width="{scaled(slice.paid, slice.amount)}%"></div>
      </div>
    }
  </div>
  <small class="muted" aria-hidden="true">
    {slices.map(slice => slice.place.title()).join(" · ")}
  </small>
}
