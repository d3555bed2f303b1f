// The form for a case's details and its scheme's limits.
import time { Date }
import unicode
import ../rules/case { Details }
import ../rules/money { Amount }
import ../rules/scheme { Days, Scheme }
import ./controls { AskBeforeLeaving, MoneyField }

// What's in the fields, any of which may be blank.
pub data Entries {
  company: Text,
  accountant: Text,
  free_money: Amount?,
  filed_on: Date?,
  claims_due: Date?,
  wage_cap: Amount?,
  wage_days: Days?,
  deposit_cap: Amount?,
  deposit_days: Days?,
  tax_days: Days?,
}

pub fn Entries.of(details: Details) -> Entries {
  Details { company, accountant, free_money, scheme } = details
  Scheme { filed_on, claims_due, wage_cap, wage_days, deposit_cap, deposit_days, tax_days } = scheme
  Entries {
    company,
    accountant,
    free_money,
    filed_on,
    claims_due,
    wage_cap,
    wage_days,
    deposit_cap,
    deposit_days,
    tax_days,
  }
}

fn Entries.problem(self) -> Text? {
  if unicode.trim(@company).is_empty() { return "Enter the company’s name." }
  if (try @claims_due) < (try @filed_on) { return "Claims can’t be due before the filing." }
  none
}

fn Entries.details(self) -> Details? {
  if @problem() is not none { return none }
  Details {
    company: unicode.trim(@company),
    accountant: unicode.trim(@accountant),
    free_money: try @free_money,
    scheme: Scheme {
      filed_on: try @filed_on,
      claims_due: try @claims_due,
      wage_cap: try @wage_cap,
      wage_days: try @wage_days,
      deposit_cap: try @deposit_cap,
      deposit_days: try @deposit_days,
      tax_days: try @tax_days,
    },
  }
}

pub view DetailsForm(start: Entries, button: Str, on.save: Details) {
  var entries = start
  var was_refused = false

  fn save() {
    details = @entries.details()
    @was_refused = details is none
    if details is some(valid) {
      @entries = Entries.of(valid)
      on.save(valid)
    }
  }

  <AskBeforeLeaving has_changes={@entries != start}/>
  <form on.submit={save()}>
    <div class="pair">
      <label>"Company" <input required value={edit @entries.company}/></label>
      <label>"Who signs the letters" <input value={edit @entries.accountant}/></label>
      <label>
        "Filed for insolvency on" <input required type="date" value={edit @entries.filed_on}/>
      </label>
      <label>
        "Claims are due by" <input required type="date" value={edit @entries.claims_due}/>
      </label>
    </div>
    <MoneyField
      required
      label="Money available, apart from pledged property"
      aria-describedby="money-hint"
      amount={edit @entries.free_money}
    />
    <p class="muted" id="money-hint">
      "Money available includes what’s been paid out in rounds, so don’t lower it after one."
    </p>
    <h2>"Priority limits"</h2>
    <div class="pair">
      <DaysField label="Window for wages" days={edit @entries.wage_days}/>
      <MoneyField required label="Cap on wages" amount={edit @entries.wage_cap}/>
      <DaysField label="Window for deposits" days={edit @entries.deposit_days}/>
      <MoneyField required label="Cap on deposits" amount={edit @entries.deposit_cap}/>
      <DaysField label="Window for taxes" days={edit @entries.tax_days}/>
    </div>
    if @was_refused and @entries.problem() is some(problem) {
      <p class="alert danger" role="alert">{problem}</p>
    }
    <footer><button class="primary" id="save-details">{button}</button></footer>
  </form>
}

view DaysField(label: Str, edit days: Days?) {
  <label>
    {label}
    <span class="input">
      <input required inputmode="numeric" aria-label="{label}, in days" value={edit @days}/>
      <span aria-hidden="true">"days"</span>
    </span>
  </label>
}
