// The fields for each of the interview's questions.
import widgets/combobox
import ../desk
import ../rules/case { Case, Creditor }
import ../rules/ledger { paid_to }
import ../rules/names { creditor_key, similar_names }
import ../rules/scheme { Kind }
import ../views/controls { MoneyField, YesOrNo }
import ../words/figures { date_text, dollars }
import ../words/reasons { window_text }
import ./answers { Answers }
import ./naming { Naming }
import ./pledge_date { PledgeDate }
import ./problems { Question }

const max_suggestions = 8

pub view Fields(question: Question, edit answers: Answers) {
  match question {
    :who => <Who answers={edit @answers}/>
    :what => <What answers={edit @answers}/>
    :when => <When answers={edit @answers}/>
    :security => <Security answers={edit @answers}/>
    :offset => <Offset answers={edit @answers}/>
    :dispute => <Dispute answers={edit @answers}/>
  }
}

view Who(edit answers: Answers) {
  live names = similar_names(@answers.name, desk.case.creditors.map((_, it) => it.name))
    .filter(it => it != @answers.name)

  <label>
    "Creditor’s name"
    <combobox.Combobox
      id="name"
      autofocus={@answers.name.is_empty()}
      aria-label="Creditor’s name"
      text={@answers.name}
      options={@names[..min(@names.size, max_suggestions)]}
      no_options=""
      on.input={@answers.set_name(value, desk.case)}
      on.pick={@answers.set_name(value, desk.case)}
    >
      view row(name) { {name} }
    </combobox.Combobox>
  </label>
  if name_note(@answers.naming(desk.case), desk.case) is some(note) { <p class="alert">{note}</p> }
  <label>
    "Address for the letter (optional)"
    <textarea value={edit @answers.particulars.address}></textarea>
  </label>
  <label>
    <input type="checkbox" checked={edit @answers.particulars.is_insider}/>
    "They’re a director or an owner of the company"
  </label>
}

fn name_note(naming: Naming, case: Case) -> Text? {
  match naming {
    :new_creditor => none
    :handover(from, to) if paid_to(case.rounds, creditor_key(from.name)) > 0 => {
      "{already_known(to)} {from.name} has no other claim, so their payments go with this one."
    }
    :further_claim(known) | :respelling(known) | :move(known) | :handover(_, known) => {
      already_known(known)
    }
    :correction(own) => "This corrects the name on every claim by {own.name}."
    :in_doubt(own) => {
      "{own.name} has other claims. Saving will ask whether to correct the name on all of them, or "
        + "move this claim alone to a new creditor."
    }
  }
}

fn already_known(creditor: Creditor) -> Text {
  "{creditor.name} is already in this case. All their claims share these details, and the priority "
    + "caps."
}

view What(edit answers: Answers) {
  <fieldset class="choices" aria-label="What the debt is for">
    for kind in Kind.all {
      <label>
        <input
          type="radio"
          name="kind"
          id="kind-{kind.name}"
          checked={@answers.kind == kind}
          on.change={@answers.kind = kind}
        />
        {kind.title}
      </label>
    }
  </fieldset>
  <div class="pair">
    <MoneyField id="amount" label="Amount claimed" amount={edit @answers.amount}/>
    <label>"Short description (optional)" <input value={edit @answers.description}/></label>
  </div>
}

view When(edit answers: Answers) {
  scheme = desk.case.details.scheme

  <p class="muted">
    "The company filed on {date_text(scheme.filed_on)}."
    if @answers.kind?.best_class is some(class) and class.is_priority {
      " {class.title} have priority in {window_text(class, scheme)}."
    }
    " Claims are due by {date_text(scheme.claims_due)}."
  </p>
  <YesOrNo
    label="How it arose"
    no="On one day"
    yes="Evenly, over a period"
    is_yes={edit @answers.built_up}
  />
  <div class="pair">
    <label>
      if @answers.built_up { "First day" } else { "Date of the debt" }
      <input type="date" id="first-day" value={edit @answers.first_day}/>
    </label>
    if @answers.built_up {
      <label>"Last day" <input type="date" id="last-day" value={edit @answers.last_day}/></label>
    }
    <label>
      "Claim received on" <input type="date" id="lodged-on" value={edit @answers.lodged_on}/>
    </label>
  </div>
}

view Security(edit answers: Answers) {
  <p class="muted">
    "A debt is secured as far as the property’s value goes, after any earlier pledges of it."
  </p>
  <YesOrNo label="Property was pledged" is_yes={edit @answers.is_pledged}/>
  if @answers.is_pledged {
    <label>
      "Which property"
      <select id="property" value={edit @answers.property}>
        <option value="">"One that isn’t listed yet"</option>
        for id, property in desk.case.properties key id {
          <option value={id}>"{property.name} ({dollars(property.value)})"</option>
        }
      </select>
    </label>
    if @answers.property is none {
      <div class="pair">
        <label>
          "What was pledged" <input id="property-name" value={edit @answers.property_name}/>
        </label>
        <MoneyField
          id="property-value"
          label="What it should sell for"
          amount={edit @answers.property_value}
        />
      </div>
    }
    <PledgeDate date={edit @answers.pledged_on}/>
  }
}

view Offset(edit answers: Answers) {
  <p class="muted">
    "Count what they owed on {date_text(desk.case.details.scheme.filed_on)}, such as an unpaid invoice "
    "or an advance on wages. Give one total, which is offset once across all their claims, from "
    "the lowest class up."
  </p>
  <YesOrNo label="They owe the company" is_yes={edit @answers.particulars.is_debtor}/>
  if @answers.particulars.is_debtor {
    <MoneyField
      id="owes-company"
      label="Total that they owed"
      amount={edit @answers.particulars.owes_company}
    />
  }
}

view Dispute(edit answers: Answers) {
  <p class="muted">
    "Whatever the company’s records don’t support is rejected, and the rest is ranked."
  </p>
  <YesOrNo label="Some is disputed" is_yes={edit @answers.is_disputed}/>
  if @answers.is_disputed {
    <MoneyField id="disputed" label="Amount in dispute" amount={edit @answers.disputed}/>
    <label>"Reason for the letter (optional)" <input value={edit @answers.dispute_reason}/></label>
    <label>
      <input
        type="checkbox"
        aria-describedby="final-hint"
        checked={edit @answers.is_dispute_final}
      />
      "The dispute is final"
    </label>
    <p class="muted" id="final-hint">
      "Until it’s final, each round of payments holds a reserve in case it’s withdrawn."
    </p>
  }
}
