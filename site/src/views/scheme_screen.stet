// Sets out the ranking scheme, with the limits of the case that's open.
import ../app { Layout }
import ../desk
import ../rules/place { Place }
import ../rules/scheme { Class, Scheme }
import ../words/figures { date_text, dollars }
import ../words/reasons { window_text }
import ./drawing { tone }
import ./ladder { Marker }

view SchemeScreen() at "/scheme" in Layout {
  <title>"The ranking scheme"</title>
  <main class="flow">
    <header>
      <hgroup>
        <h1>"The ranking scheme"</h1>
        <p>"It borrows ideas from several countries, and is the law of none."</p>
      </hgroup>
      <a class="button" href="/case">"Change the limits"</a>
    </header>
    <div class="halves">
      <section class="card stack">
        <h2>"These come off each claim"</h2>
        <Rules places={[:rejected, :secured, :offset]}/>
        <p class="muted">
          "When several claims share a cap, the oldest debt draws on it first. In every order, the "
          "lower claim number goes first in a tie. A debt that built up over a period is divided evenly "
          "among its days."
        </p>
      </section>
      <section class="card stack">
        <h2>"The rest waits in line"</h2>
        <Rules places={Class.all.map(class => Place.general(class))}/>
        <p class="muted">
          "A class gets nothing from the general fund until those above it are paid in full. "
          "Where the money runs out, it’s shared in proportion to what’s owed."
        </p>
      </section>
    </div>
    <Rounds/>
  </main>
}

view Rounds() {
  <section class="card stack rounds">
    <h2>"The general fund is paid in rounds"</h2>
    <p>
      "A round has a date and an amount, which includes anything that earlier rounds held back. Its "
      "limit is the general fund as it would be with every open dispute withdrawn, less all that’s "
      "been paid. A dispute is open until it’s marked final. Secured parts are paid from sales, "
      "outside any round."
    </p>
    <ol>
      <li>"A round reaches a line: a class, and a rate in steps of 0.0001%."</li>
      <li>
        "A creditor’s due is all their parts in higher classes, plus that rate of their parts in the "
        "line’s class, each rounded down to the cent."
      </li>
      <li>
        "They’re paid their due, less everything that they’ve had before, on any claim. Nothing is "
        "taken back from someone who has had more."
      </li>
      <li>
        "Whatever more they’d be paid if every open dispute were withdrawn is held for them, as the "
        "reserve. Each round works it out afresh."
      </li>
      <li>
        "The line is the furthest one whose payments and reserve, before rounding, fit in the "
        "amount. What’s left is the remainder, and stays in hand."
      </li>
    </ol>
    <p>
      "A round can have a least payment. The steps are the same, and then a creditor’s whole "
      "payment, across all their claims, waits if it’s under that sum. Money that waits stays in the "
      "remainder, isn’t shared among the others, and is still to come. A later round works that "
      "creditor’s payment out afresh."
    </p>
    <p>
      "A round is refused if every payment would wait, or if it would pay a lower class while someone "
      "who waits is left short in a higher one."
    </p>
  </section>
}

view Rules(places: [Place]) {
  <dl class="rules">
    for i, place in places key i {
      <dt class={tone(place)}><Marker place={place}/>{place.title()}</dt>
      <dd>{rule_for(place, desk.case.details.scheme)}</dd>
    }
  </dl>
}

fn rule_for(place: Place, scheme: Scheme) -> Text {
  match place {
    :rejected => {
      "Whatever is disputed, and any debt from after the filing on {date_text(scheme.filed_on)}, "
        + "unless it’s for work on the case."
    }
    :secured => {
      "The earliest pledge draws first, and one with no date counts from its debt’s first day. "
        + "Each is secured for the least of the claim’s unrejected part, the value left in its "
        + "property, and its creditor’s balance. That’s all their unrejected claims, less their "
        + "debt to the company and what their earlier pledges secured. This is paid from the sale."
    }
    :offset => {
      order = Class.all.reversed().map(it => it.title.lower_ascii()).join(", ")
      "As much as the creditor owed the company on the filing date. It’s taken once the rest of "
        + "their claims is in its classes, lowest class first: {order}. Within a class, the oldest "
        + "debt goes first."
    }
    :general(:ordinary) =>
      "Debts with no priority, and any part that’s over a cap or before a window."
    :general(:deferred) => {
      "Fines, the claims of directors and owners, and claims received after "
        + "{date_text(scheme.claims_due)}. The costs of the case can’t be late."
    }
    :general(class) => {
      rule = "Those that arose in {window_text(class, scheme)}"
      cap = scheme.cap(class) else return "{rule}."
      "{rule}, up to {dollars(cap)} for each creditor across all their claims."
    }
  }
}
