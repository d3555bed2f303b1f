// One claim's screen: where it ranks, why, and what it's expected to be paid.
import icons { Icon }
import router
import widgets/toasts
import ../app { Layout }
import ../desk
import ../rules/case { Case }
import ../rules/estimate { Estimate, Outcome }
import ../rules/standing { standing_of }
import ../words/figures { dollars, percent, period_text }
import ../words/reasons { why_paid, why_ranked }
import ./drawing { tone }
import ./ladder { Ladder, Marker }

view Statement(number: Int) at "/claims/{number}" in Layout {
  <title>"Claim {number}"</title>
  <main class="flow">
    if desk.estimate.outcome(number) is some(outcome) {
      <Heading outcome={outcome}/>
      <OtherClaims outcome={outcome}/>
      <div class="halves">
        <Forecast outcome={outcome}/>
        <Reasons outcome={outcome} case={desk.case} estimate={desk.estimate}/>
      </div>
      <PaidSoFar creditor={outcome.ranked.debt.creditor}/>
    } else {
      <NoSuchClaim number={number}/>
    }
  </main>
}

pub view NoSuchClaim(number: Int) {
  <h1>"This case has no claim {number}"</h1>
  <p>"It may have been removed. " <a href="/">"See all the claims"</a></p>
}

view Heading(outcome: Outcome) {
  (number, debt) = (outcome.ranked.number, outcome.ranked.debt)

  <header>
    <hgroup>
      <h1>{desk.case.creditor_of(debt).name}</h1>
      <p>"Claim {number}: {debt.title()}, {period_text(debt.period)}"</p>
    </hgroup>
    <div class="row">
      <button class="ghost" on.click={remove(number)}><Icon name={icons.trash}/>"Remove"</button>
      <a class="button ghost" href="/claims/{number}/change">
        <Icon name={icons.pencil}/>"Change answers"
      </a>
      <a class="button primary" href="/claims/{number}/letter">
        <Icon name={icons.mail}/>"Draft the letter"
      </a>
    </div>
  </header>
}

action remove(number: Int) {
  skip if running

  if desk.case.is_last_of_paid(number) {
    toasts.show(
      "This creditor has been paid, so their last claim can’t be removed. It can be disputed in "
        + "full instead.",
      kind: :error,
    )
    return
  }

  var detail = "The other claims will be ranked again without it. This can’t be undone."
  if desk.case.debt(number).property is some(id) {
    detail.add(" {desk.case.property(id).name} stays in the case, and its value goes to others.")
  }

  is_sure = await desk.is_agreed("Remove claim {number}?", detail, accept: "Remove the claim")
  if not is_sure { return }
  desk.remove_claim(number)
  router.replace("/")
}

view OtherClaims(outcome: Outcome) {
  theirs = desk.estimate.outcomes_for(outcome.ranked.debt.creditor).map(it => it.ranked)

  if theirs.size > 1 {
    <nav class="row siblings" aria-label="This creditor’s claims">
      <span class="muted">"These claims share any offset and caps:"</span>
      for it in theirs key it.number {
        <a
          class="button small"
          href="/claims/{it.number}"
          aria-current={if it.number == outcome.ranked.number { "page" }}
        >
          "{it.debt.title()}, {dollars(it.debt.amount)}"
        </a>
      }
    </nav>
  }
}

view PaidSoFar(creditor: Str) {
  standing = standing_of(creditor, desk.case, desk.estimate)

  <section class="stack standing">
    <hgroup>
      <h2>"Payments from the general fund"</h2>
      <p>"These cover all this creditor’s claims, apart from any secured parts."</p>
    </hgroup>
    <dl class="stats">
      <div><dt>"Estimated in all"</dt><dd>{dollars(standing.estimate)}</dd></div>
      <div><dt>"Paid so far"</dt><dd>{dollars(standing.paid)}</dd></div>
      if standing.overpaid() > 0 {
        <div><dt>"Overpaid by"</dt><dd class="danger">{dollars(standing.overpaid())}</dd></div>
      } else {
        <div><dt>"Still to come"</dt><dd>{dollars(standing.to_come())}</dd></div>
      }
    </dl>
  </section>
}

pub view Forecast(outcome: Outcome) {
  (claimed, paid) = (outcome.ranked.debt.amount, outcome.paid())

  <div class="card stack">
    <dl class="forecast">
      <div><dt>"Claimed"</dt><dd>{dollars(claimed)}</dd></div>
      <div><dt>"Estimated payment ({percent(paid, claimed)})"</dt><dd>{dollars(paid)}</dd></div>
    </dl>
    <Ladder outcome={outcome}/>
  </div>
}

pub view Reasons(outcome: Outcome, case: Case, estimate: Estimate) {
  slices = outcome.slices()

  <div class="stack">
    <ul class="reasons">
      for slice in slices {
        <li class={tone(slice.place)}>
          <Marker place={slice.place}/>
          <h2>{slice.place.title()}</h2>
          <strong>{dollars(slice.amount)}</strong>
          <p>{why_ranked(outcome.ranked, slice.place, case, estimate)}</p>
          if why_paid(slice, estimate) is some(payment) { <p class="muted">{payment}</p> }
        </li>
      }
    </ul>
    if slices.size > 1 {
      parts = slices.map(slice => dollars(slice.amount)).join(" + ")
      <p class="proof-sum">
        <Icon name={icons.check}/>"{parts} = {dollars(outcome.ranked.debt.amount)}"
      </p>
    }
  </div>
}
