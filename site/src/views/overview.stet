// The first screen, which has the whole case.
import icons { Icon }
import ../app { Layout }
import ../desk
import ../words/figures { date_text, dollars }
import ./fund_queue { FundQueue }
import ./joined { JoinedNotice }
import ./register { Register }

view Overview() at "/" in Layout {
  details = desk.case.details

  <title>"Where This Claim Ranks"</title>
  <main class="flow">
    <header>
      <hgroup>
        <h1>{details.company}</h1>
        <p>"Filed for insolvency on {date_text(details.scheme.filed_on)}"</p>
      </hgroup>
      <a class="button primary" href="/interview"><Icon name={icons.plus}/>"Rank a claim"</a>
    </header>
    <JoinedNotice/>
    if desk.is_sample and desk.case.debts.keys().first() is some(first) {
      <p class="alert">
        "This company is made up, and can’t pay everyone. "
        <a href="/claims/{first}">"See how one claim splits"</a>
        ", or rank a new one. Have figures of your own? "
        <a href="/case/new">"Start your own case"</a>"."
      </p>
    }
    if desk.case.debts.is_empty() {
      <div class="empty">
        <Icon name={icons.users}/>
        <h2>"Nobody is in line yet"</h2>
        <p>
          "The general fund has {dollars(desk.estimate.fund)}. Rank a claim to see how far it goes."
        </p>
      </div>
    } else {
      <Totals/>
      <FundQueue/>
      <Register/>
    }
  </main>
}

view Totals() {
  estimate = desk.estimate

  <dl class="stats">
    <div>
      <dt>"Claimed"</dt><dd>{dollars(estimate.outcomes.sum(it => it.ranked.debt.amount))}</dd>
    </div>
    <div><dt>"Offset"</dt><dd>{dollars(estimate.total_at(:offset).amount)}</dd></div>
    <div><dt>"Secured"</dt><dd>{dollars(estimate.total_at(:secured).amount)}</dd></div>
    <div>
      <dt>"Waiting in line"</dt><dd>{dollars(estimate.in_line())}</dd>
    </div>
    <div><dt>"Rejected"</dt><dd>{dollars(estimate.total_at(:rejected).amount)}</dd></div>
  </dl>
}
