// The first screen, which has the whole case.
import icons { Icon }
import ../app { Layout }
import ../desk
import ../words/figures { date_text, dollars }
import ./line { Line }
import ./register { Register }

view Overview() at "/" in Layout {
  details = desk.case.details

  <title>"Where This Claim Ranks"</title>
  <main class="flow">
    <header>
      <hgroup>
        <h1>{details.company}</h1>
        <p>"Filed for insolvency on {date_text(details.scheme.filed_on)}"</p>
      </hgroup>
      <a class="button primary" href="/interview"><Icon name={icons.plus}/>"Rank a claim"</a>
    </header>
    <Totals/>
    <Line/>
    <Register/>
  </main>
}

view Totals() {
  estimate = desk.estimate

  <dl class="stats">
    <div>
      <dt>"Claimed"</dt><dd>{dollars(estimate.outcomes.sum(it => it.ranked.debt.amount))}</dd>
    </div>
    <div><dt>"Offset"</dt><dd>{dollars(estimate.total_at(:offset).amount)}</dd></div>
    <div><dt>"Secured"</dt><dd>{dollars(estimate.total_at(:secured).amount)}</dd></div>
    <div>
      <dt>"Waiting in line"</dt><dd>{dollars(estimate.payout.tiers.sum(it => it.owed))}</dd>
    </div>
    <div><dt>"Rejected"</dt><dd>{dollars(estimate.total_at(:rejected).amount)}</dd></div>
  </dl>
}
