// The classes as they queue for the general fund, with a slider to try a fund of another size.
import ../desk
import ../rules/estimate { Estimate }
import ../rules/money { Usd }
import ../rules/payout { Tier }
import ../words/figures { dollars, percent }
import ./drawing { scaled, tone }

pub view Line() {
  var trial_fund: Usd? = none
  live shown = if @trial_fund is some(fund) { desk.estimate.with_fund(fund) } else { desk.estimate }
  live owed = @shown.payout.tiers.sum(tier => tier.owed)

  <section class="card stack line" aria-label="The line for the general fund">
    <hgroup>
      <h2>"How far the money goes"</h2>
      <p role="status">{verdict(@shown, is_trial: @trial_fund is not none)}</p>
    </hgroup>
    <div>
      <div class="queue" aria-hidden="true">
        for tier in @shown.payout.tiers if tier.owed > 0 {
          <div
            class="stretch unpaid {tone(:general(tier.class))}"
            style.width="{scaled(tier.owed, @owed)}%"
          >
            <div class="paid" style.width="{scaled(tier.paid, tier.owed)}%"></div>
            <span class="rank">"{tier.class.rank()}"</span>
          </div>
        }
      </div>
      <input
        type="range"
        id="trial-fund"
        aria-label="Try another general fund"
        aria-valuetext={dollars(@shown.fund)}
        min="0"
        max={@owed.to_int(:up)}
        value={@shown.fund.to_int(:down)}
        on.input={@trial_fund = Usd.units(value * 100)}
      />
      <p class="hint muted">
        if @trial_fund is none {
          "Drag the marker to try more or less money."
        } else {
          "This is only a trial, and changes no estimate or letter. "
          <button
            class="link"
            on.click={
              @trial_fund = none
              Window.focus("trial-fund")
            }
          >
            "Go back to the real fund"
          </button>
        }
      </p>
    </div>
    <ol class="tiers">
      for tier in @shown.payout.tiers { <TierSummary tier={tier}/> }
    </ol>
  </section>
}

view TierSummary(tier: Tier) {
  <li class={tone(:general(tier.class))}>
    <h3><span class="rank">"{tier.class.rank()}"</span>{tier.class.title}</h3>
    if tier.owed == 0 {
      <strong class="muted">"—"</strong>
      <small>"No claims"</small>
    } else {
      <strong>{percent(tier.paid, tier.owed)}</strong>
      <small>"{dollars(tier.paid)} of {dollars(tier.owed)}"</small>
    }
  </li>
}

fn verdict(estimate: Estimate, is_trial: Bool = false) -> Text {
  fund = "{if is_trial { "A trial" } else { "The general" }} fund of {dollars(estimate.fund)}"
  class = estimate.first_short_class()
    else return "{fund} pays every class in full, with {dollars(estimate.payout.left_over)} left over."
  "{fund} is paid out from the left, and runs out at class {class.rank()}, {class.title.lower_ascii()}."
}
