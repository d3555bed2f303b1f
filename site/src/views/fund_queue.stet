// The classes as they queue for the general fund, with a slider to try a fund of another size.
import ../desk
import ../rules/estimate { Estimate }
import ../rules/money { Usd }
import ../rules/payout { Tier }
import ../words/figures { dollars, percent }
import ./drawing { scaled, tone }

pub view FundQueue() {
  var trial_fund: Usd? = none
  live shown = if @trial_fund is some(fund) { desk.estimate.with_fund(fund) } else { desk.estimate }

  fn end_trial() {
    @trial_fund = none
    Window.focus("trial-fund")
  }

  <section class="card stack fund-queue" aria-label="The line for the general fund">
    <hgroup>
      <h2>"How far the money goes"</h2>
      <p role="status">{verdict(@shown, is_trial: @trial_fund is not none)}</p>
    </hgroup>
    if @shown.in_line() > 0 {
      <div>
        <Bar estimate={@shown} on.move={@trial_fund = value}/>
        <p class="hint muted">
          if @trial_fund is none {
            "Solid is paid, and hatched is not. Drag the marker to try more or less money."
          } else {
            "This is only a trial, and changes no estimate or letter. "
            <button class="link" on.click={end_trial()}>"Go back to the real fund"</button>
          }
        </p>
      </div>
    }
    <ol class="tiers">
      for tier in @shown.payout.tiers { <TierSummary tier={tier}/> }
    </ol>
  </section>
}

view Bar(estimate: Estimate, on.move: Usd) {
  owed = estimate.in_line()
  most = owed.to_int(:up)

  <div class="queue" aria-hidden="true">
    for tier in estimate.payout.tiers if tier.owed > 0 {
      <div
        class="stretch unpaid {tone(:general(tier.class))}"
        style.width="{scaled(tier.owed, owed)}%"
      >
        <div class="paid" style.width="{scaled(tier.paid, tier.owed)}%"></div>
        <span class="rank">"{tier.class.rank()}"</span>
      </div>
    }
  </div>

  // With step="any", an arrow key moves a hundredth of the way, and not a single dollar.
  <input
    type="range"
    id="trial-fund"
    aria-label="Try another general fund"
    aria-valuetext={dollars(estimate.fund)}
    step="any"
    min="0"
    max={most}
    value={F64(estimate.fund.to_int(:down))}
    on.input={on.move(Usd.units(value.round().to_int_clamped(0, most) * 100))}
  />
}

view TierSummary(tier: Tier) {
  <li class={tone(:general(tier.class))}>
    <h3><span class="rank">"{tier.class.rank()}"</span>{tier.class.title}</h3>
    if tier.owed == 0 {
      <strong class="muted">"—"</strong>
      <small>"No claims"</small>
    } else {
      <strong>{percent(tier.paid, tier.owed)}</strong>
      <small>"{dollars(tier.paid)} of {dollars(tier.owed)}"</small>
    }
  </li>
}

fn verdict(estimate: Estimate, is_trial: Bool = false) -> Text {
  fund = "{if is_trial { "A trial" } else { "The general" }} fund of {dollars(estimate.fund)}"
  class = estimate.first_short_class()
    else return "{fund} pays every class in full, with {dollars(estimate.payout.left_over)} left over."

  name = class.title.lower_ascii()
  "{fund} is paid out from the left, and runs out at class {class.rank()}, {name}."
}
