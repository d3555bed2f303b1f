// Asks for a round's date, amount and least payment, previews it, and records it.
import router
import time { Date }
import widgets/toasts
import ../desk
import ../rules/money { Amount }
import ../rules/proposal { Proposal, propose }
import ../words/figures { date_text }
import ../words/rounds { why_refused }
import ./controls { MoneyField }
import ./schedule { Schedule }
import ./today { today }

pub view NextRound() {
  var date: Date? = none
  var amount: Amount? = none
  var least_payment: Amount? = none
  var preview: Proposal? = none
  var is_in_future = false
  var refusal: Text? = none
  live number = desk.case.rounds.size + 1

  task follow_fields {
    restart on @date, @amount

    forget_preview()
  }

  task start_blank {
    restart on @number

    @least_payment = none
  }

  task follow_case {
    restart on desk.case

    @refusal = none
    if @preview is not none { withdraw() }
  }

  fn forget_preview() {
    @preview = none
    @refusal = none
  }

  fn withdraw() {
    @preview = none
    toasts.show("The case has changed, so no round was recorded. Preview it again.", kind: :warning)
  }

  fn show_preview() {
    (some(day), some(money)) = (@date, @amount) else return
    @preview = propose(desk.case, day, money, @least_payment else 0) catch refused {
      @refusal = why_refused(refused)
      return
    }

    @is_in_future = day > today()
    Window.focus("preview")
  }

  fn confirm(shown: Proposal) {
    if not desk.record_round(shown) { return withdraw() }
    @preview = none
    router.push("/payments/{shown.case.rounds.size + 1}")
  }

  <section class="card stack next-round">
    <h2>"Round {@number}"</h2>
    <form on.submit={show_preview()}>
      <div class="pair">
        <label>"Date of the round" <input required type="date" value={edit @date}/></label>
        <MoneyField required label="Amount to share" amount={edit @amount}/>
      </div>
      <p class="muted">
        "Give all the money to share now, including anything that earlier rounds held back."
      </p>
      <div class="pair">
        // Text that isn't an amount leaves the var blank, so it's the typing that's followed.
        <MoneyField
          key={@number}
          label="Least payment"
          aria-describedby="least-hint"
          amount={edit @least_payment}
          on.input={forget_preview()}
        />
      </div>
      <p class="muted" id="least-hint">
        "Optional. A creditor’s payment that’s under this waits for a later round."
      </p>
      if @refusal is some(reason) { <p class="alert danger" role="alert">{reason}</p> }
      <footer><button class.primary={@preview is none}>"Preview the round"</button></footer>
    </form>
    if @preview is some(shown) {
      <h3 id="preview" tabindex="-1">"Preview for {date_text(shown.round.date)}"</h3>
      if @is_in_future {
        <p class="alert warning">
          "This date is after today. Until then, letters will give these payments as due, though the "
          "totals and the limit count them at once."
        </p>
      }
      <Schedule round={shown.round}/>
      <div class="row">
        <button class="end" on.click={@preview = none}>"Cancel"</button>
        <button class="primary" on.click={confirm(shown)}>"Confirm round {@number}"</button>
      </div>
    }
  </section>
}
