// Asks for a round's date, amount and least payment, previews it, and records it.
import router
import time { Date }
import widgets/toasts
import ../desk
import ../rules/money { Amount }
import ../rules/proposal { Proposal, propose }
import ../words/figures { date_text }
import ../words/rounds { why_refused }
import ./controls { MoneyField }
import ./schedule { Schedule }
import ./today { today }

// What came of asking for a preview. It only stands until a field or the case changes.
type Attempt = refused(reason: Text) | preview(proposal: Proposal, is_in_future: Bool)

pub view NextRound() {
  var date: Date? = none
  var amount: Amount? = none
  var least_payment: Amount? = none
  var attempt: Attempt? = none
  live number = desk.case.rounds.size + 1
  live has_preview = @attempt is some(:preview(_, _))

  task follow_fields {
    restart on @date, @amount

    forget_attempt()
  }

  task start_blank {
    restart on @number

    @least_payment = none
  }

  task follow_case {
    restart on desk.case

    if @has_preview { say_withdrawn() }
    forget_attempt()
  }

  fn forget_attempt() { @attempt = none }

  fn try_round() {
    (some(day), some(money)) = (@date, @amount) else return
    proposal = propose(desk.case, day, money, @least_payment else 0) catch refusal {
      @attempt = :refused(why_refused(refusal))
      return
    }

    @attempt = :preview(proposal, is_in_future: day > today())
    Window.focus("preview")
  }

  // The preview goes first, or else `follow_case` would take this round for another tab's change.
  fn confirm(shown: Proposal) {
    forget_attempt()
    if not desk.record_round(shown) { return say_withdrawn() }
    router.push("/payments/{shown.case.rounds.size + 1}")
  }

  <section class="card stack next-round">
    <h2>"Round {@number}"</h2>
    <form on.submit={try_round()}>
      <div class="pair">
        <label>"Date of the round" <input required type="date" value={edit @date}/></label>
        <MoneyField required label="Amount to share" amount={edit @amount}/>
      </div>
      <p class="muted">
        "Give all the money to share now, including anything that earlier rounds held back."
      </p>
      <div class="pair">
        // Text that isn't an amount leaves the var blank, so it's the typing that's followed.
        <MoneyField
          key={@number}
          label="Least payment"
          aria-describedby="least-hint"
          amount={edit @least_payment}
          on.input={forget_attempt()}
        />
      </div>
      <p class="muted" id="least-hint">
        "Optional. A creditor’s payment that’s under this waits for a later round."
      </p>
      if @attempt is some(:refused(reason)) { <p class="alert danger" role="alert">{reason}</p> }
      <footer><button class.primary={not @has_preview}>"Preview the round"</button></footer>
    </form>
    if @attempt is some(:preview(shown, is_in_future)) {
      <h3 id="preview" tabindex="-1">"Preview for {date_text(shown.round.date)}"</h3>
      if is_in_future {
        <p class="alert warning">
          "This date is after today. Until then, letters will give these payments as due, though the "
          "totals and the limit count them at once."
        </p>
      }
      <Schedule round={shown.round}/>
      <div class="row">
        <button class="end" on.click={forget_attempt()}>"Cancel"</button>
        <button class="primary" on.click={confirm(shown)}>"Confirm round {@number}"</button>
      </div>
    }
  </section>
}

fn say_withdrawn() {
  toasts.show("The case has changed, so no round was recorded. Preview it again.", kind: :warning)
}
