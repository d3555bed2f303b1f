// The questions that saving a changed claim asks, when the change could reach beyond that claim.
import widgets/dialog
import ../rules/case { Property }
import ../words/figures { dollars }
import ./answers { Answers, FollowUp }

// `on.answer` sends the answers back with the accountant's choice added.
pub view AskFollowUp(asked: FollowUp, answers: Answers, on.answer: Answers, on.cancel) {
  match asked {
    :leftover(property) => {
      <Ask heading="Keep {property.name} in the fund?" on.cancel={on.cancel()}>
        <p>"With this change, {property.name}, worth {dollars(property.value)}, has no pledge."</p>
        <p>
          "If you keep it, all its value joins the general fund. Remove it if the company doesn’t "
          "have it, or if it’s now listed under another name."
        </p>
        view choices() {
          <button on.click={on.answer(Answers { ..answers, leftover: :kept })}>
            "Keep it in the fund"
          </button>
          <button class="danger" on.click={on.answer(Answers { ..answers, leftover: :removed })}>
            "Remove it from the case"
          </button>
        }
      </Ask>
    }
  }
}

view Ask(heading: Str, children: view(), choices: view(), on.cancel) {
  <dialog.AlertDialog aria-label={heading} on.close={on.cancel()}>
    <h2>{heading}</h2>
    children()
    <footer>
      <button autofocus on.click={on.cancel()}>"Cancel"</button>
      choices()
    </footer>
  </dialog.AlertDialog>
}
