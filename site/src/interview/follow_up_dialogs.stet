// Puts a follow-up to the accountant, in a dialog.
import unicode
import widgets/dialog
import ../words/figures { dollars }
import ./answers { Answers }
import ./follow_ups { FollowUp, Handover }

// `on.answer` sends the answers back with the accountant's choice added.
pub view AskFollowUp(asked: FollowUp, answers: Answers, on.answer: Answers, on.cancel) {
  match asked {
    :renaming(creditor) => {
      name = unicode.trim(answers.name)
      <Ask heading="Is {name} the same creditor as {creditor.name}?" on.cancel={on.cancel()}>
        <p>"{creditor.name} has other claims. Correcting the name changes it on all of them."</p>
        <p>
          "Moving this claim alone makes {name} a new creditor, and leaves {creditor.name} as they "
          "were. The address, insider status and debt to the company don’t go with it, apart from "
          "any that you’ve changed in this interview."
        </p>
        view choices() {
          <button on.click={on.answer(Answers { ..answers, renaming: :correction })}>
            "Correct the name on all"
          </button>
          <button on.click={on.answer(Answers { ..answers, renaming: :move_alone })}>
            "Move this claim alone"
          </button>
        }
      </Ask>
    }
    :handover(Handover { from, to, paid }) => {
      <Ask heading="Move the last claim of {from.name} to {to.name}?" on.cancel={on.cancel()}>
        if paid > 0 {
          <p>
            "The {dollars(paid)} that {from.name} has been paid will count as paid to {to.name}. "
            "It goes with this claim if that moves again."
          </p>
        }
        if from.owes_company > 0 {
          <p>
            "The {dollars(from.owes_company)} that {from.name} owes the company will be dropped "
            "from the case. Moving the claim back won’t restore it."
          </p>
        }
        view choices() {
          <button
            class="danger"
            on.click={on.answer(Answers { ..answers, is_handover_agreed: true })}
          >
            "Move the claim"
          </button>
        }
      </Ask>
    }
    :leftover(property) => {
      <Ask heading="Keep {property.name} in the fund?" on.cancel={on.cancel()}>
        <p>"With this change, {property.name}, worth {dollars(property.value)}, has no pledge."</p>
        <p>
          "If you keep it, all its value joins the general fund. Remove it if the company doesn’t "
          "have it, or if it’s now listed under another name."
        </p>
        view choices() {
          <button on.click={on.answer(Answers { ..answers, leftover: :kept })}>
            "Keep it in the fund"
          </button>
          <button class="danger" on.click={on.answer(Answers { ..answers, leftover: :removed })}>
            "Remove it from the case"
          </button>
        }
      </Ask>
    }
  }
}

view Ask(heading: Str, children: view(), choices: view(), on.cancel) {
  <dialog.AlertDialog class="follow-up" aria-label={heading} on.close={on.cancel()}>
    <h2>{heading}</h2>
    children()
    <footer>
      <button autofocus on.click={on.cancel()}>"Cancel"</button>
      choices()
    </footer>
  </dialog.AlertDialog>
}
