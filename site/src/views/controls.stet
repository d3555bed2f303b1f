// The parts that several forms use.
import router
import widgets/dialog
import ../rules/money { Amount }

pub view MoneyField(label: Str, edit amount: Amount?, ...input) {
  <label>
    {label}
    <span class="input">
      <span aria-hidden="true">"$"</span>
      <input inputmode="decimal" autocomplete="off" aria-label={label} value={edit @amount} .../>
    </span>
  </label>
}

pub view YesOrNo(label: Str, edit is_yes: Bool, no: Str = "No", yes: Str = "Yes") {
  <fieldset class="choices" aria-label={label}>
    <label>
      <input type="radio" name="answer" checked={not @is_yes} on.change={@is_yes = false}/>{no}
    </label>
    <label>
      <input type="radio" name="answer" checked={@is_yes} on.change={@is_yes = true}/>{yes}
    </label>
  </fieldset>
}

pub view AskBeforeLeaving(has_changes: Bool) {
  live leaving = router.hold_before_leaving(has_changes, "Leave without saving?")

  if @leaving.is_held {
    <dialog.AlertDialog aria-label="Leave without saving?" on.close={@leaving.cancel()}>
      <h2>"Leave without saving?"</h2>
      <p>"What you’ve entered here will be lost."</p>
      <footer>
        <button autofocus on.click={@leaving.cancel()}>"Stay"</button>
        <button class="danger" on.click={@leaving.go_on()}>"Leave"</button>
      </footer>
    </dialog.AlertDialog>
  }
}
