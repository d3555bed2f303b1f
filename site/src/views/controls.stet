// The fields that several forms use.
import ../rules/money { Amount }

pub view MoneyField(label: Str, edit amount: Amount?, ...input) {
  <label>
    {label}
    <span class="input">
      <span aria-hidden="true">"$"</span>
      <input inputmode="decimal" autocomplete="off" aria-label={label} value={edit @amount} .../>
    </span>
  </label>
}

pub view YesOrNo(label: Str, edit is_yes: Bool, no: Str = "No", yes: Str = "Yes") {
  <fieldset class="choices" aria-label={label}>
    <label>
      <input type="radio" name="answer" checked={not @is_yes} on.change={@is_yes = false}/>{no}
    </label>
    <label>
      <input type="radio" name="answer" checked={@is_yes} on.change={@is_yes = true}/>{yes}
    </label>
  </fieldset>
}
