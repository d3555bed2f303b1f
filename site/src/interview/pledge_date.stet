// The field for a pledge's date. It's optional, so a half-typed one mustn't pass for a blank one.
import browser
import time { Date }
import widgets/toasts

const field_id = "pledged-on"

// The field isn't tied to the date. A tied one stores a half-typed date as none, and empties itself
// at the next click, which then looks as if the accountant had cleared it.
pub view PledgeDate(edit date: Date?) {
  fn store(text: Str) {
    if not is_half_typed() { @date = Date.parse(text) }
  }

  <label>
    "Date of the pledge (optional)"
    // There's no input event when the rest of a half-typed date is cleared.
    <input
      type="date"
      id={field_id}
      aria-describedby="pledge-hint"
      min="1000-01-01"
      max="9999-12-31"
      on.mount={if @date is some(day) { element.value = "{day}" }}
      on.input={store(value)}
      on.keyup={store(value)}
      on.blur={store(value)}
    />
  </label>
  <p class="muted" id="pledge-hint">
    "This only sets the order of the pledges. Left blank, it’s the debt’s first day."
  </p>
}

// Returns whether the field holds a half-typed date, and if so sends the accountant back to it.
pub fn points_out_half_typed_date() -> Bool {
  if not is_half_typed() { return false }
  toasts.show("Enter the date of the pledge in full, or leave it blank.", kind: :warning)
  Window.focus(field_id)
  true
}

fn is_half_typed() -> Bool { not Window.find("#{field_id}:invalid", "id").is_empty() }
