// The case that's open. It's saved in the browser, and is only changed through this file.
import storage
import widgets/dialog
import widgets/toasts
import ./interview/answers { Answers }
import ./interview/saving { record_answers }
import ./rules/case { Case, Details, Property }
import ./rules/estimate { estimate_case }
import ./rules/proposal { Proposal }
import ./sample { sample_case }

const slot_key = "case"

// An accountant's work mustn't be lost if the browser is killed, which is what :unsent is for.
live saved = storage.slot(slot_key, sample_case(), area: :unsent, shows_notice: false)

pub live case = @saved.value
pub live estimate = estimate_case(@case)
pub live is_unreadable = @saved.is_unreadable
pub live is_unsaved = @saved.has_failed
pub live is_sample = @case.details.company == sample_case().details.company

pub fn is_untouched() -> Bool { not @is_unreadable and @case == sample_case() }

// Asks before a change that can't be undone. A yes is about the case as it was when the question
// was put, so it doesn't count if another tab has changed the case since.
pub fn is_agreed(question: Str, detail: Str, accept: Str) -> Bool {
  asked_about = copy @case
  is_sure = await dialog.confirm(question, detail: detail, accept: accept, is_destructive: true)
  if not is_sure { return false }
  if @case == asked_about { return true }
  toasts.show("Another tab has changed the case, so nothing was done. Look again.", kind: :warning)
  false
}

pub fn open_case(opened: Case) { @saved.set(opened) }

pub fn saved_text() -> Text { Storage.get(:unsent, slot_key) else "" }

// The slot already stands for the sample, so setting it to that wouldn't save anything.
pub fn discard_unreadable() {
  if @is_unreadable { _ = Storage.set(:unsent, slot_key, none) }
}

// Returns the claim's number.
pub fn save_claim(answers: Answers) -> Int {
  @saved.change(it => record_answers(answers, edit it))
    else panic("only finished answers are saved")
}

pub fn remove_claim(number: Int) { @saved.change(it => it.remove_debt(number)) }

pub fn set_details(details: Details) { @saved.change(it => it.set_details(details)) }

pub fn forget_joined() { @saved.change(it => it.forget_joined()) }

pub fn set_property(id: Int, property: Property) {
  _ = @saved.change(it => it.set_property(id, property))
}

pub fn remove_property(id: Int) { @saved.change(it => it.remove_property(id)) }

// Returns false, and records nothing, if the newest saved case isn't the one that was previewed.
pub fn record_round(proposal: Proposal) -> Bool { @saved.change(it => proposal.record_in(edit it)) }

pub fn undo_round(number: Int) { @saved.change(it => it.undo_round(number)) }
