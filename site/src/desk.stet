// The case that's open. It's saved in the browser, and is only changed through this file.
import storage
import ./interview/answers { Answers }
import ./rules/case { Case, Details, Property }
import ./rules/estimate { estimate_case }
import ./sample { sample_case }

// An accountant's work mustn't be lost if the browser is killed, which is what :unsent is for.
live saved = storage.slot("case", sample_case(), area: :unsent)

pub live case = @saved.value
pub live estimate = estimate_case(@case)
pub live is_unreadable = @saved.is_unreadable
pub live is_sample = @case.details.company == sample_case().details.company

pub fn open_case(opened: Case) { @saved.set(opened) }

// Returns the claim's number.
pub fn save_claim(answers: Answers) -> Int {
  @saved.change(it => answers.record_in(edit it)) else panic("only finished answers are saved")
}

pub fn remove_claim(number: Int) { @saved.change(it => it.remove_debt(number)) }

pub fn set_details(details: Details) { @saved.change(it => it.set_details(details)) }

pub fn set_property(id: Int, property: Property) {
  _ = @saved.change(it => it.set_property(id, property))
}

pub fn remove_property(id: Int) { @saved.change(it => it.remove_property(id)) }
