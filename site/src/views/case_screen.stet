// The screen for a case's details.
import json
import widgets/toasts
import ../app { Layout }
import ../desk
import ../rules/case { Details }
import ./case_files { FileButtons }
import ./details_form { DetailsForm, Entries }
import ./fund { Fund }

view CaseScreen() at "/case" in Layout {
  details = desk.case.details

  <title>"The case"</title>
  <main class="flow">
    <header><h1>"The case"</h1><FileButtons/></header>
    <div class="halves">
      <div>
        // The key fills the form in again when the details are changed from anywhere.
        <DetailsForm
          key={json.encode(details)}
          start={Entries.of(details)}
          button="Save and rank again"
          on.save={save(value)}
        />
      </div>
      <Fund/>
    </div>
  </main>
}

fn save(details: Details) {
  desk.set_details(details)
  toasts.show("Every claim has been ranked again.", kind: :success)
  Window.focus("save-details")
}
