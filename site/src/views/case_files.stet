// Starts, opens and downloads cases. The browser keeps one at a time.
import icons { Icon }
import json
import router
import uploads
import widgets/toasts
import ../app { Layout }
import ../desk
import ../rules/case { Case }
import ../sample { sample_case }
import ./details_form { DetailsForm, Entries }
import ./downloads { download_text }

view NewCase() at "/case/new" in Layout {
  start = Entries {
    ..Entries.of(sample_case().details),
    company: "",
    accountant: "",
    free_money: none,
    filed_on: none,
    claims_due: none,
  }

  <title>"Start a case"</title>
  <main class="flow narrow">
    <header>
      <h1>"Start a case"</h1>
      <button class="ghost" on.click={await switch_to(sample_case())}>"Use the sample case"</button>
    </header>
    <DetailsForm start={start} button="Start the case" on.save={start_case(Case(value))}/>
  </main>
}

pub view FileButtons() {
  <div class="row">
    <a class="button ghost" href="/case/new"><Icon name={icons.file_plus}/>"New case"</a>
    <uploads.FileButton
      class="ghost"
      accept=".json"
      multiple={false}
      on.files={for file in value { open_file(file) }}
    >
      <Icon name={icons.folder_open}/>"Open a file"
    </uploads.FileButton>
    <button class="ghost" on.click={download()}><Icon name={icons.download}/>"Download"</button>
  </div>
}

pub fn download() {
  download_text("{desk.case.details.company}.json", json.encode(desk.case))
}

action start_case(case: Case) {
  skip if running

  await switch_to(case)
}

action open_file(file: File) {
  queue if running

  if await Files.read_text(file) is some(text) and json.try_decode<Case>(text) is some(case) {
    await switch_to(case)
  } else {
    toasts.show(
      "That file isn’t a case that this page can read. Nothing was changed.",
      kind: :error,
    )
  }
}

fn switch_to(case: Case) {
  if not desk.is_untouched() {
    is_sure = await desk.is_agreed(
      "Replace the case of {desk.case.details.company}?",
      detail: "This browser keeps one case at a time. To keep this one, cancel and download it first.",
      accept: "Replace the case",
    )
    if not is_sure { return }
  }

  desk.open_case(case)
  router.push("/")
}
