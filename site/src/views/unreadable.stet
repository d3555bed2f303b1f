// Holds the page while the saved case can't be read, since any save would write over it.
import widgets/dialog
import ../desk
import ./downloads { download_text }

pub view Unreadable() {
  <dialog.AlertDialog aria-label="Unreadable case" on.close={return}>
    <h2>"Unreadable case"</h2>
    <p class="alert danger">
      "The saved case couldn’t be read. If a newer version of this page saved it, reloading may help."
    </p>
    <p>"Download it before you discard it. After that you can start a case, or open a file."</p>
    <footer>
      <button autofocus on.click={download_text("Unreadable case.json", desk.saved_text())}>
        "Download what was saved"
      </button>
      <button class="danger" on.click={discard()}>"Discard it"</button>
    </footer>
  </dialog.AlertDialog>
}

action discard() {
  skip if running

  is_sure = await desk.is_agreed(
    "Discard the saved case?",
    detail: "The sample will take its place. This can’t be undone.",
    accept: "Discard the case",
  )
  if is_sure { desk.discard_unreadable() }
}
