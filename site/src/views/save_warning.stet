// Warns that the browser hasn't saved the case. While it's drawn, closing or reloading asks first.
import browser
import icons { Icon }
import ./case_files { download }

pub view SaveWarning() {
  // The router's own question would also stop each link, though those lose nothing.
  <div
    class="alert danger unsaved"
    role="alert"
    on.mount={window.on_beforeunload(leaving => leaving.prevent_default())}
  >
    <p>
      <strong>"This case isn’t saved."</strong>
      " Closing or reloading the page will lose your changes. The browser’s storage may be full, "
      "or hold another tab’s changes."
    </p>
    <button on.click={download()}><Icon name={icons.download}/>"Download the case"</button>
  </div>
}
