// The screen that shows a letter, to print, copy or download.
import icons { Icon }
import widgets/toasts
import ../app { Layout }
import ../desk
import ../words/letter { Block, draft_letter, plain_text }
import ./downloads { download_text }
import ./statement { NoSuchClaim }
import ./today { today }

view LetterScreen(number: Int) at "/claims/{number}/letter" in Layout {
  var day = today()

  <title>"Letter for claim {number}"</title>
  <main class="flow letter-screen">
    if desk.case.debts.get(number) is some(debt) {
      creditor = desk.case.creditor_of(debt)
      blocks = draft_letter(creditor, desk.case, desk.estimate, @day)
      <div class="row tools">
        <a class="button ghost" href="/claims/{number}">
          <Icon name={icons.arrow_left}/>"Back to the claim"
        </a>
        <div class="row end">
          <button on.click={copy_letter(plain_text(blocks))}>
            <Icon name={icons.clipboard}/>"Copy"
          </button>
          <button on.click={download_text("Letter to {creditor.name}.txt", plain_text(blocks))}>
            <Icon name={icons.download}/>"Download"
          </button>
          <button class="primary" on.click={Window.print()}>
            <Icon name={icons.printer}/>"Print"
          </button>
        </div>
      </div>
      <Sheet blocks={blocks}/>
    } else {
      <NoSuchClaim number={number}/>
    }
  </main>
}

view Sheet(blocks: [Block]) {
  <article class="sheet">
    <h1>{desk.case.details.company}<small>" in insolvency"</small></h1>
    for i, block in blocks key i {
      match block {
        :paragraph(text) => <p>{text}</p>
        :heading(text) => <h2>{text}</h2>
        :slice(title, figures, why) => {
          <div class="slice"><h3>{title}</h3><strong>{figures}</strong><p>{why}</p></div>
        }
      }
    }
  </article>
}

action copy_letter(text: Text) {
  skip if running

  if await Clipboard.write(text) {
    toasts.show("The letter is copied.", kind: :success)
  } else {
    toasts.show("This browser wouldn’t copy the letter. Download it instead.", kind: :error)
  }
}
