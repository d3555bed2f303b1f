import calls { CallError }
import icons { Icon }
import router
import widgets/dialog
import widgets/toasts
import ./desk
import ./interview/follow_ups { follow_up }
import ./interview/interview
import ./interview/problems { first_unanswered }
import ./rules/case { Case }
import ./rules/proposal { Proposal }
import ./views/case_files
import ./views/case_screen
import ./views/overview
import ./views/payments
import ./views/save_warning { SaveWarning }
import ./views/scheme_screen
import ./views/statement
import ./views/stationery
import ./views/unreadable { Unreadable }

// No screen removes a claim, undoes a round or replaces someone's case without a yes that still
// stands.
claim before desk.remove_claim(_) {
  dialog.confirm returned true and desk.is_agreed returned true
}

claim before desk.undo_round(_) {
  dialog.confirm returned true and desk.is_agreed returned true
}

claim before desk.open_case(_) {
  desk.is_untouched returned true or dialog.confirm returned true and desk.is_agreed returned true
}

claim before desk.discard_unreadable() {
  dialog.confirm returned true and desk.is_agreed returned true
}

// Nothing else adds a round or takes one away.
claim never uses Case.add_round except [Proposal.record_in]
claim never uses Case.undo_round except [desk.undo_round]

// No screen saves answers that haven't passed the checks, or that leave a follow-up unasked.
claim before desk.save_claim(saved) { first_unanswered(answers: saved) returned none }
claim before desk.save_claim(saved) { follow_up(answers: saved) returned none }

pub view Layout(children: view()) {
  live section = router.segments().first() else ""

  <div class="shell">
    <header>
      <a class="brand" href="/"><Icon name={icons.scale}/>"Where This Claim Ranks"</a>
      <nav>
        <a href="/" aria-current={if @section is "" | "claims" { "page" }}>
          <Icon name={icons.list_ordered}/>"Claims"
        </a>
        <a href="/interview" aria-current={if @section == "interview" { "page" }}>
          <Icon name={icons.messages_square}/>"Interview"
        </a>
        <a href="/payments" aria-current={if @section == "payments" { "page" }}>
          <Icon name={icons.banknote}/>"Payments"
        </a>
        <a href="/case" aria-current={if @section == "case" { "page" }}>
          <Icon name={icons.briefcase}/>"Case"
        </a>
        <a href="/scheme" aria-current={if @section == "scheme" { "page" }}>
          <Icon name={icons.book_open}/>"Scheme"
        </a>
      </nav>
      <small class="muted">"A sample scheme, and not legal advice"</small>
    </header>
    if desk.is_unsaved { <SaveWarning/> }
    children()
    if desk.is_unreadable { <Unreadable/> }
    <dialog.ConfirmDialog/>
    <toasts.ToastList/>
  </div>
}

view NoSuchPage(error: CallError) at else in Layout {
  <title>"Where This Claim Ranks"</title>
  <main class="flow">
    <h1>{error.message}</h1>
    <p><a href="/">"See all the claims"</a></p>
  </main>
}
