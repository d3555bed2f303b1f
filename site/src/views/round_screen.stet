// The rounds that have been recorded, and the screen for each one's schedule.
import icons { Icon }
import ../app { Layout }
import ../desk
import ../words/figures { date_text, dollars }
import ../words/rounds { line_text, schedule_csv }
import ./downloads { download_text }
import ./schedule { Schedule }

view RoundScreen(number: Int) at "/payments/{number}" in Layout {
  company = desk.case.details.company

  <title>"Schedule for round {number}"</title>
  <main class="flow">
    if number > 0 and desk.case.rounds.get(number - 1) is some(round) {
      <header>
        <hgroup>
          <h1>"Schedule for round {number}"</h1>
          <p>"{company}, {date_text(round.date)}"</p>
        </hgroup>
        <div class="row tools">
          <a class="button ghost" href="/payments">
            <Icon name={icons.arrow_left}/>"All the rounds"
          </a>
          <button on.click={download_text("{company}, round {number}.csv", schedule_csv(round))}>
            <Icon name={icons.download}/>"Download as CSV"
          </button>
          <button class="primary" on.click={Window.print()}>
            <Icon name={icons.printer}/>"Print"
          </button>
        </div>
      </header>
      <Schedule round={round} is_whole={true}/>
    } else {
      <h1>"This case has no round {number}"</h1>
      <p>"It may have been undone. " <a href="/payments">"See the payments"</a></p>
    }
  </main>
}

pub view PastRounds() {
  rounds = desk.case.rounds

  if not rounds.is_empty() {
    <section class="past-rounds">
      <header>
        <h2>"{rounds.size.with_noun("round", "rounds")} so far"</h2>
        <button class="ghost" on.click={undo(rounds.size)}>
          <Icon name={icons.undo_2}/>"Undo round {rounds.size}"
        </button>
      </header>
      <ul class="list">
        for index, round in rounds key index {
          <li>
            <div>
              <a href="/payments/{index + 1}">"Schedule for round {index + 1}"</a>
              <small>
                "{date_text(round.date)}. Reached {line_text(round.line)}, and held "
                "{dollars(round.reserve())}."
              </small>
            </div>
            <strong>"{dollars(round.paid())} paid"</strong>
          </li>
        }
      </ul>
    </section>
  }
}

action undo(number: Int) {
  skip if running

  paid = dollars(desk.case.rounds[number - 1].paid())
  is_sure = await desk.is_agreed(
    "Undo round {number}?",
    detail: "Its schedule will be deleted, and its {paid} will no longer count as paid.",
    accept: "Undo the round",
  )
  if is_sure { desk.undo_round(number) }
}
