// The interview's screen. It asks one question at a time, beside the claim as it would rank so far.
import icons { Icon }
import router
import widgets/tabs
import widgets/toasts
import ../app { Layout }
import ../desk
import ../rules/case { Case }
import ../rules/estimate { Estimate, Outcome, estimate_case }
import ../views/controls { AskBeforeLeaving }
import ../views/ladder { EmptyLadder }
import ../views/statement { Forecast, NoSuchClaim, Reasons }
import ./answers { Answers }
import ./catching_up { catch_up, is_claim_changed }
import ./follow_up_dialogs { AskFollowUp }
import ./follow_ups { follow_up }
import ./pledge_date { points_out_half_typed_date }
import ./problems { Question, first_unanswered, problem_with }
import ./questions { Fields }
import ./saving { record_answers }

view NewClaim() at "/interview" in Layout {
  <title>"Rank a claim"</title>
  <main class="flow"><Interview heading="Rank a claim" start={Answers {}}/></main>
}

view ChangeClaim(number: Int) at "/claims/{number}/change" in Layout {
  <title>"Change claim {number}"</title>
  <main class="flow">
    if desk.case.debts.has(number) {
      <Interview
        key={number}
        heading="Change claim {number}"
        start={Answers.for_claim(desk.case, number)}
      />
    } else {
      <NoSuchClaim number={number}/>
    }
  </main>
}

// The ways out of a question: to another by its tab, to another by Next or Back, or by saving.
type Exit = tab(Question) | step(Question) | save(Answers)

view Interview(heading: Str, start: Answers) {
  var answers = start
  var question = Question.who
  var shows_problem = false
  var last_seen = desk.case

  // The answers that wait for a follow-up. They're a copy, so that canceling forgets any choice.
  var pending: Answers? = none
  live problem = problem_with(@question, @answers, desk.case)
  live next = Question.all.get(Int(@question) + 1)

  task follow_other_tabs {
    restart on desk.case

    if @answers.number is some(number) and is_claim_changed(number, @last_seen, desk.case) {
      @answers = Answers.for_claim(desk.case, number)
      ask(:who)
    } else {
      catch_up(edit @answers, @last_seen, desk.case)
    }

    @last_seen = desk.case
    if @pending is not none {
      @pending = none
      toasts.show(
        "Another tab has changed the case, so nothing was saved. Look again.",
        kind: :warning,
      )
    }
  }

  fn ask(chosen: Question) {
    @question = chosen
    @shows_problem = false
  }

  // Every control leaves through here, since a half-typed date isn't in the answers and would be
  // lost.
  fn leave(exit: Exit) {
    if points_out_half_typed_date() { return }
    match exit {
      :tab(chosen) => ask(chosen)
      :step(chosen) => {
        ask(chosen)
        Window.focus("question")
      }
      :save(given) => save(given)
    }
  }

  fn point_out_problem() {
    @shows_problem = true
    if @problem is some(problem) { Window.focus(problem.field) }
  }

  fn save(given: Answers) {
    @pending = none
    if first_unanswered(given, desk.case) is some(unanswered) {
      ask(unanswered)
      return point_out_problem()
    }

    if follow_up(given, desk.case) is none {
      router.replace("/claims/{desk.save_claim(given)}")
    } else {
      @pending = given
    }
  }

  fn go_on() {
    if @problem is not none { return point_out_problem() }
    leave(if @next is some(next) { :step(next) } else { :save(@answers) })
  }

  <AskBeforeLeaving has_changes={@answers != start}/>
  <header>
    <h1>{heading}</h1>
    if start.number is not none {
      <button on.click={leave(:save(@answers))}>"Save changes"</button>
    }
  </header>
  <div class="halves">
    <div class="stack">
      <tabs.Tabs
        id="questions"
        aria-label="Questions"
        items={Question.all}
        selected={@question}
        on.select={leave(:tab(value))}
      >
        view label(it) { {it.label} }
      </tabs.Tabs>
      <tabs.Panel id="questions">
        <form on.submit={go_on()}>
          <hgroup>
            <p>"Question {Int(@question) + 1} of {Question.all.size}"</p>
            <h2 id="question" tabindex="-1">{@question.heading}</h2>
          </hgroup>
          <Fields question={@question} answers={edit @answers}/>
          if @shows_problem and @problem is some(problem) {
            <p class="alert danger" role="alert">{problem.message}</p>
          }
          <footer>
            if Question.all.get(Int(@question) - 1) is some(previous) {
              <button type="button" on.click={leave(:step(previous))}>"Back"</button>
            }
            <button class="primary end">
              if @next is none { "Save the claim" } else { "Next" <Icon name={icons.arrow_right}/> }
            </button>
          </footer>
        </form>
      </tabs.Panel>
    </div>
    <Preview answers={@answers}/>
  </div>
  if @pending is some(given) and follow_up(given, desk.case) is some(asked) {
    <AskFollowUp
      asked={asked}
      answers={given}
      on.answer={leave(:save(value))}
      on.cancel={@pending = none}
    />
  }
}

view Preview(answers: Answers) {
  live trial = try_out(answers, desk.case)

  <aside class="stack" aria-label="The claim so far">
    if @trial is some(trial) {
      <Forecast outcome={trial.outcome}/>
      if problem_with(:when, answers, desk.case) is not none {
        <p class="alert warning">"The dates aren’t all in yet, and may change this."</p>
      }
      if follow_up(answers, desk.case) is not none {
        <p class="alert warning">"Saving will ask a question, and your answer may change this."</p>
      }
      <Reasons outcome={trial.outcome} case={trial.case} estimate={trial.estimate}/>
    } else {
      <div class="card stack">
        <p class="muted">
          "These are the places in line. Say what’s owed, and the claim will flow into them."
        </p>
        <EmptyLadder/>
      </div>
    }
  </aside>
}

data Trial { case: Case, estimate: Estimate, outcome: Outcome }

// Records the answers in a copy of the case, since the claim competes with all the others.
fn try_out(answers: Answers, take case: Case) -> Trial? {
  number = try record_answers(answers, edit case)
  estimate = estimate_case(case)
  outcome = try estimate.outcome(number)
  Trial { case, estimate, outcome }
}
