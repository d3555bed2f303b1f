import ../interview/answers { Answers }
import ../interview/saving { record_answers }
import ../rules/debt { Debt }
import ../rules/estimate { estimate_case }
import ../rules/fixtures {
  case_with, date, debt_for, lodge, paid_sample, pay, record_under, waiting_sample,
}
import ../rules/model { Cent, Cents, Entry, SmallCase }
import ../rules/ledger { paid_to }
import ../rules/money { Amount }
import ../sample { sample_case }
import ../rules/place { Place, places }
import ../rules/scheme { Kind }
import ../rules/standing { standing_of }

test "a creditor who owes more than they can claim is told the balance" {
  var case = case_with(50)
  lodge(edit case, Debt { ..debt_for(:loan, 100), disputed: 10 }, owes_company: 130)
  text = plain_text(
    draft_letter(case.creditor_of(case.debt(1)), case, estimate_case(case), date("2026-08-03"))
  )
  expect text.starts_with(
    "Aug 3, 2026\n\nann\n\nDear ann,\n\nAcme filed for insolvency on Jun 30, 2026."
  )
  expect text.contains("$90.00 is offset, $10.00 is rejected, and $0.00 ranks for payment.")
  expect text.contains("* Offset — $90.00\n  You owed the company $130.00 on the filing date.")
  expect text.contains("you still owe the company $40.00.")
  expect text.ends_with("Yours sincerely,\n\nBea Count\nCase accountant\n")
}

fn letter_for(number: Int, case: Case) -> Text {
  creditor = case.creditor_of(case.debt(number))
  plain_text(draft_letter(creditor, case, estimate_case(case), date("2027-03-01")))
}

test "a letter gives each payment, the latest reserve, the dispute and what's still to come" {
  var case = paid_sample()
  first = letter_for(7, case)
  expect first.contains("you will be paid $30,600.00. That is a total, and what you have had")
  expect not letter_for(5, case).contains("That is a total")
  expect first.contains("Its dispute is open.") and not first.contains("getting money back")
  expect first.contains(
    "at $12,600.00 in all. You have been paid $7,111.08 from it, so $5,488.92 is still to come.\n\n"
      + "Round 1, Jan 15, 2027: $7,111.08\n\nThe latest round held $790.12 for you"
  )

  _ = record_answers(Answers { ..Answers.for_claim(case, 7), is_dispute_final: true }, edit case)
  _ = pay(edit case, "2027-02-15", 14_210.22)
  expect letter_for(7, case).contains(
    "paid $12,600.00 from it, so $0.00 is still to come.\n\nRound 1, Jan 15, 2027: $7,111.08\n"
      + "Round 2, Feb 15, 2027: $5,488.92\n\nThe latest round held nothing for you."
  )
}

test "while a creditor is overpaid, every letter warns of it, and only theirs says who" {
  var case = paid_sample()
  record_under(edit case, 3, "Dana Ruiz")
  expect letter_for(1, case).contains(
    "paid $23,241.96 from it, so you have been overpaid by $2,683.74.\n\n"
      + "Round 1, Jan 15, 2027: $16,441.96\nRound 1, Jan 15, 2027: $6,800.00, paid to Tom Okafor\n"
  )

  number = each(1..=13)
  letter = letter_for(number, case)
  expect letter.contains("what is still to come may depend on getting money back.")
  expect letter.contains("Dana") == (number <= 3)
}

test "a letter says what's waiting and why, under a new name too, and doesn't count it as paid" {
  var case = waiting_sample()
  (name, paid_as) = each(("Priya Nair", ""), ("Priya Rao", ", paid to Priya Nair"))
  record_under(edit case, 4, name)
  expect letter_for(4, case).contains(
    "You have been paid $3,296.29 from it, so $228.71 is still to come.\n\n"
      + "Round 1, Jan 15, 2027: $3,296.29{paid_as}\n\n"
      + "From the latest round, $3.24 is waiting because it’s under the least payment of $25.00. "
      + "A later round will work out your payment afresh.\n\nWhat happens next"
  )
  expect not letter_for(6, case).contains("is waiting")
}

test "a letter gives only what the latest round left waiting" {
  var case = waiting_sample()
  _ = pay(edit case, "2027-03-01", 1_000, least_payment: 25)
  expect letter_for(4, case).contains("$6.05 is waiting")
  expect not letter_for(4, case).contains("$3.24")
    and not letter_for(1, case).contains("is waiting")
  case.undo_round(3)
  expect letter_for(1, case).contains("$15.76 is waiting")
}

test "a letter gives both a reserve and what's waiting" {
  var case = paid_sample()
  lodge(edit case, debt_for(:loan, 10_000, "Lee Park"))
  _ = pay(edit case, "2027-02-15", 5_000, least_payment: 1_000)
  expect letter_for(7, case).contains(
    "held $873.50 for you, in case disputes that were open are withdrawn. From the latest round, "
      + "$750.38 is waiting because it’s under the least payment of $1,000.00."
  )
}

test "after a move, a letter doesn't say that the sum of two waiting payments is under the least" {
  var case = paid_sample()
  _ = pay(edit case, "2027-02-15", 1_000, least_payment: 16)
  record_under(edit case, 4, "Dana Ruiz")
  expect letter_for(4, case).contains(
    "$19.00 is waiting because it’s made up of $15.76 and $3.24, each under the least payment of "
      + "$16.00."
  )
}

test "a letter gives each later payment as due, and the reserve of the latest round of all" {
  var case = paid_sample()
  _ = pay(edit case, "2027-03-02", 10_000)
  _ = pay(edit case, "2027-04-02", 3_000)
  letter = letter_for(7, case)
  expect letter.contains(
    "You have been paid $7,111.08 from it. $3,411.03 is due on Mar 2, 2027, $678.06 is due on "
      + "Apr 2, 2027, and $1,399.83 is to come after that."
  )
  expect letter.contains("The latest round held $1,244.47 for you")
}

test "a letter says whom a later payment is payable to, and that it will overpay" {
  var case = sample_case()
  _ = pay(edit case, "2027-03-02", 80_000)
  record_under(edit case, 3, "Dana Ruiz")
  expect letter_for(1, case).contains(
    "You have been paid $0.00 from it. $16,441.96 is due on Mar 2, 2027, $6,800.00 is due on "
      + "Mar 2, 2027 (payable to Tom Okafor), and you will then be overpaid by $2,683.74."
  )
  expect letter_for(each(1, 4), case)
    .contains("A later round will make an overpayment in this case")
}

// Days from the letter's own.
type Offset = Int where -2 <= it <= 2

test "a letter counts as paid just the rounds up to its day, and gives each later payment as due" (
  offsets: [Offset; 3],
  is_overpaid: Bool,
) {
  var case = sample_case(), days = List<Date>()
  for at, offset in offsets.sorted() {
    days.push(date("2027-03-01").plus_days(offset) else panic("that's a date"))
    _ = pay(edit case, "{days[at]}", [Amount(30_000), 40_000, 10_000][at])
  }

  // Tom's wages go over Dana's cap, so his payments leave her overpaid once all three are made.
  if is_overpaid { record_under(edit case, 3, "Dana Ruiz") }
  made = offsets.count(it => it <= 0)
  for number in [1, 3, 5, 7] {
    (key, letter) = (case.debt(number).creditor, letter_for(number, case))
    paid = paid_to(case.rounds[..made], key)
    expect letter.contains("You have been paid {dollars(paid)} from it")
    expect letter.contains("what you have had already") == (paid > 0)

    var due = List<Text>()
    for at, round in case.rounds {
      rows = round.payments.filter(it => it.payee == key and it.amount > 0)
      expect letter.contains("Round {at + 1},") == (at < made and not rows.is_empty())
      if at >= made {
        due += rows.map(it => "{dollars(it.amount)} is due on {date_text(days[at])}")
      }
    }

    expect due.all(it => letter.contains(it))
      and letter.split_text(" is due on ").list().size == due.size + 1
    left = standing_of(key, case, estimate_case(case)).estimate - paid_to(case.rounds, key)
    expect letter.contains(
      if left < 0 { "overpaid by {dollars(-left)}" } else { "{dollars(left)} is " }
    )
    expect letter.contains("you have been overpaid") == (left < 0 and due.is_empty())
    expect letter.contains("getting money back") == is_overpaid
    expect letter.contains("There has been an overpayment")
      == (is_overpaid and paid_to(case.rounds[..made], "danaruiz") > 20_558.22)
  }
}

test "every figure in every letter is the slow model's, and there are no others" (
  entries: [Entry; 6],
  owes: [Cents; 3],
  values: [Cents; 2],
  money: u8,
) {
  small = SmallCase { entries, owes, values, money }
  case = small.case()
  model = Model { small, cents: small.cents() }
  for who in 0..owes.size {
    creditor = case.creditors.get("{who}") else continue
    letter = plain_text(draft_letter(creditor, case, estimate_case(case), date("2026-08-03")))
    var unread = letter[..]
    for phrase in model.letter_to(who) {
      (skipped, rest) = unread.cut_text(phrase)
      expect (phrase, rest is not none and not has_figure(skipped)) == (phrase, true)
      unread = rest else return
    }

    expect not has_figure(unread)
  }
}

fn has_figure(text: Str) -> Bool { text.has('$') or text.has('%') }

// Its methods list the phrases that should hold a letter's figures, in order.
data Model { small: SmallCase, cents: List<Cent> }

fn usd(cents: Int) -> Text { "${cents / 100}.{(cents % 100).zero_pad(2)}" }

fn day(number: Int) -> Text { "Jan {number + 1}, 1970" }

// A phrase that's left out if its amount, which goes in place of the #, is nothing.
fn if_any(cents: Int, phrase: Str) -> List<Text> {
  if cents == 0 { [] } else { [phrase.replace("#", usd(cents))] }
}

fn Model.letter_to(self, who: Int) -> List<Text> {
  theirs = @cents.filter(it => it.entry.creditor == who)
  indexes = Set.of(theirs.map(it => it.index)).keys()
  offset = theirs.count(it => it.fate is :offset(_))
  payable = theirs.count(it => it.place() is :secured | :general(_))
  paid = indexes.sum(index => places.sum(place => @small.paid_to_slice(index, place, @cents)))

  var phrases: List<Text> = ["filed for insolvency on {day(8)}.", "You claimed {usd(theirs.size)},"]
  phrases += if_any(offset, "# is offset")
  phrases += if_any(theirs.count(it => it.place() == :rejected), "# is rejected")
  phrases.push("{if payable == theirs.size { "all" } else { usd(payable) }} ranks for payment")
  phrases.push("you will be paid {usd(paid)}.")
  for index in indexes { phrases += @claim_at(index) }
  phrases += if_any(@small.owes[who] - offset, "you still owe the company #.")
  share = usd(@small.estimate_for(who))
  phrases.push(
    "general fund at {share} in all. You have been paid $0.00 from it, so {share} is still"
  )
  phrases.push("The general fund of {usd(@small.fund(@cents))} will be paid")
  phrases
}

fn Model.claim_at(self, index: Int) -> List<Text> {
  entry = @small.entries[index]
  (first, last) = (day(entry.first), day(entry.first + entry.more_days))
  period = if first == last { "on {first}" } else { "from {first} to {last}" }
  var phrases: List<Text> = ["Claim {index + 1}:", "for {usd(entry.claimed)}, and arose {period}."]
  if entry.disputed > 0 {
    phrases.push("dispute is {if entry.is_final { "final" } else { "open" }}")
  }

  for place in places {
    amount = @cents.count(it => it.index == index and it.place() == place)
    if amount == 0 { continue }
    paid = usd(@small.paid_to_slice(index, place, @cents))
    payment = if place is :offset | :rejected { "" } else { ", estimated to pay {paid}" }
    phrases.push("* {place.title()} — {usd(amount)}{payment}\n")
    phrases += @reasons(index, place)
    if place is :general(class) { phrases.push(@share_of(class)) }
  }

  phrases
}

fn Model.reasons(self, index: Int, place: Place) -> List<Text> {
  entry = @small.entries[index]
  own = @cents.filter(it => it.index == index)
  theirs = @cents.filter(it => it.entry.creditor == entry.creditor)

  var phrases = List<Text>()
  if place is :general(_) and entry.pledge is not none {
    phrases.push("The pledged property doesn’t stretch to this part.")
    if not own.any(it => it.fate == :secured) { phrases += @pledge_order(index) }
  }

  match place {
    :offset => phrases += @offset_reasons(index)
    :secured => {
      phrases.push("worth {usd(@small.values[entry.pledge else panic("it has a pledge")])}.")
      phrases += @pledge_order(index)
    }
    :general(:ordinary) if entry.kind is :trade | :loan | :other => phrases.push("has no priority")
    :general(:ordinary) => {
      too_old = own.count(it => it.fate == :ranks(:ordinary))
      over_cap = own.count(it => it.fate == :over_cap)
      phrases += if_any(too_old, "# arose before the window that opens on {opening(entry.kind)}")
      phrases += if_any(over_cap, "# is over the priority cap of {usd(cap(entry.kind))}.")
    }
    :general(:deferred) if entry.creditor == 2 => phrases.push("A director’s or an owner’s claim")
    :general(:deferred) if entry.kind == :penalty => phrases.push("A fine or penalty waits")
    :general(:deferred) => phrases.push("received on {day(21)}, after the deadline of {day(20)}")
    :general(class) => {
      phrases.push("arose in the window that opens on {opening(entry.kind)}")
      phrases += if_any(cap(entry.kind), "up to # for each creditor")
      if cap(entry.kind) > 0 {
        earlier =
          theirs[..theirs.find_where(it => it.index == index) else panic("no claim is empty")]
        used = earlier.count(it => it.fate == :ranks(class) or it.fate == :offset(class))
        when = if @small.owes[entry.creditor] > 0 { ", before the offset" } else { "" }
        phrases += if_any(used, "Earlier claims had used # of that cap{when}.")
      }
    }
    :rejected => {
      too_new = own.count(it => it.fate == :after_filing)
      phrases += if_any(too_new, "# arose after the filing on {day(8)}.")
      phrases += if_any(entry.disputed, "# is disputed")
    }
  }

  phrases
}

fn Model.offset_reasons(self, index: Int) -> List<Text> {
  entry = @small.entries[index]
  owed = @small.owes[entry.creditor]
  theirs = @cents.filter(it => it.entry.creditor == entry.creditor and it.place() != :rejected)
  own = theirs.filter(it => it.index == index)

  var phrases: List<Text> = ["You owed the company {usd(owed)} on the filing date"]
  for class in reverse Class.all {
    phrases += if_any(own.count(it => it.fate == :offset(class)), "# from class {Int(class) + 1}")
  }

  elsewhere = theirs.count(it => it.index != index and it.fate is :offset(_))
  phrases += if_any(elsewhere, "Other claims take # of the offset")

  // If the property could have secured more of the claim, the balance is what stopped it.
  pledge = entry.pledge else return phrases
  secured = own.count(it => it.fate == :secured)
  if secured < own.size and @secured_earlier(index) + secured < @small.values[pledge] {
    phrases.push("which leaves {usd(secured)} for this one")
  }

  phrases
}

fn Model.pledge_order(self, index: Int) -> List<Text> {
  entry = @small.entries[index]
  dated: Text = match entry.pledged_on {
    some(number) => "This one was made on {day(number)}."
    none => "This one counts from the debt’s first day, {day(entry.first)}."
  }

  phrases: List<Text> = [dated]
  phrases + if_any(@secured_earlier(index), "Earlier pledges had used # of its value")
}

// Counts the cents that earlier pledges have secured on this entry's property.
fn Model.secured_earlier(self, index: Int) -> Int {
  pledges = @small.pledges()
  earlier = pledges[..pledges.find(index) else panic("it has a pledge")]
  @cents.count(it => {
    is_shared = it.entry.pledge == @small.entries[index].pledge
    it.fate == :secured and is_shared and earlier.has(it.index)
  })
}

table opening(kind: Kind) -> Str {
  :wages   => "Jan 6, 1970 (3 days before the filing)"
  :deposit => "Jan 4, 1970 (5 days before the filing)"
  :tax     => "Jan 3, 1970 (6 days before the filing)"
  else     => "the day after the filing"
}

table cap(kind: Kind) -> Int {
  :wages   => 7
  :deposit => 4
  else     => 0
}

fn Model.share_of(self, class: Class) -> Text {
  owed = @cents.count(it => it.place() == :general(class))
  paid = @small.paid_to_class(class, @cents)
  name = "class {Int(class) + 1} of 6"
  if paid == owed { return "covers {name} in full" }
  if paid == 0 { return "has nothing left when it reaches {name}" }
  share = "{paid * 100 / owed}.{paid * 1000 / owed % 10}%".replace(".0%", "%")
  "{usd(paid)} left for the {usd(owed)} in {name}, so each claim there gets the same share ({share},"
}
