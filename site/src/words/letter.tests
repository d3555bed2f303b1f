import ../rules/debt { Debt }
import ../rules/estimate { estimate_case }
import ../rules/fixtures { case_with, date, debt_for, lodge }
import ../rules/model { Cent, Cents, Entry, SmallCase }
import ../rules/place { Place, places }
import ../rules/scheme { Kind }

test "a creditor who owes more than they can claim is told the balance" {
  var case = case_with(50)
  lodge(edit case, Debt { ..debt_for(:loan, 100), disputed: 10 }, owes_company: 130)
  text = plain_text(
    draft_letter(case.creditor_of(case.debt(1)), case, estimate_case(case), date("2026-08-03"))
  )
  expect text.starts_with(
    "Aug 3, 2026\n\nann\n\nDear ann,\n\nAcme filed for insolvency on Jun 30, 2026."
  )
  expect text.contains("$90.00 is offset, $10.00 is rejected, and $0.00 ranks for payment.")
  expect text.contains("* Offset — $90.00\n  You owed the company $130.00 on the filing date.")
  expect text.contains("you still owe the company $40.00.")
  expect text.ends_with("Yours sincerely,\n\nBea Count\nCase accountant\n")
}

test "every figure in every letter is the slow model's, and there are no others" (
  entries: [Entry; 6],
  owes: [Cents; 3],
  values: [Cents; 2],
  money: u8,
) {
  small = SmallCase { entries, owes, values, money }
  case = small.case()
  model = Model { small, cents: small.cents() }
  for who in 0..owes.size {
    creditor = case.creditors.get("{who}") else continue
    letter = plain_text(draft_letter(creditor, case, estimate_case(case), date("2026-08-03")))
    var unread = letter[..]
    for phrase in model.letter_to(who) {
      (skipped, rest) = unread.cut_text(phrase)
      expect (phrase, rest is not none and not has_figure(skipped)) == (phrase, true)
      unread = rest else return
    }

    expect not has_figure(unread)
  }
}

fn has_figure(text: Str) -> Bool { text.has('$') or text.has('%') }

// Its methods list the phrases that should hold a letter's figures, in order.
data Model { small: SmallCase, cents: List<Cent> }

fn usd(cents: Int) -> Text { "${cents / 100}.{(cents % 100).zero_pad(2)}" }

fn day(number: Int) -> Text { "Jan {number + 1}, 1970" }

// A phrase that's left out if its amount, which goes in place of the #, is nothing.
fn if_any(cents: Int, phrase: Str) -> List<Text> {
  if cents == 0 { [] } else { [phrase.replace("#", usd(cents))] }
}

fn Model.letter_to(self, who: Int) -> List<Text> {
  theirs = @cents.filter(it => it.entry.creditor == who)
  indexes = Set.of(theirs.map(it => it.index)).keys()
  offset = theirs.count(it => it.fate == :offset)
  payable = theirs.count(it => it.place() is :secured | :general(_))
  paid = indexes.sum(index => places.sum(place => @small.paid_to_slice(index, place, @cents)))

  var phrases: List<Text> = ["filed for insolvency on {day(8)}.", "You claimed {usd(theirs.size)},"]
  phrases += if_any(offset, "# is offset")
  phrases += if_any(theirs.count(it => it.place() == :rejected), "# is rejected")
  phrases.push("{if payable == theirs.size { "all" } else { usd(payable) }} ranks for payment")
  phrases.push("you will be paid {usd(paid)}.")
  for index in indexes { phrases += @claim_at(index) }
  phrases += if_any(@small.owes[who] - offset, "you still owe the company #.")
  phrases.push("The general fund of {usd(@small.fund(@cents))} will be paid")
  phrases
}

fn Model.claim_at(self, index: Int) -> List<Text> {
  entry = @small.entries[index]
  (first, last) = (day(entry.first), day(entry.first + entry.more_days))
  period = if first == last { "on {first}" } else { "from {first} to {last}" }
  var phrases: List<Text> = ["Claim {index + 1}:", "for {usd(entry.claimed)}, and arose {period}."]
  for place in places {
    amount = @cents.count(it => it.index == index and it.place() == place)
    if amount == 0 { continue }
    paid = usd(@small.paid_to_slice(index, place, @cents))
    payment = if place is :offset | :rejected { "" } else { ", estimated to pay {paid}" }
    phrases.push("* {place.title()} — {usd(amount)}{payment}\n")
    phrases += @reasons(index, place)
    if place is :general(class) { phrases.push(@share_of(class)) }
  }

  phrases
}

fn Model.reasons(self, index: Int, place: Place) -> List<Text> {
  entry = @small.entries[index]
  own = @cents.filter(it => it.index == index)
  earlier = @cents[..@cents.find_where(it => it.index == index) else panic("no claim is empty")]
  used = earlier.count(it => {
    is_shared = if place == :secured {
      it.entry.pledge == entry.pledge
    } else {
      it.entry.creditor == entry.creditor
    }

    is_shared and it.place() == place
  })

  var phrases = List<Text>()
  match place {
    :offset => {
      phrases.push("You owed the company {usd(@small.owes[entry.creditor])} on the filing date")
      phrases += if_any(used, "Earlier claims had used # of the offset")
    }
    :secured => {
      phrases.push("worth {usd(@small.values[entry.pledge else panic("it has a pledge")])}.")
      phrases += if_any(used, "Earlier claims had used # of its value")
    }
    :general(:ordinary) if entry.kind is :trade | :loan | :other => phrases.push("has no priority")
    :general(:ordinary) => {
      too_old = own.count(it => it.fate == :ranks(:ordinary))
      over_cap = own.count(it => it.fate == :over_cap)
      phrases += if_any(too_old, "# arose before the window that opens on {opening(entry.kind)}")
      phrases += if_any(over_cap, "# is over the priority cap of {usd(cap(entry.kind))}.")
    }
    :general(:deferred) if entry.creditor == 2 => phrases.push("A director’s or an owner’s claim")
    :general(:deferred) if entry.kind == :penalty => phrases.push("A fine or penalty waits")
    :general(:deferred) => phrases.push("received on {day(21)}, after the deadline of {day(20)}")
    :general(_) => {
      phrases.push("arose in the window that opens on {opening(entry.kind)}")
      phrases += if_any(cap(entry.kind), "up to # for each creditor")
      if cap(entry.kind) > 0 {
        phrases += if_any(used, "Earlier claims had used # of that cap")
      }
    }
    :rejected => {
      too_new = own.count(it => it.fate == :after_filing)
      phrases += if_any(too_new, "# arose after the filing on {day(8)}.")
      phrases += if_any(entry.disputed, "# is disputed")
    }
  }

  phrases
}

table opening(kind: Kind) -> Str {
  :wages   => "Jan 6, 1970 (3 days before the filing)"
  :deposit => "Jan 4, 1970 (5 days before the filing)"
  :tax     => "Jan 3, 1970 (6 days before the filing)"
  else     => "the day after the filing"
}

table cap(kind: Kind) -> Int {
  :wages   => 7
  :deposit => 4
  else     => 0
}

fn Model.share_of(self, class: Class) -> Text {
  owed = @cents.count(it => it.place() == :general(class))
  paid = @small.paid_to_class(class, @cents)
  name = "class {Int(class) + 1} of 6"
  if paid == owed { return "covers {name} in full" }
  if paid == 0 { return "has nothing left when it reaches {name}" }
  share = "{paid * 100 / owed}.{paid * 1000 / owed % 10}%".replace(".0%", "%")
  "{usd(paid)} left for the {usd(owed)} in {name}, so each claim there gets the same share ({share},"
}
