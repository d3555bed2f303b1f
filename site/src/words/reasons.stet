// Says why each slice ranks where it does. The page and the letter use the same sentences.
import ../rules/case { Case, Property }
import ../rules/estimate { Estimate, Slice }
import ../rules/place { Place }
import ../rules/ranking { Ranked }
import ../rules/scheme { Class, Scheme }
import ./figures { date_text, dollars, percent }

// Explains a place at which the claim has a slice. `who` is what to call the creditor.
pub fn why_ranked(
  ranked: Ranked,
  place: Place,
  case: Case,
  estimate: Estimate,
  who: Str = "The creditor",
) -> Text {
  scheme = case.details.scheme
  sentences: List<Text> = match place {
    :offset => why_offset(ranked, case, estimate, who)
    :secured => why_secured(ranked, case)
    :general(:ordinary) => why_unsecured(ranked, case) + why_ordinary(ranked, scheme)
    :general(:deferred) => why_unsecured(ranked, case) + [why_deferred(ranked, scheme)]
    :general(class) => why_unsecured(ranked, case) + why_priority(ranked, class, case)
    :rejected => why_rejected(ranked, scheme)
  }

  sentences.join(" ")
}

// Explains what a slice is expected to be paid. It's none for one that's offset or rejected.
pub fn why_paid(slice: Slice, estimate: Estimate) -> Text? {
  if slice.place == :secured { return "It is paid from the sale of the property." }
  :general(class) = slice.place else return none
  total = estimate.total_at(slice.place)
  name = "class {class.rank()} of {Class.all.size}"
  if total.paid == total.amount { return "The general fund covers {name} in full." }
  if total.paid == 0 {
    return "The general fund has nothing left when it reaches {name}."
  }

  "The general fund has {dollars(total.paid)} left for the {dollars(total.amount)} in {name}, "
    + "so each claim there gets the same share ({percent(total.paid, total.amount)}, rounded down)."
}

// Names the days on which a debt earns this class's priority.
pub fn window_text(class: Class, scheme: Scheme) -> Text {
  days = scheme.window(class) else return "the window that opens on the day after the filing"
  earlier = "{days.with_noun("day", "days")} before the filing"
  start = scheme.filed_on.plus_days(-days) else return "the window that opens {earlier}"
  "the window that opens on {date_text(start)} ({earlier})"
}

fn why_offset(ranked: Ranked, case: Case, estimate: Estimate, who: Str) -> List<Text> {
  creditor = case.creditor_of(ranked.debt)
  classes = Class.all.reversed().filter(it => ranked.offset_in(it) > 0)
  taken = classes.map(it => {
    "{dollars(ranked.offset_in(it))} from class {it.rank()} ({it.title.lower_ascii()})"
  })

  var sentences: List<Text> = [
    "{who} owed the company {dollars(creditor.owes_company)} on the filing date.",
    "The debts cancel out, so this much is settled without a payment.",
    "An offset takes the lowest class first, and the oldest debt within a class.",
    "Here it takes {taken.join(", then ")}.",
  ]

  total = estimate.outcomes_for(ranked.debt.creditor).sum(it => it.amount_at(:offset))
  if total > ranked.split.offset {
    sentences.push("Other claims take {dollars(total - ranked.split.offset)} of the offset.")
  }

  cover = ranked.cover
  if cover.balance < min(cover.unrejected, cover.value_left) {
    sentences.push(
      "A pledge secures no more than its creditor is owed after the offset and their earlier "
        + "pledges, which leaves {dollars(cover.balance)} for this one."
    )
  }

  sentences
}

fn why_secured(ranked: Ranked, case: Case) -> List<Text> {
  property = case.property(ranked.debt.property else panic("a secured claim has property"))
  sentences: List<Text> = [
    "The company pledged property for this debt: {property.name}, worth {dollars(property.value)}.",
  ]

  sentences + pledge_order(ranked, property)
}

fn why_unsecured(ranked: Ranked, case: Case) -> List<Text> {
  property = case.property(ranked.debt.property else return [])
  sentences: List<Text> = ["The pledged property doesn’t stretch to this part."]

  // With no secured slice, nothing else would say who came first.
  if ranked.split.secured > 0 { sentences } else { sentences + pledge_order(ranked, property) }
}

fn pledge_order(ranked: Ranked, property: Property) -> List<Text> {
  day = date_text(ranked.debt.pledge_day())
  dated = if ranked.debt.pledged_on is none {
    "counts from the debt’s first day, {day}"
  } else {
    "was made on {day}"
  }

  var sentences: List<Text> = [
    "Pledges draw on it by date, and then by claim number. This one {dated}.",
  ]

  used = property.value - ranked.cover.value_left
  if used > 0 {
    sentences.push("Earlier pledges had used {dollars(used)} of its value.")
  }

  sentences
}

fn why_priority(ranked: Ranked, class: Class, case: Case) -> List<Text> {
  scheme = case.details.scheme
  rule = "{class.title} have priority if they arose in {window_text(class, scheme)}"
  cap = scheme.cap(class) else return ["{rule}."]
  var sentences: List<Text> = ["{rule}, up to {dollars(cap)} for each creditor."]
  used = cap - (ranked.left.cap else cap)
  if used > 0 {
    when = if case.creditor_of(ranked.debt).owes_company > 0 { ", before the offset" } else { "" }
    sentences.push("Earlier claims had used {dollars(used)} of that cap{when}.")
  }

  sentences
}

fn why_ordinary(ranked: Ranked, scheme: Scheme) -> List<Text> {
  (class, split) = (ranked.debt.kind.best_class, ranked.split)
  if not class.is_priority { return ["A debt of this kind has no priority."] }

  var sentences = List<Text>()
  if split.ordinary > 0 {
    sentences.push("{dollars(split.ordinary)} arose before {window_text(class, scheme)}.")
  }

  if split.over_cap > 0 and scheme.cap(class) is some(cap) {
    sentences.push("{dollars(split.over_cap)} is over the priority cap of {dollars(cap)}.")
    sentences.push("All of a creditor’s claims of this kind share that cap.")
  }

  sentences
}

fn why_deferred(ranked: Ranked, scheme: Scheme) -> Text {
  match ranked.deferral else panic("a deferred claim has a reason") {
    :insider => "A director’s or an owner’s claim waits behind the ordinary ones."
    :penalty => "A fine or penalty waits behind the ordinary claims."
    :late => {
      "The claim was received on {date_text(ranked.debt.lodged_on)}, after the deadline of "
        + "{date_text(scheme.claims_due)}, so it waits behind the ordinary ones."
    }
  }
}

fn why_rejected(ranked: Ranked, scheme: Scheme) -> List<Text> {
  (split, reason) = (ranked.split, ranked.debt.dispute_reason)
  var sentences = List<Text>()
  if split.after_filing > 0 {
    filing = date_text(scheme.filed_on)
    sentences.push("{dollars(split.after_filing)} arose after the filing on {filing}.")
    sentences.push("Only what was owed by then can be claimed.")
  }

  if split.disputed > 0 {
    sentences.push("{dollars(split.disputed)} is disputed.")
    if not reason.is_blank() { sentences.push(reason) }
  }

  sentences
}
