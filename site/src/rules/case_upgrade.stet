// Reads the cases that were saved while more spellings told creditors apart: spacing and
// apostrophes in version 1, and the Turkish capitals of i in version 2. Version 3 had no rounds,
// version 4's had no least payment, and version 5's didn't say what came with a claim.
//
// The versions are listed oldest first, and each is followed by the step that leads to it.
part of case

type CaseV1 {
  details: Details,
  creditors: Map<Text, Creditor> = Map(),
  properties: Map<Int, Property> = Map(),
  debts: Map<Int, Debt> = Map(),
  next_number: Int = 1,
  next_property: Int = 1,
}
  claim every number, debt in @debts { number < @next_number and @creditors.has(debt.creditor) }
  claim every _, debt in @debts {
    if debt.property is some(id) { @properties.has(id) }
  }
  claim every id, _ in @properties { id < @next_property }

pub CaseV1 is Json

type CaseV2 {
  details: Details,
  creditors: Map<Text, Creditor> = Map(),
  properties: Map<Int, Property> = Map(),
  debts: Map<Int, Debt> = Map(),
  next_number: Int = 1,
  next_property: Int = 1,
}
  claim every number, debt in @debts { number < @next_number and @creditors.has(debt.creditor) }
  claim every _, debt in @debts {
    if debt.property is some(id) { @properties.has(id) }
  }
  claim every id, _ in @properties { id < @next_property }

// The old keys are carried over, since the next upgrade makes them all again.
pub CaseV2 is Json {
  version = 2
  fn upgrade(take old: CaseV1) -> CaseV2 {
    CaseV1 { details, creditors, properties, debts, next_number, next_property } = take old
    CaseV2 { details, creditors, properties, debts, next_number, next_property }
  }
}

type CaseV3 {
  details: Details,
  creditors: Map<Text, Creditor> = Map(),
  properties: Map<Int, Property> = Map(),
  debts: Map<Int, Debt> = Map(),
  joined: List<Joined> = [],
  next_number: Int = 1,
  next_property: Int = 1,
}
  claim every number, debt in @debts { number < @next_number and @creditors.has(debt.creditor) }
  claim every _, debt in @debts {
    if debt.property is some(id) { @properties.has(id) }
  }
  claim every id, _ in @properties { id < @next_property }
  claim every key, creditor in @creditors { key == creditor_key(creditor.name) }

pub CaseV3 is Json {
  version = 3
  fn upgrade(take old: CaseV2) -> CaseV3 { upgrade_to_v3(old) }
}

// Version 3 keys creditors by today's rule for names, and joins those who then match.
fn upgrade_to_v3(saved: CaseV2) -> CaseV3 {
  claim never panics

  // Nothing is lost, and each claim goes to the creditor who has its creditor's name.
  claim result.details == saved.details and identical(result.properties, saved.properties)
  claim result.next_number == saved.next_number and result.debts.size == saved.debts.size
  claim every number, debt in saved.debts { result.debts.get(number) == with_new_key(debt, saved) }

  // Each creditor is just as they were, or is on the list that the accountant is shown.
  claim every _, creditor in saved.creditors {
    result.creditors.get(creditor_key(creditor.name)) == creditor
      or result.joined.any(it => it.creditor == creditor)
  }

  var creditors = Map<Text, Creditor>()
  for _, creditor in saved.creditors {
    key = creditor_key(creditor.name)
    creditors[key] = if creditors.get(key) is some(first) {
      merged(first, creditor)
    } else {
      creditor
    }
  }

  var debts = Map<Int, Debt>()
  for number, debt in saved.debts {
    invariant every done, it in saved.debts {
      _rest.has(done) or debts.get(done) == with_new_key(it, saved)
    }

    debts[number] = with_new_key(debt, saved)
  }

  CaseV3 {
    details: saved.details,
    creditors,
    properties: saved.properties,
    debts,
    joined: changed_in(creditors, saved),
    next_number: saved.next_number,
    next_property: saved.next_property,
  }
}

fn changed_in(creditors: Map<Text, Creditor>, saved: CaseV2) -> List<Joined> {
  claim every _, creditor in saved.creditors {
    creditors.get(creditor_key(creditor.name)) == creditor
      or result.any(it => it.creditor == creditor)
  }

  var changed = List<Joined>()
  for key, creditor in saved.creditors {
    if creditors.get(creditor_key(creditor.name)) == creditor { continue }
    numbers = saved.debts.filter((_, debt) => debt.creditor == key).keys()
    changed.push(Joined { creditor, numbers })
  }

  changed
}

fn with_new_key(debt: Debt, saved: CaseV2) -> Debt {
  require saved.creditors.has(debt.creditor)

  Debt { ..debt, creditor: creditor_key(saved.creditors[debt.creditor].name) }
}

// Each interview asked for the total that the creditor owed, so adding two would count it twice.
fn merged(first: Creditor, second: Creditor) -> Creditor {
  Creditor {
    name: first.name,
    address: if first.address.is_empty() { second.address } else { first.address },
    is_insider: first.is_insider or second.is_insider,
    owes_company: max(first.owes_company, second.owes_company),
  }
}

type CaseV4 {
  details: Details,
  creditors: Map<Text, Creditor> = Map(),
  properties: Map<Int, Property> = Map(),
  debts: Map<Int, Debt> = Map(),
  joined: List<Joined> = [],
  rounds: List<Round> = [],
  next_number: Int = 1,
  next_property: Int = 1,
}
  claim every number, debt in @debts { number < @next_number and @creditors.has(debt.creditor) }
  claim every _, debt in @debts {
    if debt.property is some(id) { @properties.has(id) }
  }
  claim every id, _ in @properties { id < @next_property }
  claim every key, creditor in @creditors { key == creditor_key(creditor.name) }
  claim are_accounted_for(@rounds, @debts)

pub CaseV4 is Json {
  version = 4
  fn upgrade(take old: CaseV3) -> CaseV4 { upgrade_to_v4(old) }
}

// Version 4 adds rounds.
fn upgrade_to_v4(saved: CaseV3) -> CaseV4 {
  claim never panics
  claim identical(result.debts, saved.debts) and result.rounds.is_empty()

  CaseV3 { details, creditors, properties, debts, joined, next_number, next_property } = saved
  CaseV4 { details, creditors, properties, debts, joined, next_number, next_property }
}

type CaseV5 {
  details: Details,
  creditors: Map<Text, Creditor> = Map(),
  properties: Map<Int, Property> = Map(),
  debts: Map<Int, Debt> = Map(),
  joined: List<Joined> = [],
  rounds: List<Round> = [],
  next_number: Int = 1,
  next_property: Int = 1,
}
  claim every number, debt in @debts { number < @next_number and @creditors.has(debt.creditor) }
  claim every _, debt in @debts {
    if debt.property is some(id) { @properties.has(id) }
  }
  claim every id, _ in @properties { id < @next_property }
  claim every key, creditor in @creditors { key == creditor_key(creditor.name) }
  claim are_accounted_for(@rounds, @debts)

pub CaseV5 is Json {
  version = 5
  fn upgrade(take old: CaseV4) -> CaseV5 { upgrade_to_v5(old) }
}

// Version 5 adds the least payment. Only the version changes here, so that an older page can't drop
// what a round left waiting.
fn upgrade_to_v5(saved: CaseV4) -> CaseV5 {
  claim never panics
  claim identical(result.debts, saved.debts) and identical(result.rounds, saved.rounds)

  CaseV4 { details, creditors, properties, debts, joined, rounds, next_number, next_property } =
    saved
  CaseV5 { details, creditors, properties, debts, joined, rounds, next_number, next_property }
}

// Version 6, which is Case itself, marks the payments that came with a claim.
fn upgrade_to_v6(saved: CaseV5) -> Case {
  claim never panics
  claim identical(result.debts, saved.debts) and keeps_record(saved.rounds, result.rounds)
  claim every key: Text {
    cents_paid(result.rounds, key) == cents_paid(saved.rounds, key)
  }

  CaseV5 { details, creditors, properties, debts, joined, next_number, next_property, .. } = saved
  moved = Set.of(saved.rounds.flat_map(round => moves_shown_by(round, debts)))
  rounds = saved.rounds.map(round => Round {
    ..round,
    payments: round.payments.map(it => Payment { ..it, came_with: brought_by(it, moved, debts) }),
  })

  Case { details, creditors, properties, debts, joined, rounds, next_number, next_property }
}

// A row under another name may only mean that the name was corrected. It has changed hands if its
// round also has a row under its payee's own name.
fn moves_shown_by(round: Round, debts: Map<Int, Debt>) -> List<Int> {
  var numbers = List<Int>()
  for payee, rows in round.payments.group_by(it => it.payee) {
    if rows.size > 1 and rows.any(it => payee == creditor_key(it.name)) {
      numbers.append(rows.filter_map(it => strangers_claim(it, debts)))
    }
  }

  numbers
}

fn brought_by(payment: Payment, moved: Set<Int>, debts: Map<Int, Debt>) -> Int? {
  if payment.numbers.any(it => moved.has(it)) { strangers_claim(payment, debts) } else { none }
}

// Returns a row's only claim, if that's now its payee's and the row is under another name.
fn strangers_claim(payment: Payment, debts: Map<Int, Debt>) -> Int? {
  [number] = payment.numbers else return none
  owner = (try debts.get(number)).creditor
  if payment.payee == owner and creditor_key(payment.name) != owner { number } else { none }
}
