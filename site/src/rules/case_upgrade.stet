// Reads the cases that were saved while more spellings told creditors apart: spacing and
// apostrophes in version 1, and the Turkish capitals of i in version 2. Version 3 had no rounds,
// and version 4's had no least payment.
part of case

type CaseV1 {
  details: Details,
  creditors: Map<Text, Creditor> = Map(),
  properties: Map<Int, Property> = Map(),
  debts: Map<Int, Debt> = Map(),
  next_number: Int = 1,
  next_property: Int = 1,
}
  claim every number, debt in @debts { number < @next_number and @creditors.has(debt.creditor) }
  claim every _, debt in @debts {
    if debt.property is some(id) { @properties.has(id) }
  }
  claim every id, _ in @properties { id < @next_property }

pub CaseV1 is Json

type CaseV2 {
  details: Details,
  creditors: Map<Text, Creditor> = Map(),
  properties: Map<Int, Property> = Map(),
  debts: Map<Int, Debt> = Map(),
  next_number: Int = 1,
  next_property: Int = 1,
}
  claim every number, debt in @debts { number < @next_number and @creditors.has(debt.creditor) }
  claim every _, debt in @debts {
    if debt.property is some(id) { @properties.has(id) }
  }
  claim every id, _ in @properties { id < @next_property }

// The old keys are carried over, since the next upgrade makes them all again.
pub CaseV2 is Json {
  version = 2
  fn upgrade(take old: CaseV1) -> CaseV2 {
    CaseV1 { details, creditors, properties, debts, next_number, next_property } = take old
    CaseV2 { details, creditors, properties, debts, next_number, next_property }
  }
}

type CaseV3 {
  details: Details,
  creditors: Map<Text, Creditor> = Map(),
  properties: Map<Int, Property> = Map(),
  debts: Map<Int, Debt> = Map(),
  joined: List<Joined> = [],
  next_number: Int = 1,
  next_property: Int = 1,
}
  claim every number, debt in @debts { number < @next_number and @creditors.has(debt.creditor) }
  claim every _, debt in @debts {
    if debt.property is some(id) { @properties.has(id) }
  }
  claim every id, _ in @properties { id < @next_property }
  claim every key, creditor in @creditors { key == creditor_key(creditor.name) }

pub CaseV3 is Json {
  version = 3
  fn upgrade(take old: CaseV2) -> CaseV3 { with_new_keys(old) }
}

type CaseV4 {
  details: Details,
  creditors: Map<Text, Creditor> = Map(),
  properties: Map<Int, Property> = Map(),
  debts: Map<Int, Debt> = Map(),
  joined: List<Joined> = [],
  rounds: List<Round> = [],
  next_number: Int = 1,
  next_property: Int = 1,
}
  claim every number, debt in @debts { number < @next_number and @creditors.has(debt.creditor) }
  claim every _, debt in @debts {
    if debt.property is some(id) { @properties.has(id) }
  }
  claim every id, _ in @properties { id < @next_property }
  claim every key, creditor in @creditors { key == creditor_key(creditor.name) }
  claim are_accounted_for(@rounds, @debts)

pub CaseV4 is Json {
  version = 4
  fn upgrade(take old: CaseV3) -> CaseV4 { with_no_rounds(old) }
}

// Only the version changes, so that an older page can't drop what a round left waiting.
fn with_same_rounds(saved: CaseV4) -> Case {
  claim never panics
  claim identical(result.debts, saved.debts) and identical(result.rounds, saved.rounds)

  CaseV4 { details, creditors, properties, debts, joined, rounds, next_number, next_property } =
    saved
  Case { details, creditors, properties, debts, joined, rounds, next_number, next_property }
}

fn with_no_rounds(saved: CaseV3) -> CaseV4 {
  claim never panics
  claim identical(result.debts, saved.debts) and result.rounds.is_empty()

  CaseV3 { details, creditors, properties, debts, joined, next_number, next_property } = saved
  CaseV4 { details, creditors, properties, debts, joined, next_number, next_property }
}

fn with_new_keys(saved: CaseV2) -> CaseV3 {
  claim never panics

  // Nothing is lost, and each claim goes to the creditor who has its creditor's name.
  claim result.details == saved.details and identical(result.properties, saved.properties)
  claim result.next_number == saved.next_number and result.debts.size == saved.debts.size
  claim every number, debt in saved.debts { result.debts.get(number) == with_new_key(debt, saved) }

  // Each creditor is just as they were, or is on the list that the accountant is shown.
  claim every _, creditor in saved.creditors {
    result.creditors.get(creditor_key(creditor.name)) == creditor
      or result.joined.any(it => it.creditor == creditor)
  }

  var creditors = Map<Text, Creditor>()
  for _, creditor in saved.creditors {
    key = creditor_key(creditor.name)
    creditors[key] = if creditors.get(key) is some(first) {
      merged(first, creditor)
    } else {
      creditor
    }
  }

  var debts = Map<Int, Debt>()
  for number, debt in saved.debts {
    invariant every done, it in saved.debts {
      _rest.has(done) or debts.get(done) == with_new_key(it, saved)
    }

    debts[number] = with_new_key(debt, saved)
  }

  CaseV3 {
    details: saved.details,
    creditors,
    properties: saved.properties,
    debts,
    joined: changed_in(creditors, saved),
    next_number: saved.next_number,
    next_property: saved.next_property,
  }
}

fn changed_in(creditors: Map<Text, Creditor>, saved: CaseV2) -> List<Joined> {
  claim every _, creditor in saved.creditors {
    creditors.get(creditor_key(creditor.name)) == creditor
      or result.any(it => it.creditor == creditor)
  }

  var changed = List<Joined>()
  for key, creditor in saved.creditors {
    if creditors.get(creditor_key(creditor.name)) == creditor { continue }
    numbers = saved.debts.filter((_, debt) => debt.creditor == key).keys()
    changed.push(Joined { creditor, numbers })
  }

  changed
}

fn with_new_key(debt: Debt, saved: CaseV2) -> Debt {
  require saved.creditors.has(debt.creditor)

  Debt { ..debt, creditor: creditor_key(saved.creditors[debt.creditor].name) }
}

// Each interview asked for the total that the creditor owed, so adding two would count it twice.
fn merged(first: Creditor, second: Creditor) -> Creditor {
  Creditor {
    name: first.name,
    address: if first.address.is_empty() { second.address } else { first.address },
    is_insider: first.is_insider or second.is_insider,
    owes_company: max(first.owes_company, second.owes_company),
  }
}
