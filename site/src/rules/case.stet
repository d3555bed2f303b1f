// A failed company's case: its creditors, its pledged property, the claims and what's been paid.
import json { Json }
import ./debt { Debt }
import ./ledger { Payment, Round, cents_paid, keeps_record, paid_to }
import ./money { Amount }
import ./names { creditor_key, property_key }
import ./scheme { Scheme }
import ./transfer { Transfer, after_transfer, moves_rows, moves_total }

part case_lemmas
part case_upgrade

// `free_money` is what there is for creditors, apart from pledged property. It includes what's
// paid.
pub data Details {
  company: Text = "",
  accountant: Text = "",
  free_money: Amount = 0,
  scheme: Scheme,
}

Details is Json

// `owes_company` is what they owed it on the filing date.
pub data Creditor {
  name: Text,
  address: Text = "",
  is_insider: Bool = false,
  owes_company: Amount = 0,
}

// `value` is what a sale is expected to raise, after its costs.
pub data Property { name: Text, value: Amount }

// A creditor as an older version saved them, before they were joined with one whose name matches.
pub data Joined { creditor: Creditor, numbers: List<Int> }

// `debts` has each claim under its number. Numbers are quoted in letters, so none is used twice.
// A round's number is its place in `rounds`, counting from 1.
pub type Case {
  pub readonly details: Details,
  pub readonly creditors: Map<Text, Creditor> = Map(),
  pub readonly properties: Map<Int, Property> = Map(),
  pub readonly debts: Map<Int, Debt> = Map(),
  pub readonly joined: List<Joined> = [],
  pub readonly rounds: List<Round> = [],
  next_number: Int = 1,
  next_property: Int = 1,
}
  claim every number, debt in @debts { number < @next_number and @creditors.has(debt.creditor) }
  claim every _, debt in @debts {
    if debt.property is some(id) { @properties.has(id) }
  }
  claim every id, _ in @properties { id < @next_property }
  claim every key, creditor in @creditors { key == creditor_key(creditor.name) }
  claim are_accounted_for(@rounds, @debts)
  claim every method except [add_round, undo_round] { keeps_record(old @rounds, @rounds) }

// An older page refuses a version that it doesn't know, where it would drop a field.
pub Case is Json {
  is_saved = true
  version = 6
  fn upgrade(take old: CaseV5) -> Case { upgrade_to_v6(old) }
}

// Every cent that's been paid belongs to a creditor who has a claim.
pub fn are_accounted_for(rounds: [Round], debts: Map<Int, Debt>) -> Bool {
  claimants = Set.of(debts.map((_, debt) => debt.creditor))
  rounds.all(round => {
    round.payments.all(it => if it.payee is some(key) {
      claimants.has(key)
    } else {
      it.amount == 0
    })
  })
}

pub fn Case.new(take details: Details) -> Case { Case { details } }

pub fn Case.set_details(edit self, details: Details) {
  claim identical(self, Case { ..old self, details })

  @details = details
}

pub fn Case.forget_joined(edit self) {
  claim identical(self, Case { ..old self, joined: [] })

  @joined = []
}

pub fn Case.creditor_of(self, debt: Debt) -> read Creditor {
  @creditors.get(debt.creditor) else panic("every claim has a creditor")
}

pub fn Case.debt(self, number: Int) -> read Debt {
  @debts.get(number) else panic("no claim has this number")
}

pub fn Case.property(self, id: Int) -> read Property {
  @properties.get(id) else panic("no property has this id")
}

pub fn Case.is_pledged(self, id: Int) -> Bool { @debts.any((_, debt) => debt.property == some(id)) }

// Returns the case to rank for a round's limit and reserve. It has no rounds of its own.
pub fn Case.with_disputes_withdrawn(self) -> Case {
  claim keeps_estate(self, result) and identical(result.creditors, @creditors)
  claim result.debts.keys() == @debts.keys()
  claim every number, debt in @debts {
    result.debts.get(number)
      == if debt.is_dispute_final { debt } else { Debt { ..debt, disputed: 0 } }
  }

  var debts = copy @debts
  numbers = @debts.keys()
  for at, number in numbers {
    invariant debts.keys() == numbers
    invariant every other, debt in @debts {
      is_withdrawn = not debt.is_dispute_final and numbers[..at].has(other)
      debts.get(other) == if is_withdrawn { Debt { ..debt, disputed: 0 } } else { debt }
    }

    if not debts[number].is_dispute_final { debts[number].disputed = 0 }
  }

  Case { ..self, debts, rounds: [] }
}

// Returns the key of the creditor who has this claim, if they have no other.
fn Case.sole_claimant(self, number: Int) -> Text? {
  key = (try @debts.get(number)).creditor
  if @debts.any((other, debt) => other != number and debt.creditor == key) { none } else { key }
}

pub fn Case.is_last_claim(self, number: Int) -> Bool { @sole_claimant(number) is not none }

pub fn Case.is_last_of_paid(self, number: Int) -> Bool {
  @sole_claimant(number) is some(key) and paid_to(@rounds, key) > 0
}

pub fn Case.add_round(edit self, round: Round) {
  proved require every it in round.payments { it.payee is some(key) and has_claim(@debts, key) }
  claim identical(self, Case { ..old self, rounds: old @rounds + [round] })

  @rounds.push(round)
}

// Does nothing unless this is the number of the latest round.
pub fn Case.undo_round(edit self, number: Int) {
  claim identical(self, Case { ..old self, rounds: @rounds })
  claim @rounds
    == if 0 < number == old @rounds.size { (old @rounds)[..number - 1] } else { old @rounds }

  if number == @rounds.size { _ = @rounds.pop() }
}

// Replaces the claim that has this number, or else adds one, and returns its number.
pub fn Case.record(edit self, number: Int?, creditor: Creditor, debt: Debt) -> Int {
  require debt.creditor == creditor_key(creditor.name)
  require if debt.property is some(id) { @properties.has(id) } else { true }
  claim @debts.get(result) == debt and @creditors.get(debt.creditor) == creditor
  claim every other, kept in old @debts { some(other) == number or @debts.get(other) == kept }
  claim every other, _ in @debts { other == result or (old @debts).has(other) }
  claim keeps_creditors(old self, self, apart_from: debt.creditor)
  claim keeps_estate(old self, self)

  // Payments only go to another creditor with a claim: all of them with the last, and otherwise
  // those that came with it.
  claim if (old @debts).get(result) is some(was) and was.creditor != debt.creditor {
    (from, to, is_whole) = (was.creditor, debt.creditor, not @creditors.has(was.creditor))
    moves_rows(old @rounds, @rounds, Transfer { from, to, moved_claim: result, is_whole })
      and if is_whole { moves_total(old @rounds, @rounds, from, to) }
  } else {
    identical(@rounds, old @rounds)
  }

  // A changed claim keeps its number, and a new one gets a number that's never been used.
  claim if number is some(known) and (old @debts).has(known) {
    result == known and @next_number == old @next_number
  } else {
    result == old @next_number
  }

  given = if number is some(known) and @debts.has(known) { known } else { @next_number }
  if given == @next_number { @next_number += 1 }
  moving = @transfer_with(given, to: debt.creditor)
  @creditors[debt.creditor] = creditor
  @debts[given] = debt
  if moving is some(transfer) {
    @rounds = after_transfer(@rounds, transfer)
    proof transfer_keeps_owners(old @rounds, @rounds, transfer, old @debts, @debts)
  } else {
    proof same_claimants_keep_owners(@rounds, old @debts, @debts)
  }

  @forget_idle_creditors()
  given
}

// Returns what a claim takes with it when it goes to this creditor, or none if it's theirs already.
fn Case.transfer_with(self, number: Int, to: Text) -> Transfer? {
  from = (try @debts.get(number)).creditor
  if from == to { return none }
  Transfer { from, to, moved_claim: number, is_whole: @is_last_claim(number) }
}

// Does nothing if it's a paid creditor's last claim.
pub fn Case.remove_debt(edit self, number: Int) {
  spec is_refused = (old @debts).get(number) is some(debt)
    and cents_paid(old @rounds, debt.creditor) > 0
    and every other, it in old @debts { other == number or it.creditor != debt.creditor }

  claim if is_refused { identical(self, old self) } else { not @debts.has(number) }
  claim every other: Int {
    other == number or @debts.get(other) == (old @debts).get(other)
  }

  claim is_refused or keeps_creditors(old self, self, apart_from: none)
  claim keeps_estate(old self, self) and @next_number == old @next_number
  claim every key: Text { cents_paid(@rounds, key) == cents_paid(old @rounds, key) }

  if @is_last_of_paid(number) { return }
  sole = @sole_claimant(number)
  @debts.retain((other, _) => other != number)
  if sole is some(left) {
    transfer = Transfer { from: left, to: none }
    @rounds = after_transfer(@rounds, transfer)
    proof transfer_keeps_owners(old @rounds, @rounds, transfer, old @debts, @debts)
  } else {
    proof same_claimants_keep_owners(@rounds, old @debts, @debts)
  }

  @forget_idle_creditors()
}

// Gives all of a creditor's claims to `renamed`, which mustn't have another creditor's name.
pub fn Case.rename_creditor(edit self, key: Str, renamed: Creditor) {
  proved require creditor_key(renamed.name) == key or not @creditors.has(creditor_key(renamed.name))
  claim @debts.keys() == (old @debts).keys()
  claim every number, debt in old @debts {
    if debt.creditor == key {
      @debts.get(number) == Debt { ..debt, creditor: creditor_key(renamed.name) }
        and @creditors.get(creditor_key(renamed.name)) == renamed
    } else {
      @debts.get(number) == debt
        and @creditors.get(debt.creditor) == (old @creditors).get(debt.creditor)
    }
  }

  claim keeps_creditors(old self, self, apart_from: creditor_key(renamed.name))
  claim keeps_estate(old self, self) and @next_number == old @next_number
  claim moves_rows(old @rounds, @rounds, Transfer { from: key, to: creditor_key(renamed.name) })
  claim moves_total(old @rounds, @rounds, from: key, to: creditor_key(renamed.name))

  new_key = creditor_key(renamed.name)
  @creditors[new_key] = renamed
  reassign(edit @debts, from: key, to: new_key)
  transfer = Transfer { from: key, to: new_key }
  if new_key != key { @rounds = after_transfer(@rounds, transfer) }
  proof transfer_keeps_owners(old @rounds, @rounds, transfer, old @debts, @debts)
  @forget_idle_creditors()
}

fn reassign(edit debts: Map<Int, Debt>, from: Str, to: Text) {
  claim debts.keys() == (old debts).keys()
  claim every number, debt in old debts {
    debts.get(number) == if debt.creditor == from { Debt { ..debt, creditor: to } } else { debt }
  }

  numbers = debts.keys()
  for at, number in numbers {
    invariant debts.keys() == numbers
    invariant every other, debt in old debts {
      is_moved = debt.creditor == from and numbers[..at].has(other)
      debts.get(other) == if is_moved { Debt { ..debt, creditor: to } } else { debt }
    }

    if debts[number].creditor == from { debts[number].creditor = to }
  }
}

// The creditors are just those who have claims, and each is as they were, apart from one at most.
pub spec fn keeps_creditors(before: Case, after: Case, apart_from: Text?) -> Bool {
  every key, creditor in after.creditors {
    (any _, debt in after.debts { debt.creditor == key })
      and (some(key) == apart_from or before.creditors.get(key) == creditor)
  }
}

pub spec fn keeps_estate(before: Case, after: Case) -> Bool {
  after.details == before.details and identical(after.properties, before.properties)
}

fn Case.forget_idle_creditors(edit self) {
  claim identical(self, Case { ..old self, creditors: @creditors })
  claim keeps_creditors(old self, self, apart_from: none)
  claim every _, debt in @debts {
    @creditors.get(debt.creditor) == (old @creditors).get(debt.creditor)
  }

  active = Set.of(@debts.map((_, debt) => debt.creditor))
  @creditors.retain((key, _) => active.has(key))
}

// Returns whether a property has this name, leaving out the one whose id is `apart_from`.
pub fn Case.lists_property(self, name: Str, apart_from: Int? = none) -> Bool {
  key = property_key(name)
  @properties.any((id, listed) => some(id) != apart_from and property_key(listed.name) == key)
}

// Replaces the property that has this id, or else adds one, and returns its id. If another property
// has its name, it changes nothing and returns none.
pub fn Case.set_property(edit self, id: Int?, property: Property) -> Int? {
  claim (result is none) == old @lists_property(property.name, apart_from: id)
  claim if result is some(given) {
    @properties.get(given) == property
      and if id is some(known) and (old @properties).has(known) {
        given == known
      } else {
        not (old @properties).has(given)
      }
  }

  claim every other: Int {
    some(other) == result or @properties.get(other) == (old @properties).get(other)
  }

  claim keeps_all_but_property(old self, self)

  // No property is listed twice, which would pay out its value twice.
  claim result is none or every other, listed in @properties {
    some(other) == result or property_key(listed.name) != property_key(property.name)
  }

  if @lists_property(property.name, apart_from: id) { return none }
  given = if id is some(known) and @properties.has(known) { known } else { @next_property }
  if given == @next_property { @next_property += 1 }
  @properties[given] = property
  given
}

// Does nothing while a claim is secured on the property.
pub fn Case.remove_property(edit self, id: Int) {
  claim @properties.get(id) == if old @is_pledged(id) { (old @properties).get(id) } else { none }
  claim every other: Int {
    other == id or @properties.get(other) == (old @properties).get(other)
  }

  claim keeps_all_but_property(old self, self)

  if not @is_pledged(id) { @properties.retain((other, _) => other != id) }
}

pub spec fn keeps_all_but_property(before: Case, after: Case) -> Bool {
  after.details == before.details
    and identical(after.creditors, before.creditors)
    and identical(after.debts, before.debts)
    and after.next_number == before.next_number
}
