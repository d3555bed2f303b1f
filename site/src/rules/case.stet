// A failed company's case: its creditors, its pledged property and the claims against it.
import json { Json }
import ./debt { Debt }
import ./money { Amount }
import ./names { creditor_key }
import ./scheme { Scheme }

part case_upgrade

// `free_money` is what's in hand for creditors, apart from any pledged property.
pub data Details {
  company: Text = "",
  accountant: Text = "",
  free_money: Amount = 0,
  scheme: Scheme,
}

Details is Json

// `owes_company` is what they owed it on the filing date.
pub data Creditor {
  name: Text,
  address: Text = "",
  is_insider: Bool = false,
  owes_company: Amount = 0,
}

// `value` is what a sale is expected to raise, after its costs.
pub data Property { name: Text, value: Amount }

// `debts` has each claim under its number. Numbers are quoted in letters, so none is used twice.
pub type Case {
  pub readonly details: Details,
  pub readonly creditors: Map<Text, Creditor> = Map(),
  pub readonly properties: Map<Int, Property> = Map(),
  pub readonly debts: Map<Int, Debt> = Map(),
  next_number: Int = 1,
  next_property: Int = 1,
}
  claim every number, debt in @debts { number < @next_number and @creditors.has(debt.creditor) }
  claim every _, debt in @debts {
    if debt.property is some(id) { @properties.has(id) }
  }
  claim every id, _ in @properties { id < @next_property }
  claim every key, creditor in @creditors { key == creditor_key(creditor.name) }

pub Case is Json {
  is_saved = true
  version = 2
  fn upgrade(take old: CaseV1) -> Case { with_new_keys(old) }
}

pub fn Case.new(take details: Details) -> Case { Case { details } }

pub fn Case.set_details(edit self, take details: Details) { @details = details }

pub fn Case.creditor_of(self, debt: Debt) -> read Creditor {
  @creditors.get(debt.creditor) else panic("every claim has a creditor")
}

pub fn Case.debt(self, number: Int) -> read Debt {
  @debts.get(number) else panic("no claim has this number")
}

pub fn Case.property(self, id: Int) -> read Property {
  @properties.get(id) else panic("no property has this id")
}

pub fn Case.is_pledged(self, id: Int) -> Bool { @debts.any((_, debt) => debt.property == some(id)) }

// Replaces the claim that has this number, or else adds one, and returns its number.
pub fn Case.record(edit self, number: Int?, creditor: Creditor, debt: Debt) -> Int {
  require debt.creditor == creditor_key(creditor.name)
  require if debt.property is some(id) { @properties.has(id) } else { true }
  claim @debts.get(result) == debt
  claim every other, kept in old @debts { some(other) == number or @debts.get(other) == kept }

  given = if number is some(known) and @debts.has(known) { known } else { @next_number }
  if given == @next_number { @next_number += 1 }
  @creditors[debt.creditor] = creditor
  @debts[given] = debt
  @forget_idle_creditors()
  given
}

pub fn Case.remove_debt(edit self, number: Int) {
  @debts.retain((other, _) => other != number)
  @forget_idle_creditors()
}

// Gives all of a creditor's claims to `renamed`.
pub fn Case.rename_creditor(edit self, key: Str, renamed: Creditor) {
  new_key = creditor_key(renamed.name)
  @creditors[new_key] = renamed
  for _, edit debt in @debts {
    if debt.creditor == key { debt.creditor = new_key }
  }

  @forget_idle_creditors()
}

fn Case.forget_idle_creditors(edit self) {
  active = Set.of(@debts.map((_, debt) => debt.creditor))
  @creditors.retain((key, _) => active.has(key))
}

// Replaces the property that has this id, or else adds one, and returns its id.
pub fn Case.set_property(edit self, id: Int?, property: Property) -> Int {
  claim @properties.get(result) == property

  given = if id is some(known) and @properties.has(known) { known } else { @next_property }
  if given == @next_property { @next_property += 1 }
  @properties[given] = property
  given
}

// Does nothing while a claim is secured on the property.
pub fn Case.remove_property(edit self, id: Int) {
  if not @is_pledged(id) { @properties.retain((other, _) => other != id) }
}
