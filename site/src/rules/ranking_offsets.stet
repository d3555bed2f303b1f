// The last step of the ranking. A creditor's debt to the company comes off their lowest class
// first.
part of ranking

// Within a class it takes the claims in the order that they're given.
fn take_offsets(edit claims: List<Ranked>, case: Case) {
  var taken = Map<Text, Usd>()
  for class in reverse Class.all { offset_class(edit claims, edit taken, class, case) }
}

fn offset_class(edit claims: List<Ranked>, edit taken: Map<Text, Usd>, class: Class, case: Case) {
  for at in 0..claims.size {
    waiting = claims[at].in_class(class)
    if waiting == 0 { continue }
    edit total = taken.get_or_insert(claims[at].debt.creditor, 0)
    amount = min(waiting, case.creditor_of(claims[at].debt).owes_company - total)
    total += amount
    claims[at].take_offset(class, amount)
  }
}

fn Ranked.take_offset(edit self, class: Class, amount: Amount) {
  require amount <= @in_class(class)

  @split.offset += amount
  match class {
    :deferred => @split.deferred -= amount
    :ordinary => {
      // The days before the window are older than those over the cap.
      oldest = min(amount, @split.ordinary)
      @split.ordinary -= oldest
      @split.over_cap -= amount - oldest
    }
    else => @split.priority -= amount
  }
}
