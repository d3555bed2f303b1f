import ../rules/names { creditor_key }
import ../sample { sample_case }

fn meaning(name: Str, changed: Int?) -> Naming {
  Naming.of(creditor_key(name), changed, sample_case())
}

fn creditor(name: Str) -> Creditor { sample_case().creditors[creditor_key(name)] }

test "on a new claim, or one that has been removed, a name is a known creditor's or a new one's" {
  changed = each(none, some(99))
  expect meaning("Lee Park", changed) == :new_creditor
  expect meaning("DANA RUIZ", changed) == :further_claim(creditor("Dana Ruiz"))
}

test "on a changed claim, what a name means depends on whether its creditor has others" {
  // Dana has claims 1 and 2, and Tom has just claim 3.
  (dana, tom) = (creditor("Dana Ruiz"), creditor("Tom Okafor"))
  expect meaning("DANA RUIZ", 1) == :respelling(dana)
    and meaning("TomOkafor", 3) == :respelling(tom)
  expect meaning("Lee Park", 1) == :in_doubt(dana) and meaning("Lee Park", 3) == :correction(tom)
  expect meaning("Tom Okafor", 1) == :move(tom) and meaning("Dana Ruiz", 3) == :handover(tom, dana)
}
