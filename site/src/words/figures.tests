import ../rules/money { Amount }

test "an amount of any size reads back, with its thousands in threes" (amount: Amount) {
  digits = dollars(amount).strip_prefix("$") else panic("it has no dollar sign")
  expect Usd.read(digits.replace(",", "")) == amount

  (whole, cents) = digits.cut('.')
  groups = whole.split(',').list()
  expect cents?.size == 2 and 1 <= groups[0].size <= 3 and groups[1..].all(it => it.size == 3)
}

test "a percentage never overstates a payment, and is within a tenth of it" (
  paid: Amount,
  unpaid: Amount,
) {
  owed = paid + unpaid
  text = percent(paid, owed)
  expect (text == "0%") == (paid == 0)
  if paid == 0 { return }

  number = Usd.read(text.replace("under 0.1", "0").replace("%", "")) else panic("it has no number")
  tenths = i128(number.units / 10)
  expect tenths * owed.units <= i128(paid.units) * 1000 < (tenths + 1) * owed.units
}

test "every month has its own name" {
  texts = List.filled_by(12, month => date_text(Date.from_day_number(31 * month)))
  expect texts.map(it => Text(it[..3])).join(" ")
    == "Jan Feb Mar Apr May Jun Jul Aug Sep Oct Nov Dec"
}
