// Writes figures in American English whatever the device's language, as the letters are.
import time { Date }
import ../rules/money { Usd }
import ../rules/period { Period }

const months: List<Text> = [
  "Jan", "Feb", "Mar", "Apr", "May", "Jun", "Jul", "Aug", "Sep", "Oct", "Nov", "Dec",
]

pub fn dollars(amount: Usd) -> Text { "${amount.text().with_commas()}" }

// Rounds down, so that only a payment in full reads as 100%, and only no payment as 0%.
pub fn percent(part: Usd, whole: Usd) -> Text {
  if part == 0 { return "0%" }
  tenths = i128(part.units) * 1000 / whole.units
  if tenths == 0 { return "under 0.1%" }
  if tenths % 10 == 0 { "{tenths / 10}%" } else { "{tenths / 10}.{tenths % 10}%" }
}

pub fn date_text(date: Date) -> Text { "{months[date.month - 1]} {date.day}, {date.year}" }

pub fn period_text(period: Period) -> Text {
  if period.days() == 1 { return "on {date_text(period.first)}" }
  "from {date_text(period.first)} to {date_text(period.last)}"
}

expect dollars(1_234_567.5) == "$1,234,567.50"
expect percent(0, 0) == "0%"
expect percent(0.01, 100) == "under 0.1%"
expect percent(35, 100) == "35%"
expect percent(99_999.99, 100_000) == "99.9%"
