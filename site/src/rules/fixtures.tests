// Values that the tests of the rules share.
import time { Date }
import ./period { Period }
import ./scheme { Scheme }

pub fn date(text: Str) -> Date { Date.parse(text) else panic("that isn't a date") }

pub fn day(text: Str) -> Period { Period.on(date(text)) }

pub fn span(first: Str, last: Str) -> Period { Period { first: date(first), last: date(last) } }

// Its window for wages opens on January 1, 2026.
pub fn june_scheme() -> Scheme {
  Scheme { filed_on: date("2026-06-30"), claims_due: date("2026-09-30") }
}
