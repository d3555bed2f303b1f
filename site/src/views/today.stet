import locale
import time { Date }

// Returns the date where the accountant is.
pub fn today() -> Date { locale.local_date(Clock.now()) else time.date(Clock.now()) }
