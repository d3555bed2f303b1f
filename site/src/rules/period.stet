// The days over which a debt arose. A debt that built up, as wages do, is spread evenly over them.
import json { Json }
import time { Date }

// Both ends are included, so a debt that arose on one day has the same first and last.
pub data Period { first: Date, last: Date } where first.day_number() <= last.day_number()
Period is Json

pub fn Period.days(self) -> Int {
  claim result >= 1

  @last.day_number() - @first.day_number() + 1
}

// Counts the period's days whose day number is `start` or later.
pub fn Period.days_from(self, start: Int) -> Int {
  claim 0 <= result <= @days()
  claim (result == @days()) == (start <= @first.day_number())
  claim (result == 0) == (start > @last.day_number())

  (@last.day_number() - start + 1).clamp(0, @days())
}

pub fn Period.days_after(self, day: Date) -> Int { @days_from(day.day_number() + 1) }
