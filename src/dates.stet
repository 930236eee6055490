// The dates that a report is asked for.
import time { Date }
import server/http

// Both ends are included.
pub data Dates { from: Date? = none, to: Date? = none }
pub Dates is http.Query

pub fn Dates.has(self, date: Date) -> Bool { (@from else date) <= date <= (@to else date) }

pub fn Dates.before(self, end: Date) -> Dates {
  if @to is some(last) and last < end { return self }
  Dates { from: @from, to: end.plus_days(-1) else panic("no save is dated before 1969") }
}
