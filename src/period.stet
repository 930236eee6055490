// The work done over a stretch of time, which is a day or a week.
import time { Date }
import ./tally { Tally }

// `length` is the manuscript's at the end. It's counted from the chapters, and not from the tally.
pub data Period { saves: Size = 0, length: Int = 0, tally: Tally = Tally {} }

pub fn Period.followed_by(self, next: Period) -> Period {
  Period { saves: @saves + next.saves, length: next.length, tally: @tally.plus(next.tally) }
}

// Adds up days that are in order. A week is known by its Monday.
pub fn by_week(days: [(Date, Period)]) -> List<(Date, Period)> {
  claim result.sum(((_, week)) => week.tally.net()) == days.sum(((_, day)) => day.tally.net())

  var weeks = List<(Date, Period)>()
  for (date, day) in days {
    if weeks.last() is some((monday, so_far)) and monday == date.monday() {
      weeks[weeks.size - 1] = (monday, so_far.followed_by(day))
    } else {
      weeks.push((date.monday(), day))
    }
  }

  weeks
}
