// The work done over a stretch of time, such as a day.
import ./tally { Tally }

// `length` is the manuscript's at the end. It's counted from the chapters, and not from the tally.
pub data Period { saves: Size = 0, length: Int = 0, tally: Tally = Tally {} }

pub fn Period.followed_by(self, next: Period) -> Period {
  Period { saves: @saves + next.saves, length: next.length, tally: @tally.plus(next.tally) }
}
