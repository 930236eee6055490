// The work done over a stretch of time, which is a day or a week.
import time { Date }
import ./tally { Change, Figure, Tally, net_words, written_words }

// The hour at which a writer's day starts, by their own clock.
pub type DayStart = Int where 0 <= it <= 8

// `length` is the manuscript's at the end. It's counted from the chapters, and not from the tally.
pub data Period { saves: Size = 0, length: Int = 0, tally: Tally = Tally {} }

pub fn Period.followed_by(self, next: Period) -> Period {
  Period { saves: @saves + next.saves, length: next.length, tally: @tally.plus(next.tally) }
}

// A day that has no net work keeps the work of its saves.
pub fn Period.with_work(self, net_work: Tally?) -> Period {
  tally = net_work else @tally
  if tally.net() != @tally.net() {
    panic("a day's net work changes the length as its saves did")
  }

  Period { ..self, tally }
}

pub spec fn in_order(periods: [(Date, Period)]) -> Bool {
  every j in 0..periods.size {
    every i in 0..j { periods[i].0 < periods[j].0 }
  }
}

// A manuscript starts empty.
pub spec fn length_before(periods: [(Date, Period)], at: Int) -> Int {
  if 0 < at <= periods.size { periods[at - 1].1.length } else { 0 }
}

// Each period's gains less its losses take the last one's length to its own.
pub spec fn each_adds_up(periods: [(Date, Period)]) -> Bool {
  every at in 0..periods.size {
    length_before(periods, at) + periods[at].1.tally.net() == periods[at].1.length
  }
}

// The day that a save counts toward: the writer's date, unless a later day has begun.
pub spec fn day_of_save(days: [(Date, Period)], date: Date) -> Date {
  if days.last() is some((latest, _)) and date < latest { latest } else { date }
}

// Whether `now` is `was` with one save's changes added to the last day, which is `date`, and
// now ends at `length`.
pub spec fn adds_save(
  now: [(Date, Period)],
  was: [(Date, Period)],
  date: Date,
  changes: [Change],
  length: Int,
) -> Bool {
  (last_date, day) = now.last() else return false
  is_same_day = was.last()?.0 == date
  so_far = if is_same_day { was[was.size - 1].1 } else { Period {} }

  last_date == date
    and now[..now.size - 1] == (if is_same_day { was[..was.size - 1] } else { was })
    and day.length == length
    and day.saves == so_far.saves + 1
    and day.tally.net() == so_far.tally.net() + net_words(changes)
    and day.tally.written() == so_far.tally.written() + written_words(changes)
    and every figure: Figure {
      day.tally.figure(figure) == so_far.tally.figure(figure) + changes.sum(it => it.figure(figure))
    }
}

// The words that count as writing, from one date through another.
pub spec fn written_in(days: [(Date, Period)], from: Date, to: Date) -> Int {
  days.sum(((date, day)) => if from <= date <= to { day.tally.written() } else { 0 })
}

// The manuscript's length at the end of a week, or none if that week has no day.
pub spec fn week_length(days: [(Date, Period)], monday: Date) -> Int? {
  (date, day) = try days.last()
  if date.monday() == monday { day.length } else { week_length(days[..days.size - 1], monday) }
}

pub spec fn week_saves(days: [(Date, Period)], monday: Date) -> Int {
  days.sum(((date, day)) => if date.monday() == monday { day.saves } else { 0 })
}

pub spec fn week_figure(days: [(Date, Period)], monday: Date, figure: Figure) -> Int {
  days.sum(((date, day)) => if date.monday() == monday { day.tally.figure(figure) } else { 0 })
}

spec fn is_total_of(week: Period, days: [(Date, Period)], monday: Date) -> Bool {
  week_length(days, monday) == week.length
    and week_saves(days, monday) == week.saves
    and every figure: Figure {
      week_figure(days, monday, figure) == week.tally.figure(figure)
    }
}

// Each week that has a day is listed once, in order, with the totals of just its own days.
pub spec fn are_weeks_of(weeks: [(Date, Period)], days: [(Date, Period)]) -> Bool {
  in_order(weeks)
    and (every (monday, week) in weeks { is_total_of(week, days, monday) })
    and every monday: Date {
      week_length(days, monday) is none or any (listed, _) in weeks { listed == monday }
    }
}

// Whether the week that has this date is over everywhere. That's from 12:00 UTC on the next Monday,
// and as many hours later as the day starts.
pub spec fn week_is_over(date: Date, day_start: DayStart, now: Moment) -> Bool {
  now.ms() >= ((date.monday().day_number() + 7) * 24 + 12 + day_start) * 3_600_000
}

pub spec fn finished_days(
  days: [(Date, Period)],
  day_start: DayStart,
  now: Moment,
) -> [(Date, Period)] {
  days.filter(((date, _)) => week_is_over(date, day_start, now))
}

// Keeps the days whose week is over.
pub fn keep_finished(
  days: [(Date, Period)],
  day_start: DayStart,
  now: Moment,
) -> List<(Date, Period)> {
  claim result == finished_days(days, day_start, now)
  claim if in_order(days) { in_order(result) }
  claim if in_order(days) and each_adds_up(days) { each_adds_up(result) }

  proof if in_order(days) { finished_come_first(days, day_start, now) }

  // The last time zone is 12 hours behind UTC.
  days.filter(((date, _)) => date.monday().start_of_day() + 7 * 24h + 12h + 1h * day_start <= now)
}

proof fn finished_come_first(days: [(Date, Period)], day_start: DayStart, now: Moment) {
  require in_order(days)
  claim finished_days(days, day_start, now) == days[..finished_days(days, day_start, now).size]

  if days.last() is some((last, _)) {
    if week_is_over(last, day_start, now) {
      prove every (date, _) in days { week_is_over(date, day_start, now) } by {
        mondays_keep_order(date, last)
      }
    } else {
      finished_come_first(days[..days.size - 1], day_start, now)
    }
  }
}

// A save doesn't change the finished weeks until its own is one of them.
pub proof fn save_waits_for_its_week(
  now: [(Date, Period)],
  was: [(Date, Period)],
  date: Date,
  changes: [Change],
  length: Int,
  day_start: DayStart,
) {
  require adds_save(now, was, day_of_save(was, date), changes, length)
  claim every asked_at: Moment {
    week_is_over(date, day_start, asked_at)
      or finished_days(now, day_start, asked_at) == finished_days(was, day_start, asked_at)
  }
}

// The days may differ in any way that leaves each week's totals the same.
pub spec fn have_same_weeks(a: [(Date, Period)], b: [(Date, Period)]) -> Bool {
  every monday: Date {
    week_length(a, monday) == week_length(b, monday)
      and week_saves(a, monday) == week_saves(b, monday)
      and every figure: Figure {
        week_figure(a, monday, figure) == week_figure(b, monday, figure)
      }
  }
}

// Adds up days that are in order. A week is known by its Monday.
pub fn by_week(days: [(Date, Period)]) -> List<(Date, Period)> {
  claim result.sum(((_, week)) => week.tally.net()) == days.sum(((_, day)) => day.tally.net())
  claim if each_adds_up(days) { each_adds_up(result) }
  claim length_before(result, result.size) == length_before(days, days.size)
  claim if in_order(days) { are_weeks_of(result, days) }

  var weeks = List<(Date, Period)>()
  for done, (date, day) in days {
    invariant length_before(weeks, weeks.size) == length_before(days, done)
    invariant weeks.last()?.0 == days.get(done - 1)?.0.monday()
    invariant if in_order(days) { are_weeks_of(weeks, days[..done]) }

    proof empty_week(days[..done], date.monday())
    proof if done > 0 { mondays_keep_order(days[done - 1].0, date) }

    if weeks.last() is some((monday, so_far)) and monday == date.monday() {
      weeks[weeks.size - 1] = (monday, so_far.followed_by(day))
    } else {
      weeks.push((date.monday(), day))
    }
  }

  weeks
}

// A save's changes go to the week that has its day, and to no other.
pub proof fn save_goes_to_its_week(
  now: [(Date, Period)],
  was: [(Date, Period)],
  date: Date,
  changes: [Change],
  length: Int,
) {
  require adds_save(now, was, date, changes, length)
  claim if each_adds_up(was) and length_before(was, was.size) + net_words(changes) == length {
    each_adds_up(now) and length_before(now, now.size) == length
  }

  claim every monday: Date {
    every figure: Figure {
      week_figure(now, monday, figure) - week_figure(was, monday, figure)
        == if monday == date.monday() { changes.sum(it => it.figure(figure)) } else { 0 }
    }
  }

  claim every from: Date {
    every to: Date {
      written_in(now, from, to) <= written_in(was, from, to) + written_words(changes)
    }
  }
}

// A list of weeks has nothing in it but their totals.
pub proof fn totals_decide(
  a: [(Date, Period)],
  b: [(Date, Period)],
  days_a: [(Date, Period)],
  days_b: [(Date, Period)],
) {
  require are_weeks_of(a, days_a), are_weeks_of(b, days_b), have_same_weeks(days_a, days_b)
  claim a == b

  prove every i in 0..a.size {
    every j in 0..b.size { a[i].0 != b[j].0 or a[i] == b[j] }
  } by {
    if a[i].0 == b[j].0 { tally.figures_decide(a[i].1.tally, b[j].1.tally) }
  }

  same_members_sorted(a, b, (x, y) => x.0 < y.0)
}

proof fn mondays_keep_order(a: Date, b: Date) {
  claim if a < b { a.monday() <= b.monday() }
}

proof fn empty_week(days: [(Date, Period)], monday: Date) {
  claim if week_length(days, monday) is none {
    week_saves(days, monday) == 0
      and every figure: Figure { week_figure(days, monday, figure) == 0 }
  }
}
