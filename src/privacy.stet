// Proves that a reply depends on nothing that its caller may not see. Each public function gets
// the same reply, or the same refusal, from any two states that look alike to the caller. None of
// this runs, so add a function here for each new read.
part of state

import ./reports

spec type Role = writer | editor | stranger

// This doesn't call the routes' checks, or a mistake there would change the rule too.
spec fn State.role(self, user_id: Str, id: Str) -> Role {
  manuscript = @manuscripts.row(id) else return :stranger
  if manuscript.writer_id == user_id { return :writer }
  if @editors.row((id, user_id)) is none { :stranger } else { :editor }
}

// Whether two states differ, for one manuscript, only in what's hidden from this user at that
// time. For a stranger that's all of it, including whether it exists.
spec fn look_alike(a: State, b: State, user_id: Str, id: Str, now: Moment) -> Bool {
  a.role(user_id, id) == b.role(user_id, id) and match a.role(user_id, id) {
    :writer => a.agrees_on(b, id)
    :editor => a.manuscripts.row(id)?.title == b.manuscripts.row(id)?.title
      and period.have_same_weeks(a.finished_days(id, now), b.finished_days(id, now))
    :stranger => true
  }
}

// The same in the net view, where an editor may also see the finished weeks' net totals.
spec fn look_alike_in_net(a: State, b: State, user_id: Str, id: Str, now: Moment) -> Bool {
  opaque

  days_a = a.finished_days(id, now)
  days_b = b.finished_days(id, now)
  is_shown =
    a.role(user_id, id) is :editor and a.finds_net_work(id, days_a) and b.finds_net_work(id, days_b)
  look_alike(a, b, user_id, id, now)
    and (not is_shown
      or period.have_same_weeks(a.in_view(id, days_a, :net), b.in_view(id, days_b, :net)))
}

// A change to one day's net work doesn't show in the finished weeks until its own is one of them.
proof fn net_weeks_wait(was: State, now: State, id: Str, day: Date) {
  require every other: Date { other == day or now.has_net_work_of(was, id, other) }
  claim every user_id: Text {
    every asked_at: Moment {
      days = was.finished_days(id, asked_at)
      is_hidden =
        look_alike(was, now, user_id, id, asked_at) and now.finished_days(id, asked_at) == days
      if is_hidden and not period.week_is_over(day, was.day_start_of(id), asked_at) {
        look_alike_in_net(was, now, user_id, id, asked_at)
      }
    }
  } by {
    same_net_days(now, was, id, was.finished_days(id, asked_at))
  }
}

proof fn same_net_days(a: State, b: State, id: Str, days: [(Date, Period)]) {
  spec are_found = a.finds_net_work(id, days) and b.finds_net_work(id, days)
  claim if are_found and (every (date, _) in days { a.has_net_work_of(b, id, date) }) {
    a.in_view(id, days, :net) == b.in_view(id, days, :net)
  }
}

type Outcome<T> = replied(T) | refused(error.Error)

fn outcome<T>(reply: fn() -> T fails error.Error) -> Outcome<T> {
  :replied(reply() catch refusal { return :refused(refusal) })
}

pub fn check_hides(
  a: State,
  b: State,
  caller: SignedIn<Text>,
  id: Str,
  now: Moment,
) -> ProofOnly<Bool> fails nothing {
  proved require look_alike(a, b, caller.id, id, now)
  claim result

  first = outcome(() => a.writer(caller, id))
  second = outcome(() => b.writer(caller, id))
  proof_only(identical(first, second))
}

// Every write to a manuscript begins with this check, and does nothing if it's refused.
pub fn write_check_hides(a: State, b: State, tx: Tx, id: Str) -> ProofOnly<Bool> fails nothing {
  proved require look_alike(a, b, tx.user_id, id, tx.now)
  claim result

  proof_only(identical(outcome(() => a.writer_in(tx, id)), outcome(() => b.writer_in(tx, id))))
}

// GET /manuscripts/:id/day-start
pub fn day_start_hides(
  a: State,
  b: State,
  caller: SignedIn<Text>,
  id: Str,
  now: Moment,
) -> ProofOnly<Bool> fails nothing {
  proved require look_alike(a, b, caller.id, id, now)
  claim result

  first = outcome(() => a.day_start(a.writer(caller, id)))
  second = outcome(() => b.day_start(b.writer(caller, id)))
  proof_only(identical(first, second))
}

// GET /manuscripts/:id/days
pub fn days_hide(
  a: State,
  b: State,
  caller: SignedIn<Text>,
  id: Str,
  dates: Dates,
  view: View,
  now: Moment,
) -> ProofOnly<Bool> fails nothing {
  proved require look_alike(a, b, caller.id, id, now)
  claim result

  proof if a.agrees_on(b, id) {
    same_rows_same_books(a, b, id)
    same_rows_same_net_work(a, b, id)

    // This only shortens the prover's search.
    same_net_days(a, b, id, a.listed_days(id).filter(((date, _)) => dates.has(date)))
  }

  first = outcome(() => reports.days_reply(a, caller, id, dates, view))
  second = outcome(() => reports.days_reply(b, caller, id, dates, view))
  proof if first is :replied(x) and second is :replied(y) {
    prove x.days.size == y.days.size
    prove every at in 0..x.days.size { x.days[at] == y.days[at] }
    prove x.days == y.days
  }

  proof_only(identical(first, second))
}

// GET /manuscripts/:id/weeks
pub fn weeks_hide(
  a: State,
  b: State,
  caller: SignedIn<Text>,
  id: Str,
  view: View,
  now: Moment,
) -> ProofOnly<Bool> fails nothing {
  proved require look_alike(a, b, caller.id, id, now)
  proved require view is :saves or look_alike_in_net(a, b, caller.id, id, now)
  claim result

  proof if a.agrees_on(b, id) {
    same_rows_same_books(a, b, id)
    same_rows_same_net_work(a, b, id)
    same_net_days(a, b, id, a.listed_days(id))
  }

  work_a = outcome(() => a.weekly_work(caller, id, view, now))
  work_b = outcome(() => b.weekly_work(caller, id, view, now))
  proof if work_a is :replied(x) and work_b is :replied(y) {
    period.totals_decide(
      x.weeks,
      y.weeks,
      a.in_view(id, a.days_shown(caller.id, id, now), view),
      b.in_view(id, b.days_shown(caller.id, id, now), view),
    )
  }

  first = outcome(() => reports.weeks_reply(a, caller, id, view, now))
  second = outcome(() => reports.weeks_reply(b, caller, id, view, now))
  proof_only(identical(first, second))
}

// GET /manuscripts/:id/chapters
pub fn chapters_hide(
  a: State,
  b: State,
  caller: SignedIn<Text>,
  id: Str,
  dates: Dates,
  view: View,
  now: Moment,
) -> ProofOnly<Bool> fails nothing {
  proved require look_alike(a, b, caller.id, id, now)
  claim result

  (names_a, names_b) = (a.chapters.keys_in(:under(id)), b.chapters.keys_in(:under(id)))
  proof if a.agrees_on(b, id) {
    prove every key in names_a { b.chapters.row(key) is not none } by { prove key == (id, key.1) }
    prove every key in names_b { a.chapters.row(key) is not none } by { prove key == (id, key.1) }
    same_members_sorted(names_a, names_b, (x, y) => x < y)
    same_chapters(a.chapter_days, b.chapter_days, id)
    same_chapters(a.net_chapter_days, b.net_chapter_days, id)
    same_rows_same_open_work(a, b, id, dates)
  }

  work_a = outcome(() => a.chapter_work_in(a.writer(caller, id), dates, view))
  work_b = outcome(() => b.chapter_work_in(b.writer(caller, id), dates, view))
  proof if work_a is :replied(x) and work_b is :replied(y) {
    prove every at in 0..x.size { x[at] == y[at] } by {
      tally.figures_decide(x[at].tally, y[at].tally)
    }

    prove x == y
  }

  first = outcome(() => reports.chapters_reply(a, caller, id, dates, view))
  second = outcome(() => reports.chapters_reply(b, caller, id, dates, view))
  proof_only(identical(first, second))
}

proof fn same_chapters(a: ChapterDays, b: ChapterDays, id: Str) {
  require every key: (Text, ChapterId, Date) { key.0 != id or a.row(key) == b.row(key) }
  claim every chapter: ChapterId {
    every dates: Dates {
      every figure: Figure {
        figure_of(rows_of_chapter(a, id, chapter), dates, figure)
          == figure_of(rows_of_chapter(b, id, chapter), dates, figure)
      }
    }
  } by {
    same_rows_same_sum(
      rows_of_chapter(a, id, chapter),
      rows_of_chapter(b, id, chapter),
      row => if dates.has(row.key.2) { row.value.figure(figure) } else { 0 },
    )
  }
}

proof fn same_rows_same_open_work(a: State, b: State, id: Str, dates: Dates) {
  require a.agrees_on(b, id)
  claim if a.older_dates(id, dates) returns x and b.older_dates(id, dates) returns y { x == y }
  claim if a.open_chapter_work(id, dates) returns x and b.open_chapter_work(id, dates) returns y {
    identical(x, y)
  }

  same_rows_same_books(a, b, id)
  if a.open_days.row(id) is some(open) { same_rows_same_day(a, b, id, open) }
}

// GET /manuscripts/:id/editors, up to looking up their names
pub fn editors_hide(
  a: State,
  b: State,
  caller: SignedIn<Text>,
  id: Str,
  now: Moment,
) -> ProofOnly<Bool> fails nothing {
  proved require look_alike(a, b, caller.id, id, now)
  claim result

  proof if a.agrees_on(b, id) {
    same_members_sorted(
      a.editors.keys_in(:under(id)),
      b.editors.keys_in(:under(id)),
      (x, y) => x < y,
    )
  }

  first = outcome(() => a.editor_ids(a.writer(caller, id)))
  second = outcome(() => b.editor_ids(b.writer(caller, id)))
  proof_only(identical(first, second))
}

// GET /manuscripts
pub fn titles_hide(a: State, b: State, caller: SignedIn<Text>, now: Moment) -> ProofOnly<Bool>
    fails nothing {
  proved require every id: Text { look_alike(a, b, caller.id, id, now) }
  claim result

  (own_a, own_b) = (a.manuscripts_of(caller.id), b.manuscripts_of(caller.id))
  proof same_members_sorted(own_a, own_b, (x, y) => x.0 < y.0)
  proof_only(identical(a.own_titles(caller), b.own_titles(caller)))
}
