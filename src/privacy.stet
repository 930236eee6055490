// Proves that a reply depends on nothing that its caller may not see. Each public function gets
// the same reply, or the same refusal, from any two states that look alike to the caller. None of
// this runs, so add a function here for each new read.
part of state

import ./reports

spec type Role = writer | editor | stranger

// This doesn't call the routes' checks, or a mistake there would change the rule too.
spec fn State.role(self, user_id: Str, id: Str) -> Role {
  manuscript = @manuscripts.row(id) else return :stranger
  if manuscript.writer_id == user_id { return :writer }
  if @editors.row((id, user_id)) is none { :stranger } else { :editor }
}

// Whether two states differ, for one manuscript, only in what's hidden from this user at that
// time. For a stranger that's all of it, including whether it exists.
spec fn look_alike(a: State, b: State, user_id: Str, id: Str, now: Moment) -> Bool {
  a.role(user_id, id) == b.role(user_id, id) and match a.role(user_id, id) {
    :writer => a.agrees_on(b, id)
    :editor => a.manuscripts.row(id)?.title == b.manuscripts.row(id)?.title
      and period.have_same_weeks(
        period.finished_days(a.listed_days(id), now),
        period.finished_days(b.listed_days(id), now),
      )
    :stranger => true
  }
}

type Outcome<T> = replied(T) | refused(error.Error)

fn outcome<T>(reply: fn() -> T fails error.Error) -> Outcome<T> {
  :replied(reply() catch refusal { return :refused(refusal) })
}

pub fn check_hides(
  a: State,
  b: State,
  caller: SignedIn<Text>,
  id: Str,
  now: Moment,
) -> ProofOnly<Bool> fails nothing {
  proved require look_alike(a, b, caller.id, id, now)
  claim result

  first = outcome(() => a.writer(caller, id))
  second = outcome(() => b.writer(caller, id))
  proof_only(identical(first, second))
}

// Every write to a manuscript begins with this check, and does nothing if it's refused.
pub fn write_check_hides(a: State, b: State, tx: Tx, id: Str) -> ProofOnly<Bool> fails nothing {
  proved require look_alike(a, b, tx.user_id, id, tx.now)
  claim result

  proof_only(identical(outcome(() => a.writer_in(tx, id)), outcome(() => b.writer_in(tx, id))))
}

// GET /manuscripts/:id/days
pub fn days_hide(
  a: State,
  b: State,
  caller: SignedIn<Text>,
  id: Str,
  dates: Dates,
  view: View,
  now: Moment,
) -> ProofOnly<Bool> fails nothing {
  proved require look_alike(a, b, caller.id, id, now)
  claim result

  proof if a.agrees_on(b, id) { same_rows_same_books(a, b, id) }
  first = outcome(() => reports.days_reply(a, caller, id, dates, view))
  second = outcome(() => reports.days_reply(b, caller, id, dates, view))
  proof_only(identical(first, second))
}

// GET /manuscripts/:id/weeks
pub fn weeks_hide(
  a: State,
  b: State,
  caller: SignedIn<Text>,
  id: Str,
  view: View,
  now: Moment,
) -> ProofOnly<Bool> fails nothing {
  proved require look_alike(a, b, caller.id, id, now)
  claim result

  proof if a.agrees_on(b, id) { same_rows_same_books(a, b, id) }
  work_a = outcome(() => a.weekly_work(caller, id, view, now))
  work_b = outcome(() => b.weekly_work(caller, id, view, now))
  proof if work_a is :replied(x) and work_b is :replied(y) {
    period.totals_decide(
      x.weeks,
      y.weeks,
      a.days_shown(caller.id, id, now),
      b.days_shown(caller.id, id, now),
    )
  }

  first = outcome(() => reports.weeks_reply(a, caller, id, view, now))
  second = outcome(() => reports.weeks_reply(b, caller, id, view, now))
  proof_only(identical(first, second))
}

// GET /manuscripts/:id/chapters
pub fn chapters_hide(
  a: State,
  b: State,
  caller: SignedIn<Text>,
  id: Str,
  dates: Dates,
  view: View,
  now: Moment,
) -> ProofOnly<Bool> fails nothing {
  proved require look_alike(a, b, caller.id, id, now)
  claim result

  (names_a, names_b) = (a.chapters.keys_in(:under(id)), b.chapters.keys_in(:under(id)))
  proof if a.agrees_on(b, id) {
    prove every key in names_a { b.chapters.row(key) is not none } by { prove key == (id, key.1) }
    prove every key in names_b { a.chapters.row(key) is not none } by { prove key == (id, key.1) }
    same_members_sorted(names_a, names_b, (x, y) => x < y)
    same_chapters(a, b, id, dates)
  }

  work_a = outcome(() => a.chapter_work(a.writer(caller, id), dates))
  work_b = outcome(() => b.chapter_work(b.writer(caller, id), dates))
  proof if work_a is :replied(x) and work_b is :replied(y) {
    prove every at in 0..x.size { x[at] == y[at] } by {
      tally.figures_decide(x[at].tally, y[at].tally)
    }

    prove x == y
  }

  first = outcome(() => reports.chapters_reply(a, caller, id, dates, view))
  second = outcome(() => reports.chapters_reply(b, caller, id, dates, view))
  proof_only(identical(first, second))
}

proof fn same_chapters(a: State, b: State, id: Str, dates: Dates) {
  require a.agrees_on(b, id)
  claim every name: Text {
    every figure: Figure {
      figure_of(a.rows_named(id, name), dates, figure)
        == figure_of(b.rows_named(id, name), dates, figure)
    }
  } by {
    same_rows_same_sum(
      a.rows_named(id, name),
      b.rows_named(id, name),
      row => if dates.has(row.key.2) { row.value.figure(figure) } else { 0 },
    )
  }
}

// GET /manuscripts/:id/editors, up to looking up their names
pub fn editors_hide(
  a: State,
  b: State,
  caller: SignedIn<Text>,
  id: Str,
  now: Moment,
) -> ProofOnly<Bool> fails nothing {
  proved require look_alike(a, b, caller.id, id, now)
  claim result

  proof if a.agrees_on(b, id) {
    same_members_sorted(
      a.editors.keys_in(:under(id)),
      b.editors.keys_in(:under(id)),
      (x, y) => x < y,
    )
  }

  first = outcome(() => a.editor_ids(a.writer(caller, id)))
  second = outcome(() => b.editor_ids(b.writer(caller, id)))
  proof_only(identical(first, second))
}

// GET /manuscripts
pub fn titles_hide(a: State, b: State, caller: SignedIn<Text>, now: Moment) -> ProofOnly<Bool>
    fails nothing {
  proved require every id: Text { look_alike(a, b, caller.id, id, now) }
  claim result

  (own_a, own_b) = (a.manuscripts_of(caller.id), b.manuscripts_of(caller.id))
  proof same_members_sorted(own_a, own_b, (x, y) => x.0 < y.0)
  proof_only(identical(a.own_titles(caller), b.own_titles(caller)))
}
