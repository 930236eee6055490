// Proves that a reply depends on nothing that its caller may not see. None of this runs.
part of state

import ./reports { Dates }

spec type Role = writer | editor | stranger

// This doesn't call the routes' checks, or a mistake there would change the rule too.
spec fn State.role(self, user_id: Str, id: Str) -> Role {
  manuscript = @manuscripts.row(id) else return :stranger
  if manuscript.writer_id == user_id { return :writer }
  if @editors.row((id, user_id)) is none { :stranger } else { :editor }
}

// Whether two states differ, for one manuscript, only in what's hidden from this user. For a
// stranger that's all of it, including whether it exists.
spec fn look_alike(a: State, b: State, user_id: Str, id: Str) -> Bool {
  a.role(user_id, id) == b.role(user_id, id) and match a.role(user_id, id) {
    :writer => a.agrees_on(b, id)
    :editor => a.manuscripts.row(id)?.title == b.manuscripts.row(id)?.title
      and period.have_same_weeks(a.listed_days(id), b.listed_days(id))
    :stranger => true
  }
}

type Outcome<T> = replied(T) | refused(error.Error)

fn outcome<T>(reply: fn() -> T fails error.Error) -> Outcome<T> {
  :replied(reply() catch refusal { return :refused(refusal) })
}

pub fn check_hides(a: State, b: State, caller: SignedIn<Text>, id: Str) -> ProofOnly<Bool>
    fails nothing {
  proved require look_alike(a, b, caller.id, id)
  claim result

  first = outcome(() => a.writer(caller, id))
  second = outcome(() => b.writer(caller, id))
  proof_only(identical(first, second))
}

pub fn days_hide(
  a: State,
  b: State,
  caller: SignedIn<Text>,
  id: Str,
  dates: Dates,
) -> ProofOnly<Bool> fails nothing {
  proved require look_alike(a, b, caller.id, id)
  claim result

  proof if a.agrees_on(b, id) { same_rows_same_books(a, b, id) }
  first = outcome(() => reports.days_reply(a, caller, id, dates))
  second = outcome(() => reports.days_reply(b, caller, id, dates))
  proof_only(identical(first, second))
}

pub fn weeks_hide(a: State, b: State, caller: SignedIn<Text>, id: Str) -> ProofOnly<Bool>
    fails nothing {
  proved require look_alike(a, b, caller.id, id)
  claim result

  proof if a.agrees_on(b, id) { same_rows_same_books(a, b, id) }
  work_a = outcome(() => a.weekly_work(caller, id))
  work_b = outcome(() => b.weekly_work(caller, id))
  proof if work_a is :replied(x) and work_b is :replied(y) {
    period.totals_decide(x.weeks, y.weeks, a.listed_days(id), b.listed_days(id))
  }

  first = outcome(() => reports.weeks_reply(a, caller, id))
  second = outcome(() => reports.weeks_reply(b, caller, id))
  proof_only(identical(first, second))
}
