// Who may see and change what.
part of state

import error
import server/http { SignedIn }
import ./dates { Dates }

// The ids and titles of the caller's own manuscripts, oldest first.
pub fn State.own_titles(self, caller: SignedIn<Text>) -> List<(Text, Text)> {
  oldest_first(@manuscripts_of(caller.id))
}

fn State.manuscripts_of(self, writer_id: Str) -> List<(Text, Manuscript)> {
  claim result.strictly_sorted((a, b) => a.0 < b.0)
  claim every (id, row) in result { @manuscripts.row(id) == row and row.writer_id == writer_id }
  claim every id: Text {
    @manuscripts.row(id)?.writer_id != writer_id or any (listed, _) in result { listed == id }
  }

  @manuscripts.all_with_key(it => it.writer, writer_id).to_list()
}

fn oldest_first(rows: [(Text, Manuscript)]) -> List<(Text, Text)> {
  rows.sorted_by(((_, row)) => row.sort_key[..]).map(((id, row)) => (id, row.title))
}

// The right to change one manuscript and to see all of it. Only this module can make one.
pub check Writer { id: Text, manuscript_id: Text, pub readonly title: Text }

// Someone else's manuscript gets 404, as if it didn't exist.
fn State.admit_writer(self, user_id: Str, id: Str) -> Writer {
  claim succeeds == (@manuscripts.get(id)?.writer_id == user_id)
  claim if succeeds { result.manuscript_id == id }

  manuscript = error.found(@manuscripts.get(id))
  if manuscript.writer_id != user_id { fail error.not_found() }
  Writer { id: user_id, manuscript_id: id, title: manuscript.title }
}

pub fn State.writer(self, caller: SignedIn<Text>, id: Str) -> Writer {
  @admit_writer(caller.id, id)
}

pub fn State.writer_in(self, tx: Tx, id: Str) -> Writer { @admit_writer(tx.user_id, id) }

// A deleted manuscript's rows are erased by a job, which acts for nobody.
fn State.may_change(self, tx: Tx, id: Str) -> Bool {
  @manuscripts.get(id)?.writer_id == tx.user_id or @erasures.has(id)
}

// ## When a day starts

spec fn State.day_start_of(self, id: Str) -> DayStart { @manuscripts.row(id)?.day_start else 0 }

pub fn State.day_start(self, writer: Writer) -> DayStart {
  @manuscripts.get(writer.manuscript_id)?.day_start else panic("a Writer's manuscript exists")
}

pub fn State.set_day_start(edit self, writer: Writer, day_start: DayStart) {
  claim @day_start_of(writer.manuscript_id) == day_start
  claim @differs_only_in(old self, writer.manuscript_id)

  // Nothing that has been recorded moves, in either view.
  claim identical(self, State { ..old self, manuscripts: @manuscripts })
  claim every date: Date { @has_net_work_of(old self, writer.manuscript_id, date) }

  manuscript = @manuscripts.get(writer.manuscript_id) else panic("a Writer's manuscript exists")
  @manuscripts.put(writer.manuscript_id, Manuscript { ..manuscript, day_start })
}

// ## What a writer sees

// Whether a report adds up the work of each save, or the net work of each day.
pub type View = saves | net

// The days that had a save, oldest first.
pub fn State.daily_work(self, writer: Writer) -> List<(Date, Period)> {
  claim result == @listed_days(writer.manuscript_id)

  @days_of(writer.manuscript_id)
}

// This is none for a day that was begun before the net view.
pub fn State.net_work_on(self, writer: Writer, date: Date) -> Tally? {
  @net_work(writer.manuscript_id, date)
}

pub fn State.chapter_work_in(self, writer: Writer, dates: Dates, view: View) -> List<ChapterWork> {
  match view {
    :saves => @chapter_work(writer.manuscript_id, dates)
    :net => @net_chapter_work(writer.manuscript_id, dates)
  }
}

// ## Editors

pub fn State.add_editor(edit self, writer: Writer, editor_id: Str, now: Moment) {
  id = writer.manuscript_id
  if @editors.has((id, editor_id)) { return }
  if @editors.count_under(id) >= max_editors {
    fail error.conflict("This manuscript has too many editors.", code: "over_quota")
  }

  @editors.insert((id, editor_id), now)
}

pub fn State.remove_editor(edit self, writer: Writer, editor_id: Str) {
  @editors.remove((writer.manuscript_id, editor_id))
}

pub fn State.editor_ids(self, writer: Writer) -> List<Text> {
  @editors.keys_in(:under(writer.manuscript_id)).map(((_, editor_id)) => editor_id)
}

pub data Shared { id: Text, title: Text, writer_id: Text }

// The manuscripts that the caller is an editor of. Other people add to these, so they have no
// limit.
pub fn State.shared_with(self, caller: SignedIn<Text>, cursor: Str) -> store.Page<Shared> {
  // Which of them are on which page is only tested.
  claim every shared in result.items {
    @editors.has((shared.id, caller.id))
      and @manuscripts.get(shared.id) is some(manuscript)
      and manuscript.title == shared.title
      and manuscript.writer_id == shared.writer_id
  }

  page =
    @editors.all_with_key(it => it.editor, caller.id).page(cursor, 100, (key, _) => some(copy key))
  items = page.items.map(((id, _)) => {
    manuscript = @manuscripts.get(id) else panic("editors are removed with their manuscript")
    Shared { id, title: manuscript.title, writer_id: manuscript.writer_id }
  })

  store.Page { items, next: page.next }
}

// ## What an editor sees

pub data WeeklyWork { title: Text, weeks: List<(Date, Period)> }

spec fn State.finished_days(self, id: Str, now: Moment) -> [(Date, Period)] {
  period.finished_days(@listed_days(id), @day_start_of(id), now)
}

// The days that make up the weeks which a writer or an editor is shown.
spec fn State.days_shown(self, user_id: Str, id: Str, now: Moment) -> [(Date, Period)] {
  if @manuscripts.row(id)?.writer_id == user_id {
    @listed_days(id)
  } else {
    @finished_days(id, now)
  }
}

// This is all that an editor can get. It takes no range of dates, and gives them no week that's
// still going on, since either could single out a day.
pub fn State.weekly_work(
  self,
  caller: SignedIn<Text>,
  id: Str,
  view: View,
  now: Moment,
) -> WeeklyWork {
  claim succeeds
    == (@manuscripts.has(id)
      and (@manuscripts.get(id)?.writer_id == caller.id or @editors.has((id, caller.id))))
  claim if succeeds {
    period.are_weeks_of(result.weeks, @in_view(id, @days_shown(caller.id, id, now), view))
  }

  claim if succeeds and view is :net { @finds_net_work(id, @days_shown(caller.id, id, now)) }

  claim if succeeds and @is_balanced() { period.each_adds_up(result.weeks) }

  manuscript = error.found(@manuscripts.get(id))
  is_writer = manuscript.writer_id == caller.id
  if not is_writer and not @editors.has((id, caller.id)) { fail error.not_found() }

  days = if is_writer {
    @days_of(id)
  } else {
    period.keep_finished(@days_of(id), manuscript.day_start, now)
  }

  weeks = match view {
    :saves => period.by_week(days)
    :net => period.by_week(@with_net_work(id, days))
  }

  WeeklyWork { title: manuscript.title, weeks }
}
