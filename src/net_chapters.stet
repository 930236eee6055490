// Sharing out a day's net work among its chapters.
part of state

import ./tally { Change }

fn DaySoFar.work_by_chapter(self, changes: [Change]) -> Map<ChapterId, Tally> {
  (first_ids, last_ids) = (ids_by_name(@first_chapters()), ids_by_name(@chapters))
  var work = Map<ChapterId, Tally>()
  for change in changes {
    name = change.placed.place.chapter
    owner = if change.is_removal() { first_ids[name] } else { last_ids[name] }
    edit tally = work.get_or_insert(owner, Tally {})
    tally = tally.plus(Tally.of([change]))
  }

  work
}

fn ids_by_name(chapters: [NamedChapter]) -> Map<Text, ChapterId> {
  Map.of(chapters, chapter => (chapter.name, chapter.id))
}

// The open day's work on each chapter, if it's one of those dates.
fn State.open_chapter_work(self, id: Str, dates: Dates) -> Map<ChapterId, Tally> {
  open = @open_days.get(id) else return Map()
  if not dates.has(open.date) { return Map() }
  day = @day_so_far(id, open)
  day.work_by_chapter(day.changes())
}

// Those of the dates that come before the first day with net work.
fn State.older_dates(self, id: Str, dates: Dates) -> Dates {
  (first, _) = @days_of(id).first_where(((date, _)) => {
    @net_days.has((id, date)) or @open_days.get(id)?.date == date
  }) else return dates

  dates.before(first)
}
