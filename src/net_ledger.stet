// The terms that claims use for a manuscript's net work, and lemmas about them. The others are in
// ledger.stet. None of this runs.
part of state

// ## Each day's net work

// Whether these days' net work is found without a panic.
pub spec fn State.finds_net_work(self, id: Str, days: [(Date, Period)]) -> Bool {
  every (date, _) in days { @net_work(id, date) returns _ }
}

spec fn State.has_net_work_of(self, other: State, id: Str, date: Date) -> Bool {
  opaque

  if @net_work(id, date) returns own and other.net_work(id, date) returns its { own == its }
}

spec fn State.keeps_net_rows_of(self, earlier: State) -> Bool {
  (every key: (Text, Date) {
    earlier.net_days.row(key) is none or @net_days.row(key) == earlier.net_days.row(key)
  })
    and every key: (Text, ChapterId, Date) {
      was = earlier.net_chapter_days.row(key)
      was is none or @net_chapter_days.row(key) == was
    }
}

// Whether the net work of every day but this one is stored, as `earlier` gave it.
spec fn State.stores_other_days(self, earlier: State, id: Str, date: Date) -> Bool {
  every other: Date {
    if other != date and earlier.net_work(id, other) returns work {
      @net_days.row((id, other)) == work
    }
  }
}

pub spec fn State.net_label(self, id: Str, date: Date, view: View) -> Bool? {
  if view is :saves { return none }
  @net_days.has((id, date)) or @open_days.row(id)?.date == date
}

pub spec fn State.in_view(self, id: Str, days: [(Date, Period)], view: View) -> [(Date, Period)] {
  match view {
    :saves => days
    :net =>
      days.map(((date, day)) => (date, Period { ..day, tally: @net_work(id, date) else day.tally }))
  }
}

proof fn same_rows_same_day(a: State, b: State, id: Str, open: OpenDay) {
  require a.agrees_on(b, id)
  claim identical(a.day_so_far(id, open), b.day_so_far(id, open))

  same_rows_same_list(a.chapters, b.chapters, id)
  same_rows_same_list(a.openings, b.openings, id)
  same_rows_same_list(a.cuts, b.cuts, id)
  same_rows_same_list(a.drops, b.drops, id)
}

proof fn same_rows_same_net_work(a: State, b: State, id: Str) {
  require a.agrees_on(b, id)
  claim every date: Date { a.has_net_work_of(b, id, date) }

  if a.open_days.row(id) is some(open) { same_rows_same_day(a, b, id, open) }
}

// ## What the open day began with

spec fn State.opening_text(self, id: Str, name: Str) -> [Paragraph] {
  if @openings.row((id, name)) is some(opening) {
    opening.paragraphs
  } else {
    @paragraphs_of(id, name)
  }
}

// Whether a chapter will have the same opening text once it holds `saved`, if the save names it.
spec fn State.keeps_opening(
  self,
  earlier: State,
  id: Str,
  name: Str,
  saved: List<Paragraph>?,
) -> Bool {
  opaque

  text = saved else return @openings.row((id, name)) == earlier.openings.row((id, name))
  (@openings.row((id, name))?.paragraphs else text) == earlier.opening_text(id, name)
}

// Whether a save up to this number took the paragraph out.
spec fn State.was_gone(self, id: Str, digest: Digest, number: Int) -> Bool {
  @gone.row((id, digest)) is some(row) and row.since <= number
}

// Whether both have the same history from the saves up to this number.
spec fn State.has_history_of(self, other: State, id: Str, number: Int) -> Bool {
  opaque

  (every digest: Digest {
    @was_gone(id, digest, number) == other.was_gone(id, digest, number)
  })
    and every earlier: Int {
      if earlier <= number {
        @cuts.row((id, earlier)) == other.cuts.row((id, earlier))
          and @drops.row((id, earlier)) == other.drops.row((id, earlier))
      }
    }
}

// Whether a save that's being recorded leaves the open day the history that it began with.
spec fn State.keeps_opening_history(self, earlier: State, id: Str) -> Bool {
  if @open_days.row(id) is some(open) and open.earlier_saves < @saves.count_in(:under(id)) {
    @has_history_of(earlier, id, open.earlier_saves)
  }
}

spec fn State.has_openings_of(self, earlier: State, id: Str) -> Bool {
  opaque

  every name: Text { @opening_text(id, name) == earlier.opening_text(id, name) }
}

spec fn State.has_open_day_of(self, earlier: State, id: Str) -> Bool {
  (now, was) = (@open_days.row(id), earlier.open_days.row(id))
  now?.date == was?.date and now?.earlier_saves == was?.earlier_saves
}

// Whether this day is open, and began with the chapters that `earlier` has.
spec fn State.opens_day(self, earlier: State, id: Str, date: Date) -> Bool {
  opaque

  @open_days.row(id) is some(open)
    and open.date == date
    and open.earlier_saves == earlier.saves.count_in(:under(id))
    and every name: Text { @opening_text(id, name) == earlier.paragraphs_of(id, name) }
}

// Whether a day that was open still is, and began with the same chapters and history.
spec fn State.continues_day(self, earlier: State, id: Str, date: Date) -> Bool {
  opaque

  if earlier.open_days.row(id) is some(open)
      and open.date == date
      and open.earlier_saves <= earlier.saves.count_in(:under(id)) {
    @has_open_day_of(earlier, id)
      and @has_history_of(earlier, id, open.earlier_saves)
      and @has_openings_of(earlier, id)
  }
}

// What a chapter had when the day with this date began, which is what it has unless that day is
// open.
spec fn State.morning_text(self, id: Str, date: Date, name: Str) -> [Paragraph] {
  if @open_days.row(id)?.date == date { @opening_text(id, name) } else { @paragraphs_of(id, name) }
}

// Whether an open day began with the morning's text, as `earlier` has it.
spec fn State.keeps_morning(self, earlier: State, id: Str, date: Date) -> Bool {
  opaque

  if @open_days.has(id) {
    every name: Text {
      @opening_text(id, name) == earlier.morning_text(id, date, name)
    }
  }
}

// The same, once the save's chapters have taken their places.
spec fn State.will_keep_morning(self, earlier: State, id: Str, date: Date, save: Save) -> Bool {
  opaque

  if @open_days.has(id) {
    every name: Text {
      text = save.chapters.get(name) else @paragraphs_of(id, name)
      (@openings.row((id, name))?.paragraphs else text) == earlier.morning_text(id, date, name)
    }
  }
}

// Whether this day is the open one, with the count of saves that it began with. Only a day from
// before the net view can't be.
spec fn State.is_open_on(self, earlier: State, id: Str, date: Date) -> Bool {
  if earlier.open_days.row(id)?.date == date { return @has_open_day_of(earlier, id) }
  open = @open_days.row(id) else return earlier.days.has((id, date))
  open.date == date and open.earlier_saves == earlier.saves.count_in(:under(id))
}

proof fn day_keeps_its_start(was: State, now: State, id: Str, date: Date) {
  require now.is_open_on(was, id, date), now.keeps_morning(was, id, date)
  require now.saves.count_in(:under(id)) > was.saves.count_in(:under(id))
  require if was.open_days.row(id)?.date == date { now.keeps_opening_history(was, id) }
  claim now.measures_from_first_save(was, id, date)
}

// A paragraph that the day began with, or that an earlier day took out, isn't net writing.
pub proof fn earlier_text_is_not_net_writing(state: State, id: Str, open: OpenDay, name: Text) {
  claim if state.day_so_far(id, open) returns day and day.changes() returns changes {
    every change in changes {
      digest = change.placed.paragraph.digest
      if is_writing(change) {
        not state.was_gone(id, digest, open.earlier_saves)
          and every paragraph in state.opening_text(id, name) { paragraph.digest != digest }
      }
    }
  }
}
