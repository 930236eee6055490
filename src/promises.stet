// What recording a save promises, in the terms that `State.record` claims. In each, `self` is the
// state after the save, and `earlier` is the one before it. None of this runs.
part of state

import ./tally { is_writing, times_written, written_words }

// No save, cut paragraph or past day's net work is forgotten, in any manuscript.
spec fn State.keeps_records_of(self, earlier: State) -> Bool {
  @keeps_net_rows_of(earlier) and every key: (Text, Digest) {
    (not earlier.saves.has(key) or @saves.has(key))
      and (not earlier.gone.has(key) or @gone.has(key))
  }
}

// Every day of each manuscript still adds up, and no two chapters' work is stored together.
spec fn State.stays_sound(self, earlier: State) -> Bool {
  (not earlier.is_balanced() or @is_balanced())
    and (not earlier.keeps_chapters_apart() or @keeps_chapters_apart())
}

// The words that are added to the days are the words that the chapters gain. The receipt's gains
// less its losses take this manuscript's length to the one that it reports.
spec fn State.words_add_up(self, earlier: State, id: Str, receipt: Receipt) -> Bool {
  @days.sum_change(earlier.days, day_words) == @chapters.sum_change(earlier.chapters, chapter_words)
    and receipt.length == length_of(@chapters, id)
    and receipt.length == length_of(earlier.chapters, id) + net_words(receipt.changes)
}

// Only a paragraph that the manuscript has never had counts as writing, up to its own size, and
// once however many copies the save has. No day, week or other stretch of dates gains more than
// that.
spec fn State.only_unseen_is_writing(
  self,
  earlier: State,
  id: Str,
  save: Save,
  changes: [Change],
) -> Bool {
  unseen = earlier.unseen_in(id, save)
  (every change in changes {
    if is_writing(change) { not earlier.has_had(id, change.placed.paragraph.digest) }
  })
    and written_words(changes) <= unseen
    and (every digest: Digest { times_written(changes, digest) <= 1 })
    and every from: Date {
      every to: Date {
        period.written_in(days_in(@days, id), from, to)
          <= period.written_in(days_in(earlier.days, id), from, to) + unseen
      }
    }
}

// No other day's net work changes, even as it's stored for good.
spec fn State.keeps_other_net_work(self, earlier: State, id: Str, date: Date) -> Bool {
  every other: Date { other == date or @has_net_work_of(earlier, id, other) }
}

// Until the week of its date is over, nobody but the writer can tell that the save was made, in
// either view.
spec fn State.hides_until_week_ends(self, earlier: State, id: Str, date: Date) -> Bool {
  every user_id: Text {
    every asked_at: Moment {
      earlier.role(user_id, id) is :writer
        or period.week_is_over(date, earlier.day_start_of(id), asked_at)
        or look_alike_in_net(earlier, self, user_id, id, asked_at)
    }
  }
}

// ## If it isn't a repeat

// Each chapter that it names is stored just as it was sent, and the others are left alone. What it
// saves is remembered from then on.
spec fn State.stores_text(self, earlier: State, id: Str, save: Save) -> Bool {
  @has_saved(earlier, id, save) and every _, paragraphs in save.chapters {
    every paragraph in paragraphs { @has_had(id, paragraph.digest) }
  }
}

// The receipt's changes are added to the save's day, which ends at the receipt's length. Earlier
// days stay as they were.
spec fn State.adds_to_day(self, earlier: State, id: Str, date: Date, receipt: Receipt) -> Bool {
  (now, was) = (days_in(@days, id), days_in(earlier.days, id))
  period.adds_save(now, was, date, receipt.changes, receipt.length)
}

// They're added to their chapters too, whose past work follows any rename.
spec fn State.credits_chapters(
  self,
  earlier: State,
  id: Str,
  renames: Renames,
  date: Date,
  changes: [Change],
) -> Bool {
  if earlier.has_sound_ids(id) {
    @books().adds_to_chapters(earlier.books(), id, renames, date, changes)
  }
}

// Renaming a chapter never changes its rework, or gives it another's.
spec fn State.renames_keep_rework(self, earlier: State, id: Str, save: Save) -> Bool {
  if earlier.has_sound_ids(id) {
    every from: Text {
      every to: Text {
        if earlier.is_rename(id, save, from, to) {
          @books().has_losses_of(earlier.books(), id, from, to)
        }
      }
    }
  }
}

// A day's net work is measured from the manuscript that its first save found, however many follow.
spec fn State.measures_from_first_save(self, earlier: State, id: Str, date: Date) -> Bool {
  is_first = not earlier.days.has((id, date)) and earlier.open_days.row(id)?.date != date
  @continues_day(earlier, id, date) and (not is_first or @opens_day(earlier, id, date))
}
