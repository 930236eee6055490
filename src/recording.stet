// Recording a save.
part of state

import ./save { Save }
import ./tally { Change, is_writing, net_words, times_written, written_words }

// How far ahead of the server's the writer's clock may be. A save from further in the future would
// keep out every real one until then.
const clock_tolerance = 5m

// For each writer. A typical save adds two, so this is over ten years at 100 saves a day.
const max_history_rows = 1_000_000

// `length` is the manuscript's, in words, as it now stands.
pub data Receipt { is_repeat: Bool, length: Int, changes: List<Change> }

pub fn State.record(edit self, writer: Writer, save: Save, now: Moment) -> Receipt {
  // The words that are added to the days are the words that the chapters gain.
  claim if succeeds {
    @days.sum_change(old @days, day_words) == @chapters.sum_change(old @chapters, chapter_words)
  }

  // The receipt's gains less its losses take this manuscript's length to the one that it reports.
  claim if succeeds {
    result.length == length_of(@chapters, writer.manuscript_id)
      and result.length
        == length_of(old @chapters, writer.manuscript_id) + net_words(result.changes)
  }

  // Each chapter that it names is stored just as it was sent, and the others are left alone.
  claim if succeeds and not result.is_repeat { @has_saved(old self, writer.manuscript_id, save) }

  // The receipt's changes are added to the save's day, which ends at that length. Earlier days stay
  // as they were.
  spec was = days_in(old @days, writer.manuscript_id)
  spec day_start = (old self).day_start_of(writer.manuscript_id)
  spec date = period.day_of_save(was, save.day(day_start))
  claim if succeeds and not result.is_repeat {
    period.adds_save(days_in(@days, writer.manuscript_id), was, date, result.changes, result.length)
  }

  // They're added to their chapters too, whose past work follows any rename.
  spec is_sound = (old self).has_sound_ids(writer.manuscript_id)
  claim if succeeds and not result.is_repeat and is_sound {
    renames = (old self).find_renames(writer.manuscript_id, save)
    @books()
      .adds_to_chapters((old self).books(), writer.manuscript_id, renames, date, result.changes)
  }

  // Renaming a chapter never changes its rework, or gives it another's.
  claim if succeeds and not result.is_repeat and is_sound {
    every from: Text {
      every to: Text {
        if (old self).is_rename(writer.manuscript_id, save, from, to) {
          @books().has_losses_of((old self).books(), writer.manuscript_id, from, to)
        }
      }
    }
  }

  claim if succeeds and (old self).keeps_chapters_apart() { @keeps_chapters_apart() }

  // No other manuscript is touched, and every day of each still adds up.
  claim @differs_only_in(old self, writer.manuscript_id)
  claim if succeeds and (old self).is_balanced() { @is_balanced() }

  // Only a paragraph that the manuscript has never had counts as writing, up to its own size.
  claim if succeeds {
    every change in result.changes {
      if is_writing(change) {
        not (old self).has_had(writer.manuscript_id, change.placed.paragraph.digest)
      }
    }
  }

  claim if succeeds {
    written_words(result.changes) <= (old self).unseen_in(writer.manuscript_id, save)
  }

  // So no day, week or other stretch of dates gains more writing than that.
  claim if succeeds {
    every from: Date {
      every to: Date {
        period.written_in(days_in(@days, writer.manuscript_id), from, to)
          <= period.written_in(was, from, to) + (old self).unseen_in(writer.manuscript_id, save)
      }
    }
  }

  // A day's net work is measured from the manuscript that its first save found, however many
  // follow.
  spec is_first = not (old @days).has((writer.manuscript_id, date))
    and (old @open_days).row(writer.manuscript_id)?.date != date
  claim if succeeds and not result.is_repeat {
    @continues_day(old self, writer.manuscript_id, date)
      and (not is_first or @opens_day(old self, writer.manuscript_id, date))
  }

  // No other day's net work changes, even as it's stored for good.
  claim if succeeds {
    every other: Date {
      other == date or @has_net_work_of(old self, writer.manuscript_id, other)
    }
  }

  claim @keeps_net_rows_of(old self)

  // Until its week is over, nobody but the writer can tell that it was made, in either view.
  claim if succeeds {
    every user_id: Text {
      every asked_at: Moment {
        (old self).role(user_id, writer.manuscript_id) is :writer
          or period.week_is_over(save.day(day_start), day_start, asked_at)
          or look_alike_in_net(old self, self, user_id, writer.manuscript_id, asked_at)
      }
    }
  }

  // Of several copies in one save, only one counts as writing.
  claim if succeeds {
    every digest: Digest { times_written(result.changes, digest) <= 1 }
  }

  // What it saves is remembered from then on.
  claim if succeeds and not result.is_repeat {
    every _, paragraphs in save.chapters {
      every paragraph in paragraphs { @has_had(writer.manuscript_id, paragraph.digest) }
    }
  }

  claim if succeeds { @remembers_all(old self, writer.manuscript_id) }

  claim every cut: (Text, Digest) {
    if (old @gone).has(cut) { @gone.has(cut) }
  }

  // A save is a repeat if it has been recorded before, and then it's accepted and changes nothing.
  spec was_recorded = (old @saves).has((writer.manuscript_id, save.digest()))
  claim if was_recorded {
    succeeds and identical(self, old self) and result.changes.is_empty()
  }

  claim if succeeds { result.is_repeat == was_recorded }
  claim if succeeds { @saves.has((writer.manuscript_id, save.digest())) }
  claim every earlier: (Text, Digest) {
    if (old @saves).has(earlier) { @saves.has(earlier) }
  }

  id = writer.manuscript_id
  proof unseen_is_not_negative(self, id, save)
  key = (copy id, save.digest())
  if @saves.has(key) {
    return Receipt { is_repeat: true, length: @length(id), changes: [] }
  }

  renames = @find_renames(id, save)
  @check_quota(writer.id)
  @advance_time(id, save.at, now)
  day = @day_for(id, save.day(@day_start(writer)))
  @begin_day(id, day)
  spec begun = self
  @keep_openings(id, save)
  replaced = @find_replaced(id, save, renames)
  @saves.insert(key, save.at)
  prove @saves.count_in(:under(id)) == (old @saves).count_in(:under(id)) + 1
  proof same_text_same_unseen(old self, self, id, save)
  changes = @apply(id, save)
  prove if @open_days.has(id) { @has_openings_of(begun, id) }
  length = @length(id)
  @add_to_day(id, day, changes, length)
  @keep_replaced(id, replaced)
  @credit_chapters(id, renames, day, changes)
  @forget_unused_names(id)
  prove if @open_days.has(id) { @has_openings_of(begun, id) }
  prove if (old @open_days).row(id)?.date == day { @keeps_opening_history(old self, id) }
  prove if (old @open_days).row(id)?.date == day { @has_openings_of(old self, id) }
  prove @continues_day(old self, id, day)
  prove @remembers_all(old self, id)
  prove if is_first { begun.opens_day(old self, id, day) }
  prove if is_first { @opens_day(old self, id, day) }
  proof period.save_goes_to_its_week(days_in(@days, id), was, day, changes, length)
  proof period.save_waits_for_its_week(
    days_in(@days, id),
    was,
    save.day(day_start),
    changes,
    length,
    day_start,
  )
  proof net_weeks_wait(old self, self, id, day)
  proof others_still_balance(old self, self, id)
  proof renames_keep_losses(@books(), (old self).books(), id, renames, day, changes)
  proof others_stay_apart(old self, self, id)
  Receipt { is_repeat: false, length, changes }
}

// A writer who flies west, or makes their day start later, can save on an earlier date than before.
// Reopening that day would leave its length at odds with the next one's.
fn State.day_for(self, id: Str, date: Date) -> Date {
  claim result == period.day_of_save(days_in(@days, id), date)

  [(_, latest)] = @days.all().under(id).reversed().limit(1).keys() else return date
  if date < latest { latest } else { date }
}

fn State.add_to_day(edit self, id: Str, day: Date, changes: [Change], length: Int) {
  proved require period.day_of_save(days_in(@days, id), day) == day
  claim @days.sum_change(old @days, day_words) == net_words(changes)
  claim @days.differs_only_at(old @days, (id, day))
  claim period.adds_save(days_in(@days, id), days_in(old @days, id), day, changes, length)

  so_far = @days.get((id, day)) else Period {}
  total = so_far.followed_by(Period { saves: 1, length, tally: Tally.of(changes) })
  @days.put((id, day), total)
  proof last_day_is_put(old @days, @days, id, day, total)
}

fn State.check_quota(self, writer_id: Str, limit: Int = max_history_rows) {
  rows = @manuscript_ids(writer_id).sum(id => {
    @saves.count_under(id)
      + @gone.count_under(id)
      + @chapter_days.count_under(id)
      + @chapter_ids.count_under(id)
  })

  if rows >= limit {
    fail error.conflict("Your history is full. Delete a manuscript to go on.", code: "over_quota")
  }
}

// An older save would put back text that the writer has since changed, and count that as work.
fn State.advance_time(edit self, id: Str, saved_at: Moment, now: Moment) {
  claim @manuscripts.differs_only_at(old @manuscripts, id)
  claim @manuscripts.row(id)?.writer_id == (old @manuscripts).row(id)?.writer_id
  claim @manuscripts.row(id)?.title == (old @manuscripts).row(id)?.title
  claim @day_start_of(id) == (old self).day_start_of(id)

  error.check(saved_at <= now + clock_tolerance, "That time is in the future.", code: "future")
  var manuscript = @manuscripts.get(id) else panic("a Writer's manuscript exists")
  if manuscript.last_saved_at is some(latest) and saved_at < latest {
    fail error.conflict("A later save has been recorded.", code: "out_of_order")
  }

  manuscript.last_saved_at = saved_at
  @manuscripts.put(id, manuscript)
}
