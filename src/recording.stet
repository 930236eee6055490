// Recording a save.
part of state

import ./save { Save }
import ./tally { Change, net_words }

// How far ahead of the server's the writer's clock may be. A save from further in the future would
// keep out every real one until then.
const clock_tolerance = 5m

// For each writer. A typical save adds two, so this is over ten years at 100 saves a day.
const max_history_rows = 1_000_000

// `length` is the manuscript's, in words, as it now stands.
pub data Receipt { is_repeat: Bool, length: Int, changes: List<Change> }

// promises.stet says what each of these claims means.
pub fn State.record(edit self, writer: Writer, save: Save, now: Moment) -> Receipt {
  spec book = writer.manuscript_id
  spec was = days_in(old @days, book)
  spec day_start = (old self).day_start_of(book)
  spec own_date = save.day(day_start)
  spec date = period.day_of_save(was, own_date)

  // A save is a repeat if it has been recorded before, and then it's accepted and changes nothing.
  spec was_recorded = (old @saves).has((book, save.digest()))
  claim if was_recorded {
    succeeds and identical(self, old self) and result.changes.is_empty()
  }

  claim if succeeds {
    result.is_repeat == was_recorded and @saves.has((book, save.digest()))
  }

  claim @differs_only_in(old self, book) and @keeps_records_of(old self)
  claim if succeeds { @stays_sound(old self) and @remembers_all(old self, book) }
  claim if succeeds { @words_add_up(old self, book, result) }
  claim if succeeds {
    @only_unseen_is_writing(old self, book, save, result.changes)
  }

  claim if succeeds { @keeps_other_net_work(old self, book, date) }
  claim if succeeds { @hides_until_week_ends(old self, book, own_date) }

  claim if succeeds and not result.is_repeat { @stores_text(old self, book, save) }
  claim if succeeds and not result.is_repeat { @adds_to_day(old self, book, date, result) }
  claim if succeeds and not result.is_repeat { @measures_from_first_save(old self, book, date) }
  claim if succeeds and not result.is_repeat { @renames_keep_rework(old self, book, save) }
  claim if succeeds and not result.is_repeat {
    @credits_chapters(old self, book, (old self).find_renames(book, save), date, result.changes)
  }

  id = writer.manuscript_id
  proof unseen_is_not_negative(self, id, save)
  key = (copy id, save.digest())
  if @saves.has(key) {
    return Receipt { is_repeat: true, length: @length(id), changes: [] }
  }

  // These need the manuscript as the save found it.
  renames = @find_renames(id, save)
  day = @admit_save(writer, save, now)
  @prepare_net_work(id, day, save, renames)

  // From here on, the count of saves is this one's number, which goes on what it cuts or renames.
  @saves.insert(key, save.at)
  prove @saves.count_in(:under(id)) == (old @saves).count_in(:under(id)) + 1
  proof same_text_same_unseen(old self, self, id, save)
  changes = @apply(id, save)
  prove @keeps_morning(old self, id, day)

  // These need the manuscript as the save leaves it, and the last needs its chapters' new ids.
  length = @length(id)
  @add_to_day(id, day, changes, length)
  @credit_chapters(id, renames, day, changes)
  @forget_unused_names(id)

  proof day_keeps_its_start(old self, self, id, day)
  proof period.save_goes_to_its_week(days_in(@days, id), was, day, changes, length)
  proof period.save_waits_for_its_week(
    days_in(@days, id),
    was,
    own_date,
    changes,
    length,
    day_start,
  )
  proof net_weeks_wait(old self, self, id, day)
  proof others_still_balance(old self, self, id)
  proof renames_keep_losses(@books(), (old self).books(), id, renames, day, changes)
  proof others_stay_apart(old self, self, id)
  Receipt { is_repeat: false, length, changes }
}

// Refuses a save that's over quota or out of order, or else returns the day that it counts toward.
fn State.admit_save(edit self, writer: Writer, save: Save, now: Moment) -> Date {
  @check_quota(writer.id)
  @advance_time(writer.manuscript_id, save.at, now)
  @day_for(writer.manuscript_id, save.day(@day_start(writer)))
}

// A writer who flies west, or makes their day start later, can save on an earlier date than before.
// Reopening that day would leave its length at odds with the next one's.
fn State.day_for(self, id: Str, date: Date) -> Date {
  claim result == period.day_of_save(days_in(@days, id), date)

  [(_, latest)] = @days.all().under(id).reversed().limit(1).keys() else return date
  if date < latest { latest } else { date }
}

fn State.add_to_day(edit self, id: Str, day: Date, changes: [Change], length: Int) {
  proved require period.day_of_save(days_in(@days, id), day) == day
  claim @days.sum_change(old @days, day_words) == net_words(changes)
  claim @days.differs_only_at(old @days, (id, day))
  claim period.adds_save(days_in(@days, id), days_in(old @days, id), day, changes, length)

  so_far = @days.get((id, day)) else Period {}
  total = so_far.followed_by(Period { saves: 1, length, tally: Tally.of(changes) })
  @days.put((id, day), total)
  proof last_day_is_put(old @days, @days, id, day, total)
}

fn State.check_quota(self, writer_id: Str, limit: Int = max_history_rows) {
  rows = @manuscript_ids(writer_id).sum(id => {
    @saves.count_under(id)
      + @gone.count_under(id)
      + @chapter_days.count_under(id)
      + @chapter_ids.count_under(id)
  })

  if rows >= limit {
    fail error.conflict("Your history is full. Delete a manuscript to go on.", code: "over_quota")
  }
}

// An older save would put back text that the writer has since changed, and count that as work.
fn State.advance_time(edit self, id: Str, saved_at: Moment, now: Moment) {
  claim @manuscripts.differs_only_at(old @manuscripts, id)
  claim @manuscripts.row(id)?.writer_id == (old @manuscripts).row(id)?.writer_id
  claim @manuscripts.row(id)?.title == (old @manuscripts).row(id)?.title
  claim @day_start_of(id) == (old self).day_start_of(id)

  error.check(saved_at <= now + clock_tolerance, "That time is in the future.", code: "future")
  var manuscript = @manuscripts.get(id) else panic("a Writer's manuscript exists")
  if manuscript.last_saved_at is some(latest) and saved_at < latest {
    fail error.conflict("A later save has been recorded.", code: "out_of_order")
  }

  manuscript.last_saved_at = saved_at
  @manuscripts.put(id, manuscript)
}
