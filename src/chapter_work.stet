// Each chapter's work: adding a save's changes to it, and adding it up for a report.
part of state

import ./dates { Dates }

// ## Recording

// Follows the save's renames, and then adds each change to the chapter that it was made to.
fn State.credit_chapters(edit self, id: Str, renames: Renames, day: Date, changes: [Change]) {
  proved require renames.is_one_to_one()
  claim @differs_only_in(old self, id)
  spec is_sound =
    sound_ids(old @chapter_ids, old @chapter_days, id, (old @saves).count_in(:under(id)) - 1)
  claim if is_sound { @has_sound_ids(id) }
  claim if is_sound {
    @books().adds_to_chapters((old self).books(), id, renames, day, changes)
  }

  @rename_chapters(id, renames, @saves.count_under(id))
  prove if is_sound {
    every name: Text {
      every date: Date {
        every figure: Figure {
          @books().figure_at(id, name, date, figure)
            == (old self).books().past_figure(id, renames, name, date, figure)
        }
      }
    }
  }

  @add_to_chapters(id, day, changes.filter(change => renames.is_own(change)))
}

fn State.add_to_chapters(edit self, id: Str, day: Date, changes: [Change]) {
  spec is_sound = (old self).has_sound_ids(id)
  claim if is_sound { @has_sound_ids(id) }
  claim if is_sound {
    every name: Text {
      every date: Date {
        every figure: Figure {
          @books().figure_at(id, name, date, figure)
              - (old self).books().figure_at(id, name, date, figure)
            == if date == day { figure_in(changes, name, figure) } else { 0 }
        }
      }
    }
  }

  claim @differs_only_in(old self, id)

  groups = changes.group_by(change => change.placed.place.chapter)
  for name, in_chapter in groups {
    invariant if is_sound { @has_sound_ids(id) }
    invariant if is_sound {
      every other: Text {
        every date: Date {
          every figure: Figure {
            @books().figure_at(id, other, date, figure)
                - (old self).books().figure_at(id, other, date, figure)
              == if date == day and not _rest.has(other) and groups.get(other) is some(done) {
                done.sum(it => it.figure(figure))
              } else {
                0
              }
          }
        }
      }
    }

    key = (copy id, chapter_id(@chapter_ids, id, name), day)
    so_far = @chapter_days.get(key) else Tally {}
    @chapter_days.put(key, so_far.plus(Tally.of(in_chapter)))
  }
}

// ## Reading

pub data ChapterWork { name: Text, length: Int, tally: Tally }

// The chapters that the manuscript has now, by name, with their work on those dates.
fn State.chapter_work(self, id: Str, dates: Dates) -> List<ChapterWork> {
  spec keys = @chapters.keys_in(:under(id))
  claim result.size == keys.size and every at, chapter in result {
    chapter.name == keys[at].1
      and chapter.length == words_at(@chapters, id, chapter.name)
      and every figure: Figure {
        chapter.tally.figure(figure) == figure_of(@rows_named(id, chapter.name), dates, figure)
      }
  }

  @chapters.keys_in(:under(id)).map(((_, name)) => {
    length =
      @chapters.read((id, name), chapter => chapter.words()) else panic("the key was just listed")
    ChapterWork {
      name,
      length,
      tally: work_on(@chapter_days, id, chapter_id(@chapter_ids, id, name), dates),
    }
  })
}

// The same chapters with their net work. A day that was begun before the net view keeps that of
// its saves.
fn State.net_chapter_work(self, id: Str, dates: Dates) -> List<ChapterWork> {
  spec keys = @chapters.keys_in(:under(id))
  claim result.size == keys.size and every at, chapter in result {
    chapter.name == keys[at].1 and chapter.length == words_at(@chapters, id, chapter.name)
  }

  claim @older_dates(id, dates) returns _
  claim @open_chapter_work(id, dates) returns _
  claim every chapter in result {
    own = chapter_id(@chapter_ids, id, chapter.name)
    older = @older_dates(id, dates)
    open = @open_chapter_work(id, dates).get(own) else Tally {}
    every figure: Figure {
      chapter.tally.figure(figure)
        == figure_of(@rows_named(id, chapter.name), older, figure)
          + figure_of(rows_of_chapter(@net_chapter_days, id, own), dates, figure)
          + open.figure(figure)
    }
  }

  open_work = @open_chapter_work(id, dates)
  @chapter_work(id, @older_dates(id, dates)).map(older => {
    chapter = chapter_id(@chapter_ids, id, older.name)
    closed = work_on(@net_chapter_days, id, chapter, dates)
    open = open_work.get(chapter) else Tally {}
    ChapterWork { ..older, tally: older.tally.plus(closed).plus(open) }
  })
}

// The open day's work on each chapter, if it's one of those dates.
fn State.open_chapter_work(self, id: Str, dates: Dates) -> Map<ChapterId, Tally> {
  open = @open_days.get(id) else return Map()
  if not dates.has(open.date) { return Map() }
  day = @day_so_far(id, open)
  net_chapters.work_by_chapter(day, day.changes())
}

// Those of the dates that come before the first day with net work, and so before the net view.
fn State.older_dates(self, id: Str, dates: Dates) -> Dates {
  (first, _) = @days_of(id).first_where(((date, _)) => {
    @net_days.has((id, date)) or @open_days.get(id)?.date == date
  }) else return dates

  dates.before(first)
}

fn work_on(work: ChapterDays, id: Str, chapter: ChapterId, dates: Dates) -> Tally {
  spec rows = rows_of_chapter(work, id, chapter)
  claim every figure: Figure { result.figure(figure) == figure_of(rows, dates, figure) }

  var tally = Tally {}
  spec var left = rows
  for day in work.all().under((id, chapter)) {
    invariant every key: (Text, ChapterId, Date) { _rest.rows_left().get(key) == left.get(key) }
    invariant every figure: Figure {
      tally.figure(figure) + figure_of(left, dates, figure) == figure_of(rows, dates, figure)
    }

    if dates.has(day.key().2) { tally = tally.plus(day.value()) }
    spec left = left.without(day.key())
  }

  prove if left.entry_list().first() is some(row) { left.get(row.key) is not none }
  tally
}
