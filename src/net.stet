// A day's net work, which is what one save would have done in place of all of the day's. The latest
// day is open: what it began with is kept, and its work is found whenever it's asked for. So a save
// costs no more late in a busy day. The next day's first save stores the work for good.
part of state

import ./chapter { NamedChapter, Remnants }
import ./compare { History }
import ./day_so_far { DaySoFar }
import ./net_chapters
import ./save { Save }

// A save that's too much to compare can be sent in parts, but a day can't. So a request that may
// compare a day has room for the worst that the limits on a manuscript allow.
pub const day_time = 60s
pub const day_memory = 4 << 30

// `earlier_saves` is how many saves the manuscript had before that day.
data OpenDay { date: Date, earlier_saves: Int, corrections: Corrections = [] }

// The words to add to each chapter's rework, so that replacing another leaves it as it was. It's a
// list for the same reason as `Remnants`.
type Corrections = List<(ChapterId, Int)>

// A chapter as it was when the open day began.
data Opening { id: ChapterId, paragraphs: List<Paragraph>, remnants: Remnants = [] }

Opening is store.Row {
  version = 2
  fn upgrade(take earlier: OpeningV1) -> Opening {
    discarded = Set.of(earlier.discarded)
    var remnants = Remnants()
    for at, paragraph in earlier.paragraphs {
      if discarded.has(paragraph.digest) { remnants.push((at + 1, none)) }
    }

    Opening { id: earlier.id, paragraphs: earlier.paragraphs, remnants }
  }
}

// Before there were remnants, a day only noted the digests of whole paragraphs that a rename had
// cut from the chapter that it replaced.
data OpeningV1 { id: ChapterId, paragraphs: List<Paragraph>, discarded: List<Digest> = [] }
OpeningV1 is store.Row

// ## Recording

// Keeps all that net work needs of the manuscript as it is, before a save that counts toward
// `date`.
fn State.prepare_net_work(edit self, id: Str, date: Date, save: Save, renames: Renames) {
  claim @differs_only_in(old self, id)
  claim @keeps_net_rows_of(old self)
  claim @is_open_on(old self, id, date)
  claim if (old @open_days).row(id)?.date == date {
    identical(@cuts, old @cuts) and identical(@drops, old @drops)
  }

  claim @will_keep_morning(old self, id, date, save)
  claim @stores_other_days(old self, id, date)

  @begin_day(id, date)
  @keep_openings(id, save)
  replaced = @find_replaced(id, save, renames)
  @keep_replaced(id, replaced)
}

// Opens the day if this is its first save, and closes the one before. A day that has a save and
// isn't open was begun before the net view. Nothing kept what it began with, so it can't be opened
// now.
fn State.begin_day(edit self, id: Str, date: Date) {
  claim @differs_only_in(old self, id)
  claim @keeps_net_rows_of(old self)
  claim if @open_days.row(id) is some(open) { open.date == date }
  claim if (old @open_days).row(id)?.date == date {
    identical(self, old self)
  } else if @days.has((id, date)) {
    not @open_days.has(id)
  } else {
    @opens_day(old self, id, date)
  }

  claim @stores_other_days(old self, id, date)

  if @open_days.get(id) is some(open) {
    if open.date == date { return }
    @close_day(id, open)
  }

  if @days.has((id, date)) { return }
  @open_days.put(id, OpenDay { date, earlier_saves: @saves.count_under(id) })
  _ = @openings.remove_range(:under(id))
  forget_old(edit @cuts, id, cut_memory, spared_saves: 0)
  forget_old(edit @drops, id, drop_memory, spared_saves: 0)
}

fn State.close_day(edit self, id: Str, open: OpenDay) {
  claim @differs_only_in(old self, id)
  claim @keeps_net_rows_of(old self)

  day = @day_so_far(id, open)
  changes = day.changes()
  @net_days.insert((id, open.date), Tally.of(changes))
  for chapter, tally in net_chapters.work_by_chapter(day, changes) {
    @net_chapter_days.insert((id, chapter, open.date), tally)
  }

  @open_days.remove(id)
}

// Keeps each chapter that the save is about to change for the first time that day.
fn State.keep_openings(edit self, id: Str, save: Save) {
  claim @differs_only_in(old self, id)
  claim if @open_days.has(id) {
    every name: Text { @keeps_opening(old self, id, name, save.chapters.get(name)) }
  }

  if not @open_days.has(id) { return }
  for name, saved in save.chapters {
    invariant every other: Text {
      @keeps_opening(
        old self,
        id,
        other,
        if _rest.has(other) { none } else { save.chapters.get(other) },
      )
    }

    if not @openings.has((id, name)) {
      paragraphs = @chapters.get((id, name))?.paragraphs else []
      if paragraphs != saved {
        @openings.put((id, name), Opening { id: chapter_id(@chapter_ids, id, name), paragraphs })
      }
    }
  }
}

// Forgets the names that were only used for part of the day, or it could leave more rows than one
// change can remove. The name that a chapter was begun under is kept for as long as the chapter is.
fn State.forget_unused_names(edit self, id: Str) {
  claim @differs_only_in(old self, id)
  claim @has_openings_of(old self, id)

  standing =
    Set.of(@chapters.keys_in(:under(id)).map(((_, name)) => chapter_id(@chapter_ids, id, name)))
  for (_, name) in @openings.keys_in(:under(id)) {
    is_unused =
      @openings.read((id, name), it => it.paragraphs.is_empty() and not standing.has(it.id))
    if is_unused == true and not @chapters.has((id, name)) { @openings.remove((id, name)) }
  }
}

// ## Reading

// This is none for a day that was begun before the net view.
fn State.net_work(self, id: Str, date: Date) -> Tally? {
  if @open_days.get(id) is some(open) and open.date == date {
    return Tally.of(@day_so_far(id, open).changes())
  }

  @net_days.get((id, date))
}

// The same days, each with its net work if it has any.
fn State.with_net_work(self, id: Str, days: [(Date, Period)]) -> List<(Date, Period)> {
  claim result == @in_view(id, days, :net)
  claim @finds_net_work(id, days)
  claim if period.in_order(days) { period.in_order(result) }
  claim if period.each_adds_up(days) { period.each_adds_up(result) }

  days.map(((date, day)) => (date, day.with_work(@net_work(id, date))))
}

fn State.day_so_far(self, id: Str, open: OpenDay) -> DaySoFar {
  claim every name: Text {
    text = @opening_text(id, name)
    text.is_empty() or any it in result.first { it.paragraphs == text }
  }

  claim every name: Text {
    if @chapters.row((id, name)) is some(chapter) {
      any it in result.last { it.name == name and it.paragraphs == chapter.paragraphs }
    }
  }

  claim every chapter in result.last {
    every paragraph in chapter.paragraphs {
      if @was_gone(id, paragraph.digest, open.earlier_saves) {
        result.history.gone.has(paragraph.digest)
      }
    }
  }

  chapters = rows_under(@chapters, id).map(((name, chapter)) => {
    NamedChapter { name, id: chapter_id(@chapter_ids, id, name), paragraphs: chapter.paragraphs }
  })

  digests = chapters.flat_map(chapter => chapter.paragraphs.map(paragraph => paragraph.digest))
  gone = digests.map(digest => (digest, @gone.get((id, digest))))
  history = History {
    gone: gone_through(gone, open.earlier_saves),
    cuts: recall_through(rows_under(@cuts, id), open.earlier_saves),
    drops: recall_through(rows_under(@drops, id), open.earlier_saves),
  }

  openings = rows_under(@openings, id)
  holders = openings.map(((name, opening)) => {
    NameHolders { name, was: opening.id, now: chapter_id(@chapter_ids, id, name) }
  })

  DaySoFar {
    first: first_chapters(openings, chapters),
    last: chapters,
    history,
    renamed: open.find_renamed(holders),
    corrections: Map.of_pairs(open.corrections),
  }
}

// The whole manuscript as the day found it, in order of name. `chapters` is as it stands.
fn first_chapters(openings: [(Text, Opening)], chapters: [NamedChapter]) -> List<NamedChapter> {
  claim every (_, opening) in openings {
    any it in result { it.paragraphs == opening.paragraphs }
  }

  claim every chapter in chapters {
    result.has(chapter) or any (name, _) in openings { name == chapter.name }
  }

  changed = Set.of(openings.map(((name, _)) => name))
  kept = openings.map(((name, opening)) => {
    NamedChapter {
      name,
      id: opening.id,
      paragraphs: opening.paragraphs,
      remnants: opening.remnants,
    }
  })

  (kept + chapters.filter(it => not changed.has(it.name))).sorted_by(it => it.name[..])
}

// The chapter that had a name when the day began, and the one that has it now.
data NameHolders { name: Text, was: ChapterId, now: ChapterId }

// The chapters that gave up one of these names, or were renamed to it.
fn OpenDay.find_renamed(self, names: [NameHolders]) -> Set<ChapterId> {
  var renamed = Set<ChapterId>()
  for NameHolders { name, was, now } in names {
    if was == now { continue }
    renamed.add(was)
    starts_afresh = now.first_name == name and now.since > @earlier_saves
    if not starts_afresh { renamed.add(now) }
  }

  renamed
}

// Those that had gone by the save with this number.
fn gone_through(rows: [(Digest, Gone?)], number: Int) -> Map<Digest, Place> {
  claim every (digest, row) in rows {
    if row is some(gone) and gone.since <= number { result.has(digest) }
  }

  var found = Map<Digest, Place>()
  for (digest, row) in rows {
    if row is some(gone) and gone.since <= number { found[digest] = gone.place() }
  }

  found
}
