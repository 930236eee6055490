// The terms that claims use for one manuscript's rows, and lemmas about them. Those for its net
// work are in net_ledger.stet. None of this runs.
part of state

import ./tally { Kind }

// ## Its rows in any table, in order of key

spec fn lists_rows<K: store.SavedKey + Ordered, V: Copy + Owned>(
  listed: [(K, V)],
  table: store.Table<(Text, K), V>,
  id: Str,
) -> Bool {
  (every j in 0..listed.size {
    every i in 0..j { listed[i].0 < listed[j].0 }
  })
    and (every (key, row) in listed { identical(table.row((id, key)), some(row)) })
    and every key: K {
      table.row((id, key)) is none or any (other, _) in listed { other == key }
    }
}

proof fn same_rows_same_list<K: store.SavedKey + Ordered, V: Copy + Owned>(
  a: store.Table<(Text, K), V>,
  b: store.Table<(Text, K), V>,
  id: Str,
) {
  require every key: K { identical(a.row((id, key)), b.row((id, key))) }
  claim if rows_under(a, id) returns x and rows_under(b, id) returns y { identical(x, y) }

  if rows_under(a, id) returns x and rows_under(b, id) returns y {
    same_members_sorted(x, y, (first, second) => first.0 < second.0)
  }
}

// ## Its days, oldest first

type Days = store.Table<(Text, Date), Period>

spec fn day_words(day: Period) -> Int { day.tally.net() }

spec fn days_in(days: Days, id: Str) -> [(Date, Period)] {
  opaque

  claim lists_rows(result, days, id)

  days.entries().filter(((key, _)) => key.0 == id).map(((key, day)) => (key.1, day))
}

pub spec fn State.listed_days(self, id: Str) -> [(Date, Period)] {
  claim if @is_balanced() { period.each_adds_up(result) }

  days_in(@days, id)
}

proof fn only_one_listing(days: Days, id: Str, listed: [(Date, Period)]) {
  require lists_rows(listed, days, id)
  claim listed == days_in(days, id)
}

proof fn last_day_is_put(was: Days, now: Days, id: Str, date: Date, day: Period) {
  spec listed = days_in(was, id)

  require now.differs_only_at(was, (id, date)), now.row((id, date)) == day
  require period.day_of_save(listed, date) == date

  spec earlier = if listed.last()?.0 == date { listed[..listed.size - 1] } else { listed }
  claim days_in(now, id) == earlier + [(date, day)]
  claim was.row((id, date)) == if listed.last()?.0 == date { listed.last()?.1 } else { none }

  only_one_listing(now, id, earlier + [(date, day)])
}

// ## Its length

type Chapters = store.Table<(Text, Text), Chapter>

spec fn chapters_in(chapters: Chapters, id: Str) -> SpecMap<(Text, Text), Chapter> {
  chapters.contents().filter((key, _) => key.0 == id)
}

spec fn words_of(rows: SpecMap<(Text, Text), Chapter>) -> Int {
  rows.entry_list().sum(row => chapter_words(row.value))
}

spec fn length_of(chapters: Chapters, id: Str) -> Int { words_of(chapters_in(chapters, id)) }

proof fn same_rows_same_words(
  a: SpecMap<(Text, Text), Chapter>,
  b: SpecMap<(Text, Text), Chapter>,
) {
  require every key: (Text, Text) { a.get(key) == b.get(key) }
  claim words_of(a) == words_of(b)

  same_rows_same_sum(a, b, row => chapter_words(row.value))
}

// A SpecMap lists its entries in no particular order.
proof fn same_rows_same_sum<K: Key, V>(
  a: SpecMap<K, V>,
  b: SpecMap<K, V>,
  amount: fn(MapEntry<K, V>) -> Int,
) {
  require every key: K { identical(a.get(key), b.get(key)) }
  decreases a.size()
  claim a.entry_list().sum(amount) == b.entry_list().sum(amount)

  if a.entry_list().first() is some(row) {
    same_rows_same_sum(a.without(row.key), b.without(row.key), amount)
  }
}

spec fn words_at(chapters: Chapters, id: Str, name: Str) -> Int {
  if chapters.row((id, name)) is some(chapter) { chapter_words(chapter) } else { 0 }
}

proof fn length_after_edit(was: Chapters, now: Chapters, id: Str, name: Str) {
  require now.differs_only_at(was, (id, name))
  claim length_of(now, id) - words_at(now, id, name) == length_of(was, id) - words_at(was, id, name)

  same_rows_same_words(
    chapters_in(now, id).without((id, name)),
    chapters_in(was, id).without((id, name)),
  )
}

// ## The paragraphs that it has, and has had

spec fn State.paragraphs_of(self, id: Str, name: Str) -> [Paragraph] {
  if @chapters.row((id, name)) is some(chapter) { chapter.paragraphs } else { [] }
}

spec fn State.has_in(self, id: Str, name: Str, digest: Digest) -> Bool {
  any paragraph in @paragraphs_of(id, name) { paragraph.digest == digest }
}

spec fn is_saved(save: Save, placed: Placed) -> Bool {
  save.chapters.get(placed.place.chapter) is some(saved) and saved.has(placed.paragraph)
}

spec fn State.has_saved(self, earlier: State, id: Str, save: Save) -> Bool {
  every name: Text {
    if save.chapters.get(name) is some(saved) {
      @paragraphs_of(id, name) == saved
    } else {
      @paragraphs_of(id, name) == earlier.paragraphs_of(id, name)
    }
  }
}

// Whether the manuscript has this paragraph, or remembers having it.
spec fn State.has_had(self, id: Str, digest: Digest) -> Bool {
  @gone.has((id, digest)) or any name: Text { @has_in(id, name, digest) }
}

spec fn State.remembers_all(self, earlier: State, id: Str) -> Bool {
  every digest: Digest {
    if earlier.has_had(id, digest) { @has_had(id, digest) }
  }
}

spec fn State.unseen_size(self, id: Str, paragraph: Paragraph) -> Int {
  if @has_had(id, paragraph.digest) { 0 } else { paragraph.words }
}

spec fn State.unseen_words(self, id: Str, paragraphs: [Paragraph]) -> Int {
  paragraphs.sum(paragraph => @unseen_size(id, paragraph))
}

// The words in those of a save's paragraphs that the manuscript has never had.
spec fn State.unseen_in(self, id: Str, save: Save) -> Int {
  save.chapters.entry_list().sum(chapter => @unseen_words(id, chapter.value))
}

proof fn unseen_is_not_negative(state: State, id: Str, save: Save) {
  claim state.unseen_in(id, save) >= 0
}

proof fn same_text_same_unseen(a: State, b: State, id: Str, save: Save) {
  require identical(a.chapters, b.chapters), identical(a.gone, b.gone)
  claim a.unseen_in(id, save) == b.unseen_in(id, save)

  prove every chapter in save.chapters.entry_list() {
    a.unseen_words(id, chapter.value) == b.unseen_words(id, chapter.value)
  }
}

// ## The work on each chapter

type ChapterDays = store.Table<(Text, ChapterId, Date), Tally>
type ChapterRows = SpecMap<(Text, ChapterId, Date), Tally>

spec fn rows_of_chapter(work: ChapterDays, id: Str, chapter: ChapterId) -> ChapterRows {
  work.contents().filter((key, _) => key.0 == id and key.1 == chapter)
}

spec fn State.rows_named(self, id: Str, name: Str) -> ChapterRows {
  rows_of_chapter(@chapter_days, id, chapter_id(@chapter_ids, id, name))
}

spec fn figure_of(rows: ChapterRows, dates: Dates, figure: Figure) -> Int {
  rows.entry_list().sum(row => if dates.has(row.key.2) { row.value.figure(figure) } else { 0 })
}

spec data Books { ids: ChapterIds, work: ChapterDays }

spec fn State.books(self) -> Books { Books { ids: @chapter_ids, work: @chapter_days } }

// One day's work on the chapter that has this name now.
spec fn Books.figure_at(self, id: Str, name: Str, date: Date, figure: Figure) -> Int {
  tally = @work.row((id, chapter_id(@ids, id, name), date)) else return 0
  tally.figure(figure)
}

// The same, for the chapter that will have this name after the renames.
spec fn Books.past_figure(
  self,
  id: Str,
  renames: Renames,
  name: Str,
  date: Date,
  figure: Figure,
) -> Int {
  if renames.old_names.get(name) is some(from) { return @figure_at(id, from, date, figure) }
  if renames.vacated.has(name) { 0 } else { @figure_at(id, name, date, figure) }
}

// What the changes that were made under this name add to a figure.
spec fn figure_in(changes: [Change], name: Str, figure: Figure) -> Int {
  changes.filter(it => it.placed.place.chapter == name).sum(it => it.figure(figure))
}

// Whether each chapter has its own past work, and its own changes on that day, and nothing else.
spec fn Books.adds_to_chapters(
  self,
  was: Books,
  id: Str,
  renames: Renames,
  day: Date,
  changes: [Change],
) -> Bool {
  opaque

  every name: Text {
    every date: Date {
      every figure: Figure {
        past = was.past_figure(id, renames, name, date, figure)
        added = figure_in(changes.filter(change => renames.is_own(change)), name, figure)
        @figure_at(id, name, date, figure) == past + if date == day { added } else { 0 }
      }
    }
  }
}

// Whether chapter `to` lost just the words that `from` had lost, on each day and of each kind.
spec fn Books.has_losses_of(self, was: Books, id: Str, from: Str, to: Str) -> Bool {
  opaque

  every date: Date {
    every kind: Kind {
      lost = Figure { kind, measure: :lost }
      @figure_at(id, to, date, lost) == was.figure_at(id, from, date, lost)
    }
  }
}

proof fn renames_keep_losses(
  now: Books,
  was: Books,
  id: Str,
  renames: Renames,
  day: Date,
  changes: [Change],
) {
  claim if now.adds_to_chapters(was, id, renames, day, changes) {
    every to, from in renames.old_names { now.has_losses_of(was, id, from, to) }
  }

  prove every to, _ in renames.old_names {
    every kind: Kind {
      figure_in(changes.filter(change => renames.is_own(change)), to, Figure {
        kind,
        measure: :lost,
      }) == 0
    }
  }
}

// No two names share an id, and no id in use is from after the save with this number.
spec fn sound_ids(ids: ChapterIds, work: ChapterDays, id: Str, number: Int) -> Bool {
  opaque

  (every a: Text {
    every b: Text { a == b or chapter_id(ids, id, a) != chapter_id(ids, id, b) }
  })
    and (every name: Text { chapter_id(ids, id, name).since <= number })
    and every chapter: ChapterId {
      every date: Date {
        chapter.since <= number or work.row((id, chapter, date)) is none
      }
    }
}

spec fn State.has_sound_ids(self, id: Str) -> Bool {
  sound_ids(@chapter_ids, @chapter_days, id, @saves.count_in(:under(id)))
}

// This is true of a new server, and `State.rules` has every change prove that it stays true.
spec fn State.keeps_chapters_apart(self) -> Bool {
  every id: Text { @erasures.has(id) or @has_sound_ids(id) }
}

pub proof fn new_state_keeps_chapters_apart() { claim State {}.keeps_chapters_apart() }

proof fn others_stay_apart(was: State, now: State, id: Str) {
  require now.differs_only_in(was, id)
  require every other: Text {
    other == id or now.saves.count_in(:under(other)) == was.saves.count_in(:under(other))
  }

  claim if was.keeps_chapters_apart() and (now.erasures.has(id) or now.has_sound_ids(id)) {
    now.keeps_chapters_apart()
  }
}

// ## Days that add up

// Each of a manuscript's days adds up, and the last one ends at the length of its chapters.
spec fn books_balance(days: Days, chapters: Chapters, id: Str) -> Bool {
  listed = days_in(days, id)
  period.each_adds_up(listed)
    and period.length_before(listed, listed.size) == length_of(chapters, id)
}

spec fn all_balance(days: Days, chapters: Chapters) -> Bool {
  opaque

  every id: Text { books_balance(days, chapters, id) }
}

// This is true of a new server, and `State.rules` has every change prove that it stays true.
pub spec fn State.is_balanced(self) -> Bool { all_balance(@days, @chapters) }

pub proof fn new_state_is_balanced() { claim State {}.is_balanced() }

proof fn empty_balances(state: State, id: Str) {
  require every date: Date { state.days.row((id, date)) is none }
  require every name: Text { state.chapters.row((id, name)) is none }
  claim books_balance(state.days, state.chapters, id)

  prove every key: (Text, Text) { key.0 != id or state.chapters.row(key) is none }

  same_rows_same_words(chapters_in(state.chapters, id), SpecMap<(Text, Text), Chapter>())
}

proof fn same_rows_same_books(a: State, b: State, id: Str) {
  require a.agrees_on(b, id)
  claim days_in(a.days, id) == days_in(b.days, id)
  claim length_of(a.chapters, id) == length_of(b.chapters, id)

  only_one_listing(b.days, id, days_in(a.days, id))
  prove every key: (Text, Text) { key.0 != id or a.chapters.row(key) == b.chapters.row(key) }

  same_rows_same_words(chapters_in(a.chapters, id), chapters_in(b.chapters, id))
}

proof fn others_still_balance(was: State, now: State, id: Str) {
  require now.differs_only_in(was, id)
  claim if was.is_balanced() { books_balance(was.days, was.chapters, id) }
  claim if was.is_balanced() and books_balance(now.days, now.chapters, id) { now.is_balanced() }

  prove every other: Text {
    if other != id {
      books_balance(now.days, now.chapters, other) == books_balance(was.days, was.chapters, other)
    }
  } by {
    same_rows_same_books(now, was, other)
  }
}

// ## Keeping manuscripts apart

// Whether both states have the same rows for one manuscript.
pub spec fn State.agrees_on(self, other: State, id: Str) -> Bool {
  // A new table won't compile until it's listed here.
  State {
    manuscripts,
    editors,
    chapters,
    days,
    chapter_days,
    chapter_ids,
    saves,
    gone,
    cuts,
    drops,
    open_days,
    openings,
    net_days,
    net_chapter_days,
    erasures,
  } = self

  manuscripts.row(id) == other.manuscripts.row(id)
    and erasures.row(id) == other.erasures.row(id)
    and (every user: Text { editors.row((id, user)) == other.editors.row((id, user)) })
    and (every name: Text { chapters.row((id, name)) == other.chapters.row((id, name)) })
    and (every date: Date { days.row((id, date)) == other.days.row((id, date)) })
    and (every key: (Text, ChapterId, Date) {
      key.0 != id or chapter_days.row(key) == other.chapter_days.row(key)
    })
    and (every name: Text {
      chapter_ids.row((id, name)) == other.chapter_ids.row((id, name))
    })
    and (every digest: Digest { saves.row((id, digest)) == other.saves.row((id, digest)) })
    and (every digest: Digest { gone.row((id, digest)) == other.gone.row((id, digest)) })
    and (every number: Int { cuts.row((id, number)) == other.cuts.row((id, number)) })
    and (every number: Int { drops.row((id, number)) == other.drops.row((id, number)) })
    and open_days.row(id) == other.open_days.row(id)
    and (every name: Text { openings.row((id, name)) == other.openings.row((id, name)) })
    and (every date: Date { net_days.row((id, date)) == other.net_days.row((id, date)) })
    and (every key: (Text, ChapterId, Date) {
      key.0 != id or net_chapter_days.row(key) == other.net_chapter_days.row(key)
    })
}

pub spec fn State.differs_only_in(self, other: State, id: Str) -> Bool {
  every another: Text { another == id or @agrees_on(other, another) }
}
