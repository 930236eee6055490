// Draws saves that mix old passages with fresh prose. The test knows where each word came from, so
// it knows how many the writer wrote.
import ./samples { Draft, fresh_prose, from_prose, sixty }

const passages: List<Text> = [
  fresh_prose("a", 12),
  fresh_prose("b", 20),
  fresh_prose("c", 45),
  fresh_prose("d", 130),
]

type Passage = Int where 0 <= it <= 3

// Where a passage is before the last save, which rewrites the chapter "here".
type Past = here | elsewhere | in_both | cut | cut_and_restored

type FreshWords = Int where 1 <= it <= 200
type Piece = pasted(Passage) | touched_up(Passage) | fresh(FreshWords)
type Pieces = List<Piece> where 1 <= it.size <= 3
type Paragraphs = List<Pieces> where it.size <= 5

fn record_prose(edit state: State, chapters: [Draft], day: Int = 0) -> Tally {
  at = Moment.epoch() + 24h * day + 1s * state.saves.size()
  save = Save {
    at,
    chapters: Map.of(chapters, ((name, prose)) => (name, prose.map(text => from_prose(text)))),
  }

  Tally.of(state.record(state.admit_writer("ann", "book"), save, at).changes)
}

fn passages_with(pasts: [Past], wanted: [Past]) -> List<Text> {
  List.filled_by(pasts.size, at => at).filter(at => wanted.has(pasts[at])).map(at => passages[at])
}

fn empty_book() -> State {
  var state = State {}
  state.manuscripts.insert("book", Manuscript { writer_id: "ann", title: "The Lighthouse" })
  state
}

fn state_with(pasts: [Past]) -> State {
  var state = empty_book()
  _ = record_prose(edit state, [("here", passages)])
  _ = record_prose(edit state, [
    ("here", passages_with(pasts, [:here, :in_both])),
    ("elsewhere", passages_with(pasts, [:elsewhere, :in_both])),
  ])

  _ = record_prose(edit state, [
    ("here", passages_with(pasts, [:here, :in_both, :cut_and_restored])),
  ])
  state
}

// `written` is the words in `prose` that aren't from a passage.
data Page { prose: List<Text> = [], written: Int = 0 }

fn write_out(paragraphs: Paragraphs) -> Page {
  var page = Page {}
  for number, pieces in paragraphs {
    var parts = List<Text>(), used = Set<Int>()
    for at, piece in pieces {
      stem = "fresh{number}.{at}"
      match piece {
        // A paragraph that has a passage twice is only estimated, and has a test of its own.
        :pasted(which) => if used.add(which) { parts.push(passages[which]) }
        :touched_up(which) => if used.add(which) {
          parts.push(passages[which] + stem)
          page.written += 2  // The last word changes, and its phrase stands for just over one.
        }
        :fresh(words) => {
          parts.push(fresh_prose(stem, words))
          page.written += words
        }
      }
    }

    page.prose.push(parts.join(" "))
  }

  page
}

test "a writer is credited with the words that they wrote" (pasts: [Past; 4], last: Paragraphs) {
  var state = state_with(pasts)
  page = write_out(last)
  tally = record_prose(edit state, [("here", page.prose)])
  expect written_in(tally) == page.written
}

// Dropping more would leave too little of the passage to recognize, and cut all of it.
type DroppedWords = Int where 1 <= it <= 90
type AddedWords = Int where 0 <= it <= 1_000

test "the words that an edit drops are rework, whatever it adds" (
  dropped: DroppedWords,
  added: AddedWords,
  is_split: Bool,
) {
  var state = state_with([:cut, :cut, :cut, :here])
  words = passages[3].words().list()
  (kept, fresh) = (words[..words.size - dropped].join(" "), fresh_prose("fresh", added))
  prose: List<Text> = if is_split and added > 0 { [kept, fresh] } else { ["{kept} {fresh}"] }

  // The phrases that span the edit go too, and stand for up to two more words.
  expect dropped <= record_prose(edit state, [("here", prose)]).reworked() <= dropped + 2
}

// A version is the first so many tens of words of one text, so earlier ones often come back.
type Version = Int where 1 <= it <= 6
type Versions = List<Version> where it.size <= 8

// Another chapter may have a copy of the first version.
test "the words that a paragraph loses are rework, whichever version it goes to" (
  later: Versions,
  is_copied: Bool,
) {
  var state = empty_book(), words = 10
  original: List<Text> = [fresh_prose("a", words)]
  _ = record_prose(edit state, [
    ("here", original),
    ("elsewhere", if is_copied { original } else { [] }),
  ])
  for version in later {
    tally = record_prose(edit state, [("here", [fresh_prose("a", 10 * version)])])
    expect tally.reworked() == max(words - 10 * version, 0)
    words = 10 * version
  }
}

// ## Moving part of a paragraph

type Route = one_save | source_first | destination_first
type Landing = alone | before_host | inside_host | after_host
type KeptWords = Int where 0 <= it <= 50
type PassageWords = Int where 10 <= it <= 100  // Ten words have eight fingerprints.
type HostWords = Int where 10 <= it <= 500

// A paragraph in "from" is `ahead`, the passage, `behind` and `deleted`. The passage goes to "to",
// whose paragraph has two halves of `host` words, and `fresh` words are written after it.
data Move {
  route: Route,
  landing: Landing,
  ahead: KeptWords,
  behind: KeptWords,
  deleted: KeptWords,
  host: HostWords,
  fresh: AddedWords,
}

// Returns the work of the saves that make the move. `lead` makes `ahead` that much longer, and
// another chapter may have a backup of the passage.
fn work_of(move: Move, words: Int, lead: Int = 0, has_backup: Bool = false) -> Tally {
  (ahead, behind) = (fresh_prose("ahead", lead + move.ahead), fresh_prose("behind", move.behind))
  (first, second) = (fresh_prose("first", move.host), fresh_prose("second", move.host))
  passage = fresh_prose("passage", words)
  pasted = "{passage} {fresh_prose("fresh", move.fresh)}"

  var state = empty_book()
  _ = record_prose(edit state, [
    ("from", ["{ahead} {passage} {behind} {fresh_prose("deleted", move.deleted)}"]),
    ("to", ["{first} {second}"]),
    ("backup", if has_backup { [passage] } else { [] }),
  ])

  left: List<Text> = if lead + move.ahead + move.behind > 0 { ["{ahead} {behind}"] } else { [] }
  landed: List<Text> = match move.landing {
    :alone => ["{first} {second}", pasted]
    :before_host => ["{pasted} {first} {second}"]
    :inside_host => ["{first} {pasted} {second}"]
    :after_host => ["{first} {second} {pasted}"]
  }

  source = (Text("from"), left)
  destination = (Text("to"), landed)
  saves: List<List<Draft>> = match move.route {
    :one_save => [[source, destination]]
    :source_first => [[source], [destination]]
    :destination_first => [[destination], [source]]
  }

  var work = Tally {}
  for chapters in saves { work = work.plus(record_prose(edit state, chapters)) }
  work
}

fn written_in(work: Tally) -> Int { work.new.gained + work.revised.gained }

// The phrases that span a join are new, so up to four words count as written where the passage was,
// and five where it lands. Its size is an estimate, which can be two words over.
test "moving a passage isn't writing, however it's done" (move: Move, words: PassageWords) {
  expect move.fresh - 2 <= written_in(work_of(move, words)) <= move.fresh + 9
}

// As many words at the joins are lost as are written.
test "a save that moves a passage reworks only what it deletes" (
  move: Move,
  words: PassageWords,
  lead: AddedWords,
  has_backup: Bool,
) {
  work = work_of(Move { ..move, route: :one_save }, words, lead, has_backup)
  expect work.reworked() <= move.deleted + 9

  // A paragraph that's trimmed to a copy of another loses the rest as moved, as README.md warns.
  is_trimmed_to_copy = has_backup and move.landing == :alone and move.fresh == 0
  expect move.deleted - 2 <= if is_trimmed_to_copy { work.lost() } else { work.reworked() }
}

test "a short line that's dropped isn't new when it comes back by itself" {
  var state = empty_book()
  (line, behind) = (fresh_prose("line", each(3..=9)), fresh_prose("behind", each(0, 30)))
  _ = record_prose(edit state, [("from", ["{sixty("ahead")} {line} {behind}"])])
  _ = record_prose(edit state, [("from", ["{sixty("ahead")} {behind}"])])
  tally = record_prose(edit state, [("to", [line])])
  expect tally.restored.gained == tally.gained() == line.words().count()
}

type CopiedWords = Int where 16 <= it <= 100

// The same save may delete from the paragraph, write in it, and paste from another chapter too.
test "a passage that's copied within its paragraph is moved, and hides no other edit" (
  words: CopiedWords,
  ahead: KeptWords,
  fresh: KeptWords,
  deleted: KeptWords,
  is_inside: Bool,
  has_other: Bool,
) {
  (passage, last) = (fresh_prose("passage", words), fresh_prose("last", 30))
  start = "{fresh_prose("ahead", ahead)} {passage} {sixty("middle")}"
  added = "{passage} {fresh_prose("fresh", fresh)} {if has_other { sixty("other") } else { "" }}"
  var state = empty_book()
  _ = record_prose(edit state, [
    ("here", ["{start} {last} {fresh_prose("deleted", deleted)}"]),
    ("elsewhere", [sixty("other")]),
  ])

  grown = if is_inside { "{start} {added} {last}" } else { "{start} {last} {added}" }
  work = record_prose(edit state, [("here", [grown])])

  // Up to three joins count two words each, and a phrase's share of words is a little over one.
  expect fresh - 2 <= written_in(work) <= fresh + if has_other { 9 } else { 6 }
  expect work.moved.gained == work.gained() - written_in(work)
  expect deleted - 2 <= work.reworked() <= deleted + 4
}

// ## Joining and splitting

// Any line may have any of the passages, even twice, so lines are often alike or the same.
type OwnWords = Int where 10 <= it <= 200
type Part = own(OwnWords) | refrain(Passage)
type Line = List<Part> where 1 <= it.size <= 3
type Stanza = List<Line> where 1 <= it.size <= 4
type Stanzas = List<Stanza> where 1 <= it.size <= 4

fn lines_of(stanza: Stanza, stem: Str) -> List<Text> {
  List.filled_by(stanza.size, line => {
    parts = List.filled_by(stanza[line].size, at => match stanza[line][at] {
      :own(words) => fresh_prose("own{stem}.{line}.{at}", words)
      :refrain(which) => passages[which]
    })

    parts.join(" ")
  })
}

fn work_between(before: List<Text>, after: List<Text>) -> Tally {
  var state = empty_book()
  _ = record_prose(edit state, [("here", before)])
  record_prose(edit state, [("here", after)])
}

test "a join or a split gains and loses nothing, whatever is shared" (stanzas: Stanzas) {
  lines = List.filled_by(stanzas.size, at => lines_of(stanzas[at], "{at}"))
  (apart, joined) = (lines.flat_map(it => copy it), lines.map(it => it.join(" ")))

  // A line with no words of its own may fit several stanzas, unless all are the same one passage.
  echoes = apart.filter(line => not line.contains("own"))
  is_settled = stanzas.size == 1 or passages.any(passage => echoes.all(line => line == passage))
  in_doubt = if is_settled { 0 } else { echoes.sum(line => line.words().count()) }
  for work in [work_between(apart, joined), work_between(joined, apart)] {
    expect work.gained() <= in_doubt and work.lost() <= in_doubt
  }
}

test "a join or a split hides none of the words that its save writes or deletes" (
  refrain: Passage,
  fresh: KeptWords,
  deleted: KeptWords,
) {
  first = "{sixty("first")} {passages[refrain]}"
  was = "{passages[refrain]} {fresh_prose("second", 60 + deleted)}"
  now = "{passages[refrain]} {sixty("second")} {fresh_prose("fresh", fresh)}"
  join = work_between([first, was], ["{first} {now}"])
  split = work_between(["{first} {was}"], [first, now])
  for work in [join, split] {
    expect fresh - 2 <= written_in(work) <= fresh + 2
    expect deleted - 2 <= work.reworked() <= deleted + 2
  }
}

test "a passage that's moved to or from a paragraph that has it twice isn't rework" {
  (long, other) = (fresh_prose("long", 400), fresh_prose("other", 400))
  shared: List<Text> = ["{passages[2]} {long}", "{other} {passages[2]}"]
  twice: List<Text> = ["{passages[2]} {long} {passages[2]}", other]
  expect work_between(shared, twice).reworked() <= 4
  expect work_between(twice, shared).reworked() <= 4
}

// ## Renaming chapters
// The model keeps each chapter's work with its prose. Every paragraph has ten words.

type Name = one | two | three | four

// What a save does to the chapter that has a name.
type Fate = unsent | like(Name) | reversed_like(Name) | extended | trimmed | rewritten | deleted
data Step { fates: [Fate; 4], is_next_day: Bool }
type Steps = List<Step> where it.size <= 8

data DayWork { day: Int, written: Int, reworked: Int }
data ModelChapter { prose: List<Text> = [], work: List<DayWork> = [] }

fn prose_after(fate: Fate, chapters: [ModelChapter], at: Int, fresh: Str) -> List<Text> {
  own = chapters[at].prose
  match fate {
    :unsent => own
    :like(other) => chapters[Int(other)].prose
    :reversed_like(other) => chapters[Int(other)].prose.reversed()
    :extended => own + [Text(fresh)]
    :trimmed => if own.is_empty() { [] } else { copy own[1..] }
    :rewritten => [Text(fresh)]
    :deleted => []
  }
}

fn is_renamed(was: [ModelChapter], now: [List<Text>], from: Int, to: Int) -> Bool {
  changed = [0, 1, 2, 3].filter(at => was[at].prose != now[at])
  not now[to].is_empty()
    and changed.filter(at => was[at].prose == now[to]) == [from]
    and changed.filter(at => now[at] == now[to]) == [to]
}

fn chapters_after(was: [ModelChapter], now: [List<Text>], day: Int) -> List<ModelChapter> {
  List.filled_by(4, at => {
    if [0, 1, 2, 3].find_where(from => is_renamed(was, now, from, at)) is some(from) {
      return was[from]
    }

    is_fresh = [0, 1, 2, 3].any(to => is_renamed(was, now, at, to))
    written = 10 * now[at].count(text => not was.any(chapter => chapter.prose.has(text)))
    reworked = 10 * was[at].prose.count(text => not now.any(prose => prose.has(text)))
    past = if is_fresh { [] } else { was[at].work }
    ModelChapter { prose: now[at], work: past + [DayWork { day, written, reworked }] }
  })
}

fn expect_same_work(state: State, model: [ModelChapter], day: Int) {
  date = time.date(Moment.epoch() + 24h * day)
  listed = state.chapter_work("book", Dates { from: date, to: date })
  expect listed.size == model.count(chapter => not chapter.prose.is_empty())
  for chapter in listed {
    name = Name.from_name(chapter.name) else panic("the test chose the name")
    work = model[Int(name)].work.filter(it => it.day == day)
    expect chapter.tally.reworked() == work.sum(it => it.reworked)
    expect chapter.tally.new.gained == work.sum(it => it.written)
  }
}

test "each chapter shows its own work on each day, whatever it's called" (steps: Steps) {
  var state = empty_book(), model = List.filled(4, ModelChapter {}), day = 0
  start =
    [Fate.extended, :extended, :trimmed].map(fate => Step { fates: [fate; 4], is_next_day: true })
  for number, step in start + steps {
    if step.is_next_day { day += 1 }
    now = List.filled_by(
      4,
      at => prose_after(step.fates[at], model, at, fresh_prose("{number}.{at}", 10)),
    )
    sent = Name.all.filter(name => step.fates[Int(name)] != :unsent)
    _ = record_prose(edit state, sent.map(name => (name.name, now[Int(name)])), day)
    model = chapters_after(model, now, day)
    for earlier in 0..=day { expect_same_work(state, model, earlier) }
  }
}

fn work_by_name(state: State, dates: Dates = Dates {}) -> Map<Text, Tally> {
  Map.of(state.chapter_work("book", dates), it => (it.name, it.tally))
}

test "a renamed chapter isn't charged for what its namesake lost, even in an earlier version" {
  var state = empty_book()
  longer = "{sixty("a")} {sixty("b")}"
  _ = record_prose(edit state, [("two", [sixty("a")])])
  _ = record_prose(edit state, [("one", [sixty("a")]), ("two", [longer])])

  // "one" keeps its paragraph too, so the one in "two" seems to be what's left of the longer one.
  receipt = record_prose(edit state, [("one", [sixty("a"), sixty("c")]), ("two", [sixty("a")])])
  expect receipt.lost() == 60 and work_by_name(state)["two"].lost() == 0
}

test "a chapter that starts afresh doesn't show a copy's removal from the one before it" {
  var state = empty_book()
  _ = record_prose(edit state, [("zero", ["***"]), ("one", ["***", sixty("a")])])
  _ = record_prose(edit state, [("zero", []), ("one", [sixty("b")]), ("two", ["***", sixty("a")])])
  expect work_by_name(state)["one"]
    == Tally { new: tally.Work { paragraphs: 1, words: 60, gained: 60 } }
}

test "work that was stored under a chapter's name is found, and follows a rename" {
  var state = empty_book()
  _ = record_prose(edit state, [("one", [sixty("a")])], day: 1)
  key = to_chapter_id(("book", "one", time.date(Moment.epoch()))) else panic("every key upgrades")
  state.chapter_days.put(key, Tally { cut: tally.Work { lost: 7 } })
  _ = record_prose(edit state, [("one", []), ("two", [sixty("a")])], day: 1)
  expect work_by_name(state)["two"].reworked() == 7
}

// ## Net work
// The model is its definition: what one save would have done in place of all of a day's.

fn date_of(day: Int) -> Date { time.date(Moment.epoch() + 24h * day) }

// A stretch of one of three texts, in tens of words. So drawn paragraphs often grow, shrink, split,
// overlap and come back.
type Stem = Int where 0 <= it <= 2
type Start = Int where 0 <= it <= 2
type Tens = Int where 1 <= it <= 4
data Stretch { stem: Stem, start: Start, tens: Tens }

fn Stretch.prose(self) -> Text {
  List.filled_by(10 * @tens, at => "{@stem}-{10 * @start + at}").join(" ")
}

// What a save does to each of three chapters. Taking another's text often renames it.
type Slot = Int where 0 <= it <= 2
type Stretches = List<Stretch> where it.size <= 3
type Rewrite = unsent | like(Slot) | with_more(Stretch) | only(Stretches)
data Sitting { rewrites: [Rewrite; 3], is_backwards: Bool }
type Sittings = List<Sitting> where 1 <= it.size <= 4
type Diary = List<Sittings> where it.size <= 4

// Edits the book, and returns the chapters to send.
fn Sitting.rewrite(self, edit book: List<List<Text>>) -> List<Draft> {
  was = copy book
  var sent = List<Draft>()
  for at, rewrite in @rewrites {
    book[at] = match rewrite {
      :unsent => continue
      :like(other) => was[other]
      :with_more(stretch) => was[at] + [stretch.prose()]
      :only(stretches) => stretches.map(stretch => stretch.prose())
    }

    sent.push(("{at}", book[at]))
  }

  if @is_backwards { sent.reversed() } else { sent }
}

test "a day's net work is that of one save with every chapter, and then stays" (diary: Diary) {
  var state = empty_book(), book = List.filled(3, List<Text>()), expected = Map<Int, Tally>()
  for day, sittings in diary {
    morning = copy state
    for sitting in sittings {
      _ = record_prose(edit state, sitting.rewrite(edit book), day)

      var instead = copy morning
      expected[day] = record_prose(edit instead, List.filled_by(3, at => ("{at}", book[at])), day)
      for earlier, work in expected { expect state.net_work("book", date_of(earlier)) == work }
    }
  }
}

fn record_paragraph(edit state: State, name: Str, paragraphs: [Paragraph], day: Int) {
  at = Moment.epoch() + 24h * day + 1s * state.saves.size()
  save = Save { at, chapters: Map.of_pairs([(Text(name), copy paragraphs)]) }
  _ = state.record(state.admit_writer("ann", "book"), save, at)
}

fn long_paragraph(words: paragraph.Words) -> Paragraph {
  Paragraph(words, List.filled_by(words, at => u64(at)))
}

test "a day remembers what it began with, however much its own saves crowd out" {
  var state = empty_book()
  is_cut = each(true, false)
  _ = record_prose(edit state, [("one", ["{sixty("a")} {sixty("b")}"])])
  _ = record_prose(edit state, [("one", if is_cut { [] } else { [sixty("a")] })])

  left: List<Paragraph> = if is_cut { [] } else { [long_paragraph(100_000)] }
  record_paragraph(edit state, "long", [long_paragraph(100_000 + max_recent_phrases)], day: 1)
  record_paragraph(edit state, "long", left, day: 1)
  receipt = record_prose(edit state, [("long", []), ("two", [sixty("b")])], day: 1)
  expect receipt.new.gained == 60
  expect state.net_work("book", date_of(1))
    == Tally { restored: tally.Work { paragraphs: 1, words: 60, gained: 60 } }

  // The next day has no use for it.
  _ = record_prose(edit state, [], day: 2)
  expect not state.cuts.has(("book", 2)) and not state.drops.has(("book", 2))
}

test "a day keeps nothing for a chapter that it left alone, or began and deleted" {
  var state = empty_book()
  _ = record_prose(edit state, [("one", [sixty("a")])])
  _ = record_prose(edit state, [("one", [sixty("a")]), ("two", [sixty("b")])], day: 1)
  _ = record_prose(edit state, [("two", []), ("three", [])], day: 1)
  expect state.openings.size() == 0
}

test "a day that was begun before the net view keeps the work of its saves" {
  var state = empty_book()
  writer = state.admit_writer("ann", "book")
  for step in 1..=6 {
    _ = record_prose(edit state, [("one", [fresh_prose("a", 10 * step)])])
    if step == 3 {
      // This is all that wasn't stored before the net view.
      state.open_days.clear()
      state.openings.clear()
      for key in state.gone.all().keys() {
        _ = state.gone.update(key, row => { row.since = 0 })
      }
    }
  }

  expect state.net_work_on(writer, date_of(0)) is none
  expect state.net_chapter_work("book", Dates {}) == state.chapter_work("book", Dates {})

  for step in 1..=6 {
    _ = record_prose(edit state, [("one", [sixty("a"), fresh_prose("b", 10 * step)])], day: 1)
  }

  days = state.with_net_work("book", state.daily_work(writer))
  expect state.net_work_on(writer, date_of(0)) is none
  expect days[0].1.tally.new.gained == 10 and days[0].1.tally.revised.gained == 50
  expect state.net_work_on(writer, date_of(1))
    == Tally { new: tally.Work { paragraphs: 1, words: 60, gained: 60 } }

  week = period.by_week(days)[0].1.tally
  expect week.new.gained == 70 and week.revised.gained == 50
  expect state.net_chapter_work("book", Dates {})[0].tally == week
}

// ## Net work and renames

fn net_by_name(state: State, dates: Dates = Dates {}) -> Map<Text, Tally> {
  Map.of(state.net_chapter_work("book", dates), it => (it.name, it.tally))
}

// A receipt goes by names, so it can take a renamed chapter's paragraph for another's copy of it,
// though net rework mustn't. If that can happen, these are the chapters that weren't renamed.
fn beside_renamed_copy(was: [ModelChapter], now: [List<Text>]) -> List<Int> {
  renamed = [0, 1, 2].filter(to => [0, 1, 2].any(from => is_renamed(was, now, from, to)))
  others = [0, 1, 2].filter(at => not renamed.has(at) and was[at].prose != now[at])
  has_copy = renamed.any(to => now[to].any(text => {
    others.any(at => now[at].has(text)) or was.count(it => it.prose.has(text)) > 1
  }))

  if has_copy { others } else { [] }
}

test "with one save a day, each chapter's net work is that of its saves" (sittings: Sittings) {
  var state = empty_book(), book = List.filled(3, List<Text>()), in_doubt = List<List<ChapterId>>()
  for day, sitting in sittings {
    was = book.map(prose => ModelChapter { prose }) + [ModelChapter {}]
    _ = sitting.rewrite(edit book)
    _ = record_prose(edit state, List.filled_by(3, at => ("{at}", book[at])), day)
    in_doubt.push(
      beside_renamed_copy(was, book + [List<Text>()])
        .map(at => chapter_id(state.chapter_ids, "book", "{at}"))
    )
    for earlier, ids in in_doubt {
      dates = Dates { from: date_of(earlier), to: date_of(earlier) }
      var net = net_by_name(state, dates), usual = work_by_name(state, dates)
      for at in 0..3 {
        if ids.has(chapter_id(state.chapter_ids, "book", "{at}")) {
          net.swap_remove("{at}")
          usual.swap_remove("{at}")
        }
      }

      expect net == usual
    }
  }
}

fn is_replaced(was: [ModelChapter], now: [List<Text>], at: Int) -> Bool {
  [0, 1, 2, 3].any(from => is_renamed(was, now, from, at))
    and not [0, 1, 2, 3].any(to => is_renamed(was, now, at, to))
}

// `mornings` has the prose that each chapter began the day with, and follows it through renames. It
// leaves out what went with a replaced chapter.
test "a chapter's net rework is what the book lost of its morning's text" (steps: Steps) {
  var state = empty_book(), model = List.filled(4, ModelChapter {}), day = 0
  var mornings = List.filled(4, List<Text>()), in_doubt = Set<Text>()
  start =
    [Fate.extended, :extended, :unsent].map(fate => Step { fates: [fate; 4], is_next_day: true })
  for number, step in start + steps {
    if step.is_next_day {
      day += 1
      mornings = model.map(chapter => chapter.prose)
      in_doubt = Set()
    }

    now = List.filled_by(
      4,
      at => prose_after(step.fates[at], model, at, fresh_prose("{number}.{at}", 10)),
    )
    _ = record_prose(edit state, Name.all.map(name => (name.name, now[Int(name)])), day)
    replaced = [0, 1, 2, 3].filter(at => is_replaced(model, now, at))
    for text in replaced.flat_map(at => model[at].prose) {
      if [0, 1, 2, 3].any(at => not replaced.has(at) and model[at].prose.has(text)) {
        // If several chapters began with it, nothing says whose copy has gone.
        if mornings.count(it => it.has(text)) > 1 { in_doubt.add(text) }
      } else if not now.any(prose => prose.has(text)) {
        for edit morning in mornings { morning.retain(it => it != text) }
      }
    }

    mornings = List.filled_by(4, at => {
      if [0, 1, 2, 3].find_where(from => is_renamed(model, now, from, at)) is some(from) {
        return mornings[from]
      }

      if [0, 1, 2, 3].any(to => is_renamed(model, now, at, to)) { [] } else { mornings[at] }
    })

    model = chapters_after(model, now, day)
    for name, work in net_by_name(state, Dates { from: date_of(day) }) {
      morning = mornings[Int(Name.from_name(name) else panic("the test chose the name"))]
      lost = morning.filter(text => not now.any(prose => prose.has(text)))
      expect 10 * lost.count(text => not in_doubt.has(text)) <= work.reworked() <= 10 * lost.size
    }
  }
}

test "a draft that replaces its original has only its own net rework" {
  var state = empty_book()
  (copied, is_edited_first) = (each(0, 100, 120), each(true, false))
  draft: List<Text> = if copied == 0 { [] } else { [fresh_prose("a", copied)] }
  _ = record_prose(edit state, [("one", [fresh_prose("a", 120)]), ("draft", draft + [sixty("b")])])

  edited: List<Text> = [fresh_prose("a", 90), sixty("b")]
  renamed = if is_edited_first { edited } else { draft + [sixty("b")] }
  _ = record_prose(edit state, [("draft", renamed)], day: 1)
  _ = record_prose(edit state, [("draft", []), ("one", renamed)], day: 1)
  _ = record_prose(edit state, [("one", edited)], day: 1)
  work = net_by_name(state, Dates { from: date_of(1) })["one"]
  expect work.reworked() == max(copied - 90, 0) and written_in(work) == 0
}

test "a chapter keeps its net rework on text that it took from the one that it replaces" {
  var state = empty_book()
  _ = record_prose(edit state, [("1", [sixty("a"), sixty("b")]), ("2", [sixty("c")])])
  merged: List<Text> = [fresh_prose("a", 50), sixty("c")]
  _ = record_prose(edit state, [("1", [sixty("b")]), ("2", merged)], day: 1)
  expect net_by_name(state)["2"].reworked() == 10
  _ = record_prose(edit state, [("1", merged), ("2", [])], day: 1)
  expect net_by_name(state)["1"].reworked() == 10
}

test "swapping two chapters' names changes the net rework of neither" (
  morning: [Stretches; 3],
  evening: [Stretches; 3],
  left_alone: Slot,
) {
  var state = empty_book()
  for day, book in [morning, evening] {
    _ = record_prose(edit state, List.filled_by(3, at => ("{at}", titled(book, at))), day)
  }

  was = net_by_name(state)
  (a, b) = ((left_alone + 1) % 3, (left_alone + 2) % 3)
  _ = record_prose(edit state, [("{a}", titled(evening, b)), ("{b}", titled(evening, a))], day: 1)
  now = net_by_name(state)
  for (from, to) in [(a, b), (b, a)] { expect now["{to}"].reworked() == was["{from}"].reworked() }
}

// With a title of its own, a chapter is never empty or the same as another.
fn titled(book: [Stretches], at: Int) -> List<Text> {
  [Text("title{at}")] + book[at].map(stretch => stretch.prose())
}

// ## A day of edits and renames

type Shelf = Int where 0 <= it <= 4
type Chore = write(Shelf, Stretches) | add(Shelf, Stretch) | rename(Shelf, Shelf) | next_day
type Chores = List<Chore> where it.size <= 12

// A manuscript and its prose. Each chapter is named for its index in `book`.
type Desk { state: State, book: List<List<Text>>, day: Int = 0 }

fn Desk.new(morning: [Stretches]) -> Desk {
  var desk = Desk { state: empty_book(), book: List.filled(5, List<Text>()) }
  for at, stretches in morning { desk.perform(:write(at + 1, stretches)) }
  desk.perform(:next_day)
  desk
}

fn Desk.perform(edit self, chore: Chore) {
  match chore {
    :write(at, stretches) => @book[at] = stretches.map(stretch => stretch.prose())
    :add(at, stretch) => @book[at].push(stretch.prose())
    :rename(from, to) => if not @book[from].is_empty() and @book[from] != @book[to] {
      @book[to] = @book[from]
      @book[from] = []
    }
    :next_day => @day += 1
  }

  _ = record_prose(edit @state, List.filled_by(@book.size, at => ("{at}", @book[at])), @day)
}

// Each chapter's rework in the two views.
fn Desk.rework(self) -> Map<Text, (Int, Int)> {
  net = net_by_name(@state)
  Map.of_pairs(
    work_by_name(@state).map((name, work) => (copy name, (work.reworked(), net[name].reworked())))
  )
}

fn expect_renames_keep_rework(morning: [Stretches], chores: [Chore]) {
  var desk = Desk(morning)
  for chore in chores { desk.perform(chore) }
  for from, prose in desk.book {
    for to, replaced in desk.book {
      if prose.is_empty() or prose == replaced { continue }
      var renamed = copy desk, expected = desk.rework()
      own = expected.swap_remove("{from}") else panic("a chapter with prose is ranked")
      expected["{to}"] = own
      for chore in [Chore.rename(from, to), :next_day] {
        renamed.perform(chore)
        expect renamed.rework() == expected
      }
    }
  }
}

test "no rename changes any chapter's rework" (morning: [Stretches; 3], chores: Chores) {
  expect_renames_keep_rework(morning, chores)
}

// Two chapters have an equal claim to a paragraph, so their order decides.
test "a rename keeps the order of a chapter that was renamed, deleted and written again" {
  (whole, half) = (Stretch { stem: 0, start: 0, tens: 4 }, Stretch { stem: 0, start: 0, tens: 2 })
  other = Stretch { ..half, stem: 1 }
  expect_renames_keep_rework(
    [[other], [whole]],
    [:rename(1, 4), :write(4, []), :next_day, :write(2, []), :add(3, half), :add(4, half)],
  )
}

// The draft has a text of its own, which it never loses.
test "a draft can take any of what it replaced, and have no rework" (
  original: Stretches,
  versions: List<Stretches>,
  is_renamed: Bool,
  taken: Stretches,
) {
  var desk = Desk([original])
  desk.book[4] = [sixty("draft")]
  at = if is_renamed { 2 } else { 1 }
  desk.perform(:rename(1, at))
  if desk.book[at].is_empty() { return }
  for version in versions.first_items(3) { desk.perform(:write(at, version)) }
  if desk.book[at].is_empty() { desk.perform(:write(at, original)) }

  desk.perform(:rename(4, at))
  for stretch in taken { desk.perform(:add(at, stretch)) }
  expect desk.rework()["{at}"] == (0, 0)
}

test "what a draft moved into the chapter that it replaces isn't its rework" (
  kept: AddedWords,
  words: PassageWords,
  behind: KeptWords,
  deleted: KeptWords,
) {
  (start, passage, end) =
    (fresh_prose("start", kept), fresh_prose("passage", words), fresh_prose("end", behind))
  var desk = Desk([])
  desk.book[0] = [sixty("own"), "{start} {passage} {end} {fresh_prose("deleted", deleted)}"]
  desk.book[1] = [fresh_prose("host", 400)]
  desk.perform(:next_day)
  desk.book[0] = [sixty("own"), "{start} {end}"].filter(prose => not prose.is_blank())
  desk.book[1] = ["{fresh_prose("host", 400)} {passage}"]
  desk.perform(:next_day)

  was = desk.rework()["0"]
  desk.perform(:rename(0, 1))
  expect desk.rework()["1"] == was
}

test "a draft's copy of a paragraph is its own to rework once it has replaced the original" {
  whole = Stretch { stem: 0, start: 0, tens: 4 }
  other = Stretch { ..whole, stem: 1 }
  var desk = Desk([[whole]])
  desk.perform(:write(2, [whole, other]))
  if each(true, false) { desk.perform(:next_day) }
  desk.perform(:rename(2, 1))
  desk.perform(:write(1, [Stretch { ..whole, tens: 3 }, other]))
  expect desk.rework()["1"] == (10, 10)
}

test "what went with a replaced chapter isn't rework, even if the draft gets its name back" {
  [a, b, c] =
    [0, 1, 2].map(stem => Stretch { stem, start: 0, tens: 4 }) else panic("there are three")
  var desk = Desk([[a, b], [c]])
  for chore in [Chore.add(3, b), :write(1, [a]), :rename(2, 3), :rename(3, 2)] {
    desk.perform(chore)
    expect desk.rework()["1"] == (0, 0)
  }
}

test "an opening from before there were remnants keeps what a rename had cut" {
  (kept, cut) = (from_prose(sixty("a")), from_prose(sixty("b")))
  id = ChapterId { first_name: "one", since: 0 }
  opening = Opening.upgrade(OpeningV1 { id, paragraphs: [kept, cut], discarded: [cut.digest] })
  expect opening.paragraphs == [kept, cut] and opening.remnants == [(2, none)]
}
