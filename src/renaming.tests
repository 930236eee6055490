// A chapter's work follows it through renames. scenes/renames.tests has examples on the whole
// server.
import ./samples { AddedWords, KeptWords, PassageWords, fresh_prose, from_prose, sixty }

// ## In the view of saves
// The model keeps each chapter's work with its prose. Every paragraph has ten words.

type Name = one | two | three | four

// What a save does to the chapter that has a name.
type Fate = unsent | like(Name) | reversed_like(Name) | extended | trimmed | rewritten | deleted
data Step { fates: [Fate; 4], is_next_day: Bool }
type Steps = List<Step> where it.size <= 8

data DayWork { day: Int, written: Int, reworked: Int }
data ModelChapter { prose: List<Text> = [], work: List<DayWork> = [] }

fn prose_after(fate: Fate, chapters: [ModelChapter], at: Int, fresh: Str) -> List<Text> {
  own = chapters[at].prose
  match fate {
    :unsent => own
    :like(other) => chapters[Int(other)].prose
    :reversed_like(other) => chapters[Int(other)].prose.reversed()
    :extended => own + [Text(fresh)]
    :trimmed => if own.is_empty() { [] } else { copy own[1..] }
    :rewritten => [Text(fresh)]
    :deleted => []
  }
}

fn is_renamed(was: [ModelChapter], now: [List<Text>], from: Int, to: Int) -> Bool {
  changed = [0, 1, 2, 3].filter(at => was[at].prose != now[at])
  not now[to].is_empty()
    and changed.filter(at => was[at].prose == now[to]) == [from]
    and changed.filter(at => now[at] == now[to]) == [to]
}

fn chapters_after(was: [ModelChapter], now: [List<Text>], day: Int) -> List<ModelChapter> {
  List.filled_by(4, at => {
    if [0, 1, 2, 3].find_where(from => is_renamed(was, now, from, at)) is some(from) {
      return was[from]
    }

    is_fresh = [0, 1, 2, 3].any(to => is_renamed(was, now, at, to))
    written = 10 * now[at].count(text => not was.any(chapter => chapter.prose.has(text)))
    reworked = 10 * was[at].prose.count(text => not now.any(prose => prose.has(text)))
    past = if is_fresh { [] } else { was[at].work }
    ModelChapter { prose: now[at], work: past + [DayWork { day, written, reworked }] }
  })
}

fn expect_same_work(state: State, model: [ModelChapter], day: Int) {
  date = date_of(day)
  listed = state.chapter_work("book", Dates { from: date, to: date })
  expect listed.size == model.count(chapter => not chapter.prose.is_empty())
  for chapter in listed {
    name = Name.from_name(chapter.name) else panic("the test chose the name")
    work = model[Int(name)].work.filter(it => it.day == day)
    expect chapter.tally.reworked() == work.sum(it => it.reworked)
    expect chapter.tally.new.gained == work.sum(it => it.written)
  }
}

test "each chapter shows its own work on each day, whatever it's called" (steps: Steps) {
  var state = anns_book(), model = List.filled(4, ModelChapter {}), day = 0
  start =
    [Fate.extended, :extended, :trimmed].map(fate => Step { fates: [fate; 4], is_next_day: true })
  for number, step in start + steps {
    if step.is_next_day { day += 1 }
    now = List.filled_by(
      4,
      at => prose_after(step.fates[at], model, at, fresh_prose("{number}.{at}", 10)),
    )
    sent = Name.all.filter(name => step.fates[Int(name)] != :unsent)
    _ = record_prose(edit state, sent.map(name => (name.name, now[Int(name)])), day)
    model = chapters_after(model, now, day)
    for earlier in 0..=day { expect_same_work(state, model, earlier) }
  }
}

test "a renamed chapter isn't charged for what its namesake lost, even in an earlier version" {
  var state = anns_book()
  longer = "{sixty("a")} {sixty("b")}"
  _ = record_prose(edit state, [("two", [sixty("a")])])
  _ = record_prose(edit state, [("one", [sixty("a")]), ("two", [longer])])

  // "one" keeps its paragraph too, so the one in "two" seems to be what's left of the longer one.
  receipt = record_prose(edit state, [("one", [sixty("a"), sixty("c")]), ("two", [sixty("a")])])
  expect receipt.lost() == 60 and work_by_name(state)["two"].lost() == 0
}

test "a chapter that starts afresh doesn't show a copy's removal from the one before it" {
  var state = anns_book()
  _ = record_prose(edit state, [("zero", ["***"]), ("one", ["***", sixty("a")])])
  _ = record_prose(edit state, [("zero", []), ("one", [sixty("b")]), ("two", ["***", sixty("a")])])
  expect work_by_name(state)["one"]
    == Tally { new: tally.Work { paragraphs: 1, words: 60, gained: 60 } }
}

test "work that was stored under a chapter's name is found, and follows a rename" {
  var state = anns_book()
  _ = record_prose(edit state, [("one", [sixty("a")])], day: 1)
  key = to_chapter_id(("book", "one", time.date(Moment.epoch()))) else panic("every key upgrades")
  state.chapter_days.put(key, Tally { cut: tally.Work { lost: 7 } })
  _ = record_prose(edit state, [("one", []), ("two", [sixty("a")])], day: 1)
  expect work_by_name(state)["two"].reworked() == 7
}

// ## In the net view

// A receipt goes by names, so it can take a renamed chapter's paragraph for another's copy of it,
// though net rework mustn't. If that can happen, these are the chapters that weren't renamed.
fn beside_renamed_copy(was: [ModelChapter], now: [List<Text>]) -> List<Int> {
  renamed = [0, 1, 2].filter(to => [0, 1, 2].any(from => is_renamed(was, now, from, to)))
  others = [0, 1, 2].filter(at => not renamed.has(at) and was[at].prose != now[at])
  has_copy = renamed.any(to => now[to].any(text => {
    others.any(at => now[at].has(text)) or was.count(it => it.prose.has(text)) > 1
  }))

  if has_copy { others } else { [] }
}

test "with one save a day, each chapter's net work is that of its saves" (sittings: Sittings) {
  var state = anns_book(), book = List.filled(3, List<Text>()), in_doubt = List<List<ChapterId>>()
  for day, sitting in sittings {
    was = book.map(prose => ModelChapter { prose }) + [ModelChapter {}]
    _ = sitting.rewrite(edit book)
    _ = record_prose(edit state, List.filled_by(3, at => ("{at}", book[at])), day)
    in_doubt.push(
      beside_renamed_copy(was, book + [List<Text>()])
        .map(at => chapter_id(state.chapter_ids, "book", "{at}"))
    )
    for earlier, ids in in_doubt {
      dates = Dates { from: date_of(earlier), to: date_of(earlier) }
      var net = net_by_name(state, dates), usual = work_by_name(state, dates)
      for at in 0..3 {
        if ids.has(chapter_id(state.chapter_ids, "book", "{at}")) {
          net.swap_remove("{at}")
          usual.swap_remove("{at}")
        }
      }

      expect net == usual
    }
  }
}

fn is_replaced(was: [ModelChapter], now: [List<Text>], at: Int) -> Bool {
  [0, 1, 2, 3].any(from => is_renamed(was, now, from, at))
    and not [0, 1, 2, 3].any(to => is_renamed(was, now, at, to))
}

// `mornings` has the prose that each chapter began the day with, and follows it through renames. It
// leaves out what went with a replaced chapter.
test "a chapter's net rework is what the book lost of its morning's text" (steps: Steps) {
  var state = anns_book(), model = List.filled(4, ModelChapter {}), day = 0
  var mornings = List.filled(4, List<Text>()), in_doubt = Set<Text>()
  start =
    [Fate.extended, :extended, :unsent].map(fate => Step { fates: [fate; 4], is_next_day: true })
  for number, step in start + steps {
    if step.is_next_day {
      day += 1
      mornings = model.map(chapter => chapter.prose)
      in_doubt = Set()
    }

    now = List.filled_by(
      4,
      at => prose_after(step.fates[at], model, at, fresh_prose("{number}.{at}", 10)),
    )
    _ = record_prose(edit state, Name.all.map(name => (name.name, now[Int(name)])), day)
    replaced = [0, 1, 2, 3].filter(at => is_replaced(model, now, at))
    for text in replaced.flat_map(at => model[at].prose) {
      if [0, 1, 2, 3].any(at => not replaced.has(at) and model[at].prose.has(text)) {
        // If several chapters began with it, nothing says whose copy has gone.
        if mornings.count(it => it.has(text)) > 1 { in_doubt.add(text) }
      } else if not now.any(prose => prose.has(text)) {
        for edit morning in mornings { morning.retain(it => it != text) }
      }
    }

    mornings = List.filled_by(4, at => {
      if [0, 1, 2, 3].find_where(from => is_renamed(model, now, from, at)) is some(from) {
        return mornings[from]
      }

      if [0, 1, 2, 3].any(to => is_renamed(model, now, at, to)) { [] } else { mornings[at] }
    })

    model = chapters_after(model, now, day)
    for name, work in net_by_name(state, Dates { from: date_of(day) }) {
      morning = mornings[Int(Name.from_name(name) else panic("the test chose the name"))]
      lost = morning.filter(text => not now.any(prose => prose.has(text)))
      expect 10 * lost.count(text => not in_doubt.has(text)) <= work.reworked() <= 10 * lost.size
    }
  }
}

test "swapping two chapters' names changes the net rework of neither" (
  morning: [Stretches; 3],
  evening: [Stretches; 3],
  left_alone: Slot,
) {
  var state = anns_book()
  for day, book in [morning, evening] {
    _ = record_prose(edit state, List.filled_by(3, at => ("{at}", titled(book, at))), day)
  }

  was = net_by_name(state)
  (a, b) = ((left_alone + 1) % 3, (left_alone + 2) % 3)
  _ = record_prose(edit state, [("{a}", titled(evening, b)), ("{b}", titled(evening, a))], day: 1)
  now = net_by_name(state)
  for (from, to) in [(a, b), (b, a)] { expect now["{to}"].reworked() == was["{from}"].reworked() }
}

// With a title of its own, a chapter is never empty or the same as another.
fn titled(book: [Stretches], at: Int) -> List<Text> {
  [Text("title{at}")] + book[at].map(stretch => stretch.prose())
}

fn expect_renames_keep_rework(morning: [Stretches], chores: [Chore]) {
  var desk = Desk(morning)
  for chore in chores { desk.perform(chore) }
  for from, prose in desk.book {
    for to, replaced in desk.book {
      if prose.is_empty() or prose == replaced { continue }
      var renamed = copy desk, expected = desk.rework()
      own = expected.swap_remove("{from}") else panic("a chapter with prose is ranked")
      expected["{to}"] = own
      for chore in [Chore.rename(from, to), :next_day] {
        renamed.perform(chore)
        expect renamed.rework() == expected
      }
    }
  }
}

test "no rename changes any chapter's rework" (morning: [Stretches; 3], chores: Chores) {
  expect_renames_keep_rework(morning, chores)
}

// Two chapters have an equal claim to a paragraph, so their order decides.
test "a rename keeps the order of a chapter that was renamed, deleted and written again" {
  (whole, half) = (Stretch { stem: 0, start: 0, tens: 4 }, Stretch { stem: 0, start: 0, tens: 2 })
  other = Stretch { ..half, stem: 1 }
  expect_renames_keep_rework(
    [[other], [whole]],
    [:rename(1, 4), :write(4, []), :next_day, :write(2, []), :add(3, half), :add(4, half)],
  )
}

// ## When a rename replaces a chapter

test "a draft that replaces its original has only its own net rework" {
  var state = anns_book()
  (copied, is_edited_first) = (each(0, 100, 120), each(true, false))
  draft: List<Text> = if copied == 0 { [] } else { [fresh_prose("a", copied)] }
  _ = record_prose(edit state, [("one", [fresh_prose("a", 120)]), ("draft", draft + [sixty("b")])])

  edited: List<Text> = [fresh_prose("a", 90), sixty("b")]
  renamed = if is_edited_first { edited } else { draft + [sixty("b")] }
  _ = record_prose(edit state, [("draft", renamed)], day: 1)
  _ = record_prose(edit state, [("draft", []), ("one", renamed)], day: 1)
  _ = record_prose(edit state, [("one", edited)], day: 1)
  work = net_by_name(state, Dates { from: date_of(1) })["one"]
  expect work.reworked() == max(copied - 90, 0) and written_in(work) == 0
}

test "a chapter keeps its net rework on text that it took from the one that it replaces" {
  var state = anns_book()
  _ = record_prose(edit state, [("1", [sixty("a"), sixty("b")]), ("2", [sixty("c")])])
  merged: List<Text> = [fresh_prose("a", 50), sixty("c")]
  _ = record_prose(edit state, [("1", [sixty("b")]), ("2", merged)], day: 1)
  expect net_by_name(state)["2"].reworked() == 10
  _ = record_prose(edit state, [("1", merged), ("2", [])], day: 1)
  expect net_by_name(state)["1"].reworked() == 10
}

// The draft has a text of its own, which it never loses.
test "a draft can take any of what it replaced, and have no rework" (
  original: Stretches,
  versions: List<Stretches>,
  is_renamed: Bool,
  taken: Stretches,
) {
  var desk = Desk([original])
  desk.book[4] = [sixty("draft")]
  at = if is_renamed { 2 } else { 1 }
  desk.perform(:rename(1, at))
  if desk.book[at].is_empty() { return }
  for version in versions.first_items(3) { desk.perform(:write(at, version)) }
  if desk.book[at].is_empty() { desk.perform(:write(at, original)) }

  desk.perform(:rename(4, at))
  for stretch in taken { desk.perform(:add(at, stretch)) }
  expect desk.rework()["{at}"] == (0, 0)
}

test "what a draft moved into the chapter that it replaces isn't its rework" (
  kept: AddedWords,
  words: PassageWords,
  behind: KeptWords,
  deleted: KeptWords,
) {
  (start, passage, end) =
    (fresh_prose("start", kept), fresh_prose("passage", words), fresh_prose("end", behind))
  var desk = Desk([])
  desk.book[0] = [sixty("own"), "{start} {passage} {end} {fresh_prose("deleted", deleted)}"]
  desk.book[1] = [fresh_prose("host", 400)]
  desk.perform(:next_day)
  desk.book[0] = [sixty("own"), "{start} {end}"].filter(prose => not prose.is_blank())
  desk.book[1] = ["{fresh_prose("host", 400)} {passage}"]
  desk.perform(:next_day)

  was = desk.rework()["0"]
  desk.perform(:rename(0, 1))
  expect desk.rework()["1"] == was
}

test "a draft's copy of a paragraph is its own to rework once it has replaced the original" {
  whole = Stretch { stem: 0, start: 0, tens: 4 }
  other = Stretch { ..whole, stem: 1 }
  var desk = Desk([[whole]])
  desk.perform(:write(2, [whole, other]))
  if each(true, false) { desk.perform(:next_day) }
  desk.perform(:rename(2, 1))
  desk.perform(:write(1, [Stretch { ..whole, tens: 3 }, other]))
  expect desk.rework()["1"] == (10, 10)
}

test "what went with a replaced chapter isn't rework, even if the draft gets its name back" {
  [a, b, c] =
    [0, 1, 2].map(stem => Stretch { stem, start: 0, tens: 4 }) else panic("there are three")
  var desk = Desk([[a, b], [c]])
  for chore in [Chore.add(3, b), :write(1, [a]), :rename(2, 3), :rename(3, 2)] {
    desk.perform(chore)
    expect desk.rework()["1"] == (0, 0)
  }
}

test "an opening from before there were remnants keeps what a rename had cut" {
  (kept, cut) = (from_prose(sixty("a")), from_prose(sixty("b")))
  id = ChapterId { first_name: "one", since: 0 }
  opening = Opening.upgrade(OpeningV1 { id, paragraphs: [kept, cut], discarded: [cut.digest] })
  expect opening.paragraphs == [kept, cut] and opening.remnants == [(2, none)]
}
