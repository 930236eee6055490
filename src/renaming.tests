// A chapter's work follows it through renames. scenes/renames.tests has examples on the whole
// server.
import ./samples { AddedWords, KeptWords, PassageWords, fresh_prose, from_prose, sixty }
import ./steps { Book, Edit, Slot, Step, Steps, Stretch, Stretches, slots }

// A model of one save, by each chapter's prose before and after it.
data Turn { was: List<List<Text>>, now: List<List<Text>> }

// Returns none if the step isn't a save.
fn Desk.take_turn(edit self, step: Step) -> Turn? {
  was = copy @book.chapters
  @perform(step)
  if step is :next_day { none } else { Turn { was, now: @book.chapters } }
}

fn Turn.renames(self, from: Slot, to: Slot) -> Bool {
  changed = slots.filter(at => @was[at] != @now[at])
  not @now[to].is_empty()
    and changed.filter(at => @was[at] == @now[to]) == [from]
    and changed.filter(at => @now[at] == @now[to]) == [to]
}

fn Turn.old_slot(self, to: Slot) -> Slot? { slots.first_where(from => @renames(from, to)) }
fn Turn.vacates(self, from: Slot) -> Bool { slots.any(to => @renames(from, to)) }
fn Turn.replaces(self, at: Slot) -> Bool { @old_slot(at) is not none and not @vacates(at) }

// Each chapter takes its list through a rename, and a new one under the old name has none.
fn Turn.follow<T: Copy>(self, lists: [List<T>]) -> List<List<T>> {
  slots.map(at => {
    if @old_slot(at) is some(from) { return lists[from] }
    if @vacates(at) { [] } else { lists[at] }
  })
}

fn is_in(chapters: [List<Text>], text: Str) -> Bool { chapters.any(prose => prose.has(text)) }

// Each edit is made to every chapter, on a day of its own.
fn first_days(edits: [Edit]) -> List<Step> {
  edits.flat_map(it => [Step.next_day, :change_all([it; 5], false)])
}

const add_one = Edit.add(Stretch { stem: 0, start: 0, tens: 1 })

// ## In the view of saves

data DayWork { day: Int, written: Int, reworked: Int }

fn expect_same_work(desk: Desk, model: [List<DayWork>], day: Int) {
  listed = work_by_name(desk.state, Dates { from: date_of(day), to: date_of(day) })
  standing = slots.filter(at => not desk.book.chapters[at].is_empty())
  expect listed.size == standing.size
  for at in standing {
    work = model[at].filter(it => it.day == day)
    expect listed["{at}"].reworked() == work.sum(it => it.reworked)
    expect listed["{at}"].new.gained == work.sum(it => it.written)
  }
}

// Every paragraph has ten words.
test "each chapter shows its own work on each day, whatever it's called" (steps: Steps) {
  var desk = Desk { book: Book { writes_afresh: true }, sends_every_chapter: false }
  var model = List.filled(5, List<DayWork>())
  for step in first_days([add_one, add_one, :trim]) + steps {
    turn = desk.take_turn(step) else continue
    model = turn.follow(model)
    for at in slots.filter(at => turn.old_slot(at) is none) {
      written = 10 * turn.now[at].count(text => not is_in(turn.was, text))
      reworked = 10 * turn.was[at].count(text => not is_in(turn.now, text))
      model[at].push(DayWork { day: desk.book.day, written, reworked })
    }

    for day in 0..=desk.book.day { expect_same_work(desk, model, day) }
  }
}

test "a renamed chapter isn't charged for what its namesake lost, even in an earlier version" {
  var state = anns_book()
  longer = "{sixty("a")} {sixty("b")}"
  _ = record_prose(edit state, [("two", [sixty("a")])])
  _ = record_prose(edit state, [("one", [sixty("a")]), ("two", [longer])])

  // "one" keeps its paragraph too, so the one in "two" seems to be what's left of the longer one.
  receipt = record_prose(edit state, [("one", [sixty("a"), sixty("c")]), ("two", [sixty("a")])])
  expect receipt.lost() == 60 and work_by_name(state)["two"].lost() == 0
}

test "a chapter that starts afresh doesn't show a copy's removal from the one before it" {
  var state = anns_book()
  _ = record_prose(edit state, [("zero", ["***"]), ("one", ["***", sixty("a")])])
  _ = record_prose(edit state, [("zero", []), ("one", [sixty("b")]), ("two", ["***", sixty("a")])])
  expect work_by_name(state)["one"]
    == Tally { new: tally.Work { paragraphs: 1, words: 60, gained: 60 } }
}

test "work that was stored under a chapter's name is found, and follows a rename" {
  var state = anns_book()
  _ = record_prose(edit state, [("one", [sixty("a")])], day: 1)
  key = to_chapter_id(("book", "one", time.date(Moment.epoch()))) else panic("every key upgrades")
  state.chapter_days.put(key, Tally { cut: tally.Work { lost: 7 } })
  _ = record_prose(edit state, [("one", []), ("two", [sixty("a")])], day: 1)
  expect work_by_name(state)["two"].reworked() == 7
}

// ## In the net view

// A receipt goes by names, so it can take a renamed chapter's paragraph for another's copy of it,
// though net rework mustn't. If that can happen, these are the chapters that weren't renamed.
fn Turn.beside_renamed_copy(self) -> List<Slot> {
  renamed = slots.filter(at => @old_slot(at) is not none)
  others = slots.filter(at => not renamed.has(at) and @was[at] != @now[at])
  has_copy = renamed.any(to => @now[to].any(text => {
    others.any(at => @now[at].has(text)) or @was.count(prose => prose.has(text)) > 1
  }))

  if has_copy { others } else { [] }
}

fn Desk.id_of(self, at: Slot) -> ChapterId { chapter_id(@state.chapter_ids, "book", "{at}") }

test "with one save a day, each chapter's net work is that of its saves" (steps: Steps) {
  var desk = Desk {}, in_doubt = List<List<ChapterId>>()
  for step in steps.filter(step => step is not :next_day) {
    turn = desk.take_turn(step) else panic("it's a save")
    in_doubt.push(turn.beside_renamed_copy().map(at => desk.id_of(at)))
    for day, ids in in_doubt {
      dates = Dates { from: date_of(day), to: date_of(day) }
      var net = net_by_name(desk.state, dates), usual = work_by_name(desk.state, dates)
      for at in slots.filter(at => ids.has(desk.id_of(at))) {
        net.swap_remove("{at}")
        usual.swap_remove("{at}")
      }

      expect net == usual
    }

    desk.perform(:next_day)
  }
}

// `mornings` has the prose that each chapter began the day with, and follows it through renames. It
// leaves out what went with a replaced chapter. Every paragraph has ten words.
test "a chapter's net rework is what the book lost of its morning's text" (steps: Steps) {
  var desk = Desk { book: Book { writes_afresh: true } }
  var mornings = copy desk.book.chapters, in_doubt = Set<Text>()
  for step in first_days([add_one, add_one, :leave]) + steps {
    turn = desk.take_turn(step) else {
      mornings = copy desk.book.chapters
      in_doubt = Set()
      continue
    }

    replaced = slots.filter(at => turn.replaces(at))
    for text in replaced.flat_map(at => turn.was[at]) {
      if slots.any(at => not replaced.has(at) and turn.was[at].has(text)) {
        // If several chapters began with it, nothing says whose copy has gone.
        if mornings.count(it => it.has(text)) > 1 { in_doubt.add(text) }
      } else if not is_in(turn.now, text) {
        for edit morning in mornings { morning.retain(it => it != text) }
      }
    }

    mornings = turn.follow(mornings)
    for name, work in net_by_name(desk.state, Dates { from: date_of(desk.book.day) }) {
      morning = mornings[name.to_int() else panic("a chapter is named for its slot")]
      lost = morning.filter(text => not is_in(turn.now, text))
      expect 10 * lost.count(text => not in_doubt.has(text)) <= work.reworked() <= 10 * lost.size
    }
  }
}

type Third = Int where 0 <= it <= 2

test "swapping two chapters' names changes the net rework of neither" (
  morning: [Stretches; 3],
  evening: [Stretches; 3],
  left_alone: Third,
) {
  var state = anns_book()
  for day, book in [morning, evening] {
    _ = record_prose(edit state, List.filled_by(3, at => ("{at}", titled(book, at))), day)
  }

  was = net_by_name(state)
  (a, b) = ((left_alone + 1) % 3, (left_alone + 2) % 3)
  _ = record_prose(edit state, [("{a}", titled(evening, b)), ("{b}", titled(evening, a))], day: 1)
  now = net_by_name(state)
  for (from, to) in [(a, b), (b, a)] { expect now["{to}"].reworked() == was["{from}"].reworked() }
}

// With a title of its own, a chapter is never empty or the same as another.
fn titled(book: [Stretches], at: Int) -> List<Text> {
  [Text("title{at}")] + book[at].map(stretch => stretch.prose())
}

// Each chapter's rework in the two views.
fn Desk.rework(self) -> Map<Text, (Int, Int)> {
  net = net_by_name(@state)
  Map.of_pairs(
    work_by_name(@state).map((name, work) => (copy name, (work.reworked(), net[name].reworked())))
  )
}

// Takes the steps, and then tries every rename that could follow them.
fn expect_renames_keep_rework(morning: [Stretches], steps: [Step]) {
  var desk = Desk(morning)
  for step in steps { desk.perform(step) }
  for from, prose in desk.book.chapters {
    for to, replaced in desk.book.chapters {
      if prose.is_empty() or prose == replaced { continue }
      var renamed = copy desk, expected = desk.rework()
      own = expected.swap_remove("{from}") else panic("a chapter with prose is ranked")
      expected["{to}"] = own
      renamed.perform(:rename(from, to))
      expect renamed.rework() == expected
      renamed.save_tomorrow()
      expect renamed.rework() == expected
    }
  }
}

test "no rename changes any chapter's rework" (morning: [Stretches; 3], steps: Steps) {
  expect_renames_keep_rework(morning, steps)
}

// Two chapters have an equal claim to a paragraph, so their order decides.
test "a rename keeps the order of a chapter that was renamed, deleted and written again" {
  (whole, half) = (Stretch { stem: 0, start: 0, tens: 4 }, Stretch { stem: 0, start: 0, tens: 2 })
  other = Stretch { ..half, stem: 1 }
  expect_renames_keep_rework(
    [[other], [whole]],
    [
      :rename(1, 4),
      :change(4, :write([])),
      :next_day,
      :change(2, :write([])),
      :change(3, :add(half)),
      :change(4, :add(half)),
    ],
  )
}

// ## When a rename replaces a chapter

test "a draft that replaces its original has only its own net rework" {
  var state = anns_book()
  (copied, is_edited_first) = (each(0, 100, 120), each(true, false))
  draft: List<Text> = if copied == 0 { [] } else { [fresh_prose("a", copied)] }
  _ = record_prose(edit state, [("one", [fresh_prose("a", 120)]), ("draft", draft + [sixty("b")])])

  edited: List<Text> = [fresh_prose("a", 90), sixty("b")]
  renamed = if is_edited_first { edited } else { draft + [sixty("b")] }
  _ = record_prose(edit state, [("draft", renamed)], day: 1)
  _ = record_prose(edit state, [("draft", []), ("one", renamed)], day: 1)
  _ = record_prose(edit state, [("one", edited)], day: 1)
  work = net_by_name(state, Dates { from: date_of(1) })["one"]
  expect work.reworked() == max(copied - 90, 0) and written_in(work) == 0
}

test "a chapter keeps its net rework on text that it took from the one that it replaces" {
  var state = anns_book()
  _ = record_prose(edit state, [("1", [sixty("a"), sixty("b")]), ("2", [sixty("c")])])
  merged: List<Text> = [fresh_prose("a", 50), sixty("c")]
  _ = record_prose(edit state, [("1", [sixty("b")]), ("2", merged)], day: 1)
  expect net_by_name(state)["2"].reworked() == 10
  _ = record_prose(edit state, [("1", merged), ("2", [])], day: 1)
  expect net_by_name(state)["1"].reworked() == 10
}

// The draft has a text of its own, which it never loses.
test "a draft can take any of what it replaced, and have no rework" (
  original: Stretches,
  versions: List<Stretches>,
  is_renamed: Bool,
  taken: Stretches,
) {
  var desk = Desk([original])
  desk.book.chapters[4] = [sixty("draft")]
  at = if is_renamed { 2 } else { 1 }
  desk.perform(:rename(1, at))
  if desk.book.chapters[at].is_empty() { return }
  for version in versions.first_items(3) { desk.perform(:change(at, :write(version))) }
  if desk.book.chapters[at].is_empty() { desk.perform(:change(at, :write(original))) }

  desk.perform(:rename(4, at))
  for stretch in taken { desk.perform(:change(at, :add(stretch))) }
  expect desk.rework()["{at}"] == (0, 0)
}

test "what a draft moved into the chapter that it replaces isn't its rework" (
  kept: AddedWords,
  words: PassageWords,
  behind: KeptWords,
  deleted: KeptWords,
) {
  (start, passage, end) =
    (fresh_prose("start", kept), fresh_prose("passage", words), fresh_prose("end", behind))
  var desk = Desk([])
  desk.book.chapters[0] = [
    sixty("own"),
    "{start} {passage} {end} {fresh_prose("deleted", deleted)}",
  ]
  desk.book.chapters[1] = [fresh_prose("host", 400)]
  desk.save_tomorrow()
  desk.book.chapters[0] = [sixty("own"), "{start} {end}"].filter(prose => not prose.is_blank())
  desk.book.chapters[1] = ["{fresh_prose("host", 400)} {passage}"]
  desk.save_tomorrow()

  was = desk.rework()["0"]
  desk.perform(:rename(0, 1))
  expect desk.rework()["1"] == was
}

test "a draft's copy of a paragraph is its own to rework once it has replaced the original" {
  whole = Stretch { stem: 0, start: 0, tens: 4 }
  other = Stretch { ..whole, stem: 1 }
  var desk = Desk([[whole]])
  desk.perform(:change(2, :write([whole, other])))
  if each(true, false) { desk.save_tomorrow() }
  desk.perform(:rename(2, 1))
  desk.perform(:change(1, :write([Stretch { ..whole, tens: 3 }, other])))
  expect desk.rework()["1"] == (10, 10)
}

test "what went with a replaced chapter isn't rework, even if the draft gets its name back" {
  [a, b, c] =
    [0, 1, 2].map(stem => Stretch { stem, start: 0, tens: 4 }) else panic("there are three")
  var desk = Desk([[a, b], [c]])
  for step in [Step.change(3, :add(b)), :change(1, :write([a])), :rename(2, 3), :rename(3, 2)] {
    desk.perform(step)
    expect desk.rework()["1"] == (0, 0)
  }
}

test "an opening from before there were remnants keeps what a rename had cut" {
  (kept, cut) = (from_prose(sixty("a")), from_prose(sixty("b")))
  id = ChapterId { first_name: "one", since: 0 }
  opening = Opening.upgrade(OpeningV1 { id, paragraphs: [kept, cut], discarded: [cut.digest] })
  expect opening.paragraphs == [kept, cut] and opening.remnants == [(2, none)]
}
