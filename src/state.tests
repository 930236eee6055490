// The helpers that the tests of the state's parts share, and then the tests of its rules.
import ./samples { Draft, from_prose }
import ./steps { Book, Step, Stretches, slots }

const today = date_of(0)

// Ann has a manuscript whose id is "book", and Ed is its editor.
fn anns_book() -> State {
  var state = State {}
  state.manuscripts.insert("book", Manuscript { writer_id: "ann", title: "The Lighthouse" })
  state.editors.insert(("book", "ed"), Moment.epoch())
  state
}

fn date_of(day: Int) -> Date { time.date(Moment.epoch() + 24h * day) }

// Each save is a second after the last.
fn record_save(edit state: State, chapters: [(Text, List<Paragraph>)], day: Int = 0) -> Tally {
  at = Moment.epoch() + 24h * day + 1s * state.saves.size()
  save = Save { at, chapters: Map.of_pairs(chapters) }
  Tally.of(state.record(state.admit_writer("ann", "book"), save, at).changes)
}

fn record_prose(edit state: State, drafts: [Draft], day: Int = 0) -> Tally {
  chapters = drafts.map(((name, prose)) => (name, prose.map(text => from_prose(text))))
  record_save(edit state, chapters, day)
}

fn written_in(work: Tally) -> Int { work.new.gained + work.revised.gained }

fn work_by_name(state: State, dates: Dates = Dates {}) -> Map<Text, Tally> {
  Map.of(state.chapter_work("book", dates), it => (it.name, it.tally))
}

fn net_by_name(state: State, dates: Dates = Dates {}) -> Map<Text, Tally> {
  Map.of(state.net_chapter_work("book", dates), it => (it.name, it.tally))
}

// Writes more paragraphs than one step erases, and cuts all but one.
fn write_and_cut(edit state: State, writer: Writer) {
  for count in [rows_per_step + 2, 1] {
    paragraphs = List.filled_by(count, index => Paragraph(1, [u64(index)]))
    save = Save { at: Moment.epoch(), chapters: Map.of_pairs([("one", paragraphs)]) }
    _ = state.record(writer, save, Moment.epoch())
  }
}

// Ann's manuscript, and the prose that she has saved in it.
type Desk { state: State = anns_book(), book: Book = Book {}, sends_every_chapter: Bool = true }

// Yesterday gave the chapters from "1" on these paragraphs, and today has begun with no change.
fn Desk.new(morning: [Stretches]) -> Desk {
  var desk = Desk {}
  for at, stretches in morning { desk.perform(:change(at + 1, :write(stretches))) }
  desk.save_tomorrow()
  desk
}

// Every step but `next_day` is a save.
fn Desk.perform(edit self, step: Step) {
  sent = @book.perform(step) else return
  _ = record_prose(
    edit @state,
    @book.drafts(if @sends_every_chapter { slots } else { sent }),
    @book.day,
  )
}

// Begins the next day, by saving the book as it is.
fn Desk.save_tomorrow(edit self) {
  @perform(:next_day)
  @perform(:change(0, :leave))
}

// ## The rules
// These tests break each rule in `State.rules` on purpose. The routes never do, so nothing else
// would notice if a rule were weakened or removed.

fn delete_book(edit state: State) {
  state.delete_manuscript(
    state.admit_writer("ann", "book") catch _ { panic("it's Ann's") },
    Moment.epoch(),
  )
}

fn is_allowed(user_id: Str, make_edit: fn(edit State)) -> Bool {
  is_allowed_in(anns_book(), user_id, make_edit)
}

fn is_allowed_in(before: State, user_id: Str, make_edit: fn(edit State)) -> Bool {
  var after = copy before, tx = saved_state.fake_tx(user_id, Moment.epoch())
  make_edit(edit after)
  saved_state.run_rules(before, after, edit tx)
  tx.broken_rule is none
}

test "only its writer can change a manuscript" {
  expect is_allowed("ann", state => state.manuscripts.remove("book"))
  expect not is_allowed("bo", state => state.manuscripts.remove("book"))

  stolen = Manuscript { writer_id: "bo", title: "Mine Now" }
  expect not is_allowed(each("ann", "bo"), state => state.manuscripts.put("book", stolen))
}

test "only its writer can change a manuscript's hour" {
  user = each("ann", "ed", "bo", "")
  writer = anns_book().admit_writer("ann", "book")
  expect is_allowed(user, state => state.set_day_start(writer, 4)) == (user == "ann")
}

test "only its writer can change what a manuscript holds" {
  user = each("ann", "bo", "")
  (prose, place) = (Paragraph(1, [1]), Gone { chapter: "one", position: 1 })
  first = ChapterId { first_name: "one", since: 0 }
  expect is_allowed(user, state => state.saves.put(("book", prose.digest), Moment.epoch()))
    == (user == "ann")
  expect is_allowed(user, state => state.cuts.put(("book", 1), [])) == (user == "ann")
  expect is_allowed(user, state => state.drops.put(("book", 1), [])) == (user == "ann")
  expect is_allowed(user, state => state.days.put(("book", today), Period {})) == (user == "ann")
  expect is_allowed(user, state => state.chapter_days.put(("book", first, today), Tally {}))
    == (user == "ann")
  expect is_allowed(user, state => state.chapter_ids.put(("book", "two"), first)) == (user == "ann")
  open = OpenDay { date: today, earlier_saves: 0 }
  opening = Opening { id: first, paragraphs: [] }
  expect is_allowed(user, state => state.open_days.put("book", open)) == (user == "ann")
  expect is_allowed(user, state => state.openings.put(("book", "one"), opening)) == (user == "ann")
  expect is_allowed(user, state => state.net_days.put(("book", today), Tally {})) == (user == "ann")
  expect is_allowed(user, state => state.net_chapter_days.put(("book", first, today), Tally {}))
    == (user == "ann")
  expect is_allowed(user, delete_book) == (user == "ann")
  expect not is_allowed(user, state => state.erasures.put("nobody's", Moment.epoch()))
  expect is_allowed(user, state => state.gone.put(("book", prose.digest), place)) == (user == "ann")
  expect is_allowed(user, state => state.chapters.put(("book", "one"), Chapter { paragraphs: [] }))
    == (user == "ann")
}

test "only its writer chooses a manuscript's editors, who may leave" {
  user = each("ann", "ed", "bo")
  expect is_allowed(user, state => state.editors.put(("book", "bo"), Moment.epoch()))
    == (user == "ann")
  expect is_allowed(user, state => state.editors.remove(("book", "ed"))) == (user != "bo")
}

test "only a deleted manuscript is erased" {
  expect not is_allowed("ann", state => state.erasures.put("book", Moment.epoch()))
}

test "a save or a cut paragraph is never forgotten, until its manuscript is deleted" {
  key = (Text("book"), Paragraph(1, [1]).digest)
  var before = anns_book()
  before.saves.put(key, Moment.epoch())
  before.gone.put(key, Gone { chapter: "one", position: 1 })

  is_deleted = each(false, true)
  if is_deleted { delete_book(edit before) }
  expect is_allowed_in(before, "ann", state => state.saves.remove(key)) == is_deleted
  expect is_allowed_in(before, "ann", state => state.gone.remove(key)) == is_deleted
  expect is_allowed_in(before, "ann", state => state.gone.put(key, Gone {
    chapter: "two",
    position: 1,
  }))
}

test "a day never loses a save, until its manuscript is deleted" {
  var before = anns_book()
  key = (Text("book"), today)
  before.days.put(key, Period { saves: 2 })

  is_deleted = each(false, true)
  if is_deleted { delete_book(edit before) }
  expect is_allowed_in(before, "ann", state => state.days.remove(key)) == is_deleted
  expect is_allowed_in(before, "ann", state => state.days.put(key, Period { saves: 1 }))
    == is_deleted
  expect is_allowed_in(before, "ann", state => state.days.put(key, Period { saves: 3 }))
}

test "a past day's net work never changes, until its manuscript is deleted" {
  var before = anns_book()
  key = (Text("book"), ChapterId { first_name: "one", since: 0 }, today)
  work = Tally { cut: tally.Work { lost: 1 } }
  before.net_days.put(("book", today), work)
  before.net_chapter_days.put(key, work)

  is_deleted = each(false, true)
  if is_deleted { delete_book(edit before) }
  expect is_allowed_in(before, "ann", state => state.net_days.remove(("book", today))) == is_deleted
  expect is_allowed_in(before, "ann", state => state.net_days.put(("book", today), Tally {}))
    == is_deleted
  expect is_allowed_in(before, "ann", state => state.net_chapter_days.remove(key)) == is_deleted
  expect is_allowed_in(before, "ann", state => state.net_chapter_days.put(key, Tally {}))
    == is_deleted
}

test "words gained minus words lost is the change in length" {
  (words, gained) = (each(4, 5), each(4, 5, 6))
  is_accepted = is_allowed("ann", state => {
    state.chapters.put(("book", "one"), Chapter { paragraphs: [Paragraph(words, [1])] })
    state.days.put(("book", today), Period {
      tally: Tally { revised: tally.Work { gained, lost: 1 } },
    })
  })

  expect is_accepted == (gained - 1 == words)
}
