// These tests break each rule in `State.rules` on purpose. The routes never do, so nothing else
// would notice if a rule were weakened or removed.

const today = time.date(Moment.epoch())

// Ann has a manuscript whose id is "book", and Ed is its editor.
fn anns_state() -> State {
  var state = State {}
  state.manuscripts.insert("book", Manuscript { writer_id: "ann", title: "The Lighthouse" })
  state.editors.insert(("book", "ed"), Moment.epoch())
  state
}

fn delete_book(edit state: State) {
  state.delete_manuscript(
    state.admit_writer("ann", "book") catch _ { panic("it's Ann's") },
    Moment.epoch(),
  )
}

fn is_allowed(user_id: Str, make_edit: fn(edit State)) -> Bool {
  is_allowed_in(anns_state(), user_id, make_edit)
}

fn is_allowed_in(before: State, user_id: Str, make_edit: fn(edit State)) -> Bool {
  var after = copy before, tx = saved_state.fake_tx(user_id, Moment.epoch())
  make_edit(edit after)
  saved_state.run_rules(before, after, edit tx)
  tx.broken_rule is none
}

test "only its writer can change a manuscript" {
  expect is_allowed("ann", state => state.manuscripts.remove("book"))
  expect not is_allowed("bo", state => state.manuscripts.remove("book"))

  stolen = Manuscript { writer_id: "bo", title: "Mine Now" }
  expect not is_allowed(each("ann", "bo"), state => state.manuscripts.put("book", stolen))
}

test "only its writer can change a manuscript's hour" {
  user = each("ann", "ed", "bo", "")
  writer = anns_state().admit_writer("ann", "book")
  expect is_allowed(user, state => state.set_day_start(writer, 4)) == (user == "ann")
}

test "only its writer can change what a manuscript holds" {
  user = each("ann", "bo", "")
  (prose, place) = (Paragraph(1, [1]), Gone { chapter: "one", position: 1 })
  first = ChapterId { first_name: "one", since: 0 }
  expect is_allowed(user, state => state.saves.put(("book", prose.digest), Moment.epoch()))
    == (user == "ann")
  expect is_allowed(user, state => state.cuts.put(("book", 1), [])) == (user == "ann")
  expect is_allowed(user, state => state.drops.put(("book", 1), [])) == (user == "ann")
  expect is_allowed(user, state => state.days.put(("book", today), Period {})) == (user == "ann")
  expect is_allowed(user, state => state.chapter_days.put(("book", first, today), Tally {}))
    == (user == "ann")
  expect is_allowed(user, state => state.chapter_ids.put(("book", "two"), first)) == (user == "ann")
  open = OpenDay { date: today, earlier_saves: 0 }
  opening = Opening { id: first, paragraphs: [] }
  expect is_allowed(user, state => state.open_days.put("book", open)) == (user == "ann")
  expect is_allowed(user, state => state.openings.put(("book", "one"), opening)) == (user == "ann")
  expect is_allowed(user, state => state.net_days.put(("book", today), Tally {})) == (user == "ann")
  expect is_allowed(user, state => state.net_chapter_days.put(("book", first, today), Tally {}))
    == (user == "ann")
  expect is_allowed(user, delete_book) == (user == "ann")
  expect not is_allowed(user, state => state.erasures.put("nobody's", Moment.epoch()))
  expect is_allowed(user, state => state.gone.put(("book", prose.digest), place)) == (user == "ann")
  expect is_allowed(user, state => state.chapters.put(("book", "one"), Chapter { paragraphs: [] }))
    == (user == "ann")
}

test "only its writer chooses a manuscript's editors, who may leave" {
  user = each("ann", "ed", "bo")
  expect is_allowed(user, state => state.editors.put(("book", "bo"), Moment.epoch()))
    == (user == "ann")
  expect is_allowed(user, state => state.editors.remove(("book", "ed"))) == (user != "bo")
}

test "only a deleted manuscript is erased" {
  expect not is_allowed("ann", state => state.erasures.put("book", Moment.epoch()))
}

test "a save or a cut paragraph is never forgotten, until its manuscript is deleted" {
  key = (Text("book"), Paragraph(1, [1]).digest)
  var before = anns_state()
  before.saves.put(key, Moment.epoch())
  before.gone.put(key, Gone { chapter: "one", position: 1 })

  is_deleted = each(false, true)
  if is_deleted { delete_book(edit before) }
  expect is_allowed_in(before, "ann", state => state.saves.remove(key)) == is_deleted
  expect is_allowed_in(before, "ann", state => state.gone.remove(key)) == is_deleted
  expect is_allowed_in(before, "ann", state => state.gone.put(key, Gone {
    chapter: "two",
    position: 1,
  }))
}

test "a day never loses a save, until its manuscript is deleted" {
  var before = anns_state()
  key = (Text("book"), today)
  before.days.put(key, Period { saves: 2 })

  is_deleted = each(false, true)
  if is_deleted { delete_book(edit before) }
  expect is_allowed_in(before, "ann", state => state.days.remove(key)) == is_deleted
  expect is_allowed_in(before, "ann", state => state.days.put(key, Period { saves: 1 }))
    == is_deleted
  expect is_allowed_in(before, "ann", state => state.days.put(key, Period { saves: 3 }))
}

test "a past day's net work never changes, until its manuscript is deleted" {
  var before = anns_state()
  key = (Text("book"), ChapterId { first_name: "one", since: 0 }, today)
  work = Tally { cut: tally.Work { lost: 1 } }
  before.net_days.put(("book", today), work)
  before.net_chapter_days.put(key, work)

  is_deleted = each(false, true)
  if is_deleted { delete_book(edit before) }
  expect is_allowed_in(before, "ann", state => state.net_days.remove(("book", today))) == is_deleted
  expect is_allowed_in(before, "ann", state => state.net_days.put(("book", today), Tally {}))
    == is_deleted
  expect is_allowed_in(before, "ann", state => state.net_chapter_days.remove(key)) == is_deleted
  expect is_allowed_in(before, "ann", state => state.net_chapter_days.put(key, Tally {}))
    == is_deleted
}

test "words gained minus words lost is the change in length" {
  (words, gained) = (each(4, 5), each(4, 5, 6))
  is_accepted = is_allowed("ann", state => {
    state.chapters.put(("book", "one"), Chapter { paragraphs: [Paragraph(words, [1])] })
    state.days.put(("book", today), Period {
      tally: Tally { revised: tally.Work { gained, lost: 1 } },
    })
  })

  expect is_accepted == (gained - 1 == words)
}

// Writes more paragraphs than one step erases, and cuts all but one.
fn write_and_cut(edit state: State, writer: Writer) {
  for count in [rows_per_step + 2, 1] {
    paragraphs = List.filled_by(count, index => Paragraph(1, [u64(index)]))
    save = Save { at: Moment.epoch(), chapters: Map.of_pairs([("one", paragraphs)]) }
    _ = state.record(writer, save, Moment.epoch())
  }
}

test "a writer's quota counts the history of all their manuscripts, and nobody else's" {
  var state = anns_state(), tx = saved_state.fake_tx("ann", Moment.epoch())
  second = state.add_manuscript(edit tx, "The Harbor")
  for id in ["book", second] { write_and_cut(edit state, state.admit_writer("ann", id)) }
  state.chapter_ids.put(("book", "two"), ChapterId { first_name: "two", since: 1 })

  // Each has two saves, the cut paragraphs and one chapter's day, and one has that name.
  rows = 2 * (2 + (rows_per_step + 1) + 1) + 1
  state.check_quota("ann", limit: rows + 1)
  expect state.check_quota("ann", limit: rows) fails error.Error { status: 409, .. }
  state.check_quota("ed", limit: 1)
}

test "all of a removed member's rows are erased, and nobody else's are" {
  var state = anns_state(), tx = saved_state.fake_tx("ed", Moment.epoch())
  write_and_cut(edit state, state.admit_writer("ann", "book"))
  id = state.add_manuscript(edit tx, "The Harbor")
  write_and_cut(edit state, state.admit_writer("ed", id))
  state.add_editor(state.admit_writer("ed", id), "ann", Moment.epoch())
  for book in ["book", id] {
    state.drops.put((book, 1), [])
    state.net_days.put((book, today), Tally {})
    state.net_chapter_days.put((book, ChapterId { first_name: "one", since: 0 }, today), Tally {})
    state.chapter_ids.put((book, "two"), ChapterId { first_name: "one", since: 0 })
  }

  state.remove_member(edit tx, "ed")
  while state.erasures.has(id) { state.erase_some(edit tx, id) }

  State {
    manuscripts,
    editors,
    chapters,
    days,
    chapter_days,
    chapter_ids,
    saves,
    gone,
    cuts,
    drops,
    open_days,
    openings,
    net_days,
    net_chapter_days,
    erasures,
  } = state

  expect manuscripts.all().keys() == ["book"] and editors.size() == 0 and erasures.size() == 0
  expect [chapters.size(), days.size(), chapter_days.size(), cuts.size(), drops.size()]
    == [1, 1, 1, 1, 1]
  expect [open_days.size(), openings.size(), net_days.size(), net_chapter_days.size()]
    == [1, 1, 1, 1]
  expect chapter_ids.size() == 1 and saves.size() == 2 and gone.size() == rows_per_step + 1
}
