test "all of a removed member's rows are erased, and nobody else's are" {
  var state = anns_book(), tx = saved_state.fake_tx("ed", Moment.epoch())
  write_and_cut(edit state, state.admit_writer("ann", "book"))
  id = state.add_manuscript(edit tx, "The Harbor")
  write_and_cut(edit state, state.admit_writer("ed", id))
  state.add_editor(state.admit_writer("ed", id), "ann", Moment.epoch())
  for book in ["book", id] {
    state.drops.put((book, 1), [])
    state.net_days.put((book, today), Tally {})
    state.net_chapter_days.put((book, ChapterId { first_name: "one", since: 0 }, today), Tally {})
    state.chapter_ids.put((book, "two"), ChapterId { first_name: "one", since: 0 })
  }

  state.remove_member(edit tx, "ed")
  while state.erasures.has(id) { state.erase_some(edit tx, id) }

  State {
    manuscripts,
    editors,
    chapters,
    days,
    chapter_days,
    chapter_ids,
    saves,
    gone,
    cuts,
    drops,
    open_days,
    openings,
    net_days,
    net_chapter_days,
    erasures,
  } = state

  expect manuscripts.all().keys() == ["book"] and editors.size() == 0 and erasures.size() == 0
  expect [chapters.size(), days.size(), chapter_days.size(), cuts.size(), drops.size()]
    == [1, 1, 1, 1, 1]
  expect [open_days.size(), openings.size(), net_days.size(), net_chapter_days.size()]
    == [1, 1, 1, 1]
  expect chapter_ids.size() == 1 and saves.size() == 2 and gone.size() == rows_per_step + 1
}
