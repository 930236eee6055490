test "a writer's quota counts the history of all their manuscripts, and nobody else's" {
  var state = anns_book(), tx = saved_state.fake_tx("ann", Moment.epoch())
  second = state.add_manuscript(edit tx, "The Harbor")
  for id in ["book", second] { write_and_cut(edit state, state.admit_writer("ann", id)) }
  state.chapter_ids.put(("book", "two"), ChapterId { first_name: "two", since: 1 })

  // Each has two saves, the cut paragraphs and one chapter's day, and one has that name.
  rows = 2 * (2 + (rows_per_step + 1) + 1) + 1
  state.check_quota("ann", limit: rows + 1)
  expect state.check_quota("ann", limit: rows) fails error.Error { status: 409, .. }
  state.check_quota("ed", limit: 1)
}
