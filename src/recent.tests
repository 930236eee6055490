test "the oldest cuts make way for newer cuts, and the oldest drops for newer drops" {
  var state = anns_book()
  for number in 1..=8 {
    prose = Paragraph(number, [1, 2])
    placed = Placed { place: Place { chapter: "one", position: 1 }, paragraph: prose }
    state.saves.insert(("book", prose.digest), Moment.epoch())
    if number <= 4 {
      state.remember_recent("book", [Change { kind: :cut, placed }], [], limit: 4)
    } else {
      state.remember_recent("book", [], [placed], limit: 4)
    }
  }

  expect recall(state.cuts, "book", cut_memory).map(placed => placed.paragraph.words) == [4, 3]
  expect recall(state.drops, "book", drop_memory).map(placed => placed.paragraph.words) == [8, 7]
}

test "drops are kept from only so many saves" {
  var state = anns_book()
  drops = paragraph.place_in("one", [Paragraph(1, [1])])
  latest = max_dropping_saves + 1
  for number in 1..=latest {
    state.saves.insert(("book", Paragraph(number, [1]).digest), Moment.epoch())
  }

  for number in 1..latest { state.drops.put(("book", number), drops) }
  state.remember_recent("book", [], drops)
  expect state.drops.size() == max_dropping_saves and state.drops.has(("book", latest))
  expect not state.drops.has(("book", 1))
}
