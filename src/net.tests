// The model of net work is its definition: what one save would have done in place of all of a
// day's.
import ./samples { fresh_prose, sixty }
import ./steps { Steps, slots }

test "a day's net work is that of one save with every chapter, and then stays" (steps: Steps) {
  var desk = Desk { sends_every_chapter: false }, morning = anns_book()
  var expected = Map<Int, Tally>()
  for step in steps {
    desk.perform(step)
    if step is :next_day {
      morning = copy desk.state
      continue
    }

    var instead = copy morning
    expected[desk.book.day] = record_prose(edit instead, desk.book.drafts(slots), desk.book.day)
    for day, work in expected { expect desk.state.net_work("book", date_of(day)) == work }
  }
}

fn long_paragraph(words: paragraph.Words) -> Paragraph {
  Paragraph(words, List.filled_by(words, at => u64(at)))
}

test "a day remembers what it began with, however much its own saves crowd out" {
  var state = anns_book()
  is_cut = each(true, false)
  _ = record_prose(edit state, [("one", ["{sixty("a")} {sixty("b")}"])])
  _ = record_prose(edit state, [("one", if is_cut { [] } else { [sixty("a")] })])

  left: List<Paragraph> = if is_cut { [] } else { [long_paragraph(100_000)] }
  _ = record_save(edit state, [("long", [long_paragraph(100_000 + max_recent_phrases)])], day: 1)
  _ = record_save(edit state, [("long", left)], day: 1)
  receipt = record_prose(edit state, [("long", []), ("two", [sixty("b")])], day: 1)
  expect receipt.new.gained == 60
  expect state.net_work("book", date_of(1))
    == Tally { restored: tally.Work { paragraphs: 1, words: 60, gained: 60 } }

  // The next day has no use for it.
  _ = record_prose(edit state, [], day: 2)
  expect not state.cuts.has(("book", 2)) and not state.drops.has(("book", 2))
}

test "a day keeps nothing for a chapter that it left alone, or began and deleted" {
  var state = anns_book()
  _ = record_prose(edit state, [("one", [sixty("a")])])
  _ = record_prose(edit state, [("one", [sixty("a")]), ("two", [sixty("b")])], day: 1)
  _ = record_prose(edit state, [("two", []), ("three", [])], day: 1)
  expect state.openings.size() == 0
}

test "a day that was begun before the net view keeps the work of its saves" {
  var state = anns_book()
  writer = state.admit_writer("ann", "book")
  for step in 1..=6 {
    _ = record_prose(edit state, [("one", [fresh_prose("a", 10 * step)])])
    if step == 3 {
      // This is all that wasn't stored before the net view.
      state.open_days.clear()
      state.openings.clear()
      for key in state.gone.all().keys() {
        _ = state.gone.update(key, row => { row.since = 0 })
      }
    }
  }

  expect state.net_work_on(writer, date_of(0)) is none
  expect state.net_chapter_work("book", Dates {}) == state.chapter_work("book", Dates {})

  for step in 1..=6 {
    _ = record_prose(edit state, [("one", [sixty("a"), fresh_prose("b", 10 * step)])], day: 1)
  }

  days = state.with_net_work("book", state.daily_work(writer))
  expect state.net_work_on(writer, date_of(0)) is none
  expect days[0].1.tally.new.gained == 10 and days[0].1.tally.revised.gained == 50
  expect state.net_work_on(writer, date_of(1))
    == Tally { new: tally.Work { paragraphs: 1, words: 60, gained: 60 } }

  week = period.by_week(days)[0].1.tally
  expect week.new.gained == 70 and week.revised.gained == 50
  expect state.net_chapter_work("book", Dates {})[0].tally == week
}
