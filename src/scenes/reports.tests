// The writer's days and ranked chapters.
import server/scenarios
import ../samples { Draft, dawn, fresh_prose, letter, sixty, storm }
import ./client {
  Weekday, book_with_two_cuts, kinds, post_save, post_save_at, ranking, sign_up, start_book, views,
  with_server, work_at,
}

test "a day of revision shows as work, though the length stays the same" with scenarios {
  with_server(() => {
    ann = sign_up("ann")
    book = start_book(ann)
    _ = post_save_at(ann, book, "2027-02-25T23:30:00-05:00", [("one", [storm, letter])])
    once = storm.replace("dusk", "noon")
    _ = post_save_at(ann, book, "2027-02-26T00:30:00-05:00", [("one", [once, letter])])
    _ = post_save_at(ann, book, "2027-02-26T21:00:00-05:00", [
      ("one", [letter, once.replace("loose", "free")]),
    ])

    days = ann.get("{book}/days")
    expect days.int_at("days.size") == 2
    expect days.text_at("days.0.date") == "2027-02-25"
      and days.int_at("days.0.work.new.gained") == 36
    expect days.int_at("days.1.saves") == 2 and days.int_at("days.1.length") == 36
    expect days.json_at("days.1.work.revised") == `{"paragraphs":2,"words":40,"gained":6,"lost":6}`
    expect days.int_at("days.1.gained") == 6 and days.int_at("days.1.lost") == 6

    expect ann.get("{book}/days?from=2027-02-26").json_at("days") == "[{days.json_at("days.1")}]"
    expect ann.get("{book}/days?to=2027-02-25").json_at("days") == "[{days.json_at("days.0")}]"
    expect ann.get("{book}/days?to=soon").status() == 400
  })
}

test "flying west doesn't reopen yesterday" with scenarios {
  with_server(() => {
    ann = sign_up("ann")
    book = start_book(ann)
    _ = post_save_at(ann, book, "2027-02-26T08:00:00+09:00", [("one", [storm, letter])])
    _ = post_save_at(ann, book, "2027-02-25T22:00:00-10:00", [("one", [storm])])
    days = ann.get("{book}/days")
    expect days.int_at("days.size") == 1 and days.text_at("days.0.date") == "2027-02-26"
    expect days.int_at("days.0.length") == 20
    expect work_at(ann.get("{book}/days?view=net"), "days.0") == ["1 new +20 -0"]
  })
}

test "chapters are ranked by the words that were replaced or cut" with scenarios {
  with_server(() => {
    ann = sign_up("ann")
    book = start_book(ann)
    first: List<Draft> = [
      ("a", [dawn]),
      ("b", [storm]),
      ("c", [letter, "the end"]),
      ("d", ["a note"]),
    ]
    _ = post_save_at(ann, book, "2027-02-24T12:00:00Z", first)
    _ = post_save_at(ann, book, "2027-02-25T12:00:00Z", [("c", ["the end"]), ("d", [])])
    _ = post_save_at(ann, book, "2027-02-26T12:00:00Z", [("b", [storm.replace("dusk", "noon")])])
    _ = post_save_at(ann, book, "2027-02-26T13:00:00Z", [("a", ["{dawn} that night"])])

    expect ranking(ann, "{book}/chapters") == ["c 16", "b 4", "a 0"]
    expect ranking(ann, "{book}/chapters?from=2027-02-26") == ["b 4", "a 0", "c 0"]
    expect ann.get("{book}/chapters").int_at("chapters.2.length") == 14
  })
}

test "replaced words are rework, even if their paragraph grows until it's new" with scenarios {
  with_server(() => {
    ann = sign_up("ann")
    book = start_book(ann)
    _ = post_save(ann, book, [("one", [storm])])
    grown = storm.replace("every boat in the harbor had broken loose", fresh_prose("word", 100))
    receipt = post_save(ann, book, [("one", [grown])])
    expect kinds(receipt) == ["new"] and receipt.int_at("lost") == 9
    expect ranking(ann, "{book}/chapters") == ["one 9"]
  })
}

test "deleting all that was added to a paragraph is rework" with scenarios {
  with_server(() => {
    ann = sign_up("ann")
    book = start_book(ann)
    first = fresh_prose("a", 120)
    _ = post_save(ann, book, [("one", [first])])
    _ = post_save(ann, book, [("one", ["{first} {sixty("b")}"])])
    receipt = post_save(ann, book, [("one", [first])])
    expect kinds(receipt) == ["restored"]
    expect receipt.int_at("gained") == 0 and receipt.int_at("lost") == 60
    expect ranking(ann, "{book}/chapters") == ["one 60"]
  })
}

test "dates that are the wrong way round give no days, and chapters with no work" with scenarios {
  with_server(() => {
    ann = sign_up("ann")
    book = book_with_two_cuts(ann)
    for view in views {
      query = "view={view}&from={Weekday.tuesday.date}&to={Weekday.monday.date}"
      (days, chapters) = (ann.get("{book}/days?{query}"), ann.get("{book}/chapters?{query}"))
      expect days.status() == 200 and days.json_at("days") == "[]"
      expect chapters.status() == 200
      expect ranking(ann, "{book}/chapters?{query}") == ["draft 0", "one 0"]
      for at, length in [60, 120] {
        expect chapters.int_at("chapters.{at}.length") == length
        expect work_at(chapters, "chapters.{at}").is_empty()
      }
    }
  })
}
