// A chapter's work follows it through a rename, in both views.
import server/scenarios { TestClient, kill, start }
import ../samples { Draft, dawn, excerpt, fresh_prose, sixty, storm }
import ./client {
  Weekday, book_with_two_cuts, expect_in_both_views, net_day, post_on, post_save, ranking, save_on,
  sign_up, start_book, views, with_server, work_at,
}

// On Monday "1", "2" and "3" are written, and on Tuesday "2" loses its second paragraph. They're
// left with "a", "b" and "c".
fn book_with_rework_in_two(writer: TestClient) -> Text {
  book = start_book(writer)
  save_on(writer, book, :monday, 0, [
    ("1", [sixty("a")]),
    ("2", [sixty("b"), sixty("cut")]),
    ("3", [sixty("c")]),
  ])

  save_on(writer, book, :tuesday, 0, [("2", [sixty("b")])])
  book
}

test "a chapter's work follows it when another is inserted before it" with scenarios {
  with_server(() => {
    ann = sign_up("ann")
    book = book_with_rework_in_two(ann)
    receipt = post_on(ann, book, :wednesday, 0, [
      ("2", [fresh_prose("d", 40)]),
      ("3", [sixty("b")]),
      ("4", [sixty("c")]),
    ])

    expect receipt.int_at("work.new.gained") == 40 and receipt.int_at("work.moved.paragraphs") == 2
    kill()
    start([])
    expect ranking(ann, "{book}/chapters") == ["3 60", "1 0", "2 0", "4 0"]
    chapters = ann.get("{book}/chapters")
    expect chapters.int_at("chapters.0.work.new.gained") == 120
    expect chapters.int_at("chapters.2.work.new.gained") == 40
    expect ranking(ann, "{book}/chapters?{Weekday.tuesday.only()}")[0] == "3 60"
  })
}

test "a chapter doesn't get the rework of the one whose name it takes" with scenarios {
  with_server(() => {
    ann = sign_up("ann")
    book = book_with_rework_in_two(ann)
    _ = post_on(ann, book, :wednesday, 0, [("1", [sixty("b")]), ("2", [sixty("c")]), ("3", [])])
    expect ann.get("{book}/days").int_at("days.2.work.cut.lost") == 60
    expect ranking(ann, "{book}/chapters") == ["1 60", "2 0"]
  })
}

test "swapped chapters keep their rework, and a repeat or a copy renames nothing" with scenarios {
  with_server(() => {
    ann = sign_up("ann")
    book = book_with_rework_in_two(ann)
    for _ in 0..2 {
      _ = post_on(ann, book, :wednesday, 0, [("2", [sixty("c")]), ("3", [sixty("b")])])
      expect ranking(ann, "{book}/chapters") == ["3 60", "1 0", "2 0"]
    }

    _ = post_save(ann, book, [("4", [sixty("b")])])
    expect ranking(ann, "{book}/chapters") == ["3 60", "1 0", "2 0", "4 0"]
  })
}

// ## In the net view

// On Monday "1" gets "a", "2" gets "b", "c" and "d", and "3" gets "e".
fn book_of_three(writer: TestClient) -> Text {
  book = start_book(writer)
  save_on(writer, book, :monday, 0, [
    ("1", [sixty("a")]),
    ("2", [sixty("b"), sixty("c"), sixty("d")]),
    ("3", [sixty("e")]),
  ])

  book
}

test "net work follows a chapter, from before and after its rename that day" with scenarios {
  with_server(() => {
    ann = sign_up("ann")
    book = book_of_three(ann)
    save_on(ann, book, :tuesday, 0, [("2", [sixty("b"), sixty("c")])])
    save_on(ann, book, :tuesday, 1, [
      ("2", [fresh_prose("f", 40)]),
      ("3", [sixty("b"), sixty("c")]),
      ("4", [sixty("e")]),
    ])

    save_on(ann, book, :tuesday, 2, [("3", [sixty("b")])])
    for is_over in [false, true] {
      if is_over { save_on(ann, book, :wednesday, 0, []) }
      expect net_day(ann, book, :tuesday) == ["1 new +40 -0", "2 moved +0 -0", "2 cut +0 -120"]
      expect ranking(ann, "{book}/chapters?view=net") == ["3 120", "1 0", "2 0", "4 0"]
      chapters = ann.get("{book}/chapters?view=net")
      expect work_at(chapters, "chapters.0") == ["3 new +180 -0", "1 moved +0 -0", "2 cut +0 -120"]
      expect work_at(chapters, "chapters.2") == ["1 new +40 -0"]
    }
  })
}

test "what a day cuts from a replaced chapter counts for no chapter" with scenarios {
  with_server(() => {
    ann = sign_up("ann")
    book = book_of_three(ann)
    save_on(ann, book, :tuesday, 0, [("1", [sixty("a"), fresh_prose("f", 40)])])
    save_on(ann, book, :tuesday, 1, [
      ("1", [sixty("b"), sixty("c"), sixty("d")]),
      ("2", [sixty("e")]),
      ("3", []),
    ])

    expect net_day(ann, book, :tuesday) == ["4 moved +0 -0", "1 cut +0 -60"]
    expect ranking(ann, "{book}/chapters?view=net") == ["1 0", "2 0"]
  })
}

// Posts Tuesday's saves, of which the last is a rename. `was` is the ranking just before that,
// and `now` is the one just after it, and once the day is over.
fn expect_rankings(
  writer: TestClient,
  monday: [Draft],
  tuesday: [List<Draft>],
  was: [Text],
  now: [Text],
) {
  book = start_book(writer)
  save_on(writer, book, :monday, 0, monday)
  for at, drafts in tuesday {
    if at == tuesday.size - 1 { expect_in_both_views(writer, book, was) }
    save_on(writer, book, :tuesday, at, drafts)
  }

  expect_in_both_views(writer, book, now)
  save_on(writer, book, :wednesday, 0, [("zzz", [dawn])])
  expect_in_both_views(writer, book, now + [Text("zzz 0")])
}

test "renaming one chapter doesn't change another's net rework" with scenarios {
  with_server(() => {
    ann = sign_up("ann")
    (whole, half) = (fresh_prose("a", 120), sixty("a"))
    expect_rankings(
      ann,
      monday: [("one", [whole])],
      tuesday: [[("one", [half])], [("backup", [half])], [("one", []), ("two", [half])]],
      was: ["one 60", "backup 0"],
      now: ["two 60", "backup 0"],
    )

    (head, tail) = (excerpt("a", 0, 50), excerpt("a", 70, 120))
    expect_rankings(
      ann,
      monday: [("one", [whole]), ("two", [sixty("b")])],
      tuesday: [[("one", [head]), ("two", [sixty("b"), tail])], [("one", []), ("zed", [head])]],
      was: ["one 20", "two 0"],
      now: ["zed 20", "two 0"],
    )

    longer: List<Text> = [fresh_prose("b", 20), fresh_prose("a", 65)]
    expect_rankings(
      ann,
      monday: [("a", [storm, half]), ("b", [fresh_prose("b", 20), half])],
      tuesday: [[("a", [storm]), ("b", longer)], [("b", []), ("c", longer)]],
      was: ["a 60", "b 0"],
      now: ["a 60", "c 0"],
    )
  })
}

test "a draft doesn't get the net rework of an edited chapter that it replaces" with scenarios {
  with_server(() => {
    ann = sign_up("ann")
    mixed: List<Text> = ["{sixty("a")} {sixty("b")}"]
    for own in [0, 20] {
      expect_rankings(
        ann,
        monday: [("one", [fresh_prose("a", 120)]), ("draft", if own == 0 { [] } else { [storm] })],
        tuesday: [
          [("one", [fresh_prose("a", 121)])],
          [("draft", mixed)],
          [("draft", []), ("one", mixed)],
        ],
        was: ["draft {own}", "one 0"],
        now: ["one {own}"],
      )
    }
  })
}

test "a draft doesn't get the rework of a restored chapter that it replaces" with scenarios {
  with_server(() => {
    ann = sign_up("ann")
    whole = fresh_prose("a", 120)
    for is_put_back in [false, true] {
      book = start_book(ann)
      save_on(ann, book, :monday, 0, [("one", [whole]), ("draft", [sixty("b")])])
      save_on(ann, book, :tuesday, 0, [("one", []), ("two", [whole])])
      if is_put_back {
        save_on(ann, book, :tuesday, 1, [("two", [])])
        save_on(ann, book, :tuesday, 2, [("two", [whole])])
      }

      save_on(ann, book, :tuesday, 3, [("draft", []), ("two", [sixty("b")])])
      save_on(ann, book, :tuesday, 4, [("two", [sixty("b"), sixty("a")])])
      expect_in_both_views(ann, book, ["two 0"])
    }
  })
}

// Both chapters grow over the same text, so without "one", the draft's words match up differently.
test "a draft keeps its net rework to the word when it replaces a chapter" with scenarios {
  with_server(() => {
    ann = sign_up("ann")
    book = start_book(ann)
    grown = excerpt("a", 0, 80)
    save_on(ann, book, :monday, 0, [
      ("draft", [excerpt("a", 40, 80)]),
      ("one", [excerpt("a", 20, 60)]),
    ])
    save_on(ann, book, :tuesday, 0, [("draft", [grown]), ("one", [excerpt("a", 40, 120)])])
    net = "{book}/chapters?view=net"
    expect ranking(ann, net).has("draft 1")

    save_on(ann, book, :tuesday, 1, [("draft", []), ("one", [grown])])
    expect ranking(ann, net) == ["one 1"]
    kill()
    start([])
    expect ranking(ann, net) == ["one 1"]
    save_on(ann, book, :wednesday, 0, [])
    expect ranking(ann, net) == ["one 1"]
  })
}

test "a paragraph that's moved out of a chapter as it's replaced can be reworked" with scenarios {
  with_server(() => {
    ann = sign_up("ann")
    book = start_book(ann)
    (whole, draft, two) = (fresh_prose("a", 120), sixty("c"), sixty("d"))
    save_on(ann, book, :monday, 0, [
      ("one", [whole, sixty("b")]),
      ("draft", [draft]),
      ("two", [two]),
    ])
    save_on(ann, book, :tuesday, 0, [("draft", []), ("one", [draft]), ("two", [two, whole])])
    save_on(ann, book, :tuesday, 1, [("two", [two, fresh_prose("a", 100)])])
    expect_in_both_views(ann, book, ["two 20", "one 0"])
    for view in views {
      tuesday = ann.get("{book}/days?view={view}&{Weekday.tuesday.only()}")
      expect tuesday.int_at("days.0.work.cut.lost") == 60
      expect tuesday.int_at("days.0.work.revised.lost") == 20
    }
  })
}

test "a deleted chapter's rework comes back with its name, but not by a rename" with scenarios {
  with_server(() => {
    ann = sign_up("ann")
    (rewritten, renamed) = (book_with_two_cuts(ann), book_with_two_cuts(ann))
    for book in [rewritten, renamed] { save_on(ann, book, :wednesday, 0, [("one", [])]) }

    save_on(ann, rewritten, :thursday, 0, [("one", [fresh_prose("e", 40)])])
    expect_in_both_views(ann, rewritten, ["one 180", "draft 20"])
    save_on(ann, renamed, :thursday, 0, [("draft", []), ("one", [sixty("c")])])
    expect_in_both_views(ann, renamed, ["one 20"])
  })
}
