// Moving a passage, and joining, splitting or repeating paragraphs.
import server/scenarios { Reply, TestClient }
import ../samples { Draft, excerpt, fresh_prose, sixty, storm }
import ./client {
  Weekday, expect_in_both_views, only_save_on, post_on, save_on, sign_up, start_book, views,
  with_server, written_at,
}

fn rework_of(writer: TestClient, book: Str, name: Str, view: Str) -> Int {
  reply = writer.get("{book}/chapters?view={view}")
  names = List.filled_by(reply.int_at("chapters.size"), at => reply.text_at("chapters.{at}.name"))
  reply.int_at("chapters.{names.find(name) else panic("it isn't ranked")}.reworked")
}

fn book_of_long_paragraphs(writer: TestClient) -> Text {
  book = start_book(writer)
  save_on(writer, book, :monday, 0, [
    ("one", [storm, fresh_prose("a", 400)]),
    ("two", [fresh_prose("b", 400)]),
  ])

  book
}

// What's kept of the long paragraph in "one", what's moved from it, and the rework that may show.
table Extract | kept: Text            | moved: Text                                        | least: Int | most: Int {
  end         | excerpt("a", 0, 300)  | excerpt("a", 300, 400)                             | 0          | 4
  middle      | "{excerpt("a", 0, 100)} {excerpt("a", 130, 400)}" | excerpt("a", 100, 130) | 0          | 6
  and_trim    | excerpt("a", 50, 300) | excerpt("a", 300, 400)                             | 50         | 54
  and_cut     | ""                    | excerpt("a", 340, 400)                             | 340        | 344
}

test "a passage that's moved in one save isn't rework, but what's deleted is" with scenarios {
  with_server(() => {
    ann = sign_up("ann")
    for extract in Extract.all {
      book = book_of_long_paragraphs(ann)
      receipt = only_save_on(ann, book, :tuesday, [
        ("one", if extract.kept.is_empty() { [storm] } else { [storm, extract.kept] }),
        ("two", ["{fresh_prose("b", 400)} {extract.moved}"]),
      ])

      expect written_at(receipt, "work") <= 6
      for view in views {
        expect extract.least <= rework_of(ann, book, "one", view) <= extract.most
        expect rework_of(ann, book, "two", view) == 0
      }
    }
  })
}

// The words that were gained and lost, as one kind of change.
fn gained_and_lost(receipt: Reply, kind: Str) -> (Int, Int) {
  (receipt.int_at("work.{kind}.gained"), receipt.int_at("work.{kind}.lost"))
}

// Ten words have eight fingerprints, and 32 have a quarter of those in the paragraph.
test "a passage is moved from ten words, and carried over from a quarter" with scenarios {
  with_server(() => {
    ann = sign_up("ann")
    for (words, revised, moved) in [(9, 9, 0), (10, 2, 8), (32, 2, 0)] {
      book = start_book(ann)
      save_on(ann, book, :monday, 0, [
        ("one", [fresh_prose("a", 120)]),
        ("two", [fresh_prose("b", 120)]),
      ])
      receipt = only_save_on(ann, book, :tuesday, [
        ("one", [fresh_prose("a", 120 - words)]),
        ("two", ["{fresh_prose("b", 120)} {excerpt("a", 120 - words, 120)}"]),
      ])

      expect gained_and_lost(receipt, "revised") == (revised, revised)
      expect gained_and_lost(receipt, "moved") == (moved, moved)
    }
  })
}

test "a passage that's moved in two saves is rework, but not net rework" with scenarios {
  with_server(() => {
    ann = sign_up("ann")
    book = book_of_long_paragraphs(ann)
    save_on(ann, book, :tuesday, 0, [("one", [storm, Extract.end.kept])])
    save_on(ann, book, :tuesday, 1, [("two", ["{fresh_prose("b", 400)} {Extract.end.moved}"])])
    expect rework_of(ann, book, "one", "saves") == 100
    expect rework_of(ann, book, "one", "net") <= 4
  })
}

// Sixty words, of which the last thirty are the same in every verse.
fn verse(stem: Str) -> Text { "{fresh_prose(stem, 30)} {fresh_prose("refrain", 30)}" }

test "joining or splitting paragraphs that share a refrain gains and loses nothing" with scenarios {
  with_server(() => {
    ann = sign_up("ann")
    apart: List<Draft> = [("one", [verse("a"), verse("b")])]
    far_apart: List<Draft> = [("one", [verse("a")]), ("two", [verse("b")])]
    joined: List<Draft> = [("one", ["{verse("a")} {verse("b")}"]), ("two", [])]
    for (first, second) in [(apart, joined), (joined, apart), (far_apart, joined)] {
      book = start_book(ann)
      save_on(ann, book, :monday, 0, first)
      for (weekday, drafts) in [(Weekday.tuesday, second), (Weekday.wednesday, first)] {
        receipt = only_save_on(ann, book, weekday, drafts)
        expect receipt.int_at("gained") == 0 and receipt.int_at("lost") == 0
      }
    }
  })
}

test "a joined paragraph that's deleted and put back is restored, refrain and all" with scenarios {
  with_server(() => {
    ann = sign_up("ann")
    book = start_book(ann)
    joined: List<Draft> = [("three", ["{verse("a")} {verse("b")}"])]
    save_on(ann, book, :monday, 0, joined)
    save_on(ann, book, :tuesday, 0, [("three", [])])
    expect post_on(ann, book, :monday, 0, joined).status() == 200
    expect only_save_on(ann, book, :wednesday, joined).int_at("work.restored.gained") == 120
  })
}

test "a refrain that's replaced as its paragraph is joined is writing and rework" with scenarios {
  with_server(() => {
    ann = sign_up("ann")
    book = start_book(ann)
    save_on(ann, book, :monday, 0, [("one", [verse("a"), verse("b")])])
    receipt = only_save_on(ann, book, :tuesday, [("one", ["{verse("a")} {sixty("b")}"])])
    written = written_at(receipt, "work")
    expect 28 <= written <= 34
    for view in views { expect rework_of(ann, book, "one", view) == written }
  })
}

test "a passage that's pasted within its own paragraph is moved" with scenarios {
  with_server(() => {
    ann = sign_up("ann")
    original = fresh_prose("a", 120)
    for (pasted, fresh, most) in [(40, 0, 4), (40, 30, 36), (0, 40, 40)] {
      book = start_book(ann)
      save_on(ann, book, :monday, 0, [("one", [original])])
      grown = "{original} {fresh_prose("a", pasted)} {fresh_prose("b", fresh)}"
      receipt = only_save_on(ann, book, :tuesday, [("one", [grown])])
      expect receipt.int_at("gained") == pasted + fresh and receipt.int_at("lost") == 0
      revised = receipt.int_at("work.revised.gained")
      expect fresh <= revised <= most
      expect receipt.int_at("work.moved.gained") == pasted + fresh - revised
    }
  })
}

test "a repeat within a paragraph is moved from ten words, even if it's fresh" with scenarios {
  with_server(() => {
    ann = sign_up("ann")
    (original, fresh) = (fresh_prose("a", 120), fresh_prose("b", 30))
    for (added, revised, moved) in [
      (fresh_prose("a", 9), 9, 0),
      (fresh_prose("a", 10), 2, 8),
      ("{fresh} {fresh}", 32, 28),
    ] {
      book = start_book(ann)
      save_on(ann, book, :monday, 0, [("one", [original])])
      receipt = only_save_on(ann, book, :tuesday, [("one", ["{original} {added}"])])
      expect gained_and_lost(receipt, "revised") == (revised, 0)
      expect gained_and_lost(receipt, "moved") == (moved, 0)
    }
  })
}

test "deleting a repeat within a paragraph is rework" with scenarios {
  with_server(() => {
    ann = sign_up("ann")
    book = start_book(ann)
    original = fresh_prose("a", 120)
    save_on(ann, book, :monday, 0, [("one", ["{original} {fresh_prose("a", 40)}"])])
    receipt = only_save_on(ann, book, :tuesday, [("one", [original])])
    expect gained_and_lost(receipt, "revised") == (0, 40)
    expect_in_both_views(ann, book, ["one 40"])
  })
}
