// Posting saves: what a receipt says, what is refused, and repeats, races and crashes.
import json
import tasks
import server/scenarios { Reply, TestClient, day, kill, start, stored_rows, wait }
import ../samples { Draft, dawn, fresh_prose, letter, phrases_of, sixty, storm }
import ./client {
  kinds, post_save, post_save_at, ranking, save_json, save_on, sign_up, start_book, views,
  with_server, work_at,
}

test "a paragraph is followed as it's written, moved, cut and restored" with scenarios {
  with_server(() => {
    ann = sign_up("ann")
    book = start_book(ann)
    written = post_save(ann, book, [("one", [storm, letter]), ("two", [dawn])])
    expect written.status() == 201 and kinds(written) == ["new", "new", "new"]
    expect written.int_at("work.new.gained") == 48 and written.int_at("length") == 48

    moved = post_save(ann, book, [("one", [storm]), ("two", [dawn, letter])])
    expect moved.json_at("changes")
      == `[{"kind":"moved","at":{"chapter":"two","position":2},"from":{"chapter":"one","position":2},"words":16,"gained":0,"lost":0}]`

    cut = post_save(ann, book, [("two", [])])
    expect kinds(cut) == ["cut", "cut"] and cut.int_at("lost") == 28 and cut.int_at("length") == 20

    kill()
    start([])
    restored = post_save(ann, book, [("one", [letter, storm])])
    expect kinds(restored) == ["restored"] and restored.int_at("gained") == 16
  })
}

test "a paragraph that's cut, pasted elsewhere and touched up isn't new" with scenarios {
  with_server(() => {
    ann = sign_up("ann")
    book = start_book(ann)
    _ = post_save(ann, book, [("one", [storm, letter])])
    _ = post_save(ann, book, [("one", [letter])])
    pasted = post_save(ann, book, [("two", [storm.replace("loose", "free")])])
    expect kinds(pasted) == ["restored", "revised"] and pasted.int_at("work.revised.gained") == 2
  })
}

// Chapter "one" drops the second half of its paragraph, and then the server restarts.
fn book_with_dropped_half(writer: TestClient) -> Text {
  book = start_book(writer)
  _ = post_save(writer, book, [("one", ["{sixty("a")} {sixty("b")}"]), ("two", [sixty("c")])])
  _ = post_save(writer, book, [("one", [sixty("a")])])
  kill()
  start([])
  book
}

test "half a paragraph that's moved in two saves is restored" with scenarios {
  with_server(() => {
    ann = sign_up("ann")
    book = book_with_dropped_half(ann)
    pasted = post_save(ann, book, [("two", [sixty("c"), sixty("b"), fresh_prose("d", 40)])])
    expect pasted.int_at("work.restored.gained") == 60
    expect pasted.int_at("work.new.gained") == 40 and pasted.int_at("work.revised.gained") == 0
    expect ranking(ann, "{book}/chapters") == ["one 60", "two 0"]
  })
}

test "half a paragraph is restored when it's joined to another" with scenarios {
  with_server(() => {
    ann = sign_up("ann")
    book = book_with_dropped_half(ann)
    pasted = post_save(ann, book, [("two", ["{sixty("c")} {sixty("b")}"])])
    expect pasted.int_at("gained") == 60 and pasted.int_at("lost") == 0
    expect pasted.int_at("work.restored.gained") >= 58 and pasted.int_at("work.new.gained") == 0
  })
}

test "one manuscript's paragraphs are new in another" with scenarios {
  with_server(() => {
    ann = sign_up("ann")
    (first, second) = (start_book(ann), start_book(ann))
    _ = post_save(ann, first, [("one", [storm, letter])])
    _ = post_save(ann, first, [("one", [storm])])
    expect kinds(post_save(ann, second, [("one", [storm, letter])])) == ["new", "new"]
  })
}

// ## Refusals

test "a malformed save is refused" with scenarios {
  with_server(() => {
    ann = sign_up("ann")
    book = start_book(ann)
    expect post_save(ann, book, [("one", [storm]), ("one", [dawn])]).status() == 400
    expect post_save(ann, book, [(" ", [storm])]).status() == 400

    good = save_json([("one", ["Yes."])], "2027-03-01T08:00:00Z")
    fingerprint = json.quote(phrases_of("Yes.")[0].hex(16))
    for bad in ["", `""`, `"Yes."`, `"-1"`, `"0123456789abcdef0"`, "7"] {
      expect ann.post("{book}/saves", good.replace(fingerprint, bad)).status() == 400
    }

    for bad in ["0", "-1", "1000001"] {
      body = good.replace(`"words":1`, `"words":` + bad)
      expect ann.post("{book}/saves", body).status() == 400
    }

    for bad in [
      "yesterday", "0000-01-01T00:00:00+23:59", "9999-12-31T23:59:59-23:59",
      "9999-12-31T23:59:59+23:59",
    ] {
      expect post_save_at(ann, book, bad, []).status() == 400
    }

    expect ann.post("{book}/saves", good).status() == 201
  })
}

test "a save that would make too many chapters changes nothing" with scenarios {
  with_server(() => {
    ann = sign_up("ann")
    book = start_book(ann)
    drafts: List<Draft> = List.filled_by(1_000, index => ("{index}", ["word{index}"]))
    expect post_save(ann, book, drafts).status() == 201
    expect post_save(ann, book, [("0", [storm]), ("more", [dawn])]).status() == 413
    expect post_save(ann, book, []).int_at("length") == 1_000
  })
}

// ## Repeats and order

test "a repeat changes nothing, even long after later saves and a crash" with scenarios {
  with_server(() => {
    ann = sign_up("ann")
    book = start_book(ann)
    first: List<Draft> = [("one", [storm]), ("two", [dawn])]
    expect post_save_at(ann, book, "2027-03-01T08:00:00Z", first).status() == 201
    expect post_save(ann, book, [("one", [letter])]).int_at("length") == 28

    wait(3 * day)
    kill()
    start([])
    again = post_save_at(ann, book, "2027-03-01T09:00:00+01:00", first.reversed())
    expect again.status() == 200 and again.json_at("is_repeat") == "true"
    expect kinds(again).is_empty() and again.int_at("length") == 28

    // At a later time, the same text is the writer going back to it.
    expect kinds(post_save(ann, book, first)) == ["restored", "cut"]
  })
}

test "saves may share a time, but can't go back or come from the future" with scenarios {
  with_server(() => {
    ann = sign_up("ann")
    book = start_book(ann)
    expect post_save_at(ann, book, "2027-03-01T08:00:00Z", [("one", [storm])]).status() == 201
    expect post_save_at(ann, book, "2027-03-01T08:00:00Z", [("two", [dawn])]).status() == 201
    expect post_save_at(ann, book, "2027-03-01T07:59:59.9Z", [("one", [])]).text_at("error")
      == "out_of_order"
    expect post_save_at(ann, book, "2027-03-01T09:10:00Z", [("one", [])]).text_at("error")
      == "future"
    expect post_save_at(ann, book, "2027-03-01T09:04:00Z", []).int_at("length") == 32
  })
}

// ## Races and failures

test "when a save is posted three times at once, only one counts" with scenarios {
  with_server(() => {
    ann = sign_up("ann")
    book = start_book(ann)
    statuses = simulate(only: [], () => tasks.map_index(3, _ => {
      post_save_at(ann, book, "2027-03-01T08:00:00Z", [("one", [storm])]).status()
    }))

    expect statuses.sorted() == [200, 200, 201]
  })
}

test "saves that race each other and a deletion touch only their own manuscript" with scenarios {
  with_server(() => {
    ann = sign_up("ann")
    (kept, doomed) = (start_book(ann), start_book(ann))
    statuses = simulate(only: [], () => tasks.map_index(4, index => match index {
      0 => post_save_at(ann, kept, "2027-02-25T08:00:00Z", [("one", [storm, letter])]).status()
      1 => post_save_at(ann, kept, "2027-03-01T08:00:00Z", [("one", [letter])]).status()
      2 => post_save_at(ann, doomed, "2027-03-01T08:00:00Z", [("one", [dawn])]).status()
      else => ann.delete(doomed).status()
    }))

    // The earlier save is refused if it comes second, and the third if its manuscript has gone.
    expect statuses is [201 | 409, 201, 201 | 404, 204]
    has_both = statuses[0] == 201
    weeks = ann.get("{kept}/weeks")
    expect weeks.int_at("weeks.size") == if has_both { 2 } else { 1 }
    expect weeks.int_at("weeks.0.work.new.gained") == if has_both { 36 } else { 16 }
    if has_both {
      expect weeks.int_at("weeks.1.gained") == 0 and weeks.int_at("weeks.1.lost") == 20
    }

    wait(1m)
    expect stored_rows("chapters").size == 1 and stored_rows("erasures").is_empty()
    expect stored_rows("saves").size == weeks.int_at("weeks.size")
  })
}

fn add_chapter(writer: TestClient, book: Str, index: Int) -> Reply {
  post_save_at(writer, book, "2027-03-01T08:00:00Z", [("{index}", [[storm, letter, dawn][index]])])
}

// This runs many times, with a crash, a power loss, a full disk or a failed sync at each write.
test "whatever fails, an acknowledged save is kept and a retry counts once" with scenarios {
  with_server(() => {
    ann = sign_up("ann")
    book = start_book(ann)
    replies = simulate(() => tasks.map_index(3, index => add_chapter(ann, book, index)))

    for index, reply in replies {
      status = add_chapter(ann, book, index).status()
      expect status == 200 or (status == 201 and reply.end is not :status(201))
    }

    for view in views {
      today = ann.get("{book}/days?view={view}")
      expect today.int_at("days.0.saves") == 3 and today.int_at("days.0.work.new.gained") == 48
    }

    expect post_save(ann, book, []).int_at("length") == 48
  })
}

test "whatever fails as saves race to begin a day, both days keep their net work" with scenarios {
  with_server(() => {
    ann = sign_up("ann")
    book = start_book(ann)
    for step in 1..=2 {
      save_on(ann, book, :monday, step, [("0", [fresh_prose("a", 30 * step)])])
    }

    replies = simulate(() => tasks.map_index(3, index => add_chapter(ann, book, index)))

    for index, reply in replies {
      status = add_chapter(ann, book, index).status()
      expect status == 200 or (status == 201 and reply.end is not :status(201))
    }

    net = ann.get("{book}/days?view=net")
    expect work_at(net, "days.0") == ["1 new +60 -0"]
    expect work_at(net, "days.1") == ["3 new +48 -0", "1 cut +0 -60"]
    expect ranking(ann, "{book}/chapters?view=net") == ["0 60", "1 0", "2 0"]
  })
}
