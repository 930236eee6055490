// These tests run the real server on a simulated network, disk and clock.
import json
import tasks
import time
import server/access_test { Customer }
import server/request_search
import server/scenarios {
  Reply, TestClient, anonymous, as_user, day, kill, move_clock, start, stored_rows, wait,
}
import server/two_worlds
import ./samples { dawn, excerpt, fresh_prose, letter, phrases_of, sixty, storm }

fn with_server(scenario: fn()) { scenarios.run(main, scenario) }

fn sign_up(name: Str) -> TestClient {
  as_user(name).with_login(anonymous().post("/join", "name={name}&password={name}+password", :form))
}

fn log_in(name: Str) -> TestClient {
  as_user(name)
    .with_login(anonymous().post("/login", "name={name}&password={name}+password", :form))
}

// Returns the new manuscript's path.
fn start_book(writer: TestClient, title: Str = "The Lighthouse") -> Text {
  "/manuscripts/{writer.post("/manuscripts", json.object().put("title", title).finish()).text_at("id")}"
}

// A chapter's name, and the prose of its paragraphs.
type Draft = (Text, List<Text>)

fn save_json(drafts: [Draft], saved_at: Str) -> Text {
  chapters = drafts.map(((name, prose)) => {
    paragraphs = prose.map(text => {
      fingerprints = phrases_of(text).map(phrase => phrase.hex(16))
      json.object().put("words", text.words().count()).put("fingerprints", fingerprints).finish()
    })

    "\{\"name\":{json.quote(name)},\"paragraphs\":[{paragraphs.join(",")}]}"
  })

  "\{\"saved_at\":\"{saved_at}\",\"chapters\":[{chapters.join(",")}]}"
}

// A scene starts on Monday 2027-03-01, just after 09:00 UTC.
fn post_save_at(writer: TestClient, book: Str, saved_at: Str, drafts: [Draft]) -> Reply {
  writer.post("{book}/saves", save_json(drafts, saved_at))
}

fn post_save(writer: TestClient, book: Str, drafts: [Draft]) -> Reply {
  wait(1s)
  post_save_at(writer, book, "{Clock.now()}", drafts)
}

fn kinds(receipt: Reply) -> List<Text> {
  List.filled_by(receipt.int_at("changes.size"), index => receipt.text_at("changes.{index}.kind"))
}

// ## Accounts and manuscripts

test "a manuscript is listed for its writer alone, and survives a crash" with scenarios {
  with_server(() => {
    (ann, bo) = (sign_up("ann"), sign_up("bo"))
    _ = start_book(ann)
    kill()
    start([])
    expect ann.get("/manuscripts").text_at("manuscripts.0.title") == "The Lighthouse"
    expect bo.get("/manuscripts").int_at("manuscripts.size") == 0
  })
}

test "a writer's manuscripts are listed oldest first" with scenarios {
  with_server(() => {
    ann = sign_up("ann")
    books = List.filled_by(8, _ => start_book(ann))
    listed = ann.get("/manuscripts")
    for at, book in books {
      expect book == "/manuscripts/{listed.text_at("manuscripts.{at}.id")}"
    }
  })
}

test "a writer has at most 100 manuscripts, each with a title" with scenarios {
  with_server(() => {
    ann = sign_up("ann")
    expect ann.post("/manuscripts", `{"title":" "}`).status() == 400
    for _ in 0..100 { _ = start_book(ann) }
    expect ann.post("/manuscripts", `{"title":"One More"}`).text_at("error") == "over_quota"
  })
}

test "a deleted manuscript is gone at once, and the server goes on to erase it" with scenarios {
  with_server(() => {
    (ann, ed) = (sign_up("ann"), sign_up("ed"))
    book = start_book(ann)
    _ = post_save(ann, book, [("one", [storm, letter])])
    _ = post_save(ann, book, [("one", [storm])])
    _ = ann.put("{book}/editors/ed", "")
    expect ed.delete(book).status() == 404

    expect stored_rows("gone").size == 1
    expect ann.delete(book).status() == 204
    expect ann.get("{book}/days").status() == 404 and ed.get("{book}/weeks").status() == 404
    expect ed.get("/shared").int_at("manuscripts.size") == 0
    wait(1m)
    for name in ["chapters", "days", "gone", "erasures"] { expect stored_rows(name).is_empty() }
  })
}

test "an old session needs the password to delete the account" with scenarios {
  with_server(() => {
    ann = sign_up("ann")
    wait(day)
    expect ann.delete("/me").status() == 403
    expect ann.call("DELETE", "/me", `{"password":"ann password"}`).status() == 204
  })
}

// ## Saves

test "a paragraph is followed as it's written, moved, cut and restored" with scenarios {
  with_server(() => {
    ann = sign_up("ann")
    book = start_book(ann)
    written = post_save(ann, book, [("one", [storm, letter]), ("two", [dawn])])
    expect written.status() == 201 and kinds(written) == ["new", "new", "new"]
    expect written.int_at("work.new.gained") == 48 and written.int_at("length") == 48

    moved = post_save(ann, book, [("one", [storm]), ("two", [dawn, letter])])
    expect moved.json_at("changes")
      == `[{"kind":"moved","at":{"chapter":"two","position":2},"from":{"chapter":"one","position":2},"words":16,"gained":0,"lost":0}]`

    cut = post_save(ann, book, [("two", [])])
    expect kinds(cut) == ["cut", "cut"] and cut.int_at("lost") == 28 and cut.int_at("length") == 20

    kill()
    start([])
    restored = post_save(ann, book, [("one", [letter, storm])])
    expect kinds(restored) == ["restored"] and restored.int_at("gained") == 16
  })
}

test "a paragraph that's cut, pasted elsewhere and touched up isn't new" with scenarios {
  with_server(() => {
    ann = sign_up("ann")
    book = start_book(ann)
    _ = post_save(ann, book, [("one", [storm, letter])])
    _ = post_save(ann, book, [("one", [letter])])
    pasted = post_save(ann, book, [("two", [storm.replace("loose", "free")])])
    expect kinds(pasted) == ["restored", "revised"] and pasted.int_at("work.revised.gained") == 2
  })
}

// Chapter "one" drops the second half of its paragraph, and then the server restarts.
fn book_with_dropped_half(writer: TestClient) -> Text {
  book = start_book(writer)
  _ = post_save(writer, book, [("one", ["{sixty("a")} {sixty("b")}"]), ("two", [sixty("c")])])
  _ = post_save(writer, book, [("one", [sixty("a")])])
  kill()
  start([])
  book
}

test "half a paragraph that's moved in two saves is restored" with scenarios {
  with_server(() => {
    ann = sign_up("ann")
    book = book_with_dropped_half(ann)
    pasted = post_save(ann, book, [("two", [sixty("c"), sixty("b"), fresh_prose("d", 40)])])
    expect pasted.int_at("work.restored.gained") == 60
    expect pasted.int_at("work.new.gained") == 40 and pasted.int_at("work.revised.gained") == 0
    expect ranking(ann, "{book}/chapters") == ["one 60", "two 0"]
  })
}

test "half a paragraph is restored when it's joined to another" with scenarios {
  with_server(() => {
    ann = sign_up("ann")
    book = book_with_dropped_half(ann)
    pasted = post_save(ann, book, [("two", ["{sixty("c")} {sixty("b")}"])])
    expect pasted.int_at("gained") == 60 and pasted.int_at("lost") == 0
    expect pasted.int_at("work.restored.gained") >= 58 and pasted.int_at("work.new.gained") == 0
  })
}

test "one manuscript's paragraphs are new in another" with scenarios {
  with_server(() => {
    ann = sign_up("ann")
    (first, second) = (start_book(ann), start_book(ann))
    _ = post_save(ann, first, [("one", [storm, letter])])
    _ = post_save(ann, first, [("one", [storm])])
    expect kinds(post_save(ann, second, [("one", [storm, letter])])) == ["new", "new"]
  })
}

test "a malformed save is refused" with scenarios {
  with_server(() => {
    ann = sign_up("ann")
    book = start_book(ann)
    expect post_save(ann, book, [("one", [storm]), ("one", [dawn])]).status() == 400
    expect post_save(ann, book, [(" ", [storm])]).status() == 400

    good = save_json([("one", ["Yes."])], "2027-03-01T08:00:00Z")
    fingerprint = json.quote(phrases_of("Yes.")[0].hex(16))
    for bad in ["", `""`, `"Yes."`, `"-1"`, `"0123456789abcdef0"`, "7"] {
      expect ann.post("{book}/saves", good.replace(fingerprint, bad)).status() == 400
    }

    for bad in ["0", "-1", "1000001"] {
      body = good.replace(`"words":1`, `"words":` + bad)
      expect ann.post("{book}/saves", body).status() == 400
    }

    for bad in [
      "yesterday", "0000-01-01T00:00:00+23:59", "9999-12-31T23:59:59-23:59",
      "9999-12-31T23:59:59+23:59",
    ] {
      expect post_save_at(ann, book, bad, []).status() == 400
    }

    expect ann.post("{book}/saves", good).status() == 201
  })
}

test "a save that would make too many chapters changes nothing" with scenarios {
  with_server(() => {
    ann = sign_up("ann")
    book = start_book(ann)
    drafts: List<Draft> = List.filled_by(1_000, index => ("{index}", ["word{index}"]))
    expect post_save(ann, book, drafts).status() == 201
    expect post_save(ann, book, [("0", [storm]), ("more", [dawn])]).status() == 413
    expect post_save(ann, book, []).int_at("length") == 1_000
  })
}

// ## Repeats and order

test "a repeat changes nothing, even long after later saves and a crash" with scenarios {
  with_server(() => {
    ann = sign_up("ann")
    book = start_book(ann)
    first: List<Draft> = [("one", [storm]), ("two", [dawn])]
    expect post_save_at(ann, book, "2027-03-01T08:00:00Z", first).status() == 201
    expect post_save(ann, book, [("one", [letter])]).int_at("length") == 28

    wait(3 * day)
    kill()
    start([])
    again = post_save_at(ann, book, "2027-03-01T09:00:00+01:00", first.reversed())
    expect again.status() == 200 and again.json_at("is_repeat") == "true"
    expect kinds(again).is_empty() and again.int_at("length") == 28

    // At a later time, the same text is the writer going back to it.
    expect kinds(post_save(ann, book, first)) == ["restored", "cut"]
  })
}

test "saves may share a time, but can't go back or come from the future" with scenarios {
  with_server(() => {
    ann = sign_up("ann")
    book = start_book(ann)
    expect post_save_at(ann, book, "2027-03-01T08:00:00Z", [("one", [storm])]).status() == 201
    expect post_save_at(ann, book, "2027-03-01T08:00:00Z", [("two", [dawn])]).status() == 201
    expect post_save_at(ann, book, "2027-03-01T07:59:59.9Z", [("one", [])]).text_at("error")
      == "out_of_order"
    expect post_save_at(ann, book, "2027-03-01T09:10:00Z", [("one", [])]).text_at("error")
      == "future"
    expect post_save_at(ann, book, "2027-03-01T09:04:00Z", []).int_at("length") == 32
  })
}

test "when a save is posted three times at once, only one counts" with scenarios {
  with_server(() => {
    ann = sign_up("ann")
    book = start_book(ann)
    statuses = simulate(only: [], () => tasks.map_index(3, _ => {
      post_save_at(ann, book, "2027-03-01T08:00:00Z", [("one", [storm])]).status()
    }))

    expect statuses.sorted() == [200, 200, 201]
  })
}

test "saves that race each other and a deletion touch only their own manuscript" with scenarios {
  with_server(() => {
    ann = sign_up("ann")
    (kept, doomed) = (start_book(ann), start_book(ann))
    statuses = simulate(only: [], () => tasks.map_index(4, index => match index {
      0 => post_save_at(ann, kept, "2027-02-25T08:00:00Z", [("one", [storm, letter])]).status()
      1 => post_save_at(ann, kept, "2027-03-01T08:00:00Z", [("one", [letter])]).status()
      2 => post_save_at(ann, doomed, "2027-03-01T08:00:00Z", [("one", [dawn])]).status()
      else => ann.delete(doomed).status()
    }))

    // The earlier save is refused if it comes second, and the third if its manuscript has gone.
    expect statuses is [201 | 409, 201, 201 | 404, 204]
    has_both = statuses[0] == 201
    weeks = ann.get("{kept}/weeks")
    expect weeks.int_at("weeks.size") == if has_both { 2 } else { 1 }
    expect weeks.int_at("weeks.0.work.new.gained") == if has_both { 36 } else { 16 }
    if has_both {
      expect weeks.int_at("weeks.1.gained") == 0 and weeks.int_at("weeks.1.lost") == 20
    }

    wait(1m)
    expect stored_rows("chapters").size == 1 and stored_rows("erasures").is_empty()
    expect stored_rows("saves").size == weeks.int_at("weeks.size")
  })
}

fn add_chapter(writer: TestClient, book: Str, index: Int) -> Reply {
  post_save_at(writer, book, "2027-03-01T08:00:00Z", [("{index}", [[storm, letter, dawn][index]])])
}

// This runs many times, with a crash, a power loss, a full disk or a failed sync at each write.
test "whatever fails, an acknowledged save is kept and a retry counts once" with scenarios {
  with_server(() => {
    ann = sign_up("ann")
    book = start_book(ann)
    replies = simulate(() => tasks.map_index(3, index => add_chapter(ann, book, index)))

    for index, reply in replies {
      status = add_chapter(ann, book, index).status()
      expect status == 200 or (status == 201 and reply.end is not :status(201))
    }

    for query in ["", "?view=net"] {
      today = ann.get("{book}/days{query}")
      expect today.int_at("days.0.saves") == 3 and today.int_at("days.0.work.new.gained") == 48
    }

    expect post_save(ann, book, []).int_at("length") == 48
  })
}

// ## Reports

test "a day of revision shows as work, though the length stays the same" with scenarios {
  with_server(() => {
    ann = sign_up("ann")
    book = start_book(ann)
    _ = post_save_at(ann, book, "2027-02-25T23:30:00-05:00", [("one", [storm, letter])])
    once = storm.replace("dusk", "noon")
    _ = post_save_at(ann, book, "2027-02-26T00:30:00-05:00", [("one", [once, letter])])
    _ = post_save_at(ann, book, "2027-02-26T21:00:00-05:00", [
      ("one", [letter, once.replace("loose", "free")]),
    ])

    days = ann.get("{book}/days")
    expect days.int_at("days.size") == 2
    expect days.text_at("days.0.date") == "2027-02-25"
      and days.int_at("days.0.work.new.gained") == 36
    expect days.int_at("days.1.saves") == 2 and days.int_at("days.1.length") == 36
    expect days.json_at("days.1.work.revised") == `{"paragraphs":2,"words":40,"gained":6,"lost":6}`
    expect days.int_at("days.1.gained") == 6 and days.int_at("days.1.lost") == 6

    expect ann.get("{book}/days?from=2027-02-26").json_at("days") == "[{days.json_at("days.1")}]"
    expect ann.get("{book}/days?to=2027-02-25").json_at("days") == "[{days.json_at("days.0")}]"
    expect ann.get("{book}/days?to=soon").status() == 400
  })
}

test "flying west doesn't reopen yesterday" with scenarios {
  with_server(() => {
    ann = sign_up("ann")
    book = start_book(ann)
    _ = post_save_at(ann, book, "2027-02-26T08:00:00+09:00", [("one", [storm, letter])])
    _ = post_save_at(ann, book, "2027-02-25T22:00:00-10:00", [("one", [storm])])
    days = ann.get("{book}/days")
    expect days.int_at("days.size") == 1 and days.text_at("days.0.date") == "2027-02-26"
    expect days.int_at("days.0.length") == 20
    expect work_at(ann.get("{book}/days?view=net"), "days.0") == ["1 new +20 -0"]
  })
}

fn ranking(writer: TestClient, path: Str) -> List<Text> {
  reply = writer.get(path)
  List.filled_by(reply.int_at("chapters.size"), at => {
    "{reply.text_at("chapters.{at}.name")} {reply.int_at("chapters.{at}.reworked")}"
  })
}

test "chapters are ranked by the words that were replaced or cut" with scenarios {
  with_server(() => {
    ann = sign_up("ann")
    book = start_book(ann)
    first: List<Draft> = [
      ("a", [dawn]),
      ("b", [storm]),
      ("c", [letter, "the end"]),
      ("d", ["a note"]),
    ]
    _ = post_save_at(ann, book, "2027-02-24T12:00:00Z", first)
    _ = post_save_at(ann, book, "2027-02-25T12:00:00Z", [("c", ["the end"]), ("d", [])])
    _ = post_save_at(ann, book, "2027-02-26T12:00:00Z", [("b", [storm.replace("dusk", "noon")])])
    _ = post_save_at(ann, book, "2027-02-26T13:00:00Z", [("a", ["{dawn} that night"])])

    expect ranking(ann, "{book}/chapters") == ["c 16", "b 4", "a 0"]
    expect ranking(ann, "{book}/chapters?from=2027-02-26") == ["b 4", "a 0", "c 0"]
    expect ann.get("{book}/chapters").int_at("chapters.2.length") == 14
  })
}

test "replaced words are rework, even if their paragraph grows until it's new" with scenarios {
  with_server(() => {
    ann = sign_up("ann")
    book = start_book(ann)
    _ = post_save(ann, book, [("one", [storm])])
    grown = storm.replace("every boat in the harbor had broken loose", fresh_prose("word", 100))
    receipt = post_save(ann, book, [("one", [grown])])
    expect kinds(receipt) == ["new"] and receipt.int_at("lost") == 9
    expect ranking(ann, "{book}/chapters") == ["one 9"]
  })
}

test "deleting all that was added to a paragraph is rework" with scenarios {
  with_server(() => {
    ann = sign_up("ann")
    book = start_book(ann)
    first = fresh_prose("a", 120)
    _ = post_save(ann, book, [("one", [first])])
    _ = post_save(ann, book, [("one", ["{first} {sixty("b")}"])])
    receipt = post_save(ann, book, [("one", [first])])
    expect kinds(receipt) == ["restored"]
    expect receipt.int_at("gained") == 0 and receipt.int_at("lost") == 60
    expect ranking(ann, "{book}/chapters") == ["one 60"]
  })
}

// ## Renaming chapters

const wednesday = "2027-02-24T12:00:00Z"

// On Monday "1", "2" and "3" are written, and on Tuesday "2" loses its second paragraph. They're
// left with "a", "b" and "c".
fn book_with_rework_in_two(writer: TestClient) -> Text {
  book = start_book(writer)
  _ = post_save_at(writer, book, "2027-02-22T12:00:00Z", [
    ("1", [sixty("a")]),
    ("2", [sixty("b"), sixty("cut")]),
    ("3", [sixty("c")]),
  ])

  _ = post_save_at(writer, book, "2027-02-23T12:00:00Z", [("2", [sixty("b")])])
  book
}

test "a chapter's work follows it when another is inserted before it" with scenarios {
  with_server(() => {
    ann = sign_up("ann")
    book = book_with_rework_in_two(ann)
    receipt = post_save_at(ann, book, wednesday, [
      ("2", [fresh_prose("d", 40)]),
      ("3", [sixty("b")]),
      ("4", [sixty("c")]),
    ])

    expect receipt.int_at("work.new.gained") == 40 and receipt.int_at("work.moved.paragraphs") == 2
    kill()
    start([])
    expect ranking(ann, "{book}/chapters") == ["3 60", "1 0", "2 0", "4 0"]
    chapters = ann.get("{book}/chapters")
    expect chapters.int_at("chapters.0.work.new.gained") == 120
    expect chapters.int_at("chapters.2.work.new.gained") == 40
    expect ranking(ann, "{book}/chapters?from=2027-02-23&to=2027-02-23")[0] == "3 60"
  })
}

test "a chapter doesn't get the rework of the one whose name it takes" with scenarios {
  with_server(() => {
    ann = sign_up("ann")
    book = book_with_rework_in_two(ann)
    _ = post_save_at(ann, book, wednesday, [("1", [sixty("b")]), ("2", [sixty("c")]), ("3", [])])
    expect ann.get("{book}/days").int_at("days.2.work.cut.lost") == 60
    expect ranking(ann, "{book}/chapters") == ["1 60", "2 0"]
  })
}

test "swapped chapters keep their rework, and a repeat or a copy renames nothing" with scenarios {
  with_server(() => {
    ann = sign_up("ann")
    book = book_with_rework_in_two(ann)
    for _ in 0..2 {
      _ = post_save_at(ann, book, wednesday, [("2", [sixty("c")]), ("3", [sixty("b")])])
      expect ranking(ann, "{book}/chapters") == ["3 60", "1 0", "2 0"]
    }

    _ = post_save(ann, book, [("4", [sixty("b")])])
    expect ranking(ann, "{book}/chapters") == ["3 60", "1 0", "2 0", "4 0"]
  })
}

// ## Net work

table Weekday | date: Str {
  monday      | "2026-12-21"
  tuesday     | "2026-12-22"
  wednesday   | "2026-12-23"
}

fn post_on(writer: TestClient, book: Str, weekday: Weekday, minute: Int, drafts: [Draft]) -> Reply {
  post_save_at(writer, book, "{weekday.date}T12:{minute.zero_pad(2)}:00Z", drafts)
}

fn save_on(writer: TestClient, book: Str, weekday: Weekday, minute: Int, drafts: [Draft]) {
  expect post_on(writer, book, weekday, minute, drafts).status() == 201
}

// Each kind of work that a day, week or chapter has: its paragraphs, gains and losses.
fn work_at(report: Reply, path: Str) -> List<Text> {
  ["new", "revised", "moved", "cut", "restored"].filter_map(kind => {
    at = "{path}.work.{kind}"
    if report.json_at(at) == `{"paragraphs":0,"words":0,"gained":0,"lost":0}` { return none }
    (gained, lost) = (report.int_at("{at}.gained"), report.int_at("{at}.lost"))
    "{report.int_at("{at}.paragraphs")} {kind} +{gained} -{lost}"
  })
}

fn net_day(writer: TestClient, book: Str, weekday: Weekday) -> List<Text> {
  report = writer.get("{book}/days?view=net&from={weekday.date}&to={weekday.date}")
  expect report.int_at("days.size") == 1
  work_at(report, "days.0")
}

test "a paragraph that's drafted over many saves is new at its final size" with scenarios {
  with_server(() => {
    ann = sign_up("ann")
    book = start_book(ann)
    for step in 1..=6 {
      save_on(ann, book, :monday, step, [("one", [fresh_prose("a", 10 * step)])])
      if step == 3 {
        kill()
        start([])
      }
    }

    net = ann.get("{book}/days?view=net")
    expect net.int_at("days.0.saves") == 6 and net.int_at("days.0.length") == 60
    expect net.json_at("days.0.is_net") == "true" and work_at(net, "days.0") == ["1 new +60 -0"]

    usual = ann.get("{book}/days")
    expect work_at(usual, "days.0") == ["1 new +10 -0", "5 revised +50 -0"]
    expect ann.get("{book}/days?view=saves").body == usual.body and not usual.contains("is_net")
    for view in ["gross", "", "Net"] { expect ann.get("{book}/days?view={view}").status() == 400 }
  })
}

test "what a day does and undoes isn't net work" with scenarios {
  with_server(() => {
    ann = sign_up("ann")
    book = start_book(ann)
    save_on(ann, book, :monday, 0, [("one", [sixty("a"), sixty("b")]), ("two", [sixty("c")])])
    save_on(ann, book, :tuesday, 0, [("one", [sixty("a")])])
    save_on(ann, book, :tuesday, 1, [("two", [sixty("c"), sixty("b")])])
    save_on(ann, book, :tuesday, 2, [("one", [])])
    save_on(ann, book, :tuesday, 3, [("one", [sixty("a")])])
    expect net_day(ann, book, :tuesday) == ["1 moved +0 -0"]
    expect ranking(ann, "{book}/chapters?view=net") == ["one 0", "two 0"]
    expect ranking(ann, "{book}/chapters") == ["one 120", "two 0"]

    save_on(ann, book, :wednesday, 0, [("two", [])])
    save_on(ann, book, :wednesday, 1, [("two", [sixty("c"), sixty("b")])])
    net = ann.get("{book}/days?view=net")
    expect net.int_at("days.2.saves") == 2 and net.int_at("days.2.length") == 180
    expect work_at(net, "days.1") == ["1 moved +0 -0"] and work_at(net, "days.2").is_empty()
  })
}

// Tuesday writes two paragraphs, cuts both and puts one back. Wednesday puts back the other.
fn second_thoughts() -> List<(Weekday, List<Text>)> {
  (first, forty, thirty) = (sixty("a"), fresh_prose("b", 40), fresh_prose("c", 30))
  [
    (:monday, [first]),
    (:tuesday, [first, forty, thirty]),
    (:tuesday, [first]),
    (:tuesday, [first, thirty]),
    (:wednesday, [first, forty, thirty]),
  ]
}

test "fresh text that's cut is new if it's back that day, and restored after that" with scenarios {
  with_server(() => {
    ann = sign_up("ann")
    book = start_book(ann)
    so_far = ["1 new +60 -0", "2 new +70 -0", "", "1 new +30 -0", "1 restored +40 -0"]
    for at, (weekday, prose) in second_thoughts() {
      save_on(ann, book, weekday, at, [("one", prose)])
      expect net_day(ann, book, weekday).join(", ") == so_far[at]
    }

    (usual, net) = (ann.get("{book}/days").body, ann.get("{book}/days?view=net").body)
    for at, (weekday, prose) in second_thoughts() {
      expect post_on(ann, book, weekday, at, [("one", prose)]).status() == 200
      expect ann.get("{book}/days").body == usual and ann.get("{book}/days?view=net").body == net
    }
  })
}

test "a chapter's net rework is only what it lost from an earlier day" with scenarios {
  with_server(() => {
    ann = sign_up("ann")
    book = start_book(ann)
    save_on(ann, book, :monday, 0, [("one", [fresh_prose("a", 120)])])
    save_on(ann, book, :tuesday, 0, [("one", [fresh_prose("a", 180)])])
    save_on(ann, book, :tuesday, 1, [("one", [fresh_prose("a", 160)])])
    expect net_day(ann, book, :tuesday) == ["1 revised +40 -0"]
    save_on(ann, book, :wednesday, 0, [("one", [fresh_prose("a", 120)])])
    expect net_day(ann, book, :wednesday) == ["1 restored +0 -40"]

    tuesday = "from=2026-12-22&to=2026-12-22"
    expect ranking(ann, "{book}/chapters?view=net") == ["one 40"]
    expect ranking(ann, "{book}/chapters?view=net&{tuesday}") == ["one 0"]
    expect ranking(ann, "{book}/chapters") == ["one 60"]
    expect ranking(ann, "{book}/chapters?{tuesday}") == ["one 20"]
    expect ann.get("{book}/chapters?view=gross").status() == 400
  })
}

// On Monday "1" gets "a", "2" gets "b", "c" and "d", and "3" gets "e".
fn book_of_three(writer: TestClient) -> Text {
  book = start_book(writer)
  save_on(writer, book, :monday, 0, [
    ("1", [sixty("a")]),
    ("2", [sixty("b"), sixty("c"), sixty("d")]),
    ("3", [sixty("e")]),
  ])

  book
}

test "net work follows a chapter, from before and after its rename that day" with scenarios {
  with_server(() => {
    ann = sign_up("ann")
    book = book_of_three(ann)
    save_on(ann, book, :tuesday, 0, [("2", [sixty("b"), sixty("c")])])
    save_on(ann, book, :tuesday, 1, [
      ("2", [fresh_prose("f", 40)]),
      ("3", [sixty("b"), sixty("c")]),
      ("4", [sixty("e")]),
    ])

    save_on(ann, book, :tuesday, 2, [("3", [sixty("b")])])
    for is_over in [false, true] {
      if is_over { save_on(ann, book, :wednesday, 0, []) }
      expect net_day(ann, book, :tuesday) == ["1 new +40 -0", "2 moved +0 -0", "2 cut +0 -120"]
      expect ranking(ann, "{book}/chapters?view=net") == ["3 120", "1 0", "2 0", "4 0"]
      chapters = ann.get("{book}/chapters?view=net")
      expect work_at(chapters, "chapters.0") == ["3 new +180 -0", "1 moved +0 -0", "2 cut +0 -120"]
      expect work_at(chapters, "chapters.2") == ["1 new +40 -0"]
    }
  })
}

test "what a day cuts from a replaced chapter counts for no chapter" with scenarios {
  with_server(() => {
    ann = sign_up("ann")
    book = book_of_three(ann)
    save_on(ann, book, :tuesday, 0, [("1", [sixty("a"), fresh_prose("f", 40)])])
    save_on(ann, book, :tuesday, 1, [
      ("1", [sixty("b"), sixty("c"), sixty("d")]),
      ("2", [sixty("e")]),
      ("3", []),
    ])

    expect net_day(ann, book, :tuesday) == ["4 moved +0 -0", "1 cut +0 -60"]
    expect ranking(ann, "{book}/chapters?view=net") == ["1 0", "2 0"]
  })
}

fn expect_in_both_views(writer: TestClient, book: Str, ranked: [Text]) {
  for view in ["saves", "net"] {
    expect ranking(writer, "{book}/chapters?view={view}") == ranked
  }
}

// Posts Tuesday's saves, of which the last is a rename. `was` is the ranking just before that,
// and `now` is the one just after it, and once the day is over.
fn expect_rankings(
  writer: TestClient,
  monday: [Draft],
  tuesday: [List<Draft>],
  was: [Text],
  now: [Text],
) {
  book = start_book(writer)
  save_on(writer, book, :monday, 0, monday)
  for at, drafts in tuesday {
    if at == tuesday.size - 1 { expect_in_both_views(writer, book, was) }
    save_on(writer, book, :tuesday, at, drafts)
  }

  expect_in_both_views(writer, book, now)
  save_on(writer, book, :wednesday, 0, [("zzz", [dawn])])
  expect_in_both_views(writer, book, now + [Text("zzz 0")])
}

test "renaming one chapter doesn't change another's net rework" with scenarios {
  with_server(() => {
    ann = sign_up("ann")
    (whole, half) = (fresh_prose("a", 120), sixty("a"))
    expect_rankings(
      ann,
      monday: [("one", [whole])],
      tuesday: [[("one", [half])], [("backup", [half])], [("one", []), ("two", [half])]],
      was: ["one 60", "backup 0"],
      now: ["two 60", "backup 0"],
    )

    (head, tail) = (excerpt("a", 0, 50), excerpt("a", 70, 120))
    expect_rankings(
      ann,
      monday: [("one", [whole]), ("two", [sixty("b")])],
      tuesday: [[("one", [head]), ("two", [sixty("b"), tail])], [("one", []), ("zed", [head])]],
      was: ["one 20", "two 0"],
      now: ["zed 20", "two 0"],
    )

    longer: List<Text> = [fresh_prose("b", 20), fresh_prose("a", 65)]
    expect_rankings(
      ann,
      monday: [("a", [storm, half]), ("b", [fresh_prose("b", 20), half])],
      tuesday: [[("a", [storm]), ("b", longer)], [("b", []), ("c", longer)]],
      was: ["a 60", "b 0"],
      now: ["a 60", "c 0"],
    )
  })
}

test "a draft doesn't get the net rework of an edited chapter that it replaces" with scenarios {
  with_server(() => {
    ann = sign_up("ann")
    mixed: List<Text> = ["{sixty("a")} {sixty("b")}"]
    for own in [0, 20] {
      expect_rankings(
        ann,
        monday: [("one", [fresh_prose("a", 120)]), ("draft", if own == 0 { [] } else { [storm] })],
        tuesday: [
          [("one", [fresh_prose("a", 121)])],
          [("draft", mixed)],
          [("draft", []), ("one", mixed)],
        ],
        was: ["draft {own}", "one 0"],
        now: ["one {own}"],
      )
    }
  })
}

test "a draft doesn't get the rework of a restored chapter that it replaces" with scenarios {
  with_server(() => {
    ann = sign_up("ann")
    whole = fresh_prose("a", 120)
    for is_put_back in [false, true] {
      book = start_book(ann)
      save_on(ann, book, :monday, 0, [("one", [whole]), ("draft", [sixty("b")])])
      save_on(ann, book, :tuesday, 0, [("one", []), ("two", [whole])])
      if is_put_back {
        save_on(ann, book, :tuesday, 1, [("two", [])])
        save_on(ann, book, :tuesday, 2, [("two", [whole])])
      }

      save_on(ann, book, :tuesday, 3, [("draft", []), ("two", [sixty("b")])])
      save_on(ann, book, :tuesday, 4, [("two", [sixty("b"), sixty("a")])])
      expect_in_both_views(ann, book, ["two 0"])
    }
  })
}

test "whatever fails as saves race to begin a day, both days keep their net work" with scenarios {
  with_server(() => {
    ann = sign_up("ann")
    book = start_book(ann)
    for step in 1..=2 {
      save_on(ann, book, :monday, step, [("0", [fresh_prose("a", 30 * step)])])
    }

    replies = simulate(() => tasks.map_index(3, index => add_chapter(ann, book, index)))

    for index, reply in replies {
      status = add_chapter(ann, book, index).status()
      expect status == 200 or (status == 201 and reply.end is not :status(201))
    }

    net = ann.get("{book}/days?view=net")
    expect work_at(net, "days.0") == ["1 new +60 -0"]
    expect work_at(net, "days.1") == ["3 new +48 -0", "1 cut +0 -60"]
    expect ranking(ann, "{book}/chapters?view=net") == ["0 60", "1 0", "2 0"]
  })
}

test "an editor sees the net work of finished weeks, and no days or chapters" with scenarios {
  with_server(() => {
    (ann, ed) = (sign_up("ann"), sign_up("ed"))
    book = start_book(ann)
    for at, (weekday, prose) in second_thoughts() {
      save_on(ann, book, weekday, at, [("one", prose)])
    }

    _ = ann.put("{book}/editors/ed", "")
    weeks = ed.get("{book}/weeks?view=net")
    expect weeks.int_at("weeks.size") == 1 and weeks.text_at("weeks.0.date") == "2026-12-21"
    expect weeks.int_at("weeks.0.saves") == 5 and weeks.int_at("weeks.0.length") == 130
    expect work_at(weeks, "weeks.0") == ["2 new +90 -0", "1 restored +40 -0"]
    expect not weeks.contains("is_net")

    _ = post_save(ann, book, [("two", [fresh_prose("d", 25)])])
    expect ed.get("{book}/weeks?view=net").body == weeks.body
    expect work_at(ann.get("{book}/weeks?view=net"), "weeks.1") == ["1 new +25 -0"]
    for part in ["days", "chapters"] { expect ed.get("{book}/{part}?view=net").status() == 404 }
    expect ed.get("{book}/weeks?view=gross").status() == 400
  })
}

// ## Rearranged words

fn written_at(report: Reply, work: Str) -> Int {
  report.int_at("{work}.new.gained") + report.int_at("{work}.revised.gained")
}

fn rework_of(writer: TestClient, book: Str, name: Str, view: Str) -> Int {
  reply = writer.get("{book}/chapters?view={view}")
  names = List.filled_by(reply.int_at("chapters.size"), at => reply.text_at("chapters.{at}.name"))
  reply.int_at("chapters.{names.find(name) else panic("it isn't ranked")}.reworked")
}

// Posts a day's only save, whose work both views then have to show.
fn only_save_on(writer: TestClient, book: Str, weekday: Weekday, drafts: [Draft]) -> Reply {
  receipt = post_on(writer, book, weekday, 0, drafts)
  for view in ["saves", "net"] {
    report = writer.get("{book}/days?view={view}&from={weekday.date}")
    expect report.json_at("days.0.work") == receipt.json_at("work")
  }

  receipt
}

fn book_of_long_paragraphs(writer: TestClient) -> Text {
  book = start_book(writer)
  save_on(writer, book, :monday, 0, [
    ("one", [storm, fresh_prose("a", 400)]),
    ("two", [fresh_prose("b", 400)]),
  ])

  book
}

// What's kept of the long paragraph in "one", what's moved from it, and the rework that may show.
table Extract | kept: Text            | moved: Text                                        | least: Int | most: Int {
  end         | excerpt("a", 0, 300)  | excerpt("a", 300, 400)                             | 0          | 4
  middle      | "{excerpt("a", 0, 100)} {excerpt("a", 130, 400)}" | excerpt("a", 100, 130) | 0          | 6
  and_trim    | excerpt("a", 50, 300) | excerpt("a", 300, 400)                             | 50         | 54
  and_cut     | ""                    | excerpt("a", 340, 400)                             | 340        | 344
}

test "a passage that's moved in one save isn't rework, but what's deleted is" with scenarios {
  with_server(() => {
    ann = sign_up("ann")
    for extract in Extract.all {
      book = book_of_long_paragraphs(ann)
      receipt = only_save_on(ann, book, :tuesday, [
        ("one", if extract.kept.is_empty() { [storm] } else { [storm, extract.kept] }),
        ("two", ["{fresh_prose("b", 400)} {extract.moved}"]),
      ])

      expect written_at(receipt, "work") <= 6
      for view in ["saves", "net"] {
        expect extract.least <= rework_of(ann, book, "one", view) <= extract.most
        expect rework_of(ann, book, "two", view) == 0
      }
    }
  })
}

test "a passage that's moved in two saves is rework, but not net rework" with scenarios {
  with_server(() => {
    ann = sign_up("ann")
    book = book_of_long_paragraphs(ann)
    save_on(ann, book, :tuesday, 0, [("one", [storm, Extract.end.kept])])
    save_on(ann, book, :tuesday, 1, [("two", ["{fresh_prose("b", 400)} {Extract.end.moved}"])])
    expect rework_of(ann, book, "one", "saves") == 100
    expect rework_of(ann, book, "one", "net") <= 4
  })
}

// Sixty words, of which the last thirty are the same in every verse.
fn verse(stem: Str) -> Text { "{fresh_prose(stem, 30)} {fresh_prose("refrain", 30)}" }

test "joining or splitting paragraphs that share a refrain gains and loses nothing" with scenarios {
  with_server(() => {
    ann = sign_up("ann")
    apart: List<Draft> = [("one", [verse("a"), verse("b")])]
    far_apart: List<Draft> = [("one", [verse("a")]), ("two", [verse("b")])]
    joined: List<Draft> = [("one", ["{verse("a")} {verse("b")}"]), ("two", [])]
    for (first, second) in [(apart, joined), (joined, apart), (far_apart, joined)] {
      book = start_book(ann)
      save_on(ann, book, :monday, 0, first)
      for (weekday, drafts) in [(Weekday.tuesday, second), (Weekday.wednesday, first)] {
        receipt = only_save_on(ann, book, weekday, drafts)
        expect receipt.int_at("gained") == 0 and receipt.int_at("lost") == 0
      }
    }
  })
}

test "a joined paragraph that's deleted and put back is restored, refrain and all" with scenarios {
  with_server(() => {
    ann = sign_up("ann")
    book = start_book(ann)
    joined: List<Draft> = [("three", ["{verse("a")} {verse("b")}"])]
    save_on(ann, book, :monday, 0, joined)
    save_on(ann, book, :tuesday, 0, [("three", [])])
    expect post_on(ann, book, :monday, 0, joined).status() == 200
    expect only_save_on(ann, book, :wednesday, joined).int_at("work.restored.gained") == 120
  })
}

test "a refrain that's replaced as its paragraph is joined is writing and rework" with scenarios {
  with_server(() => {
    ann = sign_up("ann")
    book = start_book(ann)
    save_on(ann, book, :monday, 0, [("one", [verse("a"), verse("b")])])
    receipt = only_save_on(ann, book, :tuesday, [("one", ["{verse("a")} {sixty("b")}"])])
    written = written_at(receipt, "work")
    expect 28 <= written <= 34
    for view in ["saves", "net"] { expect rework_of(ann, book, "one", view) == written }
  })
}

test "a passage that's pasted within its own paragraph is moved" with scenarios {
  with_server(() => {
    ann = sign_up("ann")
    original = fresh_prose("a", 120)
    for (pasted, fresh, most) in [(40, 0, 4), (40, 30, 36), (0, 40, 40)] {
      book = start_book(ann)
      save_on(ann, book, :monday, 0, [("one", [original])])
      grown = "{original} {fresh_prose("a", pasted)} {fresh_prose("b", fresh)}"
      receipt = only_save_on(ann, book, :tuesday, [("one", [grown])])
      expect receipt.int_at("gained") == pasted + fresh and receipt.int_at("lost") == 0
      revised = receipt.int_at("work.revised.gained")
      expect fresh <= revised <= most
      expect receipt.int_at("work.moved.gained") == pasted + fresh - revised
    }
  })
}

// ## When a day starts

const views: List<Text> = ["saves", "net"]

fn put_hour(client: TestClient, book: Str, hour: Int) -> Reply {
  client.put("{book}/day-start", json.object().put("hour", hour).finish())
}

fn book_with_hour(writer: TestClient, hour: Int) -> Text {
  book = start_book(writer)
  expect put_hour(writer, book, hour).status() == 200
  book
}

test "each manuscript has its own hour, from 0 to 8, which survives a crash" with scenarios {
  with_server(() => {
    ann = sign_up("ann")
    (book, other) = (start_book(ann), start_book(ann))
    expect ann.get("{book}/day-start").body == `{"hour":0}`
    reply = put_hour(ann, book, 4)
    expect reply.status() == 200 and reply.body == `{"hour":4}`
    for bad in [
      `{"hour":9}`,
      `{"hour":-1}`,
      `{"hour":2.5}`,
      `{"hour":"2"}`,
      `{"hour":null}`,
      `{}`,
      "2",
      "",
    ] {
      expect ann.put("{book}/day-start", bad).status() == 400
    }

    kill()
    start([])
    expect ann.get("{book}/day-start").body == `{"hour":4}`
    expect ann.get("{other}/day-start").body == `{"hour":0}`
  })
}

test "neither an editor nor a stranger can get or set the hour" with scenarios {
  with_server(() => {
    (ann, ed, bo) = (sign_up("ann"), sign_up("ed"), sign_up("bo"))
    book = start_book(ann)
    _ = ann.put("{book}/editors/ed", "")
    _ = put_hour(ann, book, 4)
    for outsider in [ed, bo] {
      expect outsider.get("{book}/day-start").status() == 404
      for hour in [2, 9] { expect put_hour(outsider, book, hour).status() == 404 }
    }

    expect ann.get("{book}/day-start").int_at("hour") == 4
  })
}

fn Weekday.at(self, clock: Str) -> Text { "{@date}T{clock}-05:00" }

// Saves one chapter, whose paragraphs have these numbers of words.
fn save_sizes(writer: TestClient, book: Str, saved_at: Str, sizes: [Int], status: Int = 201) {
  prose = List.filled_by(sizes.size, at => fresh_prose("{at}", sizes[at]))
  expect post_save_at(writer, book, saved_at, [("one", prose)]).status() == status
}

// Each day's or week's date, saves, length and new words, which have to be the same in both views.
fn totals(client: TestClient, book: Str, periods: Str, dates: Str = "") -> List<Text> {
  in_views = views.map(view => {
    report = client.get("{book}/{periods}?view={view}&{dates}")
    List.filled_by(report.int_at("{periods}.size"), index => {
      at = "{periods}.{index}"
      (date, saves) = (report.text_at("{at}.date"), report.int_at("{at}.saves"))
      (length, new) = (report.int_at("{at}.length"), report.int_at("{at}.work.new.gained"))
      "{date}: saves {saves}, length {length}, new {new}"
    })
  })

  expect in_views[0] == in_views[1]
  in_views[0]
}

test "a save before the hour counts toward the date before" with scenarios {
  with_server(() => {
    ann = sign_up("ann")
    (late, usual) = (book_with_hour(ann, 4), start_book(ann))
    for book in [late, usual] {
      save_sizes(ann, book, Weekday.monday.at("23:00:00"), [60])
      save_sizes(ann, book, Weekday.tuesday.at("03:59:59"), [60, 40])
      save_sizes(ann, book, Weekday.tuesday.at("04:00:00"), [60, 40, 30])
    }

    days = totals(ann, late, "days")
    expect days
      == ["2026-12-21: saves 2, length 100, new 100", "2026-12-22: saves 1, length 130, new 30"]
    expect totals(ann, usual, "days")
      == ["2026-12-21: saves 1, length 60, new 60", "2026-12-22: saves 2, length 130, new 70"]

    monday = "from=2026-12-21&to=2026-12-21"
    expect totals(ann, late, "days", monday) == days[..1]
    for view in views {
      expect work_at(ann.get("{late}/chapters?view={view}&{monday}"), "chapters.0")
        == ["2 new +100 -0"]
    }
  })
}

test "a paragraph that's cut before midnight and put back after it isn't net rework"
    with scenarios {
  with_server(() => {
    ann = sign_up("ann")
    book = book_with_hour(ann, 4)
    save_sizes(ann, book, Weekday.monday.at("09:00:00"), [60, 60])
    save_sizes(ann, book, Weekday.tuesday.at("23:50:00"), [60])
    save_sizes(ann, book, Weekday.wednesday.at("00:10:00"), [60, 60])
    expect totals(ann, book, "days")
      == ["2026-12-21: saves 1, length 120, new 120", "2026-12-22: saves 2, length 120, new 0"]
    expect net_day(ann, book, :tuesday).is_empty()
    expect ranking(ann, "{book}/chapters?view=net") == ["one 0"]
    expect ranking(ann, "{book}/chapters") == ["one 60"]
  })
}

test "the small hours of Monday belong to Sunday's week" with scenarios {
  with_server(() => {
    ann = sign_up("ann")
    book = book_with_hour(ann, 4)
    save_sizes(ann, book, "2026-12-20T22:00:00-05:00", [60])
    save_sizes(ann, book, Weekday.monday.at("01:30:00"), [60, 40])
    save_sizes(ann, book, Weekday.monday.at("09:00:00"), [60, 40, 30])
    expect totals(ann, book, "weeks")
      == ["2026-12-14: saves 2, length 100, new 100", "2026-12-21: saves 1, length 130, new 30"]
  })
}

test "a later hour moves no recorded save, even a repeated one, and reopens no day" with scenarios {
  with_server(() => {
    ann = sign_up("ann")
    book = start_book(ann)
    save_sizes(ann, book, Weekday.monday.at("23:00:00"), [60])
    save_sizes(ann, book, Weekday.tuesday.at("01:00:00"), [60, 40])
    _ = put_hour(ann, book, 4)
    save_sizes(ann, book, Weekday.tuesday.at("01:00:00"), [60, 40], status: 200)
    monday = "2026-12-21: saves 1, length 60, new 60"
    expect totals(ann, book, "days") == [monday, "2026-12-22: saves 1, length 100, new 40"]

    save_sizes(ann, book, Weekday.tuesday.at("02:00:00"), [60, 40, 30])
    save_sizes(ann, book, Weekday.wednesday.at("01:00:00"), [60, 40, 30, 20])
    expect totals(ann, book, "days") == [monday, "2026-12-22: saves 3, length 150, new 90"]
  })
}

test "an earlier hour moves no recorded save, and can start the next day at once" with scenarios {
  with_server(() => {
    ann = sign_up("ann")
    book = book_with_hour(ann, 8)
    save_sizes(ann, book, "2027-01-01T07:00:00+09:00", [60])
    _ = put_hour(ann, book, 0)
    save_sizes(ann, book, "2027-01-01T07:30:00+09:00", [60, 40])
    expect totals(ann, book, "days")
      == ["2026-12-31: saves 1, length 60, new 60", "2027-01-01: saves 1, length 100, new 40"]
  })
}

test "the earliest day that a save can have is reported" with scenarios {
  with_server(() => {
    ann = sign_up("ann")
    book = book_with_hour(ann, 8)
    save_sizes(ann, book, "1969-12-31T00:01:00-23:59", [60])
    expect totals(ann, book, "days") == ["1969-12-30: saves 1, length 60, new 60"]
    expect totals(ann, book, "weeks") == ["1969-12-29: saves 1, length 60, new 60"]
    expect ranking(ann, "{book}/chapters?view=net") == ["one 0"]
  })
}

// Both write the manuscript's row.
test "when a save races a change of hour, neither undoes the other" with scenarios {
  with_server(() => {
    ann = sign_up("ann")
    book = start_book(ann)
    statuses = simulate(only: [], () => tasks.map_index(2, index => match index {
      0 => put_hour(ann, book, 4).status()
      else => post_save_at(ann, book, Weekday.tuesday.at("01:00:00"), [("one", [storm])]).status()
    }))

    expect statuses == [200, 201] and ann.get("{book}/day-start").int_at("hour") == 4
    expect post_save_at(ann, book, Weekday.tuesday.at("00:30:00"), []).status() == 409
    expect totals(ann, book, "days")
      is ["2026-12-21: saves 1, length 20, new 20" | "2026-12-22: saves 1, length 20, new 20"]
  })
}

// ## Editors

test "a writer adds and removes editors, who see what's shared with them" with scenarios {
  with_server(() => {
    (ann, ed) = (sign_up("ann"), sign_up("ed"))
    book = start_book(ann)
    expect ann.put("{book}/editors/nobody", "").text_at("error") == "no_such_account"
    expect ed.put("{book}/editors/ed", "").status() == 404
    for _ in 0..2 { expect ann.put("{book}/editors/ed", "").status() == 204 }
    expect ann.get("{book}/editors").json_at("editors") == `["ed"]`
    expect ed.get("/shared").text_at("manuscripts.0.writer") == "ann"

    expect ann.delete("{book}/editors/ed").status() == 204
    expect ed.get("/shared").int_at("manuscripts.size") == 0
  })
}

test "an editor's pages have each shared manuscript once, and no other" with scenarios {
  with_server(() => {
    (ann, bo, ed) = (sign_up("ann"), sign_up("bo"), sign_up("ed"))
    _ = bo.put("{start_book(bo)}/editors/ann", "")
    shared = List.filled_by(101, at => {
      writer = if at < 51 { ann } else { bo }
      book = start_book(writer)
      _ = writer.put("{book}/editors/ed", "")
      book
    })

    first = ed.get("/shared")
    second = ed.get("/shared?from={first.text_at("next")}")
    listed = [first, second].flat_map(page => {
      List.filled_by(
        page.int_at("manuscripts.size"),
        at => "/manuscripts/{page.text_at("manuscripts.{at}.id")}",
      )
    })

    expect listed.sorted() == shared.sorted() and not second.contains(`"next"`)
  })
}

test "a manuscript can't be shared with an e-mail address, which nobody has confirmed"
    with scenarios {
  with_server(() => {
    ann = sign_up("ann")
    book = start_book(ann)
    _ = sign_up("ed@example.com")
    expect ann.put("{book}/editors/ed@example.com", "").text_at("error") == "no_such_account"
  })
}

test "an editor sees totals from Monday to Sunday, and nothing finer" with scenarios {
  with_server(() => {
    (ann, ed) = (sign_up("ann"), sign_up("ed"))
    book = start_book(ann)
    _ = post_save_at(ann, book, "2026-12-28T00:00:00+09:00", [("secret", [storm, letter])])
    _ = post_save_at(ann, book, "2027-01-03T23:59:00-05:00", [("secret", [storm])])
    _ = post_save_at(ann, book, "2027-01-04T00:01:00-05:00", [("secret", [storm, dawn])])
    expect ed.get("{book}/weeks").status() == 404

    _ = ann.put("{book}/editors/ed", "")
    weeks = ed.get("{book}/weeks")
    expect weeks.body == ann.get("{book}/weeks").body and not weeks.contains("secret")
    expect weeks.int_at("weeks.size") == 2
    expect weeks.text_at("weeks.0.date") == "2026-12-28" and weeks.int_at("weeks.0.saves") == 2
    expect weeks.int_at("weeks.0.gained") == 36 and weeks.int_at("weeks.0.lost") == 16
    expect weeks.text_at("weeks.1.date") == "2027-01-04" and weeks.int_at("weeks.1.length") == 32

    for part in ["days", "chapters", "editors"] { expect ed.get("{book}/{part}").status() == 404 }
    expect post_save(ed, book, []).status() == 404

    _ = ann.delete("{book}/editors/ed")
    expect ed.get("{book}/weeks").status() == 404
  })
}

test "an editor doesn't see the week in progress, and the writer does" with scenarios {
  with_server(() => {
    (ann, ed) = (sign_up("ann"), sign_up("ed"))
    book = start_book(ann)
    _ = ann.put("{book}/editors/ed", "")
    _ = post_save_at(ann, book, "{Clock.now() - 14 * day}", [("one", [fresh_prose("a", 100)])])
    before = ed.get("{book}/weeks")
    expect before.int_at("weeks.size") == 1 and before.int_at("weeks.0.length") == 100

    _ = post_save(ann, book, [("two", [sixty("b")])])
    expect ed.get("{book}/weeks").body == before.body
    own = ann.get("{book}/weeks")
    expect own.int_at("weeks.size") == 2 and own.int_at("weeks.1.length") == 160
  })
}

// The clock moves by whole milliseconds, so this leaves it up to one past `to`.
fn set_clock(to: Str) {
  moment = time.parse(to) else panic("it's a time")
  move_clock(Duration.from_ms(moment.ms() - Clock.now().ms()))
}

test "an editor sees a week from noon UTC on the next Monday, and late saves change it"
    with scenarios {
  with_server(() => {
    set_clock("2027-01-05T09:00:00Z")
    (ann, ed) = (sign_up("ann"), sign_up("ed"))
    book = start_book(ann)
    _ = ann.put("{book}/editors/ed", "")
    _ = post_save_at(ann, book, "2027-01-05T09:00:00Z", [("one", [storm])])

    set_clock("2027-01-11T11:59:59Z")
    early = ed.get("{book}/weeks")
    expect early.status() == 200 and early.body == `{"title":"The Lighthouse","weeks":[]}`
    set_clock("2027-01-11T12:00:00Z")
    expect ed.get("{book}/weeks").text_at("weeks.0.date") == "2027-01-04"

    _ = post_save_at(ann, book, "2027-01-10T09:00:00Z", [("two", [dawn])])
    expect ed.get("{book}/weeks").int_at("weeks.0.length") == 32
  })
}

test "an editor waits for a week as many more hours as the day starts late" with scenarios {
  hour = each(1, 8)
  with_server(() => {
    (ann, ed) = (sign_up("ann"), sign_up("ed"))
    book = book_with_hour(ann, hour)
    _ = ann.put("{book}/editors/ed", "")
    _ = post_save_at(ann, book, "2027-02-28T12:00:00Z", [("one", [storm])])

    for (clock, weeks) in [("{11 + hour}:59:59", 0), ("{12 + hour}:00:00", 1)] {
      set_clock("2027-03-01T{clock}Z")
      for view in views {
        expect ed.get("{book}/weeks?view={view}").int_at("weeks.size") == weeks
      }
    }
  })
}

test "an editor can't watch Monday's small hours join last week, whenever the hour is set"
    with scenarios {
  with_server(() => {
    (ann, ed) = (sign_up("ann"), sign_up("ed"))
    book = start_book(ann)
    _ = ann.put("{book}/editors/ed", "")
    save_sizes(ann, book, "2027-02-28T22:00:00-05:00", [60])
    set_clock("2027-03-01T12:30:00Z")
    expect totals(ed, book, "weeks") == ["2027-02-22: saves 1, length 60, new 60"]

    _ = put_hour(ann, book, 8)
    expect totals(ed, book, "weeks").is_empty()
    save_sizes(ann, book, "2027-03-01T07:30:00-05:00", [60, 40])
    expect totals(ed, book, "weeks").is_empty()
    set_clock("2027-03-01T20:00:00Z")
    expect totals(ed, book, "weeks") == ["2027-02-22: saves 2, length 100, new 100"]
  })
}

test "someone who takes a departed editor's name doesn't get their access" with scenarios {
  with_server(() => {
    (ann, ed) = (sign_up("ann"), sign_up("ed"))
    book = start_book(ann)
    _ = ann.put("{book}/editors/ed", "")
    expect ed.delete("/me").status() == 204
    wait(1m)
    expect sign_up("ed").get("/shared").int_at("manuscripts.size") == 0
    expect ann.get("{book}/editors").json_at("editors") == "[]"
  })
}

// ## What others can't tell
// Each scene is played with and without a secret, and then outsiders try every route in both.

test "a stranger can't tell that a manuscript exists, even by saving the same prose"
    with scenarios {
  set_time_limit(120s)
  two_worlds.run(with_server, worlds => {
    (ann, ed, bo) = (sign_up("ann"), sign_up("ed"), sign_up("bo"))
    own = start_book(bo, "The Harbor")
    _ = bo.put("{own}/editors/ed", "")
    _ = ann.put("{start_book(ann, "The Reef")}/editors/bo", "")

    created = worlds.secretly(owner: ann, outsiders: [bo, anonymous()], () => {
      reply = ann.post("/manuscripts", `{"title":"The Lighthouse"}`)
      book = "/manuscripts/{reply.text_at("id")}"
      _ = post_save(ann, book, [("one", [storm, letter, dawn])])
      _ = post_save(ann, book, [("one", [storm])])
      _ = ann.put("{book}/editors/ed", "")
      reply
    })

    _ = start_book(bo, "The Pier")
    _ = post_save(bo, own, [("one", [storm, letter, dawn.replace("rocks", "cliffs")])])

    // One refusal for each check that a save has to pass.
    secret = "/manuscripts/{created.text_at("id")}"
    for saved_at in ["2027-01-01T00:00:00Z", "{Clock.now()}", "2028-01-01T00:00:00Z"] {
      _ = post_save_at(bo, secret, saved_at, [("one", [storm])])
    }

    for hour in [2, 9] { _ = put_hour(bo, secret, hour) }

    for name in ["ed", "nobody"] {
      _ = bo.put("{secret}/editors/{name}", "")
      _ = bo.delete("{secret}/editors/{name}")
    }
  })
}

test "a former editor can't tell that the writer has gone on" with scenarios {
  set_time_limit(120s)
  two_worlds.run(with_server, worlds => {
    (ann, ed) = (sign_up("ann"), sign_up("ed"))
    book = start_book(ann)
    _ = ann.put("{book}/editors/ed", "")
    _ = ann.delete("{book}/editors/ed")
    _ = worlds.secretly(owner: ann, outsiders: [ed], () => post_save(ann, book, [("one", [storm])]))
  })
}

test "an editor can't tell which days, chapters or words made up a week" with scenarios {
  set_time_limit(120s)
  two_worlds.run(with_server, worlds => {
    (ann, ed, _) = (sign_up("ann"), sign_up("ed"), sign_up("bo"))
    book = start_book(ann)
    _ = ann.put("{book}/editors/ed", "")
    wait(3h)  // Last week ends at noon.

    // Either way, three saves write 36 words and cut 16 on a later day.
    _ = worlds.secretly_either(
      owner: ann,
      outsiders: [ed],
      () => {
        _ = post_save_at(ann, book, "2027-02-22T08:00:00Z", [("one", [storm])])
        _ = post_save_at(ann, book, "2027-02-24T08:00:00Z", [("two", [letter])])
        post_save_at(ann, book, "2027-02-28T23:00:00Z", [("two", [])])
      },
      () => {
        _ = ann.put("{book}/editors/bo", "")
        (kept, cut) = (storm.upper_ascii(), letter.upper_ascii())
        _ = post_save_at(ann, book, "2027-02-23T01:00:00Z", [("prologue", [cut, kept])])
        _ = post_save_at(ann, book, "2027-02-25T02:00:00Z", [("prologue", [kept])])
        post_save_at(ann, book, "2027-02-25T03:00:00Z", [])
      },
    )

    expect ed.get("{book}/weeks").int_at("weeks.0.gained") == 36
    _ = post_save_at(ed, book, "2027-02-25T08:00:00Z", [])
    worlds.also_get(["{book}/weeks?from=2027-02-24", "{book}/weeks?to=2027-02-22"])
    worlds.also_get(["{book}/weeks?view=net", "{book}/weeks?view=net&to=2027-02-22"])
  })
}

test "an editor can't tell that anything was saved in a week that hasn't ended" with scenarios {
  set_time_limit(120s)
  two_worlds.run(with_server, worlds => {
    (ann, ed) = (sign_up("ann"), sign_up("ed"))
    book = start_book(ann)
    _ = ann.put("{book}/editors/ed", "")
    _ = post_save_at(ann, book, "2027-02-17T08:00:00Z", [("one", [storm, letter])])

    // It's Monday morning, so last week hasn't ended everywhere.
    _ = worlds.secretly(owner: ann, outsiders: [ed], () => {
      _ = post_save_at(ann, book, "2027-02-22T08:00:00Z", [("one", [storm])])
      post_save(ann, book, [("one", []), ("two", [storm, dawn])])
    })

    expect ed.get("{book}/weeks").int_at("weeks.0.length") == 36
    worlds.also_get(["{book}/weeks?view=net"])
  })
}

// Two worlds can't show this, since each secret gets its own random numbers.
test "a manuscript's id doesn't tell an editor when it was started" with scenarios {
  with_server(() => {
    ann = sign_up("ann")
    ids = List.filled_by(8, _ => Text(start_book(ann).trim_prefix("/manuscripts/")))
    expect not ids.is_sorted()

    // Ids that held the time would have its leading digits in common.
    for at in 0..32 { expect ids.any(id => id[at] != ids[0][at]) }
  })
}

// ## Against a plain model
// The model keeps the prose, and knows nothing of fingerprints or matching.

table Passage   | prose: Str {
  first         | storm
  first_revised | "the storm came in from the west at noon and by midnight every boat had broken loose"
  second        | letter
  third         | dawn
  scene_break   | "***"
}

type Passages = List<Passage> where it.size <= 4

type Action =
  | save_one(Passages)
  | save_two(Passages)
  | save_both(Passages, Passages)
  | repeat(u8)
  | sleep
  | crash

type Actions = List<Action> where it.size <= 12

data Model {
  chapters: Map<Text, List<Text>> = Map(),
  ever_written: Set<Text> = Set(),
  bodies: List<Text> = [],
}

fn words_in(prose: [Text]) -> Int { prose.sum(text => text.words().count()) }

fn Model.length(self) -> Int { @chapters.values().sum(prose => words_in(prose)) }

fn draft(name: Str, passages: Passages) -> Draft {
  (name, passages.map(passage => Text(passage.prose)))
}

fn Model.check_save(edit self, writer: TestClient, book: Str, drafts: [Draft]) {
  wait(1s)
  body = save_json(drafts, "{Clock.now()}")
  receipt = writer.post("{book}/saves", body)
  @bodies.push(body)

  length_before = @length()
  for (name, prose) in drafts { @chapters[name] = prose }
  expect receipt.int_at("length") == @length()
  expect receipt.int_at("gained") - receipt.int_at("lost") == @length() - length_before

  // Only text that was never there before is writing, and it's all new unless it has a relative.
  // Copies of it count once.
  saved = drafts.flat_map(((_, prose)) => prose)
  unseen = Set.of(saved).difference(@ever_written).keys()
  unrelated = unseen.filter(text => not text.starts_with("the storm"))
  new_words = receipt.int_at("work.new.gained")
  expect words_in(unrelated) <= new_words
  expect new_words + receipt.int_at("work.revised.gained") <= words_in(unseen)
  @ever_written.extend(saved)
}

// Each period's gains less its losses take the last one's length to its own.
fn Model.check_report(self, writer: TestClient, book: Str, periods: Str, query: Str) {
  report = writer.get("{book}/{periods}{query}")
  var length = 0, saves = 0
  for at in 0..report.int_at("{periods}.size") {
    length += report.int_at("{periods}.{at}.gained") - report.int_at("{periods}.{at}.lost")
    saves += report.int_at("{periods}.{at}.saves")
    expect report.int_at("{periods}.{at}.length") == length
  }

  expect length == @length() and saves == @bodies.size
}

test "the server agrees with a model that keeps the prose" (actions: Actions) with scenarios {
  set_time_limit(120s)
  with_server(() => {
    var ann = sign_up("ann"), model = Model {}
    book = start_book(ann)
    for action in actions {
      match action {
        :save_one(passages) => model.check_save(ann, book, [draft("one", passages)])
        :save_two(passages) => model.check_save(ann, book, [draft("two", passages)])
        :save_both(one, two) => model.check_save(ann, book, [draft("one", one), draft("two", two)])
        :repeat(which) => if not model.bodies.is_empty() {
          days = ann.get("{book}/days").body
          expect ann.post("{book}/saves", model.bodies[which % model.bodies.size]).status() == 200
          expect ann.get("{book}/days").body == days
        }
        :sleep => {
          wait(4 * day)
          ann = log_in("ann")
        }
        :crash => {
          kill()
          start([])
        }
      }
    }

    for periods in ["days", "weeks"] {
      for query in ["", "?view=net"] { model.check_report(ann, book, periods, query) }
    }
  })
}

// ## Every route
// These find each route by themselves, including any that's added later.

fn set_up_customer(name: Str) -> Customer {
  (writer, spare) = (sign_up(name), log_in(name))
  (editor, former) = (sign_up("{name}-editor"), sign_up("{name}-former"))
  book = start_book(writer, "The Life of {name}")
  _ = post_save(writer, book, [("{name} is born", [storm, letter])])
  _ = post_save(writer, book, [("{name} is born", [storm])])
  for editor_name in ["{name}", "{name}-editor", "{name}-former"] {
    _ = writer.put("{book}/editors/{editor_name}", "")
  }

  Customer {
    people: [writer, editor],
    refused: [(editor, "/manuscripts/:id/* except /manuscripts/:id/weeks")],
    leavers: [
      (spare, spare.new_request("POST", "/logout", "")),
      (former, writer.new_request("DELETE", "{book}/editors/{name}-former", "")),
    ],
  }
}

test "each route keeps writers apart" with scenarios {
  set_time_limit(5m)

  // A writer may name any account as an editor of their own manuscript.
  access_test.run(with_server, set_up_customer, [
    :shared_input("PUT /manuscripts/:id/editors/:name", "name"),
    :shared_input("DELETE /manuscripts/:id/editors/:name", "name"),
  ])
}

test "no sequence of requests breaks a rule" (seed: request_search.Seed) with scenarios {
  request_search.run(with_server, seed, set_up_customer)
}
