// What the scenes share. Each runs the real server on a simulated network, disk and clock.
import json
import server/scenarios { Reply, TestClient, anonymous, as_user, start, wait }
import ../main
import ../samples { Draft, fresh_prose, phrases_of, sixty }

pub fn with_server(scenario: fn()) { scenarios.run(main.main, scenario) }

pub fn sign_up(name: Str) -> TestClient {
  as_user(name).with_login(anonymous().post("/join", "name={name}&password={name}+password", :form))
}

pub fn log_in(name: Str) -> TestClient {
  as_user(name)
    .with_login(anonymous().post("/login", "name={name}&password={name}+password", :form))
}

// Returns the new manuscript's path.
pub fn start_book(writer: TestClient, title: Str = "The Lighthouse") -> Text {
  "/manuscripts/{writer.post("/manuscripts", json.object().put("title", title).finish()).text_at("id")}"
}

// ## Posting saves

pub fn save_json(drafts: [Draft], saved_at: Str) -> Text {
  chapters = drafts.map(((name, prose)) => {
    paragraphs = prose.map(text => {
      fingerprints = phrases_of(text).map(phrase => phrase.hex(16))
      json.object().put("words", text.words().count()).put("fingerprints", fingerprints).finish()
    })

    "\{\"name\":{json.quote(name)},\"paragraphs\":[{paragraphs.join(",")}]}"
  })

  "\{\"saved_at\":\"{saved_at}\",\"chapters\":[{chapters.join(",")}]}"
}

// A scene starts on Monday 2027-03-01, just after 09:00 UTC.
pub fn post_save_at(writer: TestClient, book: Str, saved_at: Str, drafts: [Draft]) -> Reply {
  writer.post("{book}/saves", save_json(drafts, saved_at))
}

pub fn post_save(writer: TestClient, book: Str, drafts: [Draft]) -> Reply {
  wait(1s)
  post_save_at(writer, book, "{Clock.now()}", drafts)
}

pub table Weekday | date: Str {
  monday          | "2026-12-21"
  tuesday         | "2026-12-22"
  wednesday       | "2026-12-23"
  thursday        | "2026-12-24"
}

pub fn Weekday.at(self, clock: Str) -> Text { "{@date}T{clock}-05:00" }

// The query that asks a report for just this day.
pub fn Weekday.only(self) -> Text { "from={@date}&to={@date}" }

pub fn post_on(
  writer: TestClient,
  book: Str,
  weekday: Weekday,
  minute: Int,
  drafts: [Draft],
) -> Reply {
  post_save_at(writer, book, "{weekday.date}T12:{minute.zero_pad(2)}:00Z", drafts)
}

pub fn save_on(writer: TestClient, book: Str, weekday: Weekday, minute: Int, drafts: [Draft]) {
  expect post_on(writer, book, weekday, minute, drafts).status() == 201
}

// Posts a day's only save, whose work both views then have to show.
pub fn only_save_on(writer: TestClient, book: Str, weekday: Weekday, drafts: [Draft]) -> Reply {
  receipt = post_on(writer, book, weekday, 0, drafts)
  for view in views {
    report = writer.get("{book}/days?view={view}&from={weekday.date}")
    expect report.json_at("days.0.work") == receipt.json_at("work")
  }

  receipt
}

// Saves one chapter, whose paragraphs have these numbers of words.
pub fn save_sizes(writer: TestClient, book: Str, saved_at: Str, sizes: [Int], status: Int = 201) {
  prose = List.filled_by(sizes.size, at => fresh_prose("{at}", sizes[at]))
  expect post_save_at(writer, book, saved_at, [("one", prose)]).status() == status
}

// On Monday "one" has paragraphs of 120 and 60 words, and "draft" has 60 and 20. Tuesday cuts the
// second of each.
pub fn book_with_two_cuts(writer: TestClient) -> Text {
  book = start_book(writer)
  (one, draft) = (fresh_prose("a", 120), sixty("c"))
  save_on(writer, book, :monday, 0, [
    ("one", [one, sixty("b")]),
    ("draft", [draft, fresh_prose("d", 20)]),
  ])

  save_on(writer, book, :tuesday, 0, [("one", [one]), ("draft", [draft])])
  book
}

// ## The hour at which a day starts

pub fn put_hour(client: TestClient, book: Str, hour: Int) -> Reply {
  client.put("{book}/day-start", json.object().put("hour", hour).finish())
}

pub fn book_with_hour(writer: TestClient, hour: Int) -> Text {
  book = start_book(writer)
  expect put_hour(writer, book, hour).status() == 200
  book
}

// ## Reading replies

pub const views: List<Text> = ["saves", "net"]

pub fn kinds(receipt: Reply) -> List<Text> {
  List.filled_by(receipt.int_at("changes.size"), index => receipt.text_at("changes.{index}.kind"))
}

// Each kind of work that a day, week or chapter has: its paragraphs, gains and losses.
pub fn work_at(report: Reply, path: Str) -> List<Text> {
  ["new", "revised", "moved", "cut", "restored"].filter_map(kind => {
    at = "{path}.work.{kind}"
    if report.json_at(at) == `{"paragraphs":0,"words":0,"gained":0,"lost":0}` { return none }
    (gained, lost) = (report.int_at("{at}.gained"), report.int_at("{at}.lost"))
    "{report.int_at("{at}.paragraphs")} {kind} +{gained} -{lost}"
  })
}

// The words that count as writing, in the work at this path.
pub fn written_at(report: Reply, work: Str) -> Int {
  report.int_at("{work}.new.gained") + report.int_at("{work}.revised.gained")
}

pub fn net_day(writer: TestClient, book: Str, weekday: Weekday) -> List<Text> {
  report = writer.get("{book}/days?view=net&{weekday.only()}")
  expect report.int_at("days.size") == 1
  work_at(report, "days.0")
}

// Each day's or week's date, saves, length and new words, which have to be the same in both views.
pub fn totals(client: TestClient, book: Str, periods: Str, dates: Str = "") -> List<Text> {
  in_views = views.map(view => {
    report = client.get("{book}/{periods}?view={view}&{dates}")
    List.filled_by(report.int_at("{periods}.size"), index => {
      at = "{periods}.{index}"
      (date, saves) = (report.text_at("{at}.date"), report.int_at("{at}.saves"))
      (length, new) = (report.int_at("{at}.length"), report.int_at("{at}.work.new.gained"))
      "{date}: saves {saves}, length {length}, new {new}"
    })
  })

  expect in_views[0] == in_views[1]
  in_views[0]
}

pub fn ranking(writer: TestClient, path: Str) -> List<Text> {
  reply = writer.get(path)
  List.filled_by(reply.int_at("chapters.size"), at => {
    "{reply.text_at("chapters.{at}.name")} {reply.int_at("chapters.{at}.reworked")}"
  })
}

pub fn expect_in_both_views(writer: TestClient, book: Str, ranked: [Text]) {
  for view in views {
    expect ranking(writer, "{book}/chapters?view={view}") == ranked
  }
}
