// Puts the largest manuscript through the built server, with real sockets and files.
import exec
import json { Json }
import random
import settings
import unix
import web

data Login is Json { name: Text, password: Text }
data Joined is Json { token: Text }
data Listed is Json { id: Text }
data DayStart is Json { hour: Int }

data Paragraph { words: Int, fingerprints: List<Text> }
data Chapter { name: Text, paragraphs: List<Paragraph> }
data Save is Json { saved_at: Text, chapters: List<Chapter> }

data Work { paragraphs: Int, gained: Int }
data Tally { new: Work, revised: Work, moved: Work, cut: Work, restored: Work }
data Receipt is Json { is_repeat: Bool, length: Int, gained: Int, work: Tally }

data Period { saves: Int, gained: Int, lost: Int, work: Tally }
data Days is Json { days: List<Period> }
data Weeks is Json { weeks: List<Period> }
data Ranked { name: Text, reworked: Int }
data Ranking is Json { chapters: List<Ranked> }

// 50,000 paragraphs, with a million fingerprints.
const chapter_count = 1_000
const paragraphs_each = 50
const phrases_each = 20
const paragraph_count = chapter_count * paragraphs_each
const length = paragraph_count * (phrases_each + 2)

// Two manuscripts with different `story` numbers share nothing. A different `draft` changes two
// phrases in each paragraph, and a different `shift` moves each to another chapter.
fn manuscript(story: Int, draft: Int, shift: Int) -> List<Chapter> {
  List.filled_by(chapter_count, chapter => {
    paragraphs = List.filled_by(paragraphs_each, position => {
      first = (chapter * paragraphs_each + position) * phrases_each
      fingerprints = List.filled_by(phrases_each, at => {
        "{story.hex(4)}{(if at < 2 { draft } else { 0 }).hex(4)}{(first + at).hex(8)}"
      })

      Paragraph { words: phrases_each + 2, fingerprints }
    })

    // Each change has its chapter's name, so a long one takes much more memory.
    Chapter { name: "{"章".repeat(100)} {(chapter + shift) % chapter_count}", paragraphs }
  })
}

// Each fingerprint is in many paragraphs, so each paragraph has hundreds that it may have come
// from.
fn repetitive(phrase_count: Int) -> List<Chapter> {
  var chapters = manuscript(story: 3, draft: 0, shift: 0), rng = random.new(1)
  for edit chapter in chapters {
    for edit paragraph in chapter.paragraphs {
      paragraph.fingerprints = List.filled_by(phrase_count, _ => rng.below(12_500).hex(4))
    }
  }

  chapters
}

fn save_at(minute: Int, take chapters: List<Chapter>, day: Int = 1) -> Save {
  Save { saved_at: "2020-01-{day.zero_pad(2)}T12:{minute.zero_pad(2)}:00Z", chapters }
}

fn post_save(
  api: web.Client,
  id: Str,
  minute: Int,
  take chapters: List<Chapter>,
  day: Int = 1,
) -> Receipt {
  body = json.encode(save_at(minute, chapters, day))
  request = web.Request { method: "POST", body: :json(body), max_body: 128 << 20 }
  api.request("/manuscripts/{id}/saves", request).parse_json<Receipt>()
}

fn insist(holds: Bool, what: Str) {
  if not holds { panic("it isn't true that {what}") }
}

// Starts the server, and waits until it says that it's ready.
fn start() -> exec.Child {
  program = settings.program("PROGRAM") else panic("PROGRAM isn't set")
  options = exec.Start { output: :pipe, error: :inherit, overrides: exec.any_environment() }
  :started(server) = exec.start(program, options) else panic("the server didn't start")
  if Exec.stream(server, :output)?.next() is none { panic("the server didn't start") }
  server
}

// Goes on from the first day, with days that change every paragraph.
fn check_net_work(api: web.Client, id: Str) {
  _ = post_save(api, id, 0, manuscript(story: 1, draft: 3, shift: 0), day: 2)
  _ = post_save(api, id, 1, manuscript(story: 1, draft: 3, shift: 1), day: 2)
  ranking = api.get_json<Ranking>("/manuscripts/{id}/chapters?view=net").chapters
  insist(
    ranking.size == chapter_count and ranking.all(it => it.reworked == 3 * paragraphs_each),
    "every renamed chapter has its net rework",
  )

  // Each of the fourth day's saves is far easier to compare than the whole day is.
  _ = post_save(api, id, 0, repetitive(phrases_each), day: 3)
  for part in repetitive(4).chunks(500) { _ = post_save(api, id, 0, part, day: 4) }
  so_far = api.get_json<Days>("/manuscripts/{id}/days?view=net").days
  insist(
    so_far[0].work.new.paragraphs == paragraph_count and so_far[0].lost == 0,
    "the first day is all new",
  )
  insist(so_far[1].work.revised.paragraphs == paragraph_count, "the second is all revised")

  _ = post_save(api, id, 0, [], day: 5)
  days = api.get_json<Days>("/manuscripts/{id}/days?view=net").days
  insist(days[..4] == so_far, "a day's net work is stored as it was last read")
  weeks = api.get_json<Weeks>("/manuscripts/{id}/weeks?view=net").weeks
  insist(weeks is [week] and week.gained - week.lost == length, "the net week adds up")
}

// Goes on from the fifth day, with a save of every chapter in the small hours of the sixth.
fn check_day_start(api: web.Client, id: Str) {
  body = json.encode(DayStart { hour: 8 })
  _ = api.request("/manuscripts/{id}/day-start", web.Request { method: "PUT", body: :json(body) })
  insist(api.get_json<DayStart>("/manuscripts/{id}/day-start").hour == 8, "the hour is set")

  save = Save { saved_at: "2020-01-06T07:59:59Z", chapters: repetitive(4) }
  _ = api.post_json<Receipt>("/manuscripts/{id}/saves", json.encode(save))
  days = api.get_json<Days>("/manuscripts/{id}/days?view=net").days
  insist(days.size == 5 and days[4].saves == 2, "the small hours belong to the day before")
}

// Goes on to days that join every paragraph, paste within each, and replace half of the chapters.
fn check_rearranging(api: web.Client, id: Str) {
  var chapters = manuscript(story: 4, draft: 0, shift: 0)
  for edit chapter in chapters {
    refrain = chapter.paragraphs[0].fingerprints[0]
    for edit paragraph in chapter.paragraphs { paragraph.fingerprints[0] = refrain }
  }

  _ = post_save(api, id, 0, chapters, day: 7)
  for edit chapter in chapters {
    fingerprints = chapter.paragraphs.flat_map(it => it.fingerprints)
    chapter.paragraphs = [Paragraph { words: length / chapter_count, fingerprints }]
  }

  joined = post_save(api, id, 0, chapters, day: 8)
  insist(joined.gained == 0 and joined.length == length, "joining gains and loses nothing")

  for edit chapter in chapters { chapter.paragraphs[0].words += 100 }
  pasted = post_save(api, id, 0, chapters, day: 9)
  insist(pasted.work.moved.gained == 100 * chapter_count, "the repeated words are all moved")

  for at in 0..chapter_count by 2 {
    chapters[at].paragraphs = replace(edit chapters[at + 1].paragraphs, [])
  }

  _ = post_save(api, id, 1, chapters, day: 9)
  ranking = api.get_json<Ranking>("/manuscripts/{id}/chapters?view=net&from=2020-01-08").chapters
  insist(
    ranking.size == chapter_count / 2 and ranking.all(it => it.reworked == 0),
    "no chapter has rework from the one that it replaced",
  )
}

fn main() {
  url = settings.url("URL") else panic("URL isn't set")
  var api = web.Client { site: web.site(url), timeout: 60s }, server = start()
  login = Login { name: "ann", password: "a long password" }
  token = api.post_json<Joined>("/join", json.encode(login)).token
  api.auth = web.bearer_from_secret(copy token, url)
  id = api.post_json<Listed>("/manuscripts", json.object().put("title", "Tides").finish()).id

  written = post_save(api, id, 0, manuscript(story: 1, draft: 0, shift: 0))
  insist(
    written.work.new.paragraphs == paragraph_count and written.length == length,
    "it's all new",
  )

  revised = post_save(api, id, 1, manuscript(story: 1, draft: 1, shift: 0))
  insist(revised.work.revised.paragraphs == paragraph_count, "it's all revised")

  moved = post_save(api, id, 2, manuscript(story: 1, draft: 1, shift: 1))
  insist(moved.work.moved.paragraphs == paragraph_count, "it's all moved")

  replaced = post_save(api, id, 3, manuscript(story: 2, draft: 0, shift: 0))
  insist(replaced.work.cut.paragraphs == paragraph_count, "it's all cut")

  // All of that is really on the disk.
  _ = exec.stop(server, :kill, 0s)
  server = start()
  insist(post_save(api, id, 0, manuscript(story: 1, draft: 0, shift: 0)).is_repeat, "it's a repeat")

  restored = post_save(api, id, 4, manuscript(story: 1, draft: 2, shift: 0))
  insist(restored.work.restored.paragraphs == paragraph_count, "it's all restored")

  var too_long = manuscript(story: 1, draft: 2, shift: 0)
  too_long[0].paragraphs[0].fingerprints.push("ffffffffffffffff")
  body = json.encode(save_at(5, too_long))
  refusal = api.send("/manuscripts/{id}/saves", web.Request { method: "POST", body: :json(body) })
  insist(refusal.status() == some(413), "one more fingerprint is refused")

  days = api.get_json<Days>("/manuscripts/{id}/days").days
  insist(days is [day] and day.saves == 5 and day.gained - day.lost == length, "the day adds up")
  insist(api.get_json<Weeks>("/manuscripts/{id}/weeks").weeks == days, "the week is that day")
  ranking = api.get_json<Ranking>("/manuscripts/{id}/chapters").chapters
  insist(ranking.size == chapter_count, "every chapter is ranked")
  check_net_work(api, id)
  check_day_start(api, id)
  check_rearranging(api, id)
  _ = api.request("/manuscripts/{id}", web.Request { method: "DELETE" })

  // On Windows, :term is a kill.
  stopped = exec.stop(server, :term, 10s)
  if stopped is not :exited(0) and Process.system() is not :windows {
    panic("the server didn't stop cleanly")
  }
}
