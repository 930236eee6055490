// The server against a plain model, which keeps the prose, and knows nothing of fingerprints or
// matching.
import server/scenarios { TestClient, day, kill, start, wait }
import ../samples { Draft, dawn, letter, storm }
import ./client { log_in, save_json, sign_up, start_book, views, with_server, written_at }

table Sample    | prose: Str {
  first         | storm
  first_revised | "the storm came in from the west at noon and by midnight every boat had broken loose"
  second        | letter
  third         | dawn
  scene_break   | "***"
}

type Samples = List<Sample> where it.size <= 4

type Action =
  | save_one(Samples)
  | save_two(Samples)
  | save_both(Samples, Samples)
  | repeat(u8)
  | sleep
  | crash

type Actions = List<Action> where it.size <= 12

data Model {
  chapters: Map<Text, List<Text>> = Map(),
  ever_written: Set<Text> = Set(),
  bodies: List<Text> = [],
}

fn words_in(prose: [Text]) -> Int { prose.sum(text => text.words().count()) }

fn Model.length(self) -> Int { @chapters.values().sum(prose => words_in(prose)) }

fn draft(name: Str, samples: Samples) -> Draft { (name, samples.map(sample => Text(sample.prose))) }

fn Model.check_save(edit self, writer: TestClient, book: Str, drafts: [Draft]) {
  wait(1s)
  body = save_json(drafts, "{Clock.now()}")
  receipt = writer.post("{book}/saves", body)
  @bodies.push(body)

  length_before = @length()
  for (name, prose) in drafts { @chapters[name] = prose }
  expect receipt.int_at("length") == @length()
  expect receipt.int_at("gained") - receipt.int_at("lost") == @length() - length_before

  // Only text that was never there before is writing, and it's all new unless it has a relative.
  // Copies of it count once.
  saved = drafts.flat_map(((_, prose)) => prose)
  unseen = Set.of(saved).difference(@ever_written).keys()
  unrelated = unseen.filter(text => not text.starts_with("the storm"))
  expect words_in(unrelated) <= receipt.int_at("work.new.gained")
  expect written_at(receipt, "work") <= words_in(unseen)
  @ever_written.extend(saved)
}

// Each period's gains less its losses take the last one's length to its own.
fn Model.check_report(self, writer: TestClient, book: Str, periods: Str, view: Str) {
  report = writer.get("{book}/{periods}?view={view}")
  var length = 0, saves = 0
  for at in 0..report.int_at("{periods}.size") {
    length += report.int_at("{periods}.{at}.gained") - report.int_at("{periods}.{at}.lost")
    saves += report.int_at("{periods}.{at}.saves")
    expect report.int_at("{periods}.{at}.length") == length
  }

  expect length == @length() and saves == @bodies.size
}

test "the server agrees with a model that keeps the prose" (actions: Actions) with scenarios {
  set_time_limit(120s)
  with_server(() => {
    var ann = sign_up("ann"), model = Model {}
    book = start_book(ann)
    for action in actions {
      match action {
        :save_one(samples) => model.check_save(ann, book, [draft("one", samples)])
        :save_two(samples) => model.check_save(ann, book, [draft("two", samples)])
        :save_both(one, two) => model.check_save(ann, book, [draft("one", one), draft("two", two)])
        :repeat(which) => if not model.bodies.is_empty() {
          days = ann.get("{book}/days").body
          expect ann.post("{book}/saves", model.bodies[which % model.bodies.size]).status() == 200
          expect ann.get("{book}/days").body == days
        }
        :sleep => {
          wait(4 * day)
          ann = log_in("ann")
        }
        :crash => {
          kill()
          start([])
        }
      }
    }

    for periods in ["days", "weeks"] {
      for view in views { model.check_report(ann, book, periods, view) }
    }
  })
}
