// Choosing editors, and the weeks that they see.
import time
import server/scenarios { day, move_clock, wait }
import ../samples { dawn, fresh_prose, letter, sixty, storm }
import ./client {
  book_with_hour, post_save, post_save_at, put_hour, save_sizes, sign_up, start_book, totals, views,
  with_server,
}

test "a writer adds and removes editors, who see what's shared with them" with scenarios {
  with_server(() => {
    (ann, ed) = (sign_up("ann"), sign_up("ed"))
    book = start_book(ann)
    expect ann.put("{book}/editors/nobody", "").text_at("error") == "no_such_account"
    expect ed.put("{book}/editors/ed", "").status() == 404
    for _ in 0..2 { expect ann.put("{book}/editors/ed", "").status() == 204 }
    expect ann.get("{book}/editors").json_at("editors") == `["ed"]`
    expect ed.get("/shared").text_at("manuscripts.0.writer") == "ann"

    expect ann.delete("{book}/editors/ed").status() == 204
    expect ed.get("/shared").int_at("manuscripts.size") == 0
  })
}

test "a manuscript has at most 50 editors at a time" with scenarios {
  with_server(() => {
    ann = sign_up("ann")
    book = start_book(ann)
    for number in 0..=50 { _ = sign_up("ed{number}") }
    for number in 0..50 {
      expect ann.put("{book}/editors/ed{number}", "").status() == 204
    }

    refusal = ann.put("{book}/editors/ed50", "")
    expect refusal.status() == 409 and refusal.text_at("error") == "over_quota"
    expect ann.put("{book}/editors/ed0", "").status() == 204
    expect ann.delete("{book}/editors/ed0").status() == 204
    expect ann.put("{book}/editors/ed50", "").status() == 204
  })
}

test "an editor's pages have each shared manuscript once, and no other" with scenarios {
  with_server(() => {
    (ann, bo, ed) = (sign_up("ann"), sign_up("bo"), sign_up("ed"))
    _ = bo.put("{start_book(bo)}/editors/ann", "")
    shared = List.filled_by(101, at => {
      writer = if at < 51 { ann } else { bo }
      book = start_book(writer)
      _ = writer.put("{book}/editors/ed", "")
      book
    })

    first = ed.get("/shared")
    second = ed.get("/shared?from={first.text_at("next")}")
    listed = [first, second].flat_map(page => {
      List.filled_by(
        page.int_at("manuscripts.size"),
        at => "/manuscripts/{page.text_at("manuscripts.{at}.id")}",
      )
    })

    expect listed.sorted() == shared.sorted() and not second.contains(`"next"`)
  })
}

test "a manuscript can't be shared with an e-mail address, which nobody has confirmed"
    with scenarios {
  with_server(() => {
    ann = sign_up("ann")
    book = start_book(ann)
    _ = sign_up("ed@example.com")
    expect ann.put("{book}/editors/ed@example.com", "").text_at("error") == "no_such_account"
  })
}

test "an editor sees totals from Monday to Sunday, and nothing finer" with scenarios {
  with_server(() => {
    (ann, ed) = (sign_up("ann"), sign_up("ed"))
    book = start_book(ann)
    _ = post_save_at(ann, book, "2026-12-28T00:00:00+09:00", [("secret", [storm, letter])])
    _ = post_save_at(ann, book, "2027-01-03T23:59:00-05:00", [("secret", [storm])])
    _ = post_save_at(ann, book, "2027-01-04T00:01:00-05:00", [("secret", [storm, dawn])])
    expect ed.get("{book}/weeks").status() == 404

    _ = ann.put("{book}/editors/ed", "")
    weeks = ed.get("{book}/weeks")
    expect weeks.body == ann.get("{book}/weeks").body and not weeks.contains("secret")
    expect weeks.int_at("weeks.size") == 2
    expect weeks.text_at("weeks.0.date") == "2026-12-28" and weeks.int_at("weeks.0.saves") == 2
    expect weeks.int_at("weeks.0.gained") == 36 and weeks.int_at("weeks.0.lost") == 16
    expect weeks.text_at("weeks.1.date") == "2027-01-04" and weeks.int_at("weeks.1.length") == 32

    for part in ["days", "chapters", "editors"] { expect ed.get("{book}/{part}").status() == 404 }
    expect post_save(ed, book, []).status() == 404

    _ = ann.delete("{book}/editors/ed")
    expect ed.get("{book}/weeks").status() == 404
  })
}

test "an editor doesn't see the week in progress, and the writer does" with scenarios {
  with_server(() => {
    (ann, ed) = (sign_up("ann"), sign_up("ed"))
    book = start_book(ann)
    _ = ann.put("{book}/editors/ed", "")
    _ = post_save_at(ann, book, "{Clock.now() - 14 * day}", [("one", [fresh_prose("a", 100)])])
    before = ed.get("{book}/weeks")
    expect before.int_at("weeks.size") == 1 and before.int_at("weeks.0.length") == 100

    _ = post_save(ann, book, [("two", [sixty("b")])])
    expect ed.get("{book}/weeks").body == before.body
    own = ann.get("{book}/weeks")
    expect own.int_at("weeks.size") == 2 and own.int_at("weeks.1.length") == 160
  })
}

// The clock moves by whole milliseconds, so this leaves it up to one past `to`.
fn set_clock(to: Str) {
  moment = time.parse(to) else panic("it's a time")
  move_clock(Duration.from_ms(moment.ms() - Clock.now().ms()))
}

test "an editor sees a week from noon UTC on the next Monday, and late saves change it"
    with scenarios {
  with_server(() => {
    set_clock("2027-01-05T09:00:00Z")
    (ann, ed) = (sign_up("ann"), sign_up("ed"))
    book = start_book(ann)
    _ = ann.put("{book}/editors/ed", "")
    _ = post_save_at(ann, book, "2027-01-05T09:00:00Z", [("one", [storm])])

    set_clock("2027-01-11T11:59:59Z")
    early = ed.get("{book}/weeks")
    expect early.status() == 200 and early.body == `{"title":"The Lighthouse","weeks":[]}`
    set_clock("2027-01-11T12:00:00Z")
    expect ed.get("{book}/weeks").text_at("weeks.0.date") == "2027-01-04"

    _ = post_save_at(ann, book, "2027-01-10T09:00:00Z", [("two", [dawn])])
    expect ed.get("{book}/weeks").int_at("weeks.0.length") == 32
  })
}

test "an editor waits for a week as many more hours as the day starts late" with scenarios {
  hour = each(1, 8)
  with_server(() => {
    (ann, ed) = (sign_up("ann"), sign_up("ed"))
    book = book_with_hour(ann, hour)
    _ = ann.put("{book}/editors/ed", "")
    _ = post_save_at(ann, book, "2027-02-28T12:00:00Z", [("one", [storm])])

    for (clock, weeks) in [("{11 + hour}:59:59", 0), ("{12 + hour}:00:00", 1)] {
      set_clock("2027-03-01T{clock}Z")
      for view in views {
        expect ed.get("{book}/weeks?view={view}").int_at("weeks.size") == weeks
      }
    }
  })
}

test "an editor can't watch Monday's small hours join last week, whenever the hour is set"
    with scenarios {
  with_server(() => {
    (ann, ed) = (sign_up("ann"), sign_up("ed"))
    book = start_book(ann)
    _ = ann.put("{book}/editors/ed", "")
    save_sizes(ann, book, "2027-02-28T22:00:00-05:00", [60])
    set_clock("2027-03-01T12:30:00Z")
    expect totals(ed, book, "weeks") == ["2027-02-22: saves 1, length 60, new 60"]

    _ = put_hour(ann, book, 8)
    expect totals(ed, book, "weeks").is_empty()
    save_sizes(ann, book, "2027-03-01T07:30:00-05:00", [60, 40])
    expect totals(ed, book, "weeks").is_empty()
    set_clock("2027-03-01T20:00:00Z")
    expect totals(ed, book, "weeks") == ["2027-02-22: saves 2, length 100, new 100"]
  })
}

test "someone who takes a departed editor's name doesn't get their access" with scenarios {
  with_server(() => {
    (ann, ed) = (sign_up("ann"), sign_up("ed"))
    book = start_book(ann)
    _ = ann.put("{book}/editors/ed", "")
    expect ed.delete("/me").status() == 204
    wait(1m)
    expect sign_up("ed").get("/shared").int_at("manuscripts.size") == 0
    expect ann.get("{book}/editors").json_at("editors") == "[]"
  })
}
