// The hour at which a writer's day starts.
import tasks
import server/scenarios { kill, start }
import ../samples { storm }
import ./client {
  Weekday, book_with_hour, net_day, post_save_at, put_hour, ranking, save_sizes, sign_up,
  start_book, totals, views, with_server, work_at,
}

test "each manuscript has its own hour, from 0 to 8, which survives a crash" with scenarios {
  with_server(() => {
    ann = sign_up("ann")
    (book, other) = (start_book(ann), start_book(ann))
    expect ann.get("{book}/day-start").body == `{"hour":0}`
    reply = put_hour(ann, book, 4)
    expect reply.status() == 200 and reply.body == `{"hour":4}`
    for bad in [
      `{"hour":9}`,
      `{"hour":-1}`,
      `{"hour":2.5}`,
      `{"hour":"2"}`,
      `{"hour":null}`,
      `{}`,
      "2",
      "",
    ] {
      expect ann.put("{book}/day-start", bad).status() == 400
    }

    kill()
    start([])
    expect ann.get("{book}/day-start").body == `{"hour":4}`
    expect ann.get("{other}/day-start").body == `{"hour":0}`
  })
}

test "neither an editor nor a stranger can get or set the hour" with scenarios {
  with_server(() => {
    (ann, ed, bo) = (sign_up("ann"), sign_up("ed"), sign_up("bo"))
    book = start_book(ann)
    _ = ann.put("{book}/editors/ed", "")
    _ = put_hour(ann, book, 4)
    for outsider in [ed, bo] {
      expect outsider.get("{book}/day-start").status() == 404
      for hour in [2, 9] { expect put_hour(outsider, book, hour).status() == 404 }
    }

    expect ann.get("{book}/day-start").int_at("hour") == 4
  })
}

test "a save before the hour counts toward the date before" with scenarios {
  with_server(() => {
    ann = sign_up("ann")
    (late, usual) = (book_with_hour(ann, 4), start_book(ann))
    for book in [late, usual] {
      save_sizes(ann, book, Weekday.monday.at("23:00:00"), [60])
      save_sizes(ann, book, Weekday.tuesday.at("03:59:59"), [60, 40])
      save_sizes(ann, book, Weekday.tuesday.at("04:00:00"), [60, 40, 30])
    }

    days = totals(ann, late, "days")
    expect days
      == ["2026-12-21: saves 2, length 100, new 100", "2026-12-22: saves 1, length 130, new 30"]
    expect totals(ann, usual, "days")
      == ["2026-12-21: saves 1, length 60, new 60", "2026-12-22: saves 2, length 130, new 70"]

    monday = Weekday.monday.only()
    expect totals(ann, late, "days", monday) == days[..1]
    for view in views {
      expect work_at(ann.get("{late}/chapters?view={view}&{monday}"), "chapters.0")
        == ["2 new +100 -0"]
    }
  })
}

test "a paragraph that's cut before midnight and put back after it isn't net rework"
    with scenarios {
  with_server(() => {
    ann = sign_up("ann")
    book = book_with_hour(ann, 4)
    save_sizes(ann, book, Weekday.monday.at("09:00:00"), [60, 60])
    save_sizes(ann, book, Weekday.tuesday.at("23:50:00"), [60])
    save_sizes(ann, book, Weekday.wednesday.at("00:10:00"), [60, 60])
    expect totals(ann, book, "days")
      == ["2026-12-21: saves 1, length 120, new 120", "2026-12-22: saves 2, length 120, new 0"]
    expect net_day(ann, book, :tuesday).is_empty()
    expect ranking(ann, "{book}/chapters?view=net") == ["one 0"]
    expect ranking(ann, "{book}/chapters") == ["one 60"]
  })
}

test "the small hours of Monday belong to Sunday's week" with scenarios {
  with_server(() => {
    ann = sign_up("ann")
    book = book_with_hour(ann, 4)
    save_sizes(ann, book, "2026-12-20T22:00:00-05:00", [60])
    save_sizes(ann, book, Weekday.monday.at("01:30:00"), [60, 40])
    save_sizes(ann, book, Weekday.monday.at("09:00:00"), [60, 40, 30])
    expect totals(ann, book, "weeks")
      == ["2026-12-14: saves 2, length 100, new 100", "2026-12-21: saves 1, length 130, new 30"]
  })
}

test "a later hour moves no recorded save, even a repeated one, and reopens no day" with scenarios {
  with_server(() => {
    ann = sign_up("ann")
    book = start_book(ann)
    save_sizes(ann, book, Weekday.monday.at("23:00:00"), [60])
    save_sizes(ann, book, Weekday.tuesday.at("01:00:00"), [60, 40])
    _ = put_hour(ann, book, 4)
    save_sizes(ann, book, Weekday.tuesday.at("01:00:00"), [60, 40], status: 200)
    monday = "2026-12-21: saves 1, length 60, new 60"
    expect totals(ann, book, "days") == [monday, "2026-12-22: saves 1, length 100, new 40"]

    save_sizes(ann, book, Weekday.tuesday.at("02:00:00"), [60, 40, 30])
    save_sizes(ann, book, Weekday.wednesday.at("01:00:00"), [60, 40, 30, 20])
    expect totals(ann, book, "days") == [monday, "2026-12-22: saves 3, length 150, new 90"]
  })
}

test "an earlier hour moves no recorded save, and can start the next day at once" with scenarios {
  with_server(() => {
    ann = sign_up("ann")
    book = book_with_hour(ann, 8)
    save_sizes(ann, book, "2027-01-01T07:00:00+09:00", [60])
    _ = put_hour(ann, book, 0)
    save_sizes(ann, book, "2027-01-01T07:30:00+09:00", [60, 40])
    expect totals(ann, book, "days")
      == ["2026-12-31: saves 1, length 60, new 60", "2027-01-01: saves 1, length 100, new 40"]
  })
}

test "the earliest day that a save can have is reported" with scenarios {
  with_server(() => {
    ann = sign_up("ann")
    book = book_with_hour(ann, 8)
    save_sizes(ann, book, "1969-12-31T00:01:00-23:59", [60])
    expect totals(ann, book, "days") == ["1969-12-30: saves 1, length 60, new 60"]
    expect totals(ann, book, "weeks") == ["1969-12-29: saves 1, length 60, new 60"]
    expect ranking(ann, "{book}/chapters?view=net") == ["one 0"]
  })
}

// Both write the manuscript's row.
test "when a save races a change of hour, neither undoes the other" with scenarios {
  with_server(() => {
    ann = sign_up("ann")
    book = start_book(ann)
    statuses = simulate(only: [], () => tasks.map_index(2, index => match index {
      0 => put_hour(ann, book, 4).status()
      else => post_save_at(ann, book, Weekday.tuesday.at("01:00:00"), [("one", [storm])]).status()
    }))

    expect statuses == [200, 201] and ann.get("{book}/day-start").int_at("hour") == 4
    expect post_save_at(ann, book, Weekday.tuesday.at("00:30:00"), []).status() == 409
    expect totals(ann, book, "days")
      is ["2026-12-21: saves 1, length 20, new 20" | "2026-12-22: saves 1, length 20, new 20"]
  })
}
