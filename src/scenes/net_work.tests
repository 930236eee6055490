// The net view, which shows what each day did to the book.
import server/scenarios { kill, start }
import ../samples { fresh_prose, sixty }
import ./client {
  Weekday, net_day, post_on, post_save, ranking, save_on, sign_up, start_book, with_server, work_at,
}

test "a paragraph that's drafted over many saves is new at its final size" with scenarios {
  with_server(() => {
    ann = sign_up("ann")
    book = start_book(ann)
    for step in 1..=6 {
      save_on(ann, book, :monday, step, [("one", [fresh_prose("a", 10 * step)])])
      if step == 3 {
        kill()
        start([])
      }
    }

    net = ann.get("{book}/days?view=net")
    expect net.int_at("days.0.saves") == 6 and net.int_at("days.0.length") == 60
    expect net.json_at("days.0.is_net") == "true" and work_at(net, "days.0") == ["1 new +60 -0"]

    usual = ann.get("{book}/days")
    expect work_at(usual, "days.0") == ["1 new +10 -0", "5 revised +50 -0"]
    expect ann.get("{book}/days?view=saves").body == usual.body and not usual.contains("is_net")
    for view in ["gross", "", "Net"] { expect ann.get("{book}/days?view={view}").status() == 400 }
  })
}

test "what a day does and undoes isn't net work" with scenarios {
  with_server(() => {
    ann = sign_up("ann")
    book = start_book(ann)
    save_on(ann, book, :monday, 0, [("one", [sixty("a"), sixty("b")]), ("two", [sixty("c")])])
    save_on(ann, book, :tuesday, 0, [("one", [sixty("a")])])
    save_on(ann, book, :tuesday, 1, [("two", [sixty("c"), sixty("b")])])
    save_on(ann, book, :tuesday, 2, [("one", [])])
    save_on(ann, book, :tuesday, 3, [("one", [sixty("a")])])
    expect net_day(ann, book, :tuesday) == ["1 moved +0 -0"]
    expect ranking(ann, "{book}/chapters?view=net") == ["one 0", "two 0"]
    expect ranking(ann, "{book}/chapters") == ["one 120", "two 0"]

    save_on(ann, book, :wednesday, 0, [("two", [])])
    save_on(ann, book, :wednesday, 1, [("two", [sixty("c"), sixty("b")])])
    net = ann.get("{book}/days?view=net")
    expect net.int_at("days.2.saves") == 2 and net.int_at("days.2.length") == 180
    expect work_at(net, "days.1") == ["1 moved +0 -0"] and work_at(net, "days.2").is_empty()
  })
}

// Tuesday writes two paragraphs, cuts both and puts one back. Wednesday puts back the other.
fn second_thoughts() -> List<(Weekday, List<Text>)> {
  (first, forty, thirty) = (sixty("a"), fresh_prose("b", 40), fresh_prose("c", 30))
  [
    (:monday, [first]),
    (:tuesday, [first, forty, thirty]),
    (:tuesday, [first]),
    (:tuesday, [first, thirty]),
    (:wednesday, [first, forty, thirty]),
  ]
}

test "fresh text that's cut is new if it's back that day, and restored after that" with scenarios {
  with_server(() => {
    ann = sign_up("ann")
    book = start_book(ann)
    so_far = ["1 new +60 -0", "2 new +70 -0", "", "1 new +30 -0", "1 restored +40 -0"]
    for at, (weekday, prose) in second_thoughts() {
      save_on(ann, book, weekday, at, [("one", prose)])
      expect net_day(ann, book, weekday).join(", ") == so_far[at]
    }

    (usual, net) = (ann.get("{book}/days").body, ann.get("{book}/days?view=net").body)
    for at, (weekday, prose) in second_thoughts() {
      expect post_on(ann, book, weekday, at, [("one", prose)]).status() == 200
      expect ann.get("{book}/days").body == usual and ann.get("{book}/days?view=net").body == net
    }
  })
}

test "a chapter's net rework is only what it lost from an earlier day" with scenarios {
  with_server(() => {
    ann = sign_up("ann")
    book = start_book(ann)
    save_on(ann, book, :monday, 0, [("one", [fresh_prose("a", 120)])])
    save_on(ann, book, :tuesday, 0, [("one", [fresh_prose("a", 180)])])
    save_on(ann, book, :tuesday, 1, [("one", [fresh_prose("a", 160)])])
    expect net_day(ann, book, :tuesday) == ["1 revised +40 -0"]
    save_on(ann, book, :wednesday, 0, [("one", [fresh_prose("a", 120)])])
    expect net_day(ann, book, :wednesday) == ["1 restored +0 -40"]

    tuesday = Weekday.tuesday.only()
    expect ranking(ann, "{book}/chapters?view=net") == ["one 40"]
    expect ranking(ann, "{book}/chapters?view=net&{tuesday}") == ["one 0"]
    expect ranking(ann, "{book}/chapters") == ["one 60"]
    expect ranking(ann, "{book}/chapters?{tuesday}") == ["one 20"]
    expect ann.get("{book}/chapters?view=gross").status() == 400
  })
}

test "an editor sees the net work of finished weeks, and no days or chapters" with scenarios {
  with_server(() => {
    (ann, ed) = (sign_up("ann"), sign_up("ed"))
    book = start_book(ann)
    for at, (weekday, prose) in second_thoughts() {
      save_on(ann, book, weekday, at, [("one", prose)])
    }

    _ = ann.put("{book}/editors/ed", "")
    weeks = ed.get("{book}/weeks?view=net")
    expect weeks.int_at("weeks.size") == 1 and weeks.text_at("weeks.0.date") == "2026-12-21"
    expect weeks.int_at("weeks.0.saves") == 5 and weeks.int_at("weeks.0.length") == 130
    expect work_at(weeks, "weeks.0") == ["2 new +90 -0", "1 restored +40 -0"]
    expect not weeks.contains("is_net")

    _ = post_save(ann, book, [("two", [fresh_prose("d", 25)])])
    expect ed.get("{book}/weeks?view=net").body == weeks.body
    expect work_at(ann.get("{book}/weeks?view=net"), "weeks.1") == ["1 new +25 -0"]
    for part in ["days", "chapters"] { expect ed.get("{book}/{part}?view=net").status() == 404 }
    expect ed.get("{book}/weeks?view=gross").status() == 400
  })
}
