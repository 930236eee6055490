// What others can't tell. Each scene is played with and without a secret, and then outsiders try
// every route in both.
import server/scenarios { anonymous, wait }
import server/two_worlds
import ../samples { dawn, letter, storm }
import ./client { post_save, post_save_at, put_hour, sign_up, start_book, with_server }

test "a stranger can't tell that a manuscript exists, even by saving the same prose"
    with scenarios {
  set_time_limit(120s)
  two_worlds.run(with_server, worlds => {
    (ann, ed, bo) = (sign_up("ann"), sign_up("ed"), sign_up("bo"))
    own = start_book(bo, "The Harbor")
    _ = bo.put("{own}/editors/ed", "")
    _ = ann.put("{start_book(ann, "The Reef")}/editors/bo", "")

    created = worlds.secretly(owner: ann, outsiders: [bo, anonymous()], () => {
      reply = ann.post("/manuscripts", `{"title":"The Lighthouse"}`)
      book = "/manuscripts/{reply.text_at("id")}"
      _ = post_save(ann, book, [("one", [storm, letter, dawn])])
      _ = post_save(ann, book, [("one", [storm])])
      _ = ann.put("{book}/editors/ed", "")
      reply
    })

    _ = start_book(bo, "The Pier")
    _ = post_save(bo, own, [("one", [storm, letter, dawn.replace("rocks", "cliffs")])])

    // One refusal for each check that a save has to pass.
    secret = "/manuscripts/{created.text_at("id")}"
    for saved_at in ["2027-01-01T00:00:00Z", "{Clock.now()}", "2028-01-01T00:00:00Z"] {
      _ = post_save_at(bo, secret, saved_at, [("one", [storm])])
    }

    for hour in [2, 9] { _ = put_hour(bo, secret, hour) }

    for name in ["ed", "nobody"] {
      _ = bo.put("{secret}/editors/{name}", "")
      _ = bo.delete("{secret}/editors/{name}")
    }
  })
}

test "a former editor can't tell that the writer has gone on" with scenarios {
  set_time_limit(120s)
  two_worlds.run(with_server, worlds => {
    (ann, ed) = (sign_up("ann"), sign_up("ed"))
    book = start_book(ann)
    _ = ann.put("{book}/editors/ed", "")
    _ = ann.delete("{book}/editors/ed")
    _ = worlds.secretly(owner: ann, outsiders: [ed], () => post_save(ann, book, [("one", [storm])]))
  })
}

test "an editor can't tell which days, chapters or words made up a week" with scenarios {
  set_time_limit(120s)
  two_worlds.run(with_server, worlds => {
    (ann, ed, _) = (sign_up("ann"), sign_up("ed"), sign_up("bo"))
    book = start_book(ann)
    _ = ann.put("{book}/editors/ed", "")
    wait(3h)  // Last week ends at noon.

    // Either way, three saves write 36 words and cut 16 on a later day.
    _ = worlds.secretly_either(
      owner: ann,
      outsiders: [ed],
      () => {
        _ = post_save_at(ann, book, "2027-02-22T08:00:00Z", [("one", [storm])])
        _ = post_save_at(ann, book, "2027-02-24T08:00:00Z", [("two", [letter])])
        post_save_at(ann, book, "2027-02-28T23:00:00Z", [("two", [])])
      },
      () => {
        _ = ann.put("{book}/editors/bo", "")
        (kept, cut) = (storm.upper_ascii(), letter.upper_ascii())
        _ = post_save_at(ann, book, "2027-02-23T01:00:00Z", [("prologue", [cut, kept])])
        _ = post_save_at(ann, book, "2027-02-25T02:00:00Z", [("prologue", [kept])])
        post_save_at(ann, book, "2027-02-25T03:00:00Z", [])
      },
    )

    expect ed.get("{book}/weeks").int_at("weeks.0.gained") == 36
    _ = post_save_at(ed, book, "2027-02-25T08:00:00Z", [])
    worlds.also_get(["{book}/weeks?from=2027-02-24", "{book}/weeks?to=2027-02-22"])
    worlds.also_get(["{book}/weeks?view=net", "{book}/weeks?view=net&to=2027-02-22"])
  })
}

test "an editor can't tell that anything was saved in a week that hasn't ended" with scenarios {
  set_time_limit(120s)
  two_worlds.run(with_server, worlds => {
    (ann, ed) = (sign_up("ann"), sign_up("ed"))
    book = start_book(ann)
    _ = ann.put("{book}/editors/ed", "")
    _ = post_save_at(ann, book, "2027-02-17T08:00:00Z", [("one", [storm, letter])])

    // It's Monday morning, so last week hasn't ended everywhere.
    _ = worlds.secretly(owner: ann, outsiders: [ed], () => {
      _ = post_save_at(ann, book, "2027-02-22T08:00:00Z", [("one", [storm])])
      post_save(ann, book, [("one", []), ("two", [storm, dawn])])
    })

    expect ed.get("{book}/weeks").int_at("weeks.0.length") == 36
    worlds.also_get(["{book}/weeks?view=net"])
  })
}

// Two worlds can't show this, since each secret gets its own random numbers.
test "a manuscript's id doesn't tell an editor when it was started" with scenarios {
  with_server(() => {
    ann = sign_up("ann")
    ids = List.filled_by(8, _ => Text(start_book(ann).trim_prefix("/manuscripts/")))
    expect not ids.is_sorted()

    // Ids that held the time would have its leading digits in common.
    for at in 0..32 { expect ids.any(id => id[at] != ids[0][at]) }
  })
}
