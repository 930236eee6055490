// Starting, listing and deleting manuscripts and accounts.
import server/scenarios { day, kill, start, stored_rows, wait }
import ../samples { letter, storm }
import ./client { post_save, sign_up, start_book, with_server }

test "a manuscript is listed for its writer alone, and survives a crash" with scenarios {
  with_server(() => {
    (ann, bo) = (sign_up("ann"), sign_up("bo"))
    _ = start_book(ann)
    kill()
    start([])
    expect ann.get("/manuscripts").text_at("manuscripts.0.title") == "The Lighthouse"
    expect bo.get("/manuscripts").int_at("manuscripts.size") == 0
  })
}

test "a writer's manuscripts are listed oldest first" with scenarios {
  with_server(() => {
    ann = sign_up("ann")
    books = List.filled_by(8, _ => start_book(ann))
    listed = ann.get("/manuscripts")
    for at, book in books {
      expect book == "/manuscripts/{listed.text_at("manuscripts.{at}.id")}"
    }
  })
}

test "a writer has at most 100 manuscripts, each with a title" with scenarios {
  with_server(() => {
    ann = sign_up("ann")
    expect ann.post("/manuscripts", `{"title":" "}`).status() == 400
    for _ in 0..100 { _ = start_book(ann) }
    expect ann.post("/manuscripts", `{"title":"One More"}`).text_at("error") == "over_quota"
  })
}

test "a deleted manuscript is gone at once, and the server goes on to erase it" with scenarios {
  with_server(() => {
    (ann, ed) = (sign_up("ann"), sign_up("ed"))
    book = start_book(ann)
    _ = post_save(ann, book, [("one", [storm, letter])])
    _ = post_save(ann, book, [("one", [storm])])
    _ = ann.put("{book}/editors/ed", "")
    expect ed.delete(book).status() == 404

    expect stored_rows("gone").size == 1
    expect ann.delete(book).status() == 204
    expect ann.get("{book}/days").status() == 404 and ed.get("{book}/weeks").status() == 404
    expect ed.get("/shared").int_at("manuscripts.size") == 0
    wait(1m)
    for name in ["chapters", "days", "gone", "erasures"] { expect stored_rows(name).is_empty() }
  })
}

test "an old session needs the password to delete the account" with scenarios {
  with_server(() => {
    ann = sign_up("ann")
    wait(day)
    expect ann.delete("/me").status() == 403
    expect ann.call("DELETE", "/me", `{"password":"ann password"}`).status() == 204
  })
}
