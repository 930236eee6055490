// These find each route by themselves, including any that's added later. The other tests that run
// the whole server are in scenes/.
import server/access_test { Customer }
import server/request_search
import server/scenarios
import ./samples { letter, storm }
import ./scenes/client { log_in, post_save, sign_up, start_book, with_server }

fn set_up_customer(name: Str) -> Customer {
  (writer, spare) = (sign_up(name), log_in(name))
  (editor, former) = (sign_up("{name}-editor"), sign_up("{name}-former"))
  book = start_book(writer, "The Life of {name}")
  _ = post_save(writer, book, [("{name} is born", [storm, letter])])
  _ = post_save(writer, book, [("{name} is born", [storm])])
  for editor_name in ["{name}", "{name}-editor", "{name}-former"] {
    _ = writer.put("{book}/editors/{editor_name}", "")
  }

  Customer {
    people: [writer, editor],
    refused: [(editor, "/manuscripts/:id/* except /manuscripts/:id/weeks")],
    leavers: [
      (spare, spare.new_request("POST", "/logout", "")),
      (former, writer.new_request("DELETE", "{book}/editors/{name}-former", "")),
    ],
  }
}

test "each route keeps writers apart" with scenarios {
  set_time_limit(5m)

  // A writer may name any account as an editor of their own manuscript.
  access_test.run(with_server, set_up_customer, [
    :shared_input("PUT /manuscripts/:id/editors/:name", "name"),
    :shared_input("DELETE /manuscripts/:id/editors/:name", "name"),
  ])
}

test "no sequence of requests breaks a rule" (seed: request_search.Seed) with scenarios {
  request_search.run(with_server, seed, set_up_customer)
}
