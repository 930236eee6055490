// These tests run the real server on a simulated network, disk and clock.
import json
import server/access_test { Customer }
import server/request_search
import server/scenarios { Reply, TestClient, anonymous, as_user, day, kill, start, wait }

fn with_server(scenario: fn()) { scenarios.run(main, scenario) }

fn sign_up(name: Str) -> TestClient {
  as_user(name).with_login(anonymous().post("/join", "name={name}&password={name}+password", :form))
}

fn log_in(name: Str) -> TestClient {
  as_user(name)
    .with_login(anonymous().post("/login", "name={name}&password={name}+password", :form))
}

// Returns the new manuscript's path.
fn start_book(writer: TestClient, title: Str = "The Lighthouse") -> Text {
  "/manuscripts/{writer.post("/manuscripts", json.object().put("title", title).finish()).text_at("id")}"
}

// ## Accounts and manuscripts

test "a manuscript is listed for its writer alone, and survives a crash" with scenarios {
  with_server(() => {
    (ann, bo) = (sign_up("ann"), sign_up("bo"))
    _ = start_book(ann)
    kill()
    start([])
    expect ann.get("/manuscripts").text_at("manuscripts.0.title") == "The Lighthouse"
    expect bo.get("/manuscripts").int_at("manuscripts.size") == 0
  })
}

test "a writer has at most 100 manuscripts, each with a title" with scenarios {
  with_server(() => {
    ann = sign_up("ann")
    expect ann.post("/manuscripts", `{"title":" "}`).status() == 400
    for _ in 0..100 { _ = start_book(ann) }
    expect ann.post("/manuscripts", `{"title":"One More"}`).text_at("error") == "over_quota"
  })
}

test "an old session needs the password to delete the account" with scenarios {
  with_server(() => {
    ann = sign_up("ann")
    wait(day)
    expect ann.delete("/me").status() == 403
    expect ann.call("DELETE", "/me", `{"password":"ann password"}`).status() == 204
  })
}

// ## Every route
// These find each route by themselves, including any that's added later.

fn set_up_customer(name: Str) -> Customer {
  (writer, spare) = (sign_up(name), log_in(name))
  _ = start_book(writer, "The Life of {name}")
  Customer { people: [writer], leavers: [(spare, spare.new_request("POST", "/logout", ""))] }
}

test "each route keeps writers apart" with scenarios {
  set_time_limit(5m)
  access_test.run(with_server, set_up_customer)
}

test "no sequence of requests breaks a rule" (seed: request_search.Seed) with scenarios {
  request_search.run(with_server, seed, set_up_customer)
}
