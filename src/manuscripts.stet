// The routes that start, list and delete a writer's manuscripts, and set when their days start.
import json { Json }
import server/http { Created, Reply, Request, Response, SignedIn }
import server/jobs
import server/verbs { Verbs }
import ./period { DayStart }
import ./state { database, State, Title }

pub fn add_routes(edit router: http.Router<Text>) {
  router.write("POST /manuscripts", create)
  router.read("GET /manuscripts", list)
  router.write("DELETE /manuscripts/:id", delete)
  router.read("GET /manuscripts/:id/day-start", show_day_start)
  router.write("PUT /manuscripts/:id/day-start", set_day_start)
  router.background(() => jobs.when_due(database, state => state.erasure_times(), State.erase_some))
}

data NewManuscript is Json { title: Title }
data Listed is Json { id: Text, title: Text }
data Manuscripts is Json { manuscripts: List<Listed> }

fn create(caller: SignedIn<Text>, request: Request, new: NewManuscript) -> Response {
  database.write(request, caller, (state, tx) => {
    id = state.add_manuscript(edit tx, new.title)
    Created(Listed { id, title: new.title }).respond()
  })
}

fn list(caller: SignedIn<Text>, request: Request) -> Manuscripts {
  titles = database.read(request, state => state.own_titles(caller))
  Manuscripts { manuscripts: titles.map(((id, title)) => Listed { id, title }) }
}

fn delete(caller: SignedIn<Text>, request: Request, id: Str) -> Response {
  database.write(request, caller, (state, tx) => {
    state.delete_manuscript(state.writer_in(tx, id), tx.now)
    http.empty(204)
  })
}

data StartingHour is Json { hour: DayStart }

fn show_day_start(caller: SignedIn<Text>, request: Request, id: Str) -> StartingHour {
  StartingHour { hour: database.read(request, state => state.day_start(state.writer(caller, id))) }
}

// Another account gets 404 even for an hour that's out of range, so the body is read second.
fn set_day_start(
  caller: SignedIn<Text>,
  request: Request,
  id: Str,
  body: http.Later<StartingHour>,
) -> Response {
  database.write(request, caller, (state, tx) => {
    writer = state.writer_in(tx, id)
    chosen = body.read()
    state.set_day_start(writer, chosen.hour)
    http.json_of(200, chosen)
  })
}
