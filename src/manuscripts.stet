// The routes that start and list a writer's manuscripts.
import json { Json }
import server/http { Created, Reply, Request, Response, SignedIn }
import server/verbs { Verbs }
import ./state { database, Title }

pub fn add_routes(edit router: http.Router<Text>) {
  router.write("POST /manuscripts", create)
  router.read("GET /manuscripts", list)
}

data NewManuscript is Json { title: Title }
data Listed is Json { id: Text, title: Text }
data Manuscripts is Json { manuscripts: List<Listed> }

fn create(caller: SignedIn<Text>, request: Request, new: NewManuscript) -> Response {
  database.write(request, caller, (state, tx) => {
    id = state.add_manuscript(edit tx, new.title)
    Created(Listed { id, title: new.title }).respond()
  })
}

fn list(caller: SignedIn<Text>, request: Request) -> Manuscripts {
  titles = database.read(request, state => state.own_titles(caller))
  Manuscripts { manuscripts: titles.map(((id, title)) => Listed { id, title }) }
}
