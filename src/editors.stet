// The routes by which a writer chooses their editors, and an editor finds what's shared with them.
import error
import json { Json }
import server/http { Request, Response, SignedIn }
import server/verbs { Verbs }
import ./state { database }

pub fn add_routes(edit router: http.Router<Text>) {
  router.write("PUT /manuscripts/:id/editors/:name", add)
  router.write("DELETE /manuscripts/:id/editors/:name", remove)
  router.read("GET /manuscripts/:id/editors", list)
  router.read("GET /shared", list_shared)
}

fn add(caller: SignedIn<Text>, request: Request, id: Str, name: Str) -> Response {
  database.write(request, caller, (state, tx) => {
    writer = state.writer_in(tx, id)
    editor = tx.members.by_name(name) else fail no_such_account()
    state.add_editor(writer, editor.id, tx.now)
    http.empty(204)
  })
}

fn remove(caller: SignedIn<Text>, request: Request, id: Str, name: Str) -> Response {
  database.write(request, caller, (state, tx) => {
    writer = state.writer_in(tx, id)
    editor = tx.members.by_name(name) else fail no_such_account()
    state.remove_editor(writer, editor.id)
    http.empty(204)
  })
}

fn no_such_account() -> error.Error {
  error.new(404, "Name an existing account, and not an e-mail address.", code: "no_such_account")
}

data Editors is Json { editors: List<Text> }

// An account's rows outlast it for a moment, so these two lists leave out anyone who has just left.
fn list(caller: SignedIn<Text>, request: Request, id: Str) -> Editors {
  ids = database.read(request, state => state.editor_ids(state.writer(caller, id)))
  members = database.members()
  Editors { editors: ids.filter_map(editor_id => members.get(editor_id)?.name).sorted() }
}

data Cursor is http.Query { from: Text = "" }
data SharedView { id: Text, title: Text, writer: Text }
data SharedPage is Json { manuscripts: List<SharedView>, next: Text? }

fn list_shared(caller: SignedIn<Text>, request: Request, cursor: Cursor) -> SharedPage {
  page = database.read(request, state => state.shared_with(caller, cursor.from))
  members = database.members()
  manuscripts = page.items.filter_map(it => {
    SharedView { id: it.id, title: it.title, writer: try members.get(it.writer_id)?.name }
  })

  SharedPage { manuscripts, next: page.next }
}
