// The route that takes a save.
import json { Json }
import server/http { Created, Reply, Request, Response, SignedIn }
import server/verbs { Verbs }
import ./paragraph { Place }
import ./save { Posted }
import ./state { database, Receipt }
import ./tally { Change, Kind, Tally }

pub fn add_routes(edit router: http.Router<Text>) {
  // This is room to post the largest manuscript all at once.
  router.with(http.Options { max_body: 32 << 20, cpu: 2s }, group => {
    group.write("POST /manuscripts/:id/saves", post)
  })
}

// A reply never has a paragraph's fingerprints.
data ChangeView { kind: Kind, at: Place, from: Place?, words: Int, gained: Int, lost: Int }

data ReceiptView is Json {
  length: Int,
  gained: Int,
  lost: Int,
  work: Tally,
  changes: List<ChangeView>,
}

fn post(caller: SignedIn<Text>, request: Request, id: Str, posted: Posted) -> Response {
  save = request.compute(() => posted.to_save())
  database.write(request, caller, (state, tx) => {
    receipt = state.record(state.writer_in(tx, id), save)
    Created(view_receipt(receipt)).respond()
  })
}

fn view_receipt(receipt: Receipt) -> ReceiptView {
  work = Tally.of(receipt.changes)
  changes = receipt.changes.map(view_change)
  ReceiptView { length: receipt.length, gained: work.gained(), lost: work.lost(), work, changes }
}

fn view_change(change: Change) -> ChangeView {
  Change { kind, placed, from, gained, lost } = change
  ChangeView { kind, at: placed.place, from, words: placed.paragraph.words, gained, lost }
}
