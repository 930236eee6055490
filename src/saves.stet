// The route that takes a save.
import json { Json }
import server/http { Request, Response, SignedIn }
import server/verbs { Verbs }
import ./paragraph { Place }
import ./save { Posted }
import ./state { database, day_memory, day_time, Receipt }
import ./tally { Change, Figure, Kind, Tally, net_words, written_words }

pub fn add_routes(edit router: http.Router<Text>) {
  // This is room to replace the whole of the largest manuscript in one save, which may also have to
  // compare the day before.
  router.with(http.Options { max_body: 32 << 20, cpu: day_time, memory: day_memory }, group => {
    group.write("POST /manuscripts/:id/saves", post)
  })
}

// A reply never has a paragraph's fingerprints.
data ChangeView { kind: Kind, at: Place, from: Place?, words: Int, gained: Int, lost: Int }

data ReceiptView is Json {
  is_repeat: Bool,
  length: Int,
  gained: Int,
  lost: Int,
  work: Tally,
  changes: List<ChangeView>,
}

fn post(caller: SignedIn<Text>, request: Request, id: Str, posted: Posted) -> Response {
  save = request.compute(() => posted.to_save())
  database.write(request, caller, (state, tx) => {
    receipt = state.record(state.writer_in(tx, id), save, tx.now)
    http.json_of(if receipt.is_repeat { 200 } else { 201 }, view_receipt(receipt))
  })
}

fn view_receipt(receipt: Receipt) -> ReceiptView {
  claim result.is_repeat == receipt.is_repeat and result.length == receipt.length
  claim result.gained - result.lost == net_words(receipt.changes)
  claim result.work.written() == written_words(receipt.changes)
  claim every figure: Figure {
    result.work.figure(figure) == receipt.changes.sum(change => change.figure(figure))
  }

  claim result.changes.size == receipt.changes.size and every at, change in receipt.changes {
    result.changes[at].kind == change.kind and result.changes[at].at == change.placed.place
  }

  work = Tally.of(receipt.changes)
  ReceiptView {
    is_repeat: receipt.is_repeat,
    length: receipt.length,
    gained: work.gained(),
    lost: work.lost(),
    work,
    changes: receipt.changes.map(view_change),
  }
}

fn view_change(change: Change) -> ChangeView {
  Change { kind, placed, from, gained, lost } = change
  ChangeView { kind, at: placed.place, from, words: placed.paragraph.words, gained, lost }
}
