// Who may see and change what.
part of state

import error
import server/http { SignedIn }

// The ids and titles of the caller's own manuscripts.
pub fn State.own_titles(self, caller: SignedIn<Text>) -> List<(Text, Text)> {
  @manuscripts.all_with_key(it => it.writer, caller.id).map(row => (row.key(), row.value().title))
}

// The right to change one manuscript and to see all of it. Only this module can make one.
pub check Writer { manuscript_id: Text }

// Someone else's manuscript gets 404, as if it didn't exist.
fn State.admit_writer(self, user_id: Str, id: Str) -> Writer {
  if @writer_of(id) != user_id { fail error.not_found() }
  Writer { manuscript_id: id }
}

pub fn State.writer_in(self, tx: Tx, id: Str) -> Writer { @admit_writer(tx.user_id, id) }

fn State.writer_of(self, id: Str) -> Text? { @manuscripts.get(id)?.writer_id }

fn State.may_change(self, tx: Tx, id: Str) -> Bool { @writer_of(id) == tx.user_id }
