// Who may see and change what.
part of state

import error
import server/http { SignedIn }

// The ids and titles of the caller's own manuscripts.
pub fn State.own_titles(self, caller: SignedIn<Text>) -> List<(Text, Text)> {
  @manuscripts.all_with_key(it => it.writer, caller.id).map(row => (row.key(), row.value().title))
}
