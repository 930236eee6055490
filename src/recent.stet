// The memory of what was lately cut, and of what edits dropped. Every save looks through it, so the
// oldest rows make way for the newest. A cut paragraph is still in `gone` after that, and is
// recognized if it comes back unchanged.
part of state

// What each of the latest saves took out, by the save's number.
type Recent = store.Table<(Text, Int), List<Placed>>

// For each of `cuts` and `drops`.
const max_recent_phrases = 200_000

// Most saves drop a few phrases. Without this, each would look through ten times as many rows.
const max_dropping_saves = 5_000

// How far back a save looks in `cuts` or `drops`.
data Memory { phrases: Int = max_recent_phrases, saves: Int? = none }

const cut_memory = Memory {}
const drop_memory = Memory { saves: max_dropping_saves }

// Visits the rows that a save would look at, newest first, each with the number of its save.
fn Memory.visit(self, recent: Recent, id: Str, visit: fn(Int, take List<Placed>)) {
  var phrases = 0, saves = 0
  for row in recent.all().under(id).reversed() {
    placed = row.value()
    phrases += count_phrases(placed)
    saves += 1
    visit(row.key().1, placed)
    if phrases >= @phrases or saves == @saves { break }
  }
}

// What a save looks through, newest first.
fn recall(recent: Recent, id: Str, memory: Memory) -> List<Placed> {
  var found = List<Placed>()
  memory.visit(recent, id, (_, placed) => found.append(placed))
  found
}

// What the open day looks through, newest first. That's the rows of the saves up to this number,
// which were trimmed as the day began, and are spared until it ends.
fn recall_through(rows: [(Int, List<Placed>)], number: Int) -> List<Placed> {
  var found = List<Placed>()
  for (saved, placed) in reverse rows {
    if saved <= number { found.append(placed) }
  }

  found
}

fn State.remember_recent(
  edit self,
  id: Str,
  changes: [Change],
  drops: [Placed],
  limit: Int = max_recent_phrases,
) {
  claim @differs_only_in(old self, id)
  claim @keeps_opening_history(old self, id)

  cuts = changes.filter(change => change.kind == :cut).map(change => change.placed)
  number = @saves.count_under(id)

  // The day's net work needs all that was remembered when it began.
  spared_saves = @open_days.get(id)?.earlier_saves else 0
  if not cuts.is_empty() {
    @cuts.put((id, number), cuts)
    forget_old(edit @cuts, id, Memory { ..cut_memory, phrases: limit }, spared_saves)
  }

  if not drops.is_empty() {
    @drops.put((id, number), drops)
    forget_old(edit @drops, id, Memory { ..drop_memory, phrases: limit }, spared_saves)
  }
}

// Removes the rows that no later save will look at, apart from those of the first so many saves.
fn forget_old(edit recent: Recent, id: Str, memory: Memory, spared_saves: Int) {
  claim every key: (Text, Int) {
    (key.0 == id and key.1 > spared_saves) or recent.row(key) == (old recent).row(key)
  }

  var oldest = 0
  memory.visit(recent, id, (number, _) => oldest = number)
  _ = recent.remove_range(:between((id, spared_saves + 1), (id, oldest)))
}
