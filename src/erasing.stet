// Deleting manuscripts. One may have too many rows for a single change, so it's put out of reach at
// once, and its rows are erased in the background.
part of state

const rows_per_step = 2_000  // from each table

pub data ErasureIndexes { pub due: store.Due }

pub ErasureIndexes is store.Indexes<Text, Moment> {
  fn add_keys(edit self, _id: Text, next_step: Moment) { @due.add(next_step) }
}

pub fn State.delete_manuscript(edit self, writer: Writer, now: Moment) {
  id = writer.manuscript_id
  @manuscripts.remove(id)
  _ = @editors.remove_range(:under(id))
  @erasures.insert(id, now)
}

// Deletes a removed member's data. The library calls it as that member.
pub fn State.remove_member(edit self, edit tx: Tx, _member_id: Str) {
  for key in @editors.all_with_key(it => it.editor, tx.user_id).keys() { @editors.remove(key) }
  for id in @manuscript_ids(tx.user_id) { @delete_manuscript(@writer_in(tx, id), tx.now) }
}

pub fn State.erasure_times(self) -> store.Times<Text> { @erasures.times(it => it.due) }

pub fn State.erase_some(edit self, edit _tx: Tx, id: Str) {
  claim @differs_only_in(old self, id)
  claim if (old self).is_balanced() { @is_balanced() }
  claim if (old self).keeps_chapters_apart() { @keeps_chapters_apart() }

  // A new table won't compile until it's listed here.
  State {
    manuscripts: _,
    editors: _,
    chapters: _,
    days: _,
    chapter_days: _,
    chapter_ids: _,
    saves: _,
    gone: _,
    cuts: _,
    drops: _,
    open_days: _,
    openings: _,
    net_days: _,
    net_chapter_days: _,
    erasures: _,
  } = self

  due = @erasures.get(id) else panic("a row that's due is there")
  removed = @chapter_days.remove_range(:under(id), rows_per_step).size
    + @chapter_ids.remove_range(:under(id), rows_per_step).size
    + @saves.remove_range(:under(id), rows_per_step).size
    + @gone.remove_range(:under(id), rows_per_step).size
    + @cuts.remove_range(:under(id), rows_per_step).size
    + @drops.remove_range(:under(id), rows_per_step).size
    + @openings.remove_range(:under(id), rows_per_step).size
    + @net_days.remove_range(:under(id), rows_per_step).size
    + @net_chapter_days.remove_range(:under(id), rows_per_step).size
  if removed > 0 {
    @erasures.put(id, due + 1ms)
    proof others_stay_apart(old self, self, id)
    return
  }

  // These go together, so that the words still add up.
  _ = @days.remove_range(:under(id))
  _ = @chapters.remove_range(:under(id))
  @open_days.remove(id)
  @erasures.remove(id)
  proof empty_balances(self, id)
  proof others_still_balance(old self, self, id)

  // With no rows left, each name has its first id. These steps only shorten the prover's search.
  prove @has_sound_ids(id)
  proof others_stay_apart(old self, self, id)
}
