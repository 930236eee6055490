// Putting a save's chapters in place of those that it names, and finding what that changed.
part of state

import ./compare { History }
import ./paragraph { covers, place_in, total_words }
import ./save { Save, max_chapters, max_paragraphs, max_phrases, too_large }

fn State.apply(edit self, id: Str, save: Save) -> List<Change> {
  claim if succeeds {
    net_words(result) == @chapters.sum_change(old @chapters, chapter_words)
  }

  claim if succeeds {
    net_words(result) == length_of(@chapters, id) - length_of(old @chapters, id)
  }

  claim if succeeds { @has_saved(old self, id, save) }
  claim if succeeds { @keeps_opening_history(old self, id) }
  claim @differs_only_in(old self, id)

  // A paragraph that was ever saved is remembered from then on, and never counts as writing again.
  claim if succeeds {
    every _, paragraphs in save.chapters {
      every paragraph in paragraphs { @has_had(id, paragraph.digest) }
    }
  }

  claim if succeeds { @remembers_all(old self, id) }
  claim every key: (Text, Digest) {
    if (old @gone).has(key) { @gone.has(key) }
  }

  claim if succeeds {
    every change in result {
      if is_writing(change) { not (old self).has_had(id, change.placed.paragraph.digest) }
    }
  }

  claim if succeeds { written_words(result) <= (old self).unseen_in(id, save) }
  claim if succeeds {
    every digest: Digest { times_written(result, digest) <= 1 }
  }

  untouched = @paragraphs_outside(id, save)
  (before, after) = @replace_chapters(id, save)
  check_size(@chapters.count_under(id), untouched, after)

  history = History {
    untouched,
    gone: @find_gone(id, after),
    cuts: recall(@cuts, id, cut_memory),
    drops: recall(@drops, id, drop_memory),
  }

  comparison = compare.compare(before, after, history)
  proof sum_le(
    after,
    placed => compare.unknown_words(placed, before, history),
    placed => (old self).unseen_size(id, placed.paragraph),
  )
  @remember_departed(id, comparison.departed)
  @remember_recent(id, comparison.changes, comparison.drops)

  comparison.changes
}

fn State.paragraphs_outside(self, id: Str, save: Save) -> List<Placed> {
  claim every name: Text {
    save.chapters.has(name) or covers(result, @paragraphs_of(id, name))
  }

  var untouched = List<Placed>()
  keys = @chapters.keys_in(:under(id))
  for done, (_, name) in keys {
    invariant every i in 0..done {
      save.chapters.has(keys[i].1) or covers(untouched, @paragraphs_of(id, keys[i].1))
    }

    if not save.chapters.has(name) { untouched.append(@placed_in(id, name)) }
  }

  untouched
}

// A chapter that doesn't exist has no paragraphs.
fn State.placed_in(self, id: Str, name: Str) -> List<Placed> {
  claim covers(result, @paragraphs_of(id, name))
  claim total_words(result) == @paragraphs_of(id, name).sum(paragraph => paragraph.words)

  @chapters.read((id, name), chapter => place_in(name, chapter.paragraphs)) else []
}

// Returns the paragraphs that the save's chapters had before, and those that they have now.
fn State.replace_chapters(edit self, id: Str, save: Save) -> (List<Placed>, List<Placed>) {
  claim total_words(result.1) - total_words(result.0)
    == @chapters.sum_change(old @chapters, chapter_words)

  claim total_words(result.1) - total_words(result.0)
    == length_of(@chapters, id) - length_of(old @chapters, id)
  claim @differs_only_in(old self, id)

  claim every name: Text {
    if save.chapters.get(name) is some(saved) {
      @paragraphs_of(id, name) == saved and covers(result.0, (old self).paragraphs_of(id, name))
    } else {
      @paragraphs_of(id, name) == (old self).paragraphs_of(id, name)
    }
  }

  claim every placed in result.1 { is_saved(save, placed) }
  claim result.1.sum(placed => (old self).unseen_size(id, placed.paragraph))
    == (old self).unseen_in(id, save)

  var before = List<Placed>(), after = List<Placed>()
  for name, paragraphs in save.chapters {
    invariant every other: Text {
      if save.chapters.get(other) is some(saved) and not _rest.has(other) {
        @paragraphs_of(id, other) == saved and covers(before, (old self).paragraphs_of(id, other))
      } else {
        @paragraphs_of(id, other) == (old self).paragraphs_of(id, other)
      }
    }

    invariant after.sum(placed => (old self).unseen_size(id, placed.paragraph))
        + _rest.entry_list().sum(chapter => (old self).unseen_words(id, chapter.value))
      == (old self).unseen_in(id, save)

    prove place_in(name, paragraphs).sum(placed => (old self).unseen_size(id, placed.paragraph))
      == (old self).unseen_words(id, paragraphs)

    before.append(@placed_in(id, name))
    after.append(place_in(name, paragraphs))
    @put_chapter(id, name, paragraphs)
  }

  (before, after)
}

// A row that's unchanged isn't written again, since an editor may post every chapter each time.
fn State.put_chapter(edit self, id: Str, name: Str, paragraphs: [Paragraph]) {
  claim @paragraphs_of(id, name) == paragraphs
  claim every other: Text {
    other == name or @paragraphs_of(id, other) == (old self).paragraphs_of(id, other)
  }

  claim @chapters.sum_change(old @chapters, chapter_words)
    == paragraphs.sum(paragraph => paragraph.words)
      - (old self).paragraphs_of(id, name).sum(paragraph => paragraph.words)

  claim length_of(@chapters, id) - length_of(old @chapters, id)
    == paragraphs.sum(paragraph => paragraph.words)
      - (old self).paragraphs_of(id, name).sum(paragraph => paragraph.words)

  claim @chapters.differs_only_at(old @chapters, (id, name))

  if paragraphs.is_empty() {
    @chapters.remove((id, name))
  } else if @chapters.get((id, name))?.paragraphs != paragraphs {
    @chapters.put((id, name), Chapter { paragraphs })
  }

  proof length_after_edit(old @chapters, @chapters, id, name)
}

fn State.remember_departed(edit self, id: Str, departed: [Placed]) {
  claim @keeps_opening_history(old self, id)
  claim every placed in departed { @gone.has((id, placed.paragraph.digest)) }
  claim every key: (Text, Digest) {
    if (old @gone).has(key) { @gone.has(key) }
  }

  claim @differs_only_in(old self, id)

  number = @saves.count_under(id)
  for placed in departed {
    Place { chapter, position } = placed.place
    since = @gone.read((id, placed.paragraph.digest), row => row.since) else number
    @gone.put((id, placed.paragraph.digest), Gone { chapter, position, since })
  }
}

fn check_size(chapter_count: Int, untouched: [Placed], saved: [Placed]) {
  if chapter_count > max_chapters
      or untouched.size + saved.size > max_paragraphs
      or count_phrases(untouched) + count_phrases(saved) > max_phrases {
    fail too_large()
  }
}

fn count_phrases(paragraphs: [Placed]) -> Int {
  paragraphs.sum(placed => placed.paragraph.phrases.size)
}

// Finds those of `paragraphs` that once left the manuscript.
fn State.find_gone(self, id: Str, paragraphs: [Placed]) -> Map<Digest, Place> {
  claim every placed in paragraphs {
    result.has(placed.paragraph.digest) == @gone.has((id, placed.paragraph.digest))
  }

  var found = Map<Digest, Place>()
  for placed in paragraphs {
    digest = placed.paragraph.digest
    if @gone.get((id, digest)) is some(row) { found[digest] = row.place() }
  }

  found
}

fn State.length(self, id: Str) -> Int {
  claim result == length_of(@chapters, id)

  var length = 0
  spec var left = chapters_in(@chapters, id)
  for row in @chapters.all().under(id) {
    invariant every key: (Text, Text) { _rest.rows_left().get(key) == left.get(key) }
    invariant length + words_of(left) == length_of(@chapters, id)

    length += row.value().words()
    spec left = left.without(row.key())
  }

  proof same_rows_same_words(left, SpecMap<(Text, Text), Chapter>())
  length
}
