// Recording a save.
part of state

import ./compare { History }
import ./paragraph { Placed, place_in }
import ./save { Save, max_chapters, max_paragraphs, max_phrases, too_large }
import ./tally { Change }

// `length` is the manuscript's, in words, after the save.
pub data Receipt { length: Int, changes: List<Change> }

pub fn State.record(edit self, writer: Writer, save: Save) -> Receipt {
  id = writer.manuscript_id
  untouched = @paragraphs_outside(id, save)
  (before, after) = @replace_chapters(id, save)
  check_size(@chapters.count_under(id), untouched, after)

  history = History { untouched, gone: @find_gone(id, after) }
  comparison = compare.compare(before, after, history)
  for placed in comparison.departed { @gone.put((id, placed.paragraph.digest), placed.place) }

  Receipt { length: @length(id), changes: comparison.changes }
}

fn State.paragraphs_outside(self, id: Str, save: Save) -> List<Placed> {
  var untouched = List<Placed>()
  for row in @chapters.all().under(id) {
    (_, name) = row.key()
    if not save.chapters.has(name) { untouched.append(place_in(name, row.value().paragraphs)) }
  }

  untouched
}

// Returns the paragraphs that the save's chapters had before, and those that they have now.
fn State.replace_chapters(edit self, id: Str, save: Save) -> (List<Placed>, List<Placed>) {
  var before = List<Placed>(), after = List<Placed>()
  for name, paragraphs in save.chapters {
    stored = @chapters.get((id, name)) else Chapter { paragraphs: [] }
    before.append(place_in(name, stored.paragraphs))
    after.append(place_in(name, paragraphs))
    if paragraphs.is_empty() {
      @chapters.remove((id, name))
    } else if paragraphs != stored.paragraphs {
      @chapters.put((id, name), Chapter { paragraphs })
    }
  }

  (before, after)
}

fn check_size(chapter_count: Int, untouched: [Placed], saved: [Placed]) {
  if chapter_count > max_chapters
      or untouched.size + saved.size > max_paragraphs
      or count_phrases(untouched) + count_phrases(saved) > max_phrases {
    fail too_large()
  }
}

fn count_phrases(paragraphs: [Placed]) -> Int {
  paragraphs.sum(placed => placed.paragraph.phrases.size)
}

// Finds those of `paragraphs` that once left the manuscript.
fn State.find_gone(self, id: Str, paragraphs: [Placed]) -> Map<Digest, Place> {
  var found = Map<Digest, Place>()
  for placed in paragraphs {
    digest = placed.paragraph.digest
    if @gone.get((id, digest)) is some(place) { found[digest] = place }
  }

  found
}

fn State.length(self, id: Str) -> Int {
  var length = 0
  for row in @chapters.all().under(id) { length += row.value().words() }
  length
}
