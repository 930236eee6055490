// Keeping a chapter's work with it when a save gives it another name.
part of state

import ./save { Save }
import ./tally { Change }

type ChapterIds = store.Table<(Text, Text), ChapterId>

fn chapter_id(ids: ChapterIds, id: Str, name: Str) -> ChapterId {
  ids.get((id, name)) else ChapterId { first_name: name, since: 0 }
}

// Before renames were followed, chapters had no ids, and work was stored under their names.
fn to_chapter_id(key: (Text, Text, Date)) -> (Text, ChapterId, Date)? {
  (key.0, ChapterId { first_name: key.1, since: 0 }, key.2)
}

spec fn State.is_changed(self, id: Str, save: Save, name: Str) -> Bool {
  save.chapters.get(name) is some(saved) and saved != @paragraphs_of(id, name)
}

// Whether a save changes both chapters, leaves `to` with just what `from` had, and changes no other
// chapter that fits either side.
spec fn State.is_rename(self, id: Str, save: Save, from: Str, to: Str) -> Bool {
  text = @paragraphs_of(id, from)
  not text.is_empty() and every name: Text {
    is_changed = @is_changed(id, save, name)
    (is_changed and @paragraphs_of(id, name) == text) == (name == from)
      and (is_changed and save.chapters.get(name) == text) == (name == to)
  }
}

// `old_names` is keyed by new name, and `vacated` has the same old names.
data Renames { old_names: Map<Text, Text> = Map(), vacated: Set<Text> = Set() }

// No chapter gets two names, and each one that gets another gives up its own.
spec fn Renames.is_one_to_one(self) -> Bool {
  every to, from in @old_names {
    @vacated.has(from) and every other, its in @old_names { its != from or other == to }
  }
}

// For each text, the name of the only chapter that has it, or none if several do.
type Holders = Map<List<Paragraph>, Text?>

spec fn lists_holders(holders: Holders, holds: fn(Text, List<Paragraph>) -> Bool) -> Bool {
  every text: List<Paragraph> {
    match holders.get(text) {
      none => every name: Text { not holds(name, text) }
      some(some(only)) => holds(only, text)
        and every name: Text { name == only or not holds(name, text) }
      some(none) => any a: Text {
        any b: Text { a != b and holds(a, text) and holds(b, text) }
      }
    }
  }
}

fn add_holder(edit holders: Holders, text: [Paragraph], name: Str) {
  holders[text] = if holders.has(text) { none } else { Text(name) }
}

fn State.find_renames(self, id: Str, save: Save) -> Renames {
  claim every from: Text {
    every to: Text {
      (result.old_names.get(to) == from) == @is_rename(id, save, from, to)
    }
  }

  claim every from: Text {
    result.vacated.has(from) == any to: Text { @is_rename(id, save, from, to) }
  }

  claim result.is_one_to_one()

  var had = Holders(), has = Holders()
  for name, now in save.chapters {
    invariant lists_holders(had, (other, text) => {
      not _rest.has(other) and @is_changed(id, save, other) and @paragraphs_of(id, other) == text
    })

    invariant lists_holders(has, (other, text) => {
      not _rest.has(other) and @is_changed(id, save, other) and save.chapters.get(other) == text
    })

    was = @chapters.get((id, name))?.paragraphs else []
    if was != now {
      add_holder(edit had, was, name)
      add_holder(edit has, now, name)
    }
  }

  var renames = Renames {}
  for text, holder in had {
    invariant every from: Text {
      every to: Text {
        (renames.old_names.get(to) == from)
          == (@is_rename(id, save, from, to) and not _rest.has(@paragraphs_of(id, from)))
      }
    }

    invariant every from: Text {
      renames.vacated.has(from) == any to: Text { renames.old_names.get(to) == from }
    }

    if not text.is_empty() and holder is some(from) and has.get(text) is some(some(to)) {
      renames.old_names[to] = from
      renames.vacated.add(from)
    }
  }

  renames
}

// `number` is the save's.
fn State.rename_chapters(edit self, id: Str, renames: Renames, number: Int) {
  proved require renames.is_one_to_one()
  claim @differs_only_in(old self, id)
  claim every name: Text {
    chapter_id(@chapter_ids, id, name)
      == if renames.old_names.get(name) is some(from) {
        chapter_id(old @chapter_ids, id, from)
      } else if renames.vacated.has(name) {
        ChapterId { first_name: name, since: number }
      } else {
        chapter_id(old @chapter_ids, id, name)
      }
  }

  claim if sound_ids(old @chapter_ids, @chapter_days, id, number - 1) {
    sound_ids(@chapter_ids, @chapter_days, id, number)
  }

  earlier = copy @chapter_ids
  for name in renames.vacated {
    @chapter_ids.put((id, name), ChapterId { first_name: name, since: number })
  }

  for to, from in renames.old_names { @chapter_ids.put((id, to), chapter_id(earlier, id, from)) }
}

// Whether a change was made to the chapter that has its place's name after the save. A renamed
// chapter has all of its words, so any that were lost there were those of the one that it replaced.
fn Renames.is_own(self, change: Change) -> Bool {
  // Only a loss or a removal is ever left out, and only under a name that changes hands.
  spec place = change.placed.place
  claim result or @old_names.has(place.chapter) or @vacated.has(place.chapter)
  claim result
    or change.lost > 0
    or change.kind is :cut
    or (change.kind is :moved and change.from is none)

  name = change.placed.place.chapter
  if @old_names.has(name) { return change.lost == 0 }
  not (@vacated.has(name) and change.is_removal())
}
