// Recording, for the open day, that a save renames one chapter over another. net_chapters.stet says
// how the remnants and corrections that are kept here are used.
part of state

import ./day_so_far { DaySoFar }
import ./net_chapters
import ./save { Save }
import ./trace { Trace }
import ./unrenamed { Replacement, Unrenamed }

// What the open day has to keep when a save replaces chapters. `remnants` is keyed like `openings`.
data Replaced { remnants: Map<Text, Remnants>, corrections: Corrections }

// Call this once the save's chapters have their openings, and before it changes any.
fn State.find_replaced(self, id: Str, save: Save, renames: Renames) -> Replaced? {
  names = Set.of(renames.old_names.keys().filter(name => @chapters.has((id, name))))
    .difference(renames.vacated)
  if names.is_empty() { return none }

  var day = @day_so_far(id, try @open_days.get(id))
  replacement = Replacement {
    chapters: Set.of(names.map(name => chapter_id(@chapter_ids, id, name))),
    rescued: @find_rescued(id, save, renames, names),
  }

  rework = net_chapters.rework_by_chapter(day)
  remnants = take_away(edit day, replacement)
  Replaced { remnants, corrections: find_corrections(day, replacement, rework) }
}

// The paragraphs that the same save moves out of the replaced chapters. A renamed one takes none.
fn State.find_rescued(
  self,
  id: Str,
  save: Save,
  renames: Renames,
  replaced: Set<Text>,
) -> Set<Digest> {
  names = save.chapters.keys()
  before = names.flat_map(name => @placed_in(id, name))
  places = Trace(before, names.flat_map(name => place_in(name, save.chapters[name]))).new_places()
  rescued = before.filter(it => {
    replaced.has(it.place.chapter)
      and places.get(it.place) is some(to)
      and not renames.old_names.has(to.chapter)
  })

  Set.of(rescued.map(it => it.paragraph.digest))
}

// Takes the replaced chapters' text out of both ends of the day. Returns all the remnants of each
// chapter that has new ones.
fn take_away(edit day: DaySoFar, replacement: Replacement) -> Map<Text, Remnants> {
  found = unrenamed.find_remnants(day, replacement)
  var remnants = Map<Text, Remnants>()
  for edit chapter in day.first {
    if chapter.paragraphs.is_empty() { continue }  // It may have the same id as one that isn't.
    newer = found.get(chapter.id) else continue
    positions = Set.of(newer.map(((position, _)) => position))
    chapter.remnants.retain(((position, _)) => not positions.has(position))
    chapter.remnants.extend(newer)
    remnants[chapter.name] = chapter.remnants
  }

  for edit chapter in day.last {
    if replacement.chapters.has(chapter.id) {
      chapter.paragraphs.retain(it => replacement.rescued.has(it.digest))
    }
  }

  remnants
}

// `rework` is what each chapter had before the replaced ones were taken out of the day.
fn find_corrections(
  day: DaySoFar,
  replacement: Replacement,
  rework: Map<ChapterId, Size>,
) -> Corrections {
  by_id = Unrenamed(day)
  var corrections = Corrections()
  for chapter, had in rework {
    words = had - by_id.rework(chapter)
    if words != 0 and not replacement.chapters.has(chapter) { corrections.push((chapter, words)) }
  }

  corrections
}

fn State.keep_replaced(edit self, id: Str, found: Replaced?) {
  claim @differs_only_in(old self, id)
  claim every name: Text {
    @openings.row((id, name))?.paragraphs == (old @openings).row((id, name))?.paragraphs
  }

  claim @has_open_day_of(old self, id)

  replaced = found else return
  open = @open_days.get(id) else panic("they were found for the open day")
  @open_days.put(id, OpenDay { ..open, corrections: replaced.corrections })
  for name, remnants in replaced.remnants {
    opening = @openings.get((id, name)) else panic("an opening with paragraphs lasts all day")
    @openings.put((id, name), Opening { ..opening, remnants })
  }
}
