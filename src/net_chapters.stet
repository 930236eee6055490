// Shares out a day's net work among its chapters.
//
// A day's changes come from one comparison that goes by the chapters' names, and without renames,
// each chapter just gets those that are in it. But that comparison can take a renamed chapter's
// paragraph for a revision of its namesake's, or charge its losses to a third chapter, and no
// rename may change a chapter's rework. So on a day with renames, rework is found in three steps.
//
// 1. The day is compared again by id, as if no chapter had been renamed (unrenamed.stet). A rename
//    that replaces no chapter can't change that comparison.
// 2. One that replaces a chapter does, by taking its text away. So that save works out which of the
//    day's first text went with it, and the comparison starts from the *remnants* (replacing.stet).
// 3. Without that text, the rest can match up a little differently. So that save also notes the
//    difference for each chapter, as a *correction* that's added to its rework for the rest of the
//    day.
//
// A chapter's other work still goes by name, so that a rename's paragraphs show as moved.
import ./chapter { ChapterId, NamedChapter }
import ./day_so_far { DaySoFar }
import ./tally { Change, Tally }
import ./unrenamed { Unrenamed }

// `changes` are the day's.
pub fn work_by_chapter(day: DaySoFar, changes: [Change]) -> Map<ChapterId, Tally> {
  by_name = share_out(day, changes)
  var work = Map.of_pairs(by_name.map((chapter, share) => (copy chapter, Tally.of(share))))
  if not day.has_renames() { return work }

  by_id = Unrenamed(day)
  for chapter in Set.of(by_name.keys() + by_id.chapters() + day.corrections.keys()) {
    // One that wasn't renamed keeps all of its work by name, if that has the right rework.
    rework = corrected_rework(day, by_id, chapter)
    if day.renamed.has(chapter) or rework != (work.get(chapter)?.reworked() else 0) {
      own = by_id.with_own_losses(chapter, by_name.get(chapter) else [])
      work[chapter] = with_rework(own, rework)
    }
  }

  work
}

// The net rework of each chapter that the manuscript has now, on a day with renames.
pub fn rework_by_chapter(day: DaySoFar) -> Map<ChapterId, Size> {
  by_id = Unrenamed(day)
  Map.of(day.last, chapter => (chapter.id, corrected_rework(day, by_id, chapter.id)))
}

// Later saves may have put back the words that a correction takes off.
fn corrected_rework(day: DaySoFar, by_id: Unrenamed, chapter: ChapterId) -> Size {
  max(by_id.rework(chapter) + (day.corrections.get(chapter) else 0), 0)
}

// A removal's place has a name from the start of the day, and any other change's from its end.
fn share_out(day: DaySoFar, changes: [Change]) -> Map<ChapterId, List<Change>> {
  (first_ids, last_ids) = (ids_by_name(day.first), ids_by_name(day.last))
  changes.group_by(change => {
    name = change.placed.place.chapter
    if change.is_removal() { first_ids[name] } else { last_ids[name] }
  })
}

fn ids_by_name(chapters: [NamedChapter]) -> Map<Text, ChapterId> {
  Map.of(chapters, chapter => (chapter.name, chapter.id))
}

// The same work, with its losses raised or lowered so that this many words are rework.
//
// A correction has no kind of its own. It comes from how edited paragraphs match up, so it's put
// down to revision. If that has too few words to give up, the rest come off cuts, then restores,
// and then new paragraphs. Any order of those three would do, but reports show which it is, so it
// has to stay.
fn with_rework(take work: Tally, words: Size) -> Tally {
  claim result.reworked() == words

  var left = words
  work.new.lost = take_up_to(work.new.lost, edit left)
  work.restored.lost = take_up_to(work.restored.lost, edit left)
  work.cut.lost = take_up_to(work.cut.lost, edit left)
  work.revised.lost = left
  work
}

fn take_up_to(most: Size, edit left: Size) -> Size {
  taken = min(most, left)
  left -= taken
  taken
}
