// A day as it would have gone if no chapter had been renamed.
//
// Matching knows a chapter by the name in a `Place`, so here each has a stand-in name that's made
// from its id. No stand-in leaves this module, so anywhere else, a chapter's name is its real one.
import ./chapter { ChapterId, Remnants }
import ./compare
import ./day_so_far { DaySoFar }
import ./paragraph { Digest, Placed, place_in }
import ./tally { Change, Tally }
import ./trace { Trace }

fn stand_in(id: ChapterId) -> Text { "{id.since} {id.first_name}" }

fn ids_by_stand_in(day: DaySoFar) -> Map<Text, ChapterId> {
  Map.of(day.first.map(it => it.id) + day.last.map(it => it.id), id => (stand_in(id), id))
}

// Each chapter's changes, from a comparison that goes by id.
pub type Unrenamed { shares: Map<ChapterId, List<Change>> }

pub fn Unrenamed.new(day: DaySoFar) -> Unrenamed {
  FirstText { left, discarded } = first_text(day)

  // What went with a replaced chapter is no chapter's loss, so it's taken as already cut.
  var history = copy day.history
  standing = Set.of(left.map(it => it.paragraph.digest))
  for placed in discarded {
    if not standing.has(placed.paragraph.digest) {
      history.gone[placed.paragraph.digest] = placed.place
    }

    history.cuts.push(placed)
  }

  ids = ids_by_stand_in(day)
  changes = compare.compare(left, last_text(day), history).changes
  Unrenamed { shares: changes.group_by(change => ids[change.placed.place.chapter]) }
}

// The chapters that have any changes.
pub fn Unrenamed.chapters(self) -> List<ChapterId> { @shares.keys() }

pub fn Unrenamed.rework(self, chapter: ChapterId) -> Int {
  Tally.of(@shares.get(chapter) else []).reworked()
}

// Adds up a chapter's changes `by_name`, but takes its losses from here. A paragraph that loses
// words in either comparison has all of its changes taken from here, so that none is counted twice.
pub fn Unrenamed.with_own_losses(self, chapter: ChapterId, by_name: [Change]) -> Tally {
  by_id = @shares.get(chapter) else []
  trims = (by_name + by_id).filter(it => it.lost > 0 and not it.is_removal())
  trimmed = Set.of(trims.map(it => it.placed.place.position))
  Tally.of(by_name.filter(it => not is_losing(it, trimmed)))
    .plus(Tally.of(by_id.filter(it => is_losing(it, trimmed))))
}

fn is_losing(change: Change, trimmed_positions: Set<Int>) -> Bool {
  change.is_removal() or trimmed_positions.has(change.placed.place.position)
}

// `chapters` are about to be replaced, and all of their paragraphs go but the `rescued` ones.
pub data Replacement { chapters: Set<ChapterId>, rescued: Set<Digest> }

// Finds which of the words that each chapter began the day with would go with the replaced ones.
pub fn find_remnants(day: DaySoFar, replacement: Replacement) -> Map<ChapterId, Remnants> {
  replaced = Set.of(replacement.chapters.map(chapter => stand_in(chapter)))
  found = Trace(first_text(day).left, last_text(day)).find_remnants(it => {
    replaced.has(it.place.chapter) and not replacement.rescued.has(it.paragraph.digest)
  })

  ids = ids_by_stand_in(day)
  var remnants = Map<ChapterId, Remnants>()
  for place, left in found {
    remnants.get_or_insert(ids[place.chapter], []).push((place.position, left))
  }

  remnants
}

// `left` is the text that the day began with, less what went with replaced chapters. `discarded` is
// the paragraphs that those took from, as the day found them.
data FirstText { left: List<Placed> = [], discarded: List<Placed> = [] }

fn first_text(day: DaySoFar) -> FirstText {
  var text = FirstText {}
  for chapter in day.first {
    remnants = Map.of_pairs(chapter.remnants)
    for placed in take place_in(stand_in(chapter.id), chapter.paragraphs) {
      remnant = remnants.get(placed.place.position) else {
        text.left.push(placed)
        continue
      }

      if remnant is some(paragraph) { text.left.push(Placed { place: placed.place, paragraph }) }
      text.discarded.push(placed)
    }
  }

  text
}

// The chapters as they stand, in order of the first name that each had that day. Their order
// settles ties, so a rename mustn't change it.
fn last_text(day: DaySoFar) -> List<Placed> {
  // One that's renamed, deleted and put back is there twice, and is empty under its later name.
  var names = Map<ChapterId, Text>()
  for chapter in day.first {
    if not chapter.paragraphs.is_empty() or not names.has(chapter.id) {
      names[chapter.id] = chapter.name
    }
  }

  day.last
    .sorted_by(it => (names.get(it.id) else it.id.first_name, it.id.since, it.id.first_name))
    .flat_map(chapter => place_in(stand_in(chapter.id), chapter.paragraphs))
}
