// The latest day as plain values: the manuscript as the day found it, and as it stands.
import ./chapter { ChapterId, NamedChapter }
import ./compare { History }
import ./paragraph { Placed, covers, place_in }
import ./tally { Change }

// Both lists of chapters are in order of name. `first` also has an empty chapter for each name that
// the day brought into use, which may share its id with another.
pub data DaySoFar {
  first: List<NamedChapter>,
  last: List<NamedChapter>,
  history: History,         // as the day found it
  renamed: Set<ChapterId>,  // the chapters that the day has renamed or replaced
  corrections: Map<ChapterId, Int>,
}

// What one save would have done in place of all of the day's.
pub fn DaySoFar.changes(self) -> List<Change> {
  compare.compare(place_all(@first), place_all(@last), @history).changes
}

fn place_all(chapters: [NamedChapter]) -> List<Placed> {
  claim every chapter in chapters { covers(result, chapter.paragraphs) }
  claim every placed in result {
    any chapter in chapters { chapter.paragraphs.has(placed.paragraph) }
  }

  chapters.flat_map(chapter => place_in(chapter.name, chapter.paragraphs))
}

// A chapter that was renamed and renamed back isn't in `renamed`, but may have replaced another.
pub fn DaySoFar.has_renames(self) -> Bool {
  not @renamed.is_empty()
    or not @corrections.is_empty()
    or @first.any(chapter => not chapter.remnants.is_empty())
}
