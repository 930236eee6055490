// A chapter has a name, which a rename changes, and an id, which stays with it.
import ./paragraph { Paragraph }

// What a chapter's work is stored under, so that a rename rewrites none of it. `since` is 0, or the
// number of the save that freed `first_name` by renaming the chapter that had it.
pub data ChapterId { first_name: Text, since: Int }
pub ChapterId is Ordered

// Only a chapter as the day found it has `remnants`.
pub data NamedChapter {
  name: Text,
  id: ChapterId,
  paragraphs: List<Paragraph>,
  remnants: Remnants = [],
}

// The position of each paragraph whose words have gone with a chapter that a rename replaced, and
// whatever is left of it, in no order. It's stored, and equal maps can differ in order, so with a
// map, privacy.stet couldn't prove that equal rows give equal reports.
pub type Remnants = List<(Int, Paragraph?)>
