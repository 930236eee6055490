// Paragraphs for tests, fingerprinted as README.md recommends.
import sha256
import ./paragraph { Paragraph, Phrase, Placed, place_in }

// A chapter's name, and the prose of its paragraphs.
pub type Draft = (Text, List<Text>)

// One fingerprint for each run of three words, or for the whole of a shorter text.
pub fn phrases_of(prose: Str) -> List<Phrase> {
  words = prose.words().list()
  List.filled_by(max(words.size - 2, 1), at => {
    digest = sha256.sha256(words[at..].first_items(3).join(" "))
    digest.be64(0) else panic("a digest has 32 bytes")
  })
}

pub fn from_prose(prose: Str) -> Paragraph { Paragraph(prose.words().count(), phrases_of(prose)) }

pub fn chapter(name: Str, prose: [Str]) -> List<Placed> {
  place_in(name, prose.map(text => from_prose(text)))
}

// It has no word twice, and none in common with another stem's.
pub fn fresh_prose(stem: Str, words: Int) -> Text { excerpt(stem, 0, words) }

// The words of that prose from index `start`, up to but not including `end`.
pub fn excerpt(stem: Str, start: Int, end: Int) -> Text {
  List.filled_by(end - start, at => "{stem}-{start + at}").join(" ")
}

pub fn sixty(stem: Str) -> Text { fresh_prose(stem, 60) }

// These have 20, 16 and 12 words, and no phrase in common.
pub const storm = "the storm came in from the west at dusk and by midnight every boat in the harbor had broken loose"

pub const letter =
  "she read his letter twice then folded it small and hid it behind the kitchen clock"

pub const dawn = "at dawn nobody spoke of what they had seen on those rocks"

// How many words to draw for each part of a paragraph.
pub type KeptWords = Int where 0 <= it <= 50
pub type PassageWords = Int where 10 <= it <= 100  // Ten words have eight fingerprints.
pub type AddedWords = Int where 0 <= it <= 1_000
