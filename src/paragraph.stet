// All that the service knows of a paragraph, which is never its prose.
import json { Json }
import sha256
import server/store

pub type Words = Int where 1 <= it <= 1_000_000

// The fingerprint of a short phrase.
pub type Phrase = u64

pub type Digest = [u8; 32]

// Two paragraphs are the same if they have the same word count and the same set of phrases, and
// `digest` stands for both.
pub type Paragraph {
  pub readonly words: Words,
  pub readonly phrases: List<Phrase>,  // sorted, with no repeats
  pub readonly digest: Digest,
}

pub Paragraph is store.Row

pub fn Paragraph.new(words: Words, take phrases: List<Phrase>) -> Paragraph {
  phrases.sort()
  phrases.dedup()

  // Digests are saved, so changing this would make every cut paragraph look new.
  var bytes = List<u8>()
  bytes.put_be64(u64(words))
  for phrase in phrases { bytes.put_be64(phrase) }

  Paragraph { words, phrases, digest: sha256.sha256(bytes) }
}

// Each of its phrases stands for an equal share of its words.
pub fn Paragraph.words_in(self, phrase_count: Size) -> Size {
  @words * phrase_count / @phrases.size
}

// The words in so many phrases that both have. This is exact when one contains the other.
pub fn Paragraph.words_shared_with(self, other: Paragraph, phrase_count: Size) -> Size {
  max(@words_in(phrase_count), other.words_in(phrase_count))
}

pub fn Paragraph.phrases_shared_with(self, other: Paragraph) -> List<Phrase> {
  (fewer, more) = if @phrases.size < other.phrases.size {
    (@phrases[..], other.phrases[..])
  } else {
    (other.phrases[..], @phrases[..])
  }

  fewer.filter(phrase => more.get(more.partition_point(it => it < phrase)) == phrase)
}

// A chapter's first paragraph is at position 1.
pub data Place { chapter: Text, position: Int }
pub Place is Json

pub data Placed { place: Place, paragraph: Paragraph }

pub spec fn total_words(paragraphs: [Placed]) -> Int {
  paragraphs.sum(placed => placed.paragraph.words)
}

pub spec fn has_copy(paragraphs: [Placed], digest: Digest) -> Bool {
  any placed in paragraphs { placed.paragraph.digest == digest }
}

pub spec fn covers(placed: [Placed], paragraphs: [Paragraph]) -> Bool {
  every paragraph in paragraphs { has_copy(placed, paragraph.digest) }
}

pub fn place_in(chapter: Str, paragraphs: [Paragraph]) -> List<Placed> {
  claim total_words(result) == paragraphs.sum(paragraph => paragraph.words)
  claim covers(result, paragraphs)
  claim result.map(placed => placed.paragraph) == paragraphs
  claim every placed in result {
    placed.place.chapter == chapter and paragraphs.has(placed.paragraph)
  }

  var placed = List<Placed>()
  for index, paragraph in paragraphs {
    placed.push(Placed { place: Place { chapter, position: index + 1 }, paragraph })
  }

  placed
}

test "a paragraph is the same in whatever order its phrases come" {
  expect Paragraph(5, [3, 1, 2, 1]).digest == Paragraph(5, [1, 2, 3]).digest
  expect Paragraph(5, [1, 2, 3]).digest != Paragraph(6, [1, 2, 3]).digest
  expect Paragraph(5, [1, 2, 3]).digest != Paragraph(5, [1, 2, 4]).digest
}
